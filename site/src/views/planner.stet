// A flashback that the player has picked, and is finding a time for.
import icons { Icon }
import ../art/street { StopScene }
import ../game
import ../rules/memory { Memory, Time }
import ../rules/town { clock }
import ../story/town_lines
import ./day_bar { DayBar, Stretch, time_along }
import ./panel { Panel }

pub view Planner(draft: Memory) {
  live errand = draft.errand()
  live starts = game.current.day.starts(draft.flashback)

  <Panel
    class="flashback"
    caption="Yesterday… {town_lines.narration(@errand.activity)}"
    stranger={town_lines.remark(@errand.activity)}
  >
    <StopScene stop={@errand} is_draft={true}/>
  </Panel>
  <div class="planner">
    <header>
      <h2>"When was that?"</h2>
      <TimeStepper draft={draft} starts={@starts}/>
    </header>
    <DraggableDay draft={draft} starts={@starts}/>
    <footer>
      <p class="catch"><b>"The catch: "</b>{town_lines.small_print(draft.flashback)}</p>
      <button on.click={game.drop_draft()}>"No, wait"</button>
      <button class="primary" on.click={game.answer(:remember(draft))}>"That's how it was"</button>
    </footer>
  </div>
}

view TimeStepper(draft: Memory, starts: List<Time>) {
  live earlier = starts.last_where(start => start < draft.start)
  live later = starts.first_where(start => start > draft.start)

  <p>
    if starts.size == 1 { "Only one time fits." } else { "Slide it anywhere in the green." }
  </p>
  <div class="stepper">
    <button aria-label="Earlier" disabled={@earlier is none} on.click={game.move_draft(@earlier)}>
      <Icon name={icons.chevron_left}/>
    </button>
    <select
      aria-label="Time"
      value={clock(draft.start)}
      on.change={game.move_draft(starts.first_where(start => clock(start) == value))}
    >
      for start in starts {
        <option value={clock(start)}>
          "{clock(start)}–{clock(start + draft.flashback.minutes)}"
        </option>
      }
    </select>
    <button aria-label="Later" disabled={@later is none} on.click={game.move_draft(@later)}>
      <Icon name={icons.chevron_right}/>
    </button>
  </div>
}

view DraggableDay(draft: Memory, starts: List<Time>) {
  var is_dragging = false

  fn center_on(fraction: F64) {
    wanted = time_along(fraction) - draft.flashback.minutes / 2
    game.move_draft(starts.min_by(start => (start - wanted).abs()))
  }

  <DayBar
    day={game.shown_day}
    draft={draft}
    on.pointerdown={
      @is_dragging = event.button == 0
      if @is_dragging { center_on(event.x / event.width) }
    }
    on.pointermove={if @is_dragging { center_on(event.x / event.width) }}
    on.pointerup={@is_dragging = false}
    on.pointercancel={@is_dragging = false}
  >
    for start in starts {
      <Stretch class="gap" start={start} end={start + draft.flashback.minutes}/>
    }
  </DayBar>
}
