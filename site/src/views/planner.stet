// A flashback that the player has picked, and is finding a time for.
import icons { Icon }
import ../art/street { StopScene }
import ../game
import ../rules/itinerary
import ../rules/memory { Memory, Time }
import ../rules/timing { Losses, Timing, losses, roomiest, timings }
import ../rules/town { clock }
import ../story/town_lines
import ./day_bar { DayBar, Stretch, time_along }
import ./panel { Panel }
import ./thing_list { FlashbackList, Steady }

pub view Planner(draft: Memory) {
  live errand = draft.errand()

  // These follow the flashback and not its time, so that sliding doesn't work them out again.
  live flashback = draft.flashback
  live options = timings(game.current.day, @flashback)
  live starts = @options.map(option => option.start)

  <Panel
    class="flashback"
    caption="Yesterday… {town_lines.narration(@errand.activity)}"
    stranger={town_lines.remark(@errand.activity)}
  >
    <StopScene stop={@errand} is_draft={true}/>
  </Panel>
  <div class="planner">
    <header>
      <h2>"When was that?"</h2>
      <TimeStepper draft={draft} starts={@starts}/>
      <button on.click={game.move_draft(roomiest(@options)?.start)}>"Leave the most room"</button>
    </header>
    <DraggableDay draft={draft} starts={@starts}/>
    <ShutOut start={draft.start} options={@options}/>
    <footer>
      <p class="catch"><b>"The catch: "</b>{town_lines.small_print(draft.flashback)}</p>
      <button on.click={game.drop_draft()}>"No, wait"</button>
      <button class="primary" on.click={game.answer(:remember(draft))}>"That's how it was"</button>
    </footer>
  </div>
}

view TimeStepper(draft: Memory, starts: List<Time>) {
  live earlier = starts.last_where(start => start < draft.start)
  live later = starts.first_where(start => start > draft.start)

  <p>
    if starts.size == 1 { "Only one time fits." } else { "Slide it anywhere in the green." }
  </p>
  <div class="stepper">
    <button aria-label="Earlier" disabled={@earlier is none} on.click={game.move_draft(@earlier)}>
      <Icon name={icons.chevron_left}/>
    </button>
    <select
      aria-label="Time"
      value={clock(draft.start)}
      on.change={game.move_draft(starts.first_where(start => clock(start) == value))}
    >
      for start in starts {
        <option value={clock(start)}>
          "{clock(start)}–{clock(start + draft.flashback.minutes)}"
        </option>
      }
    </select>
    <button aria-label="Later" disabled={@later is none} on.click={game.move_draft(@later)}>
      <Icon name={icons.chevron_right}/>
    </button>
  </div>
}

view DraggableDay(draft: Memory, starts: List<Time>) {
  var dragged_from: Time? = none

  fn center_on(fraction: F64) {
    wanted = time_along(fraction) - draft.flashback.minutes / 2
    game.move_draft(starts.min_by(start => (start - wanted).abs()))
  }

  <DayBar
    stops={itinerary.stops(game.shown.day)}
    draft={draft}
    on.pointerdown={
      if event.button != 0 or @dragged_from is not none { return }
      @dragged_from = draft.start
      center_on(event.x / event.width)
    }
    on.pointermove={if @dragged_from is not none { center_on(event.x / event.width) }}
    on.pointerup={@dragged_from = none}
    // The browser cancels a touch that turns out to be a scroll.
    on.pointercancel={game.move_draft(@dragged_from.take())}
  >
    for start in starts {
      <Stretch class="gap" start={start} end={start + draft.flashback.minutes}/>
    }
  </DayBar>
}

// It gives no reasons, since one could tell of a lack that the story hasn't shown.
view ShutOut(start: Time, options: List<Timing>) {
  live worst = options.max_by(option => option.shut_out.size)

  <Steady>
    view fullest() {
      if @worst is some(option) { <LossLists lost={losses(option, options)}/> }
    }
    <div role="status">
      <span class="sr-only">"At {clock(start)}:"</span>
      if options.first_where(option => option.start == start) is some(chosen) {
        <LossLists lost={losses(chosen, options)}/>
      }
    </div>
  </Steady>
}

view LossLists(lost: Losses) {
  <div class="shut-out">
    if lost.whenever.is_empty() and lost.at_this_time.is_empty() {
      <h3>"It shuts nothing out"</h3>
    } else {
      <h3>"It shuts out"</h3>
      <FlashbackList class="whenever" heading="Whenever it was" flashbacks={lost.whenever}/>
      <FlashbackList class="at-this-time" heading="At this time" flashbacks={lost.at_this_time}/>
    }
  </div>
}
