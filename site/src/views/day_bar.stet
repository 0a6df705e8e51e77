// Yesterday from left to right, with each stop and walk to scale.
import icons { Icon }
import ../art/props { Badge }
import ../rules/itinerary
import ../rules/memory { Memory, Stop }
import ../rules/town { clock, day_end, day_start }

// `draft` is a memory of the day that isn't fixed yet. Children are drawn behind the stops.
pub view DayBar(stops: List<Stop>, draft: Memory? = none, children: view() = view() {}, ...div) {
  <div class="day-bar" aria-hidden="true" ...>
    children()
    for leg in itinerary.walks(stops) { <Stretch class="walk" start={leg.start} end={leg.end}/> }
    for stop in stops {
      <Stretch
        class="visit"
        class.draft={draft is some(memory) and memory.stops().has(stop)}
        start={stop.start}
        end={stop.end}
      >
        match stop.activity {
          :errand(flashback) => <Badge thing={flashback.thing}/>
          :favor(_) => <Icon name={icons.handshake}/>
          :lunch(_) => <Icon class="lunch" name={icons.sandwich}/>
        }
      </Stretch>
    }
    for time in day_start..=day_end by 120 {
      <span class="tick" style.left="{percent(time - day_start)}%">{clock(time)}</span>
    }
  </div>
}

pub view Stretch(start: Int, end: Int, children: view() = view() {}, ...div) {
  <div style.left="{percent(start - day_start)}%" style.width="{percent(end - start)}%" ...>
    children()
  </div>
}

fn percent(minutes: Int) -> F64 { F64(minutes * 100) / F64(day_end - day_start) }

// The time at this fraction of the way along the bar.
pub fn time_along(fraction: F64) -> Int {
  day_start + (fraction * F64(day_end - day_start)).to_int_clamped(0, day_end - day_start)
}
