// Yesterday's side of the page: what's left of the day, and all that the story has fixed.
import ../art/props { Badge }
import ../art/town_map { TownMap }
import ../rules/day { Day, budget, capacity }
import ../rules/itinerary
import ../rules/memory { Memory }
import ../rules/things { Thing }
import ../rules/town { clock, day_end, day_start, span }
import ../rules/trip { Trip }
import ../story/road_lines { noun }
import ../story/town_lines

// `day` is the trip's day as it would be with the draft.
pub view Yesterday(trip: Trip, day: Day, draft: Memory?) {
  <aside class="yesterday" aria-label="Yesterday">
    <h2>
      if draft is none { "Yesterday, so far" } else { "Yesterday, if that's how it was" }
    </h2>
    <Gauges day={day}/>
    <div>
      <TownMap day={day}/>
      <small>"Each block is a 15-minute walk."</small>
    </div>
    <Diary day={day} draft={draft}/>
    <Inventory day={day} used_up={trip.used_up}/>
    <Lacks heading="The story has shown" things={trip.day.lacks}/>
    <Lacks heading="This would show" things={day.lacks.filter(it => not trip.day.lacks.has(it))}/>
  </aside>
}

pub view Gauges(day: Day) {
  live minutes = itinerary.minutes_free(day)

  <dl class="gauges">
    <Gauge label="Time left" reading={span(@minutes)} left={@minutes} limit={day_end - day_start}/>
    <Gauge
      label="Coins left"
      reading="{day.coins_left()} of {budget}"
      left={day.coins_left()}
      limit={budget}
    />
    <Gauge
      label="Crates left"
      reading="{day.room_left()} of {capacity}"
      left={day.room_left()}
      limit={capacity}
    />
  </dl>
}

view Gauge(label: Str, reading: Str, left: Int, limit: Int) {
  <div>
    <dt>{label}</dt>
    <dd>{reading}<span class="tank"><span style.width="{left * 100 / limit}%"></span></span></dd>
  </div>
}

view Diary(day: Day, draft: Memory?) {
  if day.memories.is_empty() {
    <p class="blank">"Nobody remembers a thing about it yet."</p>
    return
  }

  <ol class="diary">
    for stop in itinerary.stops(day) {
      <li class.draft={draft is some(memory) and memory.stops().has(stop)}>
        <b>"{clock(stop.start)}–{clock(stop.end)} "</b>
        <span>
          {town_lines.title(stop.activity)}
          if stop.activity is :errand(flashback) and flashback.complication is :ban(place) {
            <em>" Then banned from {town_lines.the(place)}"</em>
          }
        </span>
      </li>
    }
  </ol>
}

view Inventory(day: Day, used_up: List<Thing>) {
  if not day.memories.is_empty() {
    <section>
      <h3>"With us"</h3>
      <ul class="tags packed">
        for thing in itinerary.cargo(day) {
          <li class.used={used_up.has(thing)}>
            <Badge thing={thing}/>
            {thing.label}
            if used_up.has(thing) { " (used up)" }
          </li>
        }
      </ul>
    </section>
  }
}

view Lacks(heading: Str, things: List<Thing>) {
  if not things.is_empty() {
    <section>
      <h3>{heading}</h3>
      <ul class="tags lacks">
        for thing in things { <li>"No {noun(thing)}"</li> }
      </ul>
    </section>
  }
}
