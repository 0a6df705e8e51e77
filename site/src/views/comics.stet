// The two comics that a finished trip leaves behind. Each panel of one points to the other.
import ../art/desert { Arrival, Campsite, Departure }
import ../art/road_scene { RoadScene }
import ../art/street { StopScene, YardScene }
import ../rules/itinerary { cargo, carried_at }
import ../rules/lunch { stops_with_lunch }
import ../rules/town { clock, day_end, day_start }
import ../rules/trip { Trip }
import ../story/comic_lines
import ../story/road_lines
import ../story/town_lines
import ./day_bar { DayBar }
import ./panel { Panel }

// The truck has its whole load in every panel, since of course it always did.
pub view CrossingComic(trip: Trip) {
  <section class="comic" id="crossing">
    <h2>"The Crossing"</h2>
    <div class="strip">
      <Panel
        caption="We left at dawn, with a lighthouse bulb that was due at the sea by dark."
        crew="Have we got everything?"
        ending={comic_lines.send_off(trip.day)}
      >
        <Departure cargo={cargo(trip.day)}/>
      </Panel>
      for stage, episode in trip.episodes key stage {
        trouble = episode.trouble
        <Panel
          caption={road_lines.narration(trouble)}
          crew={road_lines.crew_line(trouble, trip.day)}
          stranger={road_lines.challenge(trouble)}
          ending={road_lines.outcome(episode)}
          footnote={comic_lines.source(episode, trip.day)}
        >
          <RoadScene trip={trip} shot={:retold(stage)}/>
        </Panel>
      }
      if trip.phase == :arrived {
        <Panel
          caption="We reached the sea as the first stars came out."
          ending="All it takes is a little planning."
          footnote="The end"
        >
          <Arrival trip={trip}/>
        </Panel>
      } else {
        <Panel
          caption="And that is where we stayed."
          ending="It's the only desert with a lighthouse, and no ship has hit it yet."
          footnote="The end"
        >
          <Campsite trip={trip}/>
        </Panel>
      }
    </div>
  </section>
}

pub view YesterdayComic(trip: Trip) {
  live stops = stops_with_lunch(trip.day)

  <section class="comic" id="day-before">
    <h2>"The Day Before"</h2>
    <DayBar stops={@stops}/>
    <div class="strip">
      <Panel
        class="flashback"
        caption="{clock(day_start)}. We had a whole day to ourselves."
        stranger="Let's take it easy today."
        ending="Everyone agreed."
      >
        <YardScene time={day_start} cargo={[]} mood={:glad}/>
      </Panel>
      for stop in @stops {
        <Panel
          class="flashback"
          caption="{clock(stop.start)}. {town_lines.narration(stop.activity)}"
          stranger={town_lines.remark(stop.activity)}
          ending={town_lines.twist(stop.activity)}
          footnote={comic_lines.payoff(stop, trip)}
        >
          <StopScene stop={stop} is_draft={false} carried={carried_at(trip.day, stop.start)}/>
        </Panel>
      }
      <Panel
        class="flashback"
        caption="{clock(day_end)}. {comic_lines.evening(trip.day)}"
        stranger="I'm sure we won't need a thing."
        ending="We slept like sacks."
        footnote="To be continued, above"
      >
        <YardScene time={day_end} cargo={cargo(trip.day)} mood={:worried}/>
      </Panel>
    </div>
  </section>
}
