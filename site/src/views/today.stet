// Today's side of the page: the trouble at hand, or how the crew got past it.
import icons { Icon }
import ../art/road_scene { RoadScene }
import ../game
import ../rules/town { clock }
import ../rules/trip { Episode, Trip }
import ../rules/troubles { Trouble }
import ../story/road_lines
import ../story/town_lines
import ./choices { Choices }
import ./panel { Panel }

pub view Stopped(trip: Trip, trouble: Trouble) {
  <Panel
    caption={road_lines.narration(trouble)}
    crew={road_lines.crew_line(trouble, trip.day)}
    stranger={road_lines.challenge(trouble)}
  >
    <RoadScene trip={trip} shot={:facing(trouble)}/>
  </Panel>
  <Choices trip={trip} trouble={trouble}/>
}

pub view Moving(trip: Trip, episode: Episode) {
  <Panel caption={road_lines.outcome(episode)}>
    <RoadScene trip={trip} shot={:past(episode)}/>
  </Panel>
  <div class="aftermath">
    <div>
      <h2>
        if episode.answer is :hard_way { "That took a while." } else { "Luckily we packed that!" }
      </h2>
      <p>{consequence(trip, episode)}</p>
    </div>
    <button class="primary" on.click={game.drive_on()}>
      "Drive on"<Icon name={icons.arrow_right}/>
    </button>
  </div>
}

fn consequence(trip: Trip, episode: Episode) -> Text {
  match episode.answer {
    :remember(memory) => {
      place = town_lines.the(memory.flashback.place)
      "That was yesterday at {clock(memory.start)}, at {place}. {town_lines.twist(:errand(memory.flashback))}"
    }
    :unpack(thing) => "We won't get another trick out of the {road_lines.noun(thing)}."
    :hard_way | :give_up => road_lines.confession(episode.trouble, trip.day)
  }
}
