// The truck at a trouble, and then beyond it.
import ../rules/itinerary { cargo }
import ../rules/things { Thing }
import ../rules/trip { Answer, Episode, Trip }
import ../rules/troubles { Trouble }
import ../story/front_wheel { front_wheel }
import ./desert { Desert, Dust, light_at }
import ./obstacles { Obstacle }
import ./people { Mood }
import ./props { Prop }
import ./truck { Truck }

table mood_after(answer: Answer?) -> Mood {
  none or some(:give_up)          => :worried
  some(:hard_way)                 => :cross
  some(:remember(_) | :unpack(_)) => :glad
}

// What a picture is of. In play, the truck faces a trouble and is then past it. The comic retells
// each trouble with the truck still stopped, but with its answer showing.
pub type Shot = facing(Trouble) | past(Episode) | retold(stage: Int)

data Scene { trouble: Trouble, stage: Int, answer: Answer? }

fn scene_of(trip: Trip, shot: Shot) -> Scene {
  answered = trip.episodes.size
  match shot {
    :facing(trouble) => Scene { trouble, stage: answered, answer: none }
    :past(Episode { trouble, answer }) => Scene { trouble, stage: answered - 1, answer }
    :retold(stage) => {
      Episode { trouble, answer } = trip.episodes[stage]
      Scene { trouble, stage, answer }
    }
  }
}

// The truck and the obstacle are placed by art.css, so that they slide past each other.
pub view RoadScene(trip: Trip, shot: Shot) {
  Scene { trouble, stage, answer } = scene_of(trip, shot)
  is_past = shot is :past(_)
  stopped_by: Trouble? = if is_past { none } else { trouble }
  behind = trip.episodes[..if is_past { stage + 1 } else { stage }]
  label = "{trouble.label}, {if is_past { "left behind" } else { "stopping the truck" }}"

  <Desert light={light_at(stage)} stage={stage} label={label}>
    <g class={if is_past { "past" } else { "stopped" }}>
      // Sand buries the wheels, so it alone is drawn in front of the truck.
      is_in_front = stopped_by == :soft_sand
      if not is_in_front {
        <g class="obstacle"><Obstacle trouble={trouble} is_solved={is_past}/></g>
      }
      <g class="vehicle" class.rolling={is_past}>
        if is_past { <Dust/> }
        <Truck
          cargo={cargo(trip.day)}
          cab={:crewed(mood_after(answer))}
          front_wheel={front_wheel(behind, stopped_by: stopped_by)}
          stopped_by={stopped_by}
          has_tarp={not trip.is_over() and trip.day.room_left() > 0}
        />
      </g>
      if is_in_front {
        <g class="obstacle"><Obstacle trouble={trouble} is_solved={false}/></g>
      }
    </g>
    if answer?.thing() is some(thing) {
      (x, y) = if is_past { (350, 84) } else { (424, 156) }
      <Burst thing={thing} x={x} y={y}/>
    }
  </Desert>
}

pub view Burst(thing: Thing, x: Int, y: Int) {
  <g transform="translate({x} {y})">
    <g class="burst">
      <path
        class="glass"
        d="M0 -76l14 22 24-12 2 26 26 2-12 24 22 14-22 14 12 24-26 2-2 26-24-12-14 22-14-22-24 12-2-26-26-2 12-24-22-14 22-14-12-24 26-2 2-26 24 12z"
      />
      <g transform="scale(1.3)"><Prop thing={thing}/></g>
    </g>
  </g>
}
