// The truck at a trouble, and then beyond it.
import ../rules/things { Thing }
import ../rules/trip { Answer }
import ../rules/troubles { Trouble }
import ../story/front_wheel { FrontWheel }
import ./desert { Desert, Dust, light_at }
import ./obstacles { Obstacle }
import ./people { Mood }
import ./props { Prop }
import ./truck { Truck }

table mood_after(answer: Answer?) -> Mood {
  none or some(:give_up)          => :worried
  some(:hard_way)                 => :cross
  some(:remember(_) | :unpack(_)) => :glad
}

// The truck and the obstacle are placed by art.css, so that they slide past each other.
pub view RoadScene(
  trouble: Trouble,
  stage: Int,
  cargo: List<Thing>,
  front_wheel: FrontWheel,
  answer: Answer?,
  is_past: Bool,
  has_tarp: Bool = false,
) {
  live label = "{trouble.label}, {if is_past { "left behind" } else { "stopping the truck" }}"

  <Desert light={light_at(stage)} stage={stage} label={@label}>
    <g class="at-{trouble.name}" class.stopped={not is_past} class.past={is_past}>
      // Sand buries the wheels, so it alone is drawn in front of the truck.
      is_in_front = trouble == :soft_sand and not is_past
      if not is_in_front {
        <g class="obstacle"><Obstacle trouble={trouble} is_solved={is_past}/></g>
      }
      <g class="vehicle" class.rolling={is_past}>
        if is_past { <Dust/> }
        <Truck
          cargo={cargo}
          has_tarp={has_tarp}
          mood={mood_after(answer)}
          front_wheel={front_wheel}
        />
      </g>
      if is_in_front {
        <g class="obstacle"><Obstacle trouble={trouble} is_solved={false}/></g>
      }
    </g>
    if answer?.thing() is some(thing) {
      (x, y) = if is_past { (350, 84) } else { (424, 156) }
      <Burst thing={thing} x={x} y={y}/>
    }
  </Desert>
}

pub view Burst(thing: Thing, x: Int, y: Int) {
  <g transform="translate({x} {y})">
    <g class="burst">
      <path
        class="glass"
        d="M0 -76l14 22 24-12 2 26 26 2-12 24 22 14-22 14 12 24-26 2-2 26-24-12-14 22-14-22-24 12-2-26-26-2 12-24-22-14 22-14-12-24 26-2 2-26 24 12z"
      />
      <g transform="scale(1.3)"><Prop thing={thing}/></g>
    </g>
  </g>
}
