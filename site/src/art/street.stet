// The scenes of yesterday's town, which are 800 by 360.
import ../rules/memory { Activity, Stop }
import ../rules/things { Thing }
import ../rules/town { Place, clock }
import ./obstacles { Swarm }
import ./people { Character, Crew, Mood, Person }
import ./props { Prop }
import ./road_scene { Burst }
import ./truck { Truck }

data Look { keeper: Character, walls: Literal, trim: Literal }

table look_of(place: Place) -> Look {
  :bakery    => Look { keeper: :baker, walls: "pink", trim: "brown" }
  :town_hall => Look { keeper: :mayor, walls: "white", trim: "yellow" }
  :library   => Look { keeper: :librarian, walls: "frost", trim: "blue" }
  :cafe      => Look { keeper: :waiter, walls: "glass", trim: "red" }
  :market    => Look { keeper: :grocer, walls: "sand", trim: "green" }
  :theater   => Look { keeper: :actor, walls: "red", trim: "yellow" }
  :yard      => Look { keeper: :marge, walls: "tan", trim: "red" }
  :scrapyard => Look { keeper: :dealer, walls: "gray", trim: "orange" }
  :aunts     => Look { keeper: :zuzu, walls: "yellow", trim: "teal" }
}

table roof_of(place: Place) -> Literal {
  :bakery    => "M-110 -130l30-50H40v-24h24v24h16l30 50z"
  :town_hall => "M-114 -130L0 -186v-36l30 10-30 10v16l114 56z"
  :library   => "M-108 -130v-14h46a62 62 0 0 1 124 0h46v14z"
  :cafe      => "M-108 -130v-16h90l-14-44h60l-3 10q30 0 16 18l-22 4-5 12h94v16z"
  :market    => "M-116 -130q40-16 58-62q18 40 58 46q40-6 58-46q18 46 58 62z"
  :theater   => "M-104 -130v-20h36v-20h36v-24h64v24h36v20h36v20z"
  :yard      => "M-110 -130q110-90 220 0z"
  :scrapyard => "M-112 -130l10-30 40 6 14-36 44 20 30-24 22 34 50-8 14 38z"
  :aunts     => "M-118 -130L0 -204l118 74z"
}

// A building stands on y = 0, centered on x = 0, and is about 200 each way.
pub view Building(place: Place) {
  live look = look_of(place)

  <path class={@look.walls} d="M-100 0v-130h200V0z"/>
  <path class={@look.trim} d={roof_of(place)}/>
  <path class="dark" d="M-22 0v-54a22 22 0 0 1 44 0V0zM-82 -70h38v40h-38zM44 -70h38v40H44z"/>
  <path class={@look.trim} d="M-88 -62l6-18h38l6 18zM38 -62l6-18h38l6 18z"/>
}

view Street(place: Place, time: Int, carried: List<Thing> = [], children: view()) {
  live names = carried.map(thing => thing.label.lower_ascii()).join(", ")
  live burden = if carried.is_empty() { "" } else { ", with the crew carrying: {@names}" }

  <svg
    class="art street"
    viewBox="0 0 800 360"
    role="img"
    aria-label="{place.label} at {clock(time)}{@burden}"
  >
    <path class="sky bare" d="M0 0h800v360H0z"/>
    <path
      class="skyline bare"
      d="M0 290V190h90v-30h50a36 36 0 0 1 72 0h30v50h80v-60h250v40h50v-70l18-34 18 34v56h70v30h72v84z"
    />
    <path class="ground" d="M-5 288h810v80H-5z"/>
    <path class="thin faint" d="M30 340h30M110 310h24M340 346h30M470 316h26M690 344h34M750 310h24"/>
    <g transform="translate(480 288)">
      <g transform="scale(1.15)"><Building place={place}/></g>
      <path class="white" d="M-80 -140h160v36H-80z"/>
      <text y="-114" font-size="22">{place.label}</text>
    </g>
    <StreetClock time={time}/>
    children()
  </svg>
}

view StreetClock(time: Int) {
  <g transform="translate(752 140)">
    <path class="limb" d="M0 30v132"/>
    <circle class="white" r="32"/>
    <path class="thin" d="M0 -27v4M27 0h-4M0 27v-4M-27 0h4"/>
    <path class="eyes hand" d="M0 0v-14" transform="rotate({time % 720 / 2})"/>
    <path class="hand" d="M0 0v-23" transform="rotate({time % 60 * 6})"/>
  </g>
}

// A draft can still be dropped, so it mustn't show a lack.
pub view StopScene(stop: Stop, is_draft: Bool, carried: List<Thing> = []) {
  live moods = moods_at(stop.activity)

  <Street place={stop.place} time={stop.start} carried={carried}>
    <g transform="translate(150 334) scale(1.35)">
      <Crew
        mood={@moods.0}
        x={0}
        wear={crates(carried)}
        load={carried}
        is_eating={stop.activity is :lunch(_)}
      />
    </g>
    <Person who={host_of(stop)} mood={@moods.1} x={650} y={338} scale={1.4}/>
    match stop.activity {
      :errand(flashback) => {
        <Burst thing={flashback.thing} x={280} y={92}/>
        match flashback.complication {
          :tagalong(thing) => <g transform="translate(330 286) scale(1.8)"><Prop thing={thing}/></g>
          :lack(thing) if not is_draft => <g transform="translate(320 296) scale(1.4)">
            <Prop thing={thing}/><Forbidden/>
          </g>
          :pursuer(:bees) => <g transform="translate(400 340) scale(.7)"><Swarm/></g>
          else => {}
        }
      }
      :favor(_) => <Notes/>
      :lunch(_) => <LunchTable/>
    }
  </Street>
}

fn crates(things: [Thing]) -> Int { things.sum(thing => thing.bulk) }

fn host_of(stop: Stop) -> Character {
  match stop.activity {
    :favor(:recital) => :zuzu
    :favor(:poetry) => :mayor
    else => look_of(stop.place).keeper
  }
}

expect host_of(memory.appointment(:recital)) == :zuzu
expect host_of(memory.appointment(:play)) == :actor

// How the crew and the host feel about it.
fn moods_at(activity: Activity) -> (Mood, Mood) {
  if activity is :lunch(_) { return (:glad, :glad) }
  :errand(flashback) = activity else return (:cross, :glad)
  match flashback.complication {
    :lack(_) | :ban(_) => (:worried, :cross)
    :pursuer(_) => (:glad, :worried)
    :tagalong(_) | :favor(_) => (:glad, :glad)
  }
}

view Forbidden() { <path class="forbidden" d="M-28 -28l56 56M28 -28l-56 56"/> }

view Notes() {
  <path
    class="dark drifting"
    d="M270 130V76l44-12v54a10 8 0 1 1-3-6V78l-38 10v42a11 8 0 1 1-3-6zM324 200v-44l18 10-15-2v36a11 8 0 1 1-3-6z"
  />
}

// All that's left on the plate is the pickle.
view LunchTable() {
  <g transform="translate(322 338)">
    <path class="limb" d="M0 -44V0M-20 0h40"/>
    <path class="red" d="M-44 -66h88l6 24q-10 8-20 0q-10 8-20 0q-10 8-20 0q-10 8-20 0q-10 8-20 0z"/>
    <path class="white" d="M-32 -75h64l-10 9h-44z"/>
    <path class="green" d="M-18 -76q-8-12 4-14q14 2 26-4q13 2 5 14q-14 7-35 4z"/>
    <path class="thin" d="M-9 -83v.1M0 -82v.1M9 -86v.1"/>
  </g>
}

pub view YardScene(time: Int, cargo: List<Thing>, mood: Mood) {
  <Street place={:yard} time={time}>
    <g transform="translate(24 336)"><Truck cargo={cargo} cab={:empty}/></g>
    <Crew mood={mood} x={630} y={342} wear={crates(cargo)}/>
  </Street>
}
