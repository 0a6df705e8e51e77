// The truck faces right, with its tail at x = 0 and its wheels on y = 0. It's 350 long.
import ../rules/things { Thing }
import ../rules/troubles { Trouble }
import ../story/front_wheel { FrontWheel }
import ./people { Head, Mood }
import ./props { Prop }

const rear_axle_x = 66
const front_axle_x = 286
const axle_y = -27

pub type Cab = empty | crewed(Mood)

// The truck tips forward about a point on it, and sinks by `drop`.
table Stance | degrees: Int | pivot_x: Int | pivot_y: Int | drop: Int {
  level      | 0            | 0            | 0            | 0
  bogged     | 3            | 0            | 0            | 4
  lurching   | 5            | 0            | 0            | -6
  nose_down  | 5            | rear_axle_x  | axle_y       | 0
}

// On three wheels, it only stays level while the crew is in it to lean.
table stance_of(stopped_by: Trouble?, front_wheel: FrontWheel, cab: Cab) -> Stance {
  some(:soft_sand) | _        | _      => :bogged
  some(:wheel)     | _        | _      => :lurching
  _                | :missing | :empty => :nose_down
  _                | _        | _      => :level
}

fn Stance.transform(self) -> Text? {
  if self == :level { return none }
  "translate(0 {@drop}) rotate({@degrees} {@pivot_x} {@pivot_y})"
}

pub view Truck(
  cargo: List<Thing>,
  cab: Cab,
  front_wheel: FrontWheel = :attached,
  stopped_by: Trouble? = none,
  has_tarp: Bool = false,
  has_bulb: Bool = true,
) {
  <g class="truck" transform={stance_of(stopped_by, front_wheel, cab).transform()}>
    <g class="bodywork">
      if has_bulb { <g transform="translate(222 -146)"><Bulb/></g> }
      bulky = cargo.filter(thing => thing.bulk > 0)
      if has_tarp { <Tarp height={64 + bulky.size.ceil_div(3) * 36}/> }
      <Pile things={bulky}/>
      <path class="brown" d="M0 -70h166v34H0zM0 -53h166M28 -70v34M138 -70v34"/>
      <path class="red" d="M164 -34v-100q0-12 12-12h92q11 0 14 12l10 46h38q16 0 16 18v36z"/>
      <path class="frost" d="M174 -136h96l10 50H174z"/>
      if cab is :crewed(mood) { <Passengers mood={mood}/> }
      <path d="M184 -72h16M300 -78v8M309 -78v8M318 -78v8"/>
      <path class="yellow" d="M348 -80a10 10 0 0 0 0 20z"/>
      <path class="gray" d="M-4 -38h358v11H-4z"/>
    </g>
    <Wheel x={rear_axle_x} y={axle_y}/>
    match front_wheel {
      :attached => <Wheel x={front_axle_x} y={axle_y}/>
      :missing => {}
      :ski => <Ski/>
    }
  </g>
}

view Passengers(mood: Mood) {
  <g transform="translate(192 -103) scale(.72)"><Head who={:otto} mood={mood}/></g>
  <g transform="translate(224 -99) scale(.62)"><Head who={:pip} mood={mood}/></g>
  <g transform="translate(255 -102) scale(.76)"><Head who={:marge} mood={mood}/></g>
}

// An empty bed would itself show a lack, so a tarp covers whatever hasn't been remembered yet.
view Tarp(height: Int) {
  <g class="tarp" transform="translate(0 -70)">
    <path class="purple" d="M4 0Q6 {-height} 50 {-height}q24 0 36 12Q160 {-height} 162 0z"/>
    <text x="52" y={42 - height} font-size="44">"?"</text>
  </g>
}

// The cargo is stacked three across, and none too straight.
view Pile(things: List<Thing>) {
  for i, thing in things key thing {
    (column, row) = (i % 3, i / 3)
    <g transform="translate({134 - column * 52 - row % 2 * 8} {-95 - row * 48}) rotate({i * 7 % 17 - 8}) scale(.88)">
      <Prop thing={thing}/>
    </g>
  }
}

pub view Wheel(x: Int, y: Int) {
  <g transform="translate({x} {y})">
    <g class="wheel">
      <circle class="dark" r="27"/>
      <circle class="white" r="13"/>
      <path d="M-6 0h12M0 -6v12"/>
    </g>
  </g>
}

view Ski() {
  <g class="ski">
    <path class="brown" d="M262 -10l17-26h14l17 26h-13l-11-16-11 16z"/>
    <path class="tan" d="M222 -11h108q18 0 26-18l10 5q-10 25-36 25H222z"/>
  </g>
}

view Bulb() {
  <path class="glass" d="M-12 -14q0-8-8-16a28 28 0 1 1 40 0q-8 8-8 16z"/>
  <path class="thin" d="M-4 -14l-7-34 7 6 4-8 4 8 7-6-7 34"/>
  <path class="gray" d="M-13 0v-14h26v14zM-13 -7h26"/>
  <path class="thin" d="M-42 0l17-36M42 0L25 -36"/>
}
