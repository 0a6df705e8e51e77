// The truck faces right, with its tail at x = 0 and its wheels on y = 0. It's 350 long.
import ../rules/things { Thing }
import ../story/front_wheel { FrontWheel }
import ./people { Head, Mood }
import ./props { Prop }

// With no mood, the cab is empty.
pub view Truck(
  cargo: List<Thing>,
  mood: Mood?,
  front_wheel: FrontWheel,
  has_tarp: Bool = false,
  has_bulb: Bool = true,
) {
  // On three wheels, it only stays level while the crew is in it to lean.
  <g class="truck" transform={if front_wheel == :missing and mood is none { "rotate(5 66 -27)" }}>
    <g class="bodywork">
      if has_bulb { <g transform="translate(222 -146)"><Bulb/></g> }
      bulky = cargo.filter(thing => thing.bulk > 0)
      if has_tarp { <Tarp height={64 + bulky.size.ceil_div(3) * 36}/> }
      <Pile things={bulky}/>
      <path class="brown" d="M0 -70h166v34H0zM0 -53h166M28 -70v34M138 -70v34"/>
      <path class="red" d="M164 -34v-100q0-12 12-12h92q11 0 14 12l10 46h38q16 0 16 18v36z"/>
      <path class="frost" d="M174 -136h96l10 50H174z"/>
      if mood is some(shown) { <Passengers mood={shown}/> }
      <path d="M184 -72h16M300 -78v8M309 -78v8M318 -78v8"/>
      <path class="yellow" d="M348 -80a10 10 0 0 0 0 20z"/>
      <path class="gray" d="M-4 -38h358v11H-4z"/>
    </g>
    <Wheel x={66} y={-27}/>
    match front_wheel {
      :attached => <Wheel x={286} y={-27}/>
      :missing => {}
      :ski => <Ski/>
    }
  </g>
}

view Passengers(mood: Mood) {
  <g transform="translate(192 -103) scale(.72)"><Head who={:otto} mood={mood}/></g>
  <g transform="translate(224 -99) scale(.62)"><Head who={:pip} mood={mood}/></g>
  <g transform="translate(255 -102) scale(.76)"><Head who={:marge} mood={mood}/></g>
}

// An empty bed would itself show a lack, so a tarp covers whatever hasn't been remembered yet.
view Tarp(height: Int) {
  <g class="tarp" transform="translate(0 -70)">
    <path class="purple" d="M4 0Q6 {-height} 50 {-height}q24 0 36 12Q160 {-height} 162 0z"/>
    <text x="52" y={42 - height} font-size="44">"?"</text>
  </g>
}

// The cargo is stacked three across, and none too straight.
view Pile(things: List<Thing>) {
  for i, thing in things key thing {
    (column, row) = (i % 3, i / 3)
    <g transform="translate({134 - column * 52 - row % 2 * 8} {-95 - row * 48}) rotate({i * 7 % 17 - 8}) scale(.88)">
      <Prop thing={thing}/>
    </g>
  }
}

pub view Wheel(x: Int, y: Int) {
  <g transform="translate({x} {y})">
    <g class="wheel">
      <circle class="dark" r="27"/>
      <circle class="white" r="13"/>
      <path d="M-6 0h12M0 -6v12"/>
    </g>
  </g>
}

view Ski() {
  <g class="ski">
    <path class="brown" d="M262 -10l17-26h14l17 26h-13l-11-16-11 16z"/>
    <path class="tan" d="M222 -11h108q18 0 26-18l10 5q-10 25-36 25H222z"/>
  </g>
}

view Bulb() {
  <path class="glass" d="M-12 -14q0-8-8-16a28 28 0 1 1 40 0q-8 8-8 16z"/>
  <path class="thin" d="M-4 -14l-7-34 7 6 4-8 4 8 7-6-7 34"/>
  <path class="gray" d="M-13 0v-14h26v14zM-13 -7h26"/>
  <path class="thin" d="M-42 0l17-36M42 0L25 -36"/>
}
