// The backdrops of the crossing, which are 800 by 360. The road runs along y = 320.
import ../rules/itinerary
import ../rules/things { Thing }
import ../rules/trip { Trip }
import ../story/front_wheel { front_wheel }
import ./people { Crew }
import ./truck { Truck }

// Each light's colors are in art.css.
pub table Light | sun_x: Int | sun_y: Int {
  dawn          | 470        | 195
  morning       | 440        | 110
  noon          | 420        | 50
  afternoon     | 450        | 115
  dusk          | 450        | 205
  night         | 110        | 60
}

// The day wears on as the truck goes. `stage` is how many troubles are behind it.
pub table light_at(stage: Int) -> Light {
  0..=1 => :dawn
  2..=4 => :morning
  5..=7 => :noon
  8..=9 => :afternoon
  else  => :dusk
}

pub view Desert(light: Light, stage: Int, label: Str, children: view()) {
  <svg class="art desert light-{light.name}" viewBox="0 0 800 360" role="img" aria-label={label}>
    <path class="sky bare" d="M0 0h800v360H0z"/>
    <g class="bare" transform="translate({light.sun_x} {light.sun_y})">
      <circle class="glow" r="190"/>
      <circle class="glow" r="100"/>
      <circle class="sun" r="36"/>
    </g>
    if light == :night {
      <path
        class="stars"
        d="M40 150h.1M230 40h.1M300 110h.1M390 30h.1M470 140h.1M540 60h.1M620 170h.1M760 30h.1"
      />
    }
    <Horizon stage={stage}/>
    <path class="ground" d="M-5 262q200-26 400-6t410-10v120H-5z"/>
    <path class="track bare" d="M0 296q400-10 800 0v42q-400 10-800 0z"/>
    <path
      class="thin faint"
      d="M30 350h40M190 352h18M430 318h36M520 351h50M690 312h30M420 276h30M740 272h24"
    />
    children()
  </svg>
}

// The same mesas slide along, so that no two stages look quite alike.
view Horizon(stage: Int) {
  <g transform="translate({-(stage * 370 % 800)} 0)">
    for x in [0, 800] {
      <g transform="translate({x} 0)">
        <path
          class="cloud bare"
          d="M90 84q4-18 24-14q14-24 40-6q26-6 30 20zM600 130q6-16 22-11q20-18 36 0q16-2 20 11z"
        />
        <path
          class="mesa bare"
          d="M0 270v-40l40-6 20-56h70l14 50 60 16 130 4 60-12 90 10 40-10 12-40h30l8 22h22l10-62h62l22 70 110 14v40z"
        />
        <path class="cactus" d="M770 262v-58M770 240q-18 0-18-22M770 230q16 0 16-16"/>
      </g>
    }
  </g>
}

pub view Departure(cargo: List<Thing>, has_tarp: Bool = false) {
  <Desert light={:dawn} stage={1} label="The truck leaves town at dawn">
    <path class="brown" d="M676 290v-100h10v100z"/>
    <path class="white" d="M610 176h132l24 24-24 24H610z"/>
    <text x="682" y="208" font-size="22">"SEA 400 MI"</text>
    <g class="rolling" transform="translate(76 322)">
      <Dust/>
      <Truck cargo={cargo} cab={:crewed(:glad)} has_tarp={has_tarp}/>
    </g>
  </Desert>
}

pub view Dust() {
  <path class="white dust" d="M-10 -2q6-24-16-24q-10-20-30-4q-22-4-20 14q-16 4-8 14z"/>
  <path d="M-20 -56h-50M-16 -76h-30"/>
}

pub view Arrival(trip: Trip) {
  <Desert light={:night} stage={2} label="The crew cheers under a shining lighthouse">
    <path class="blue" d="M805 226H560q110 30 90 60t60 80h95z"/>
    <path class="beam bare" d="M700 76L0 0v170zM700 76l100-14v34z"/>
    <path class="gray" d="M620 306l24-30h116l28 30z"/>
    <path class="white" d="M660 278l18-176h44l18 176z"/>
    <path class="red" d="M674 138h52l4 36h-60zM667 210h66l4 36h-74zM672 56l28-28 28 28z"/>
    <path class="yellow" d="M680 56h40v38h-40z"/>
    <path class="dark" d="M666 94h68v9h-68zM690 278v-16q10-14 20 0v16z"/>
    <ParkedTruck trip={trip}/>
    <Crew mood={:glad} x={510} y={330}/>
  </Desert>
}

pub view Campsite(trip: Trip) {
  <Desert
    light={:night}
    stage={trip.episodes.size}
    label="The crew stands by a campfire in the desert"
  >
    <ellipse class="beam bare" cx="650" cy="322" rx="140" ry="28"/>
    <ParkedTruck trip={trip}/>
    <Crew mood={:worried} x={530} y={326}/>
    <path class="orange" d="M664 320q-20-24 2-50l8 14q0-24 16-38q0 24 16 38t-2 36z"/>
    <path class="yellow bare" d="M674 318q-6-16 11-32q16 18 10 32z"/>
    <path class="brown" d="M648 316l72 8-1 10-72-8z"/>
  </Desert>
}

// The truck at the end of a trip. If it reached the sea, its bulb is in the lighthouse.
view ParkedTruck(trip: Trip) {
  <g transform="translate(30 322)">
    <Truck
      cargo={itinerary.cargo(trip.day)}
      cab={:empty}
      front_wheel={front_wheel(trip.episodes)}
      has_bulb={trip.phase != :arrived}
    />
  </g>
}
