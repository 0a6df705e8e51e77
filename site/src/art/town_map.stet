// The town from above, with the crew's route along its streets.
import ../rules/day { Day }
import ../rules/itinerary { Walk }
import ../rules/town { Place }
import ./street { Building }

// Each building stands just above and to the right of its street corner.
fn corner(place: Place) -> (Int, Int) { (18 + place.column * 114, 58 + place.row * 62) }

fn along_streets(leg: Walk) -> Text {
  (from, to) = (corner(leg.from), corner(leg.to))
  "M{from.0} {from.1}H{to.0}V{to.1}"
}

pub view TownMap(day: Day) {
  live stops = itinerary.stops(day)

  <svg
    class="art town-map"
    viewBox="0 0 360 198"
    role="img"
    aria-label="A map of the town, with the crew's route"
  >
    <path class="streets" d="M0 58h360M0 120h360M0 182h360M18 0v198M132 0v198M246 0v198"/>
    for place in Place.all { <Block place={place}/> }
    <path class="footsteps" d={itinerary.walks(@stops).map(along_streets).join("")}/>
    for place in Place.all {
      numbers =
        List.filled_by(@stops.size, i => i + 1).filter(number => @stops[number - 1].place == place)
      if not numbers.is_empty() { <Marker place={place} numbers={numbers}/> }
    }
  </svg>
}

view Block(place: Place) {
  <g transform="translate({corner(place).0} {corner(place).1})">
    <g transform="translate(27 -8) scale(.17)" stroke-width="8"><Building place={place}/></g>
    <text x="78" y="-28" font-size="11.5">{place.label}</text>
    <text class="hours" x="78" y="-14" font-size="11.5">{place.hours()}</text>
  </g>
}

view Marker(place: Place, numbers: List<Int>) {
  live half_width = 4 + numbers.size * 5

  <g class="marker" transform="translate({corner(place).0} {corner(place).1})">
    <rect class="yellow thin" x={-@half_width} y="-9" width={@half_width * 2} height="18" rx="9"/>
    <text y="4" font-size="12">{numbers.map(number => "{number}").join(",")}</text>
  </g>
}
