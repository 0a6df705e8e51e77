// Saves and links hold only choices, so they depend on every road and every term staying as it is.
// The files in published/ record those. If a test here fails, a change would break someone's save
// or link, so edit the files only if that's a price you mean to pay.
import ./day { budget, capacity }
import ./flashbacks { Complication, Flashback }
import ./helpers { first_crossing_code, save_from }
import ./logbook { Logbook }
import ./memory { time_step }
import ./roads { road, road_count }
import ./things { Thing }
import ./town { Place, clock, day_end, day_start, walk }
import ./trip { patience }
import ./trip_code
import ./troubles { Trouble }

const published_roads: Str = embed "published/roads.txt"
const published_terms: Str = embed "published/terms.txt"

// Each line has a trip's stars and its code. Every road has a three-star trip and a random one.
const published_links: Str = embed "published/links.txt"

pub data Link { stars: Int, code: Text }

pub fn Link.save(self) -> Logbook { save_from(@code) }

pub fn old_links() -> List<Link> {
  published_links.lines().map(line => {
    (stars, some(code)) = line.cut(' ') else panic("a line has two words")
    Link { stars: stars.to_int() else panic("a line starts with a number"), code }
  })
}

fn current_roads() -> List<Text> {
  var lines = List<Text>()
  for number in 1..=road_count {
    lines.push("{number}: {road(number).map(trouble => trouble.name).join(" ")}")
  }

  lines
}

fn current_terms() -> List<Text> {
  var lines: List<Text> = [
    "day: {clock(day_start)} to {clock(day_end)}, in steps of {time_step}",
    "limits: coins {budget}, crates {capacity}, hard ways {patience}",
  ]
  for place in Place.all {
    walks = Place.all.map(other => "{walk(place, other)}").join(" ")
    lines.push("place {place.name}: {clock(place.opens)} to {clock(place.closes)}, walks {walks}")
  }

  for thing in Thing.all { lines.push("thing {thing.name}: crates {thing.bulk}") }
  for flashback in Flashback.all {
    errand = "{flashback.thing.name} from {flashback.place.name} in {flashback.minutes} min"
    price = "coins {flashback.cost}, {describe(flashback.complication)}"
    lines.push("flashback {flashback.name}: {errand}, {price}")
  }

  for trouble in Trouble.all {
    remedies = trouble.remedies().map(thing => thing.name).join(" ")
    lines.push("trouble {trouble.name}: {remedies}, obvious {trouble.obvious?.name else "none"}")
  }

  lines
}

fn describe(complication: Complication) -> Text {
  match complication {
    :tagalong(thing) => "tagalong {thing.name}"
    :favor(favor) => "favor at {favor.place.name} from {clock(favor.start)} for {favor.minutes} min"
    :lack(thing) => "lack {thing.name}"
    :ban(place) => "ban {place.name}"
    :pursuer(pursuer) => "pursuer {troubles.caused_by(pursuer).name}"
  }
}

fn lines_not_in(lines: [Text], others: [Text]) -> List<Text> {
  lines.filter(line => not others.has(line))
}

fn expect_unchanged(current: [Text], file: Str) {
  published = file.lines().map(line => "{line}")
  expect lines_not_in(current, published) == lines_not_in(published, current)
}

test "every road stays as it was published" { expect_unchanged(current_roads(), published_roads) }

test "every term stays as it was published" { expect_unchanged(current_terms(), published_terms) }

test "old links still tell of whole trips with the same stars, and are still written that way" {
  link = each(old_links())
  expect link.save().replay().stars() == link.stars
  expect trip_code.encode(link.save()) == link.code
}

test "the tests' first crossing is the three-star trip that was published for road 1" {
  expect old_links()[0] == Link { stars: 3, code: first_crossing_code() }
}
