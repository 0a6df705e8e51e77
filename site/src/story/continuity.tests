// Reads the story's words as a picky reader would, and holds them to what the rules have recorded.
import ../rules/flashbacks { Flashback }
import ../rules/memory { Activity }
import ../rules/published { old_links }
import ../rules/roads
import ../rules/things { Thing }
import ../rules/trip { Episode, Trip }
import ../rules/troubles { Trouble }
import ../rules/day { Day }
import ./road_lines
import ./town_lines

// The words in lower case, with a space on each side of every one.
fn spaced(text: Str) -> Text {
  var letters = " "
  for byte in text.lower_ascii().bytes {
    letters.push(if byte is 'a'..='z' | '-' { byte } else { ' ' })
  }

  letters + " "
}

// The things that the text says there's none of.
pub fn lacks_told(text: Str) -> List<Thing> {
  words = spaced(text)
  Thing.all.filter(thing => names_for(thing).any(name => words.contains(" no {name} ")))
}

fn things_named(text: Str) -> List<Thing> {
  words = spaced(text)
  Thing.all.filter(thing => names_for(thing).any(name => words.contains(" {name} ")))
}

fn names_for(thing: Thing) -> List<Text> {
  singular = thing.name.strip_suffix("s") else thing.name
  [thing.label.lower_ascii(), "{singular}", "{singular}s"]
}

expect lacks_told("No cake, no giant magnet, a piano rope and no icehouse.") == [:magnet, :cake]
expect things_named("A plank, two shovels and a nice tightrope.") == [:planks, :shovel]

pub fn recorded_lacks(day: Day) -> List<Thing> { Thing.all.filter(thing => day.lacks.has(thing)) }

fn scene(activity: Activity) -> Text {
  remark = town_lines.remark(activity) else ""
  "{town_lines.title(activity)}. {town_lines.narration(activity)} {remark}"
}

test "a flashback's twist and small print tell of just the lack that it records" {
  flashback = each(Flashback.all)
  recorded = Thing.all.filter(thing => flashback.complication == :lack(thing))
  expect lacks_told(town_lines.twist(:errand(flashback))) == recorded
  expect lacks_told(town_lines.small_print(flashback)) == recorded

  // The scene is shown before the flashback is fixed, when nothing has been recorded.
  expect lacks_told(scene(:errand(flashback))).is_empty()
}

test "a flashback's lines name nothing that it leaves open" {
  flashback = each(Flashback.all)
  var text = "{scene(:errand(flashback))} {town_lines.twist(:errand(flashback))}"
  if flashback.complication is :favor(favor) {
    lines = "{scene(:favor(favor))} {town_lines.twist(:favor(favor))}"
    expect lacks_told(lines).is_empty()
    text.add(" {lines}")
  }

  for thing in things_named(text) {
    expect flashback.brings(thing) or flashback.complication == :lack(thing)
  }
}

test "lunch's lines tell of no lack, and name nothing but its guest" {
  guest: Thing? = each(none, some(Thing.goat), some(Thing.penguin), some(Thing.grandpa))
  text = "{scene(:lunch(guest))} {town_lines.twist(:lunch(guest))}"
  expect lacks_told(text).is_empty()
  expect things_named(text) == Thing.all.filter(thing => thing == guest)
}

// A pursuer only comes if the crew has what it's after.
fn is_after(trouble: Trouble, thing: Thing) -> Bool {
  Flashback.all.any(
    it => it.brings(thing)
      and it.complication is :pursuer(who)
      and troubles.caused_by(who) == trouble
  )
}

test "a trouble's fixed lines tell of no lack, and name nothing that might not be packed" {
  trouble = each(Trouble.all)
  lines: List<Text> = [
    "{road_lines.narration(trouble)}",
    "{road_lines.challenge(trouble) else ""}",
    road_lines.crew_line(trouble, Day()),
    "{road_lines.outcome(Episode { trouble, answer: :hard_way })}",
    "{road_lines.outcome(Episode { trouble, answer: :give_up })}",
  ]
  for line in lines {
    expect lacks_told(line).is_empty() and things_named(line).all(it => is_after(trouble, it))
  }

  for thing in trouble.remedies() {
    line = road_lines.outcome(Episode { trouble, answer: :unpack(thing) })
    expect lacks_told(line).is_empty()
    expect things_named(line).all(it => it == thing or is_after(trouble, it))
  }
}

test "at each panel of a trip, the lacks that have been told of are those that are recorded" {
  log = each(old_links()).save()
  var played = Trip(roads.road(log.road)), story = ""
  for answer in log.answers {
    trouble = played.ahead[0]
    story.add(road_lines.crew_line(trouble, played.day))
    expect lacks_told(story) == recorded_lacks(played.day)

    expect played.answer(answer)
    match answer {
      :remember(chosen) => story.add(town_lines.twist(:errand(chosen.flashback)))
      :unpack(_) => {}
      :hard_way | :give_up => story.add(road_lines.confession(trouble, played.day))
    }

    expect lacks_told(story) == recorded_lacks(played.day)
    played.drive_on()
  }
}
