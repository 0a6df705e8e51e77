// The words of the crossing. A line may only say that something is missing if it's read from the
// day's lacks, or a later flashback could contradict it.
import ../rules/day { Day }
import ../rules/things { Thing }
import ../rules/trip { Episode }
import ../rules/troubles { Trouble }

pub table narration(trouble: Trouble) -> Literal {
  :soft_sand => "The road went soft, and the truck sat down in it."
  :border    => "We came to a border. Nobody could say what it was between."
  :radiator  => "The radiator began to whistle like a kettle."
  :gorge     => "There had clearly been a bridge here once."
  :camel     => "A camel had the whole desert to sit in, and had chosen the road."
  :bandit    => "A bandit leapt out from behind a rock much smaller than he was."
  :sandstorm => "The horizon stood up and came toward us."
  :signpost  => "The road forked four ways. The signpost was no help."
  :engine    => "The engine coughed, apologized, and died."
  :wheel     => "We were overtaken by our own front wheel."
  :wedding   => "A wedding was being held across the full width of the road."
  :sphinx    => "A sphinx lay across the road. She was sick of riddles."
  :dune      => "A dune had wandered onto the road in the night."
  :hermit    => "A hermit barred the way. He had been in the sun for thirty years."
  :boulder   => "There was one boulder in four hundred miles, and here it was."
  :film      => "The road had been closed for a motion picture."
  :bees      => "The bees had followed the honey cake all the way from town."
  :mayor     => "The mayor overtook us on a penny-farthing."
}

// What's said by whoever is in the way, or else by the vulture.
pub table challenge(trouble: Trouble) -> Literal? {
  :soft_sand => "Take your time."
  :border    => "Papers, please."
  :radiator  => "Ooh. Steamed."
  :camel     => "Hmph."
  :bandit    => "Your bulb or your life!"
  :engine    => "Don't mind me."
  :wedding   => "What did you bring us?"
  :sphinx    => "Tell me something I don't know."
  :hermit    => "I am NOT in a mood!"
  :film      => "Cut! Who ordered a truck?"
  :bees      => "We'd like a wordzzz."
  :mayor     => "That is MY shovel!"
  :gorge or :sandstorm or :signpost or :wheel or :dune or :boulder => none
}

table plea(trouble: Trouble) -> Literal {
  :camel   => "Shoo?"
  :bandit  => "Can we think it over?"
  :engine  => "That's a new noise."
  :wheel   => "That one looks familiar."
  :wedding => "We're friends of the road."
  :sphinx  => "Um."
  :hermit  => "Lovely day for it!"
  :film    => "Act natural."
  :bees    => "Wind up the window."
  :mayor   => "Nobody wave."
  else     => "Hang on a minute…"
}

pub fn crew_line(trouble: Trouble, day: Day) -> Text {
  if trouble.obvious is some(thing) and day.lacks.has(thing) {
    "What do you mean, we have no {noun(thing)}?"
  } else {
    "{plea(trouble)}"
  }
}

table hard_way(trouble: Trouble) -> Literal {
  :soft_sand => "We dug it out with Otto's hat."
  :border    => "We applied for citizenship, and waited."
  :radiator  => "We took turns blowing on it."
  :gorge     => "We carried the truck down and up again, in pieces."
  :camel     => "We moved the road."
  :bandit    => "He settled for all of our socks."
  :sandstorm => "We sat it out. We'll be crunching for years."
  :signpost  => "We tried all four. It was the fourth."
  :engine    => "We pushed until it started out of pity."
  :wheel     => "We chased it for six miles on foot."
  :wedding   => "We washed up for three hundred guests."
  :sphinx    => "Otto told his life story until she fell asleep."
  :dune      => "We moved it by the pocketful."
  :hermit    => "We listened to all of his opinions."
  :boulder   => "We wore it down with a teaspoon."
  :film      => "We played a rock formation for ninety takes."
  :bees      => "We let them make their points, one at a time."
  :mayor     => "We heard his speech on civic property. Twice."
}

pub fn outcome(episode: Episode) -> Literal {
  if episode.answer.thing() is some(thing) {
    return troubles.remedy(episode.trouble, thing) else panic("a trip only accepts remedies")
  }

  if episode.answer is :hard_way {
    hard_way(episode.trouble)
  } else {
    "Marge pulled the handbrake."
  }
}

// Which of the things that would have helped the story has shown to be missing.
pub fn confession(trouble: Trouble, day: Day) -> Text {
  missing = trouble.remedies().filter(thing => day.lacks.has(thing))
  if missing.is_empty() { "We had used up every trick." } else { "We had {none_of(missing)}." }
}

pub fn noun(thing: Thing) -> Text { thing.label.lower_ascii() }

// Gives a phrase such as "no rope, no ice and no goat".
pub fn none_of(things: [Thing]) -> Text {
  var phrases = things.map(thing => "no {noun(thing)}")
  last = phrases.pop() else return ""
  if phrases.is_empty() { last } else { "{phrases.join(", ")} and {last}" }
}

expect none_of([:rope]) == "no rope"
expect none_of([:rope, :ice, :goat]) == "no rope, no ice and no goat"
