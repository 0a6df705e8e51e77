// A finished trip as text for a link, such as "1-planks.540-hard_way-goat-…".
import ./flashbacks { Flashback }
import ./logbook { Logbook }
import ./memory { Memory, Time }
import ./roads { RoadNumber }
import ./things { Thing }
import ./trip { Answer }

// The code has just the answers that were played, since a logbook may be cut short.
pub fn encode(log: Logbook) -> Text {
  words = log.replay().episodes.map(episode => encode_answer(episode.answer))
  "{log.road}-{words.join("-")}"
}

fn encode_answer(answer: Answer) -> Text {
  match answer {
    :remember(memory) => "{memory.flashback.name}.{memory.start}"
    :unpack(thing) => "{thing.name}"
    :hard_way => "hard_way"
    :give_up => "give_up"
  }
}

// This is none unless the code tells of a whole trip that keeps the rules.
pub fn decode(code: Str) -> Logbook? {
  (number, some(words)) = code.cut('-') else return none
  var log = Logbook { road: try RoadNumber.of(try number.to_int()), has_driven_on: true }
  for word in words.split('-') { log.answers.push(try decode_answer(word)) }

  played = log.replay()
  if played.is_over() and played.episodes.size == log.answers.size { log } else { none }
}

fn decode_answer(word: Str) -> Answer? {
  match word.cut('.') {
    ("hard_way", none) => :hard_way
    ("give_up", none) => :give_up
    (name, none) => :unpack(try Thing.from_name(name))
    (name, some(minutes)) => {
      start = try Time.of(try minutes.to_int())
      :remember(Memory { flashback: try Flashback.from_name(name), start })
    }
  }
}
