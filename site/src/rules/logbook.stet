// The player's choices, which are all that's saved or shared. A trip is always rebuilt by playing
// them again, so a logbook that was edited by hand can't break a rule.
import json { Json }
import ./roads { RoadNumber }
import ./trip { Answer, Trip }

pub data Logbook {
  road: RoadNumber = 1,
  answers: List<Answer> = [],
  // Whether the player has moved on from the last answer, or from town if there's none yet.
  has_driven_on: Bool = false,
}

pub Logbook is Json

// Stops at the first answer that the rules don't allow.
pub fn Logbook.replay(self) -> Trip {
  var played = Trip(roads.road(@road))
  for answer in @answers {
    played.drive_on()
    if not played.answer(answer) { break }
  }

  if @has_driven_on { played.drive_on() }
  played
}

pub fn Logbook.has_set_out(self) -> Bool { @has_driven_on or not @answers.is_empty() }
