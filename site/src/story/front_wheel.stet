// What the story has left at the front of the truck.
import ../rules/trip { Episode }
import ../rules/troubles { Trouble }

pub type FrontWheel = attached | missing | ski

// `behind` has the troubles that the truck has left behind, or given up at.
pub fn front_wheel(behind: [Episode], stopped_by: Trouble? = none) -> FrontWheel {
  if stopped_by == :wheel { return :missing }
  loss = behind.last_where(episode => episode.trouble == :wheel) else return :attached
  match loss.answer.thing() {
    some(:magnet | :baguette) => :attached
    some(:planks) => :ski
    some(:engine_lore) => :missing
    some(_) => panic("a trip only accepts remedies")
    none => if loss.answer is :hard_way { :attached } else { :missing }
  }
}
