// What the story has left at the front of the truck.
import ../rules/trip { Episode }
import ../rules/troubles { Trouble }

pub type FrontWheel = attached | missing | ski

// While the truck is stopped by a trouble, with these episodes behind it.
pub fn front_wheel_at(trouble: Trouble, behind: [Episode]) -> FrontWheel {
  if trouble == :wheel { :missing } else { front_wheel_after(behind) }
}

pub fn front_wheel_after(episodes: [Episode]) -> FrontWheel {
  loss = episodes.last_where(episode => episode.trouble == :wheel) else return :attached
  match loss.answer.thing() {
    some(:magnet | :baguette) => :attached
    some(:planks) => :ski
    some(:engine_lore) => :missing
    some(_) => panic("a trip only accepts remedies")
    none => if loss.answer is :hard_way { :attached } else { :missing }
  }
}
