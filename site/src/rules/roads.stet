// The numbered roads. A number always gives the same troubles, so a road can be tried again, or
// passed on to a friend.
import random
import ./troubles { Trouble }

pub const road_count = 40
const troubles_per_road = 12

// With this seed, every road can be crossed without the hard way, as a test checks.
const seed = 1

pub type RoadNumber = Int where 1 <= it <= road_count

// The first road is laid out by hand, to start with the plainest troubles.
const first_road: List<Trouble> = [
  :soft_sand, :engine, :camel, :border, :sandstorm, :hermit, :gorge, :sphinx, :bandit, :radiator,
  :signpost, :wedding,
]

pub fn road(number: RoadNumber) -> List<Trouble> {
  if number == 1 { return first_road }
  var shuffler = random.stream(seed, number)
  shuffler.sample(Trouble.all.filter(trouble => trouble is not (:bees | :mayor)), troubles_per_road)
}

pub fn next_road(number: RoadNumber) -> RoadNumber { number % road_count + 1 }
