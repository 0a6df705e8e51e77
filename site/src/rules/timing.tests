import ./helpers { day_with, fixed, save_after, saves_along }
import ./published { old_links }
import ./town { at }

fn timing_at(all: [Timing], start: Int) -> Timing {
  all.first_where(it => it.start == start) else panic("that time isn't offered")
}

test "a lack shuts a flashback out at any time, and a clash only at some" {
  all = timings(save_after(1, []).replay().day, :planks)
  (start, at_this_time): (Int, List<Flashback>) = each(
    (at(9), []),
    (at(9, minute: 45), [:cake, :baguette]),
    (at(12, minute: 15), [:permit, :engine_lore]),
  )
  expect losses(timing_at(all, start), all) == Losses { whenever: [:atlas], at_this_time }
  expect roomiest(all)?.start == at(9)
}

test "a tie for the most room goes to the most time left, and then to the earliest" {
  all = timings(save_after(11, [fixed(:engine_lore, 11)]).replay().day, :ice)
  (first, best) = (all[0], timing_at(all, at(18)))
  expect first.start == at(13, minute: 30) and first.minutes_left == 6 * 60
  expect losses(first, all)
    == Losses { whenever: [:fireworks], at_this_time: [:parasol, :camel_talk] }
  expect losses(best, all) == Losses { whenever: [:fireworks], at_this_time: [:compass, :costumes] }
  expect best.minutes_left == 7 * 60
  expect timing_at(all, at(18, minute: 15)) == Timing { ..best, start: at(18, minute: 15) }
  expect roomiest(all) == best and roomiest(all.reversed()) == best
}

test "a flashback with only one time shuts everything out whenever it was" {
  all = timings(day_with([(:planks, at(10, minute: 30))]), :permit)
  expect all.size == 1 and all[0].shut_out.has(:costumes)
  expect losses(all[0], all) == Losses { whenever: all[0].shut_out, at_this_time: [] }
}

test "a flashback that doesn't fit has no times, and so no best one" {
  all = timings(day_with([(:planks, at(9))]), :planks)
  expect all.is_empty() and roomiest(all) is none
}

test "fixing a flashback stops just those that it said it would, on every published trip" {
  days = saves_along(each(old_links()).save()).map(save => save.replay().day)
  for i in 1..days.size {
    (was, now) = (days[i - 1], days[i])
    chosen = now.memories.get(was.memories.size) else continue
    all = timings(was, chosen.flashback)
    told = losses(timing_at(all, chosen.start), all)
    stopped = Flashback.all.filter(
      it => it != chosen.flashback and was.objection(it) is none and now.objection(it) is not none
    )
    expect (told.whenever + told.at_this_time).sorted_by(it => Int(it)) == stopped
  }
}
