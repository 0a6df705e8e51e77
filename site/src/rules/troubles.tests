import ./flashbacks { Flashback }

test "a trouble yields to four flashbacks, including any obvious one" {
  trouble = each(Trouble.all)
  if trouble.obvious is some(thing) { expect trouble.yields_to(thing) }
  expect Flashback.all.count(flashback => trouble.yields_to(flashback.thing)) == 4
}

test "each thing comes from one flashback, and is good for at least three troubles" {
  thing = each(Thing.all)
  expect Flashback.all.count(flashback => flashback.brings(thing)) == 1
  expect Trouble.all.count(trouble => trouble.yields_to(thing)) >= 3
}
