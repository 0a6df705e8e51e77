import ./flashbacks { Flashback }

test "a trouble yields to the obvious thing, and to three other flashbacks" {
  trouble = each(Trouble.all)
  expect trouble.yields_to(trouble.obvious)
  expect Flashback.all.count(flashback => trouble.yields_to(flashback.thing)) == 4
}

test "each thing comes from one flashback, and is good for at least three troubles" {
  thing = each(Thing.all)
  expect Flashback.all.count(flashback => flashback.brings(thing)) == 1
  expect Trouble.all.count(trouble => trouble.yields_to(thing)) >= 3
}
