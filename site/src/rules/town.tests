test "a walk takes a quarter of an hour for each block" {
  expect walk(:yard, :scrapyard) == 15
  expect walk(:bakery, :market) == 30
  expect walk(:library, :yard) == 60
}

test "times read as they would on a clock" {
  expect clock(at(8)) == "8:00" and clock(at(19, minute: 45)) == "19:45"
  expect [0, 45, 60, 135].map(span) == ["0 min", "45 min", "1 h", "2 h 15 min"]
}
