const brown = Nature { eumelanin: 500, pheomelanin: 400, growth: 400 }

test "a lock grows at its own rate" {
  var lock = Lock.new(brown, 100)
  lock.grow_until(30)
  expect lock.day() == 30 and lock.length() == 112
  expect lock.segment(0)?.eumelanin == 500_000
  expect lock.segment(each(-1, 112)) is none
}

test "growing a day at a time loses nothing to rounding" {
  var lock = Lock.new(brown, 0)
  for day in 1..=1000 { lock.grow_until(day) }
  expect lock.length() == 400
}

test "time doesn't go backward" {
  var lock = Lock.new(brown, 0)
  lock.grow_until(30)
  expect lock.grow_until(30) succeeds
  expect lock.grow_until(29) fails PastDay { today: 30 }
}

test "a cut only shortens, and a shaved lock grows back" {
  var lock = Lock.new(brown, 100)
  lock.cut(101)
  expect lock.length() == 100
  lock.cut(0)
  lock.grow_until(10)
  expect lock.length() == 4
}
