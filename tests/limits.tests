// Strand tests that show a lock to be weaker or stronger than its limit said.

import ../bounds { max_damage }
import ../hair { Breakage, Entry, OutOfOrder }
import ../product { Color }
import ../salon { honey, lock_after, look, marks, new_limit, on, overlap, visit }
import ../samples { copper, gloss, strong }

test "a new limit changes just the number" {
  var lock = lock_after([visit(0, copper)])
  expect lock.limit() == 1000
  expect lock.set_limit(600) is none
  expect lock.limit() == 600 and lock.day() == 0 and lock.length() == 300
  expect lock.colors() == List.filled(300, Color { red: 61, green: 29, blue: 19 })
  for at in 0..300 {
    expect lock.segment(at)?.damage == 40
    expect lock.history(at) == [Entry { day: 0, product: copper }]
  }
}

test "a lock is just as if it had always had its new limit" {
  limit = each(290, 1000, 1001)
  var lock = lock_after([visit(0, strong)])
  expect lock.set_limit(limit) is none
  expect lock.treat(on(copper, 100, 110)) is none
  expect lock == lock_after([visit(0, strong), visit(0, copper, 100, 110)], limit)

  // So the copper is still a toner.
  expect lock.bands(10).is_empty()
}

test "hair that's weaker than we thought breaks at an overlap" {
  is_revised = each(false, true)
  var lock = lock_after([visit(0, strong)])
  if is_revised { expect lock.set_limit(400) is none }
  lock.grow_until(60)
  expect lock.treat(on(strong, 0, 30))
    == if is_revised { Breakage { day: 60, at: 24, lost: 300, damage: 500 } } else { none }
}

test "hair that's stronger than we thought takes more, but doesn't come back" {
  var lock = lock_after(List.filled(4, visit(0, strong)))
  expect lock.set_limit(1250) is none
  expect lock.treat(on(strong)) is none
  expect lock.treat(on(strong, 100, 200)) == Breakage { day: 0, at: 100, lost: 200, damage: 1500 }
  expect lock.set_limit(2000) is none
  expect lock.length() == 100
}

test "a new limit holds for hair that grows later" {
  var lock = lock_after([])
  expect lock.set_limit(249) is none
  lock.grow_until(60)
  expect lock.treat(on(strong, 5, 10)) == Breakage { day: 60, at: 5, lost: 319, damage: 250 }
}

test "a limit may be at either end of its range" {
  var lock = lock_after([])
  expect lock.set_limit(max_damage) is none and lock.limit() == max_damage
  expect lock.set_limit(0) is none
  expect lock.treat(on(gloss)) is none
  expect lock.treat(on(copper, 100)) == Breakage { day: 0, at: 100, lost: 200, damage: 40 }
}

test "hair that's already over a new limit breaks at once, nearest the root" {
  var lock = lock_after([visit(0, strong, 100, 110), visit(0, strong, 200), visit(0, strong, 200)])
  lock.grow_until(60)
  expect lock.set_limit(500) is none
  expect lock.set_limit(249) == Breakage { day: 60, at: 124, lost: 200, damage: 250 }
  expect lock.limit() == 249 and lock.length() == 124
  expect lock.set_limit(1000) is none and lock.length() == 124
}

test "a break takes its band with it, and the hair that follows starts afresh" {
  var lock = lock_after(overlap)
  expect lock.set_limit(499) == Breakage { day: 60, at: 24, lost: 300, damage: 500 }
  expect marks(lock) == []

  lock.grow_until(120)
  expect lock.treat(on(strong, 0, 24)) is none
  expect lock.colors() == List.filled(48, honey) and marks(lock) == []
  expect lock.treat(on(strong, 40, 41)) == Breakage { day: 120, at: 40, lost: 8, damage: 500 }
}

test "a new limit can take all of the hair, and can be given to a lock with none" {
  var lock = lock_after([visit(0, copper)])
  expect lock.set_limit(39) == Breakage { day: 0, at: 0, lost: 300, damage: 40 }
  expect lock.set_limit(1000) is none and lock.length() == 0
  expect lock.set_limit(0) is none and lock.limit() == 0
}

test "a booked limit shows in a forecast, and is only kept when it's followed" {
  var lock = lock_after([])
  calendar = [visit(0, strong), new_limit(30, 400), visit(60, strong, 0, 30)]
  broken = Breakage { day: 60, at: 24, lost: 300, damage: 500 }
  expect lock.forecast(calendar, 10).breaks == [broken] and lock.limit() == 1000
  expect lock.follow(calendar) == [broken] and lock.limit() == 400
}

test "a booked limit takes effect in its place among the day's appointments" {
  var early = lock_after([])
  expect early.set_limit(200) is none
  var late = copy early

  expect early.follow([new_limit(10, 300), visit(10, strong)]).is_empty()
  expect early.length() == 304 and early.limit() == 300

  expect late.follow([visit(10, strong), new_limit(10, 300)])
    == [Breakage { day: 10, at: 0, lost: 304, damage: 250 }]
  expect late.length() == 0 and late.limit() == 300
}

test "a calendar that's out of order sets no limit" {
  var lock = lock_after([])
  calendar = each([new_limit(30, 400), look(20)], [look(30), new_limit(20, 400)])

  expect lock.forecast(calendar, 10) fails OutOfOrder { index: 1 }
  expect lock.follow(calendar) fails OutOfOrder { index: 1 }
  expect lock.day() == 0 and lock.limit() == 1000
}

test "a booked limit breaks worn hair on its day, even if the next one is higher" {
  var lock = lock_after([visit(0, strong, 100)])
  calendar = [new_limit(30, 249), new_limit(30, 2000), look(60)]
  broken = Breakage { day: 30, at: 112, lost: 200, damage: 250 }
  expect lock.forecast(calendar, 10).breaks == [broken] and lock.length() == 300
  expect lock.follow(calendar) == [broken]
  expect lock.length() == 124 and lock.limit() == 2000
}
