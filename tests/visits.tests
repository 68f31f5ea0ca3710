// Ordinary salon visits, and the bands that a colorist should be told about after each.

import ../hair { Appointment, Lock }
import ../product { Color, Product }
import ../salon { lock_after, look, marks, on, overlap, sitting }
import ../samples { copper, gentle_shampoo, gloss, lightener, lilac, strong }

// One shampoo on each of days 5, 10 and so on to 55.
fn washes() -> List<Appointment> {
  [5, 10, 15, 20, 25, 30, 35, 40, 45, 50, 55].flat_map(day => sitting(day, [gentle_shampoo]))
}

// Returns the contrast between the segment at `at` and the one before it.
fn line_at(lock: Lock, at: Size) -> Int {
  (a, b) = (lock.colors()[at - 1], lock.colors()[at])
  max((Int(a.red) - b.red).abs(), max((Int(a.green) - b.green).abs(), (Int(a.blue) - b.blue).abs()))
}

test "a retouch of bleach and toner that just meets the faded lengths leaves no band" {
  lock = lock_after(sitting(0, [strong, lilac]) + washes() + sitting(60, [strong, lilac], 0, 24))
  expect marks(lock) == [] and line_at(lock, 24) == 26
}

test "a toner is still a toner after a shampoo, and still an application" {
  lock = lock_after(sitting(0, [strong]) + sitting(60, [strong, gentle_shampoo, lilac], 0, 24))
  expect marks(lock) == [] and line_at(lock, 24) == 36
  expect lock.segment(0)?.applications == 2
}

test "a dye is a toner only on the day of the lightener" {
  expect marks(lock_after(sitting(0, [strong]) + sitting(1, [lilac], 100, 110))) == [(100, 110, 36)]
  expect marks(lock_after(sitting(0, [strong]) + sitting(0, [lilac], 100, 110))) == []
}

test "toner on the lengths doesn't take the blame for a bleach overlap" {
  lock = lock_after(
    sitting(0, [strong, lilac])
      + washes()
      + sitting(60, [strong], 0, 30)
      + sitting(60, [lilac, lilac], 30)
  )
  expect marks(lock) == [(24, 30, 100)]
}

test "a line between equal lightenings and equal layers marks neither side" {
  double = [strong, strong, lilac]
  lock = lock_after(sitting(0, double) + washes() + sitting(60, double, 0, 24))
  expect marks(lock) == [] and line_at(lock, 24) == 37
}

test "a narrow overlap stays narrow after an all-over lightening" {
  retouch = sitting(60, [Product { ..copper, strength: 200 }], 0, 30)
  expect marks(lock_after(sitting(0, [copper]) + retouch + sitting(61, [strong]))) == [(24, 30, 26)]
}

test "one dye can be a toner on some hair and a second layer on the rest" {
  lock = lock_after(sitting(0, [strong]) + sitting(0, [copper], 0, 30) + sitting(0, [lilac], 24))
  expect marks(lock) == [(24, 30, 45)]
}

test "old dye under a lightener is a band all the way to the tip" {
  expect marks(lock_after(sitting(0, [copper]) + sitting(60, [strong]))) == [(24, 324, 37)]
}

test "a product counts even at no strength" {
  stripe = sitting(0, [strong]) + sitting(0, [copper], 100, 110)
  expect marks(lock_after(stripe)) == []

  // A dye of no strength takes the toner's turn, and a lightener of none is a second lightening.
  idle = Product { ..each(lilac, strong), strength: 0 }
  lock = lock_after(sitting(0, [strong]) + sitting(0, [idle, copper], 100, 110))
  expect marks(lock) == [(100, 110, line_at(lock, 100))]
}

test "a band shows only while its contrast is more than the tolerance" {
  lock = lock_after(overlap)
  expect marks(lock, each(0, 60)) == [(24, 30, 61)]
  expect marks(lock, each(61, 255)) == []
}

test "what a cut leaves of a band grows out, and stays a band" {
  var lock = lock_after(overlap)
  lock.cut(27)
  expect marks(lock) == [(24, 27, 61)]
  lock.grow_until(120)
  expect marks(lock) == [(48, 51, 61)]
  expect lock.treat(on(strong, 0, 30)) is none
  expect marks(lock) == [(24, 30, 61), (48, 51, 61)]
}

type Weeks = Int where 1 <= it <= 12

test "exact retouches never leave a band" (products: List<Product>, waits: List<Weeks>) {
  formula = products.first_items(6).map(product => Product { ..product, harshness: 0 })
  var calendar = sitting(0, formula), day = 0
  for weeks in waits.first_items(20) {
    regrowth = (day + 7 * weeks) * 400 / 1000 - day * 400 / 1000
    day += 7 * weeks
    calendar += sitting(day, [gentle_shampoo, gentle_shampoo]) + sitting(day, formula, 0, regrowth)
  }

  expect marks(lock_after(calendar)) == []
}

// README.md gives the rest as limits.

test "a stripe with untreated hair on both sides isn't marked" {
  lock = lock_after(sitting(0, [strong, strong], 100, 110))
  expect marks(lock) == [] and line_at(lock, 100) > 100
}

test "a patch with soft edges isn't marked" {
  var calendar = sitting(0, [strong])
  faint = Product { ..copper, strength: 30, harshness: 0 }
  for step in 0..20 { calendar += sitting(1, [faint], 100 + step, 150 - step) }

  lock = lock_after(calendar)
  expect marks(lock) == [] and Int(lock.colors()[99].green) - lock.colors()[125].green > 50
}

test "a strip that a retouch missed isn't marked, though its neighbors may be" {
  missed = sitting(0, [strong]) + sitting(60, [strong], 0, 20)
  expect marks(lock_after(missed)) == []
  expect marks(lock_after(missed + sitting(61, [strong]))).map(band => (band.0, band.1))
    == [(0, 20), (24, 324)]
}

test "products are counted and not weighed, so a weak one can hide an overlap or move its mark" {
  expect marks(lock_after(overlap)) == [(24, 30, 61)]

  weak = lightener(50, 10)
  around = sitting(60, [weak], 0, 24) + sitting(60, [weak], 30)
  level = lock_after(overlap + around)
  stripe = Color { red: 222, green: 188, blue: 142 }
  rest = Color { red: 173, green: 131, blue: 85 }
  expect level.colors() == List.filled(24, rest) + List.filled(6, stripe) + List.filled(294, rest)
  expect marks(level) == []

  expect marks(lock_after(overlap + around + around)) == [(0, 24, 54), (30, 324, 54)]
}

test "any later all-over dye or lightener can make a band of the old lengths" {
  regrown = sitting(0, [strong]) + [look(60)]
  expect marks(lock_after(regrown)) == [] and line_at(lock_after(regrown), 24) == 94
  expect marks(lock_after(regrown + sitting(60, [gloss]))) == [(24, 324, 69)]

  idle = Product { ..each(gloss, strong), strength: 0 }
  expect marks(lock_after(regrown + sitting(60, [idle]))) == [(24, 324, 94)]
}
