// Ordinary salon visits, and the bands that a colorist should be told about after each.

import ../hair { Appointment, Day, Lock, Nature, Treatment, tip }
import ../product { Color, Dye, Product }
import ../samples { gloss, lightener }
import ../span { Span }

const bleach = Product { action: :lighten, strength: 700, harshness: 250 }
const shampoo = Product { action: :wash, strength: 600, harshness: 0 }

const lilac = Product {
  action: :dye(Dye {
    color: Color { red: 170, green: 150, blue: 210 },
    fade: 200,
    resistance: 100,
  }),
  strength: 600,
  harshness: 10,
}

const copper = Product {
  action: :dye(Dye { color: Color { red: 150, green: 60, blue: 30 }, fade: 10, resistance: 250 }),
  strength: 500,
  harshness: 40,
}

// Puts each product on the same hair, in order.
fn visit(day: Day, products: [Product], from: Size = 0, to: Size = tip) -> List<Appointment> {
  products.map(product => Appointment {
    day,
    service: :treat(Treatment { product, span: Span { from, to } }),
  })
}

// One shampoo on each of days 5, 10 and so on to 55.
fn washes() -> List<Appointment> {
  [5, 10, 15, 20, 25, 30, 35, 40, 45, 50, 55].flat_map(day => visit(day, [shampoo]))
}

// Follows the calendar on a new lock, whose forecast has to have the same bands.
fn lock_after(calendar: [Appointment]) -> Lock {
  nature = Nature { eumelanin: 500, pheomelanin: 400, growth: 400, damage_limit: 1000 }
  var lock = Lock.new(nature, 300)
  forecast = lock.forecast(calendar, 10)
  expect lock.follow(calendar).is_empty()
  expect lock.bands(10) == forecast.bands
  lock
}

// Returns each band's ends and contrast.
fn marks(lock: Lock) -> List<(Size, Size, Int)> {
  lock.bands(10).map(band => (band.span.from, band.span.to, Int(band.contrast)))
}

// Returns the contrast between the segment at `at` and the one before it.
fn line_at(lock: Lock, at: Size) -> Int {
  (a, b) = (lock.colors()[at - 1], lock.colors()[at])
  max((Int(a.red) - b.red).abs(), max((Int(a.green) - b.green).abs(), (Int(a.blue) - b.blue).abs()))
}

test "a retouch of bleach and toner that just meets the faded lengths leaves no band" {
  lock = lock_after(visit(0, [bleach, lilac]) + washes() + visit(60, [bleach, lilac], 0, 24))
  expect marks(lock) == [] and line_at(lock, 24) == 26
}

test "a toner is still a toner after a shampoo, and still an application" {
  lock = lock_after(visit(0, [bleach]) + visit(60, [bleach, shampoo, lilac], 0, 24))
  expect marks(lock) == [] and line_at(lock, 24) == 36
  expect lock.segment(0)?.applications == 2
}

test "a dye is a toner only on the day of the lightener" {
  expect marks(lock_after(visit(0, [bleach]) + visit(1, [lilac], 100, 110))) == [(100, 110, 36)]
  expect marks(lock_after(visit(0, [bleach]) + visit(0, [lilac], 100, 110))) == []
}

test "toner on the lengths doesn't take the blame for a bleach overlap" {
  lock = lock_after(
    visit(0, [bleach, lilac])
      + washes()
      + visit(60, [bleach], 0, 30)
      + visit(60, [lilac, lilac], 30)
  )
  expect marks(lock) == [(24, 30, 100)]
}

test "a line between equal lightenings and equal layers marks neither side" {
  double = [bleach, bleach, lilac]
  lock = lock_after(visit(0, double) + washes() + visit(60, double, 0, 24))
  expect marks(lock) == [] and line_at(lock, 24) == 37
}

test "a narrow overlap stays narrow after an all-over lightening" {
  retouch = visit(60, [Product { ..copper, strength: 200 }], 0, 30)
  expect marks(lock_after(visit(0, [copper]) + retouch + visit(61, [bleach]))) == [(24, 30, 26)]
}

test "one dye can be a toner on some hair and a second layer on the rest" {
  lock = lock_after(visit(0, [bleach]) + visit(0, [copper], 0, 30) + visit(0, [lilac], 24))
  expect marks(lock) == [(24, 30, 45)]
}

test "old dye under a lightener is a band all the way to the tip" {
  expect marks(lock_after(visit(0, [copper]) + visit(60, [bleach]))) == [(24, 324, 37)]
}

test "a product counts even at no strength" {
  stripe = visit(0, [bleach]) + visit(0, [copper], 100, 110)
  expect marks(lock_after(stripe)) == []

  // A dye of no strength takes the toner's turn, and a lightener of none is a second lightening.
  idle = Product { ..each(lilac, bleach), strength: 0 }
  lock = lock_after(visit(0, [bleach]) + visit(0, [idle, copper], 100, 110))
  expect marks(lock) == [(100, 110, line_at(lock, 100))]
}

type Weeks = Int where 1 <= it <= 12

test "exact retouches never leave a band" (products: List<Product>, waits: List<Weeks>) {
  formula = products.first_items(6).map(product => Product { ..product, harshness: 0 })
  var calendar = visit(0, formula), day = 0
  for weeks in waits.first_items(20) {
    regrowth = (day + 7 * weeks) * 400 / 1000 - day * 400 / 1000
    day += 7 * weeks
    calendar += visit(day, [shampoo, shampoo]) + visit(day, formula, 0, regrowth)
  }

  expect marks(lock_after(calendar)) == []
}

// README.md gives the rest as limits.

test "a stripe with untreated hair on both sides isn't marked" {
  lock = lock_after(visit(0, [bleach, bleach], 100, 110))
  expect marks(lock) == [] and line_at(lock, 100) > 100
}

test "a patch with soft edges isn't marked" {
  var calendar = visit(0, [bleach])
  for step in 0..20 {
    calendar += visit(1, [Product { ..copper, strength: 30, harshness: 0 }], 100 + step, 150 - step)
  }

  lock = lock_after(calendar)
  expect marks(lock) == [] and Int(lock.colors()[99].green) - lock.colors()[125].green > 50
}

test "a strip that a retouch missed isn't marked, though its neighbors may be" {
  missed = visit(0, [bleach]) + visit(60, [bleach], 0, 20)
  expect marks(lock_after(missed)) == []
  expect marks(lock_after(missed + visit(61, [bleach]))).map(band => (band.0, band.1))
    == [(0, 20), (24, 324)]
}

test "products are counted and not weighed, so a weak one can hide an overlap or move its mark" {
  overlap = visit(0, [bleach]) + visit(60, [bleach], 0, 30)
  expect marks(lock_after(overlap)) == [(24, 30, 61)]

  weak = lightener(50, 10)
  around = visit(60, [weak], 0, 24) + visit(60, [weak], 30)
  level = lock_after(overlap + around)
  stripe = Color { red: 222, green: 188, blue: 142 }
  rest = Color { red: 173, green: 131, blue: 85 }
  expect level.colors() == List.filled(24, rest) + List.filled(6, stripe) + List.filled(294, rest)
  expect marks(level) == []

  expect marks(lock_after(overlap + around + around)) == [(0, 24, 54), (30, 324, 54)]
}

test "any later all-over dye or lightener can make a band of the old lengths" {
  regrown = visit(0, [bleach]) + [Appointment { day: 60, service: :look }]
  expect marks(lock_after(regrown)) == [] and line_at(lock_after(regrown), 24) == 94
  expect marks(lock_after(regrown + visit(60, [gloss]))) == [(24, 324, 69)]

  idle = Product { ..each(gloss, bleach), strength: 0 }
  expect marks(lock_after(regrown + visit(60, [idle]))) == [(24, 324, 94)]
}
