// Color corrections that a colorist might ask for, and the plan that each should get.

import ../bands { contrast_of }
import ../bounds { max_damage }
import ../hair { Day, Lock, Nature, PastDay, Plan, Request }
import ../product { Color, Formula, Product }
import ../salon { brown, cut, honey, lock_after, look, on, overlap, visit }
import ../samples { copper, gloss, lightener, medium, mild, shampoo, strong }
import ../shortfalls { Reason }
import ../zones { Choice }

const amber = Color { red: 180, green: 130, blue: 83 }
const usual_shelf: List<List<Product>> = [[mild], [medium], [strong], [strong, medium], [gloss]]

fn Lock.plan_for(
  self,
  day: Day = 60,
  target: Color = honey,
  shelf: [List<Product>] = usual_shelf,
  narrowest: Int = 5,
  reserve: Int = 0,
) -> Plan {
  formulas = shelf.map(products => Formula { products })
  @plan(Request { day, target, tolerance: 10, shelf: formulas, narrowest, reserve })
}

fn missed_strip() -> Lock { lock_after([visit(0, strong), visit(60, strong, 0, 18)]) }

fn zones_of(plan: Plan) -> List<(Size, Size, Choice)> {
  plan.zones.map(zone => (zone.span.from, zone.span.to, zone.choice))
}

fn shortfalls_of(plan: Plan) -> List<(Size, Size, Reason, Int)> {
  plan.shortfalls.map(short => (short.span.from, short.span.to, short.reason, Int(short.contrast)))
}

test "a missed strip gets the formula that the rest had" {
  lock = missed_strip()
  plan = lock.plan_for()
  expect zones_of(plan) == [(0, 18, :alone), (18, 24, :formula(2)), (24, 324, :alone)]
  expect plan.calendar == [visit(60, strong, 18, 24)]
  expect plan.shortfalls.is_empty()
  expect lock.forecast(plan.calendar, 10).colors == List.filled(324, honey)
}

test "a plan for a later day treats the new roots too, and leaves the lock alone" {
  lock = missed_strip()
  plan = lock.plan_for(day: 90)
  expect zones_of(plan)
    == [(0, 12, :formula(2)), (12, 30, :alone), (30, 36, :formula(2)), (36, 336, :alone)]
  expect lock.day() == 60 and lock == missed_strip()
}

test "slow roots are planned for as they appear, once they're wide enough to paint" {
  var lock = Lock.new(Nature { ..brown, growth: 333 }, 300)
  lock.grow_until(5)
  expect lock.treat(on(strong)) is none

  unseen = lock.plan_for(day: 6, shelf: [[strong]])
  expect zones_of(unseen) == [(0, 301, :alone)] and unseen.shortfalls.is_empty()

  narrow = lock.plan_for(day: 7, shelf: [[strong]])
  expect zones_of(narrow) == [(0, 302, :alone)]
  expect shortfalls_of(narrow) == [(0, 1, :too_narrow, 94)]

  wide = lock.plan_for(day: 100, shelf: [[strong]])
  expect zones_of(wide) == [(0, 32, :formula(0)), (32, 333, :alone)] and wide.shortfalls.is_empty()
}

test "a plan for a past day is refused" {
  expect missed_strip().plan_for(day: 59) fails PastDay { today: 60 }
}

test "a wide brush spills toward the tip" {
  plan = missed_strip().plan_for(narrowest: 8)
  expect zones_of(plan) == [(0, 18, :alone), (18, 26, :formula(2)), (26, 324, :alone)]
  expect shortfalls_of(plan) == [(24, 26, :too_narrow, 61)]
}

test "roots and old dye can each match, and still show a line between them" {
  lock = lock_after([visit(0, copper)])
  plan = lock.plan_for(target: amber)
  expect zones_of(plan) == [(0, 24, :formula(2)), (24, 324, :formula(3))]
  expect plan.calendar
    == [visit(60, strong, 0, 24), visit(60, strong, 24, 324), visit(60, medium, 24, 324)]
  expect plan.shortfalls.is_empty()

  forecast = lock.forecast(plan.calendar, 10)
  expect forecast.colors
    == List.filled(24, honey) + List.filled(300, Color { red: 190, green: 134, blue: 85 })
  expect forecast.bands.map(band => (band.span.from, band.span.to, Int(band.contrast)))
    == [(24, 324, 20)]
}

test "a formula may reach the edge of the reserve, and no further" {
  lock = lock_after([visit(0, copper)])
  expect lock.plan_for(target: amber, reserve: 530) == lock.plan_for(target: amber)

  plan = lock.plan_for(target: amber, reserve: 531)
  expect zones_of(plan) == [(0, 324, :formula(2))]
  expect shortfalls_of(plan) == [(24, 324, :too_fragile, 40)]
}

test "a plan goes by a new limit, and counts its reserve down from it" {
  reserve = each(0, 1000)
  shelf: List<List<Product>> = [[strong], [strong, medium]]
  var lock = lock_after([visit(0, copper)])

  expect lock.set_limit(470 + reserve) is none
  enough = lock.plan_for(target: amber, shelf: shelf, reserve: reserve)
  expect zones_of(enough) == [(0, 24, :formula(0)), (24, 324, :formula(1))]
  expect enough.shortfalls.is_empty()

  expect lock.set_limit(469 + reserve) is none
  short = lock.plan_for(target: amber, shelf: shelf, reserve: reserve)
  expect zones_of(short) == [(0, 324, :formula(0))]
  expect shortfalls_of(short) == [(24, 324, :too_fragile, 40)]
}

test "a gloss is safe on hair that's already inside the reserve" {
  lock = lock_after(overlap)
  expect lock.segment(each(24, 29))?.damage == 500

  plan = lock.plan_for(reserve: each(600, 1001, Int.max_value()))
  expect zones_of(plan) == [(0, 24, :alone), (24, 30, :formula(4)), (30, 324, :alone)]
  expect plan.shortfalls.is_empty()
}

test "enough washes can be a correction" {
  var lock = lock_after([visit(0, strong), visit(0, gloss, 100, 200)])
  plan = lock.plan_for(day: 0, shelf: [10, 40].map(washes => List.filled(washes, shampoo(1000))))
  expect zones_of(plan) == [(0, 100, :alone), (100, 200, :formula(1)), (200, 300, :alone)]
  expect plan.calendar == List.filled(40, visit(0, shampoo(1000), 100, 200))
  expect plan.shortfalls.is_empty()

  expect lock.follow(plan.calendar).is_empty()
  expect lock.colors()[100..200] == List.filled(100, Color { red: 164, green: 121, blue: 77 })
  for at in 100..200 {
    expect lock.segment(at)?.damage == 290 and lock.segment(at)?.applications == 2
  }
}

test "of the formulas that match, the first of the gentlest is chosen" {
  shelf: List<List<Product>> = [[strong], [lightener(660, 200)], [lightener(700, 200)]]
  plan = lock_after([]).plan_for(day: 0, shelf: shelf)
  expect zones_of(plan) == [(0, 300, :formula(1))] and plan.shortfalls.is_empty()
}

test "one zone is better than two that do as well" {
  shelf: List<List<Product>> = [[lightener(640, 250)], [lightener(690, 250)]]
  plan = lock_after([visit(0, lightener(100, 0), 100)]).plan_for(day: 0, shelf: shelf)
  expect zones_of(plan) == [(0, 300, :formula(1))] and plan.shortfalls.is_empty()
}

test "with nothing to put on, the calendar just looks" {
  shelf: List<List<Product>> = each([], [[]])
  plan = missed_strip().plan_for(day: 90, shelf: shelf)
  expect zones_of(plan) == [(0, 336, :alone)] and plan.calendar == [look(90)]
  expect shortfalls_of(plan) == [(0, 12, :no_formula, 94), (30, 36, :no_formula, 94)]
}

test "a lock that's shorter than the narrowest width is one zone" {
  lock = lock_after([cut(0, 3)])
  expect zones_of(lock.plan_for(day: 0, narrowest: each(5, Int.max_value())))
    == [(0, 3, :formula(2))]
}

test "a lock with no hair has no zones" {
  plan = lock_after([cut(0, 0)]).plan_for(day: 0)
  expect plan.zones.is_empty() and plan.shortfalls.is_empty() and plan.calendar == [look(0)]
}

test "a formula whose harshness adds up past 64 bits is just unsafe" {
  // The total is 2^64, which would wrap around to no harshness at all.
  shelf: List<List<Product>> = [
    [lightener(700, max_damage)] + List.filled(255, lightener(0, max_damage)),
  ]
  plan = lock_after([], damage_limit: max_damage).plan_for(day: 0, shelf: shelf)
  expect zones_of(plan) == [(0, 300, :alone)]
  expect shortfalls_of(plan) == [(0, 300, :too_fragile, 94)]
}

test "a shortfall runs across zones, and has the greatest contrast in it" {
  // Neither half can be brought near enough, and the roots stay further off.
  lock = lock_after([visit(0, strong, 100), visit(0, strong, 100)])
  plan = lock.plan_for(day: 0, shelf: [[mild], [Product { ..gloss, strength: 100 }]])
  expect zones_of(plan) == [(0, 100, :formula(0)), (100, 300, :formula(1))]

  contrasts = lock.forecast(plan.calendar, 10).colors.map(color => contrast_of(color, honey))
  expect contrasts[0] > contrasts[100] > 10
  expect shortfalls_of(plan) == [(0, 300, :no_formula, contrasts[0])]
}

test "one worn millimeter keeps a formula off the sound hair around it" {
  // The wash does nothing but damage. The 3 mm at the root are too few for a zone of their own.
  lock = lock_after([visit(0, Product { action: :wash, strength: 0, harshness: 950 }, 3, 4)])
  plan = lock.plan_for(day: 0)
  expect zones_of(plan) == [(0, 5, :alone), (5, 300, :formula(2))]
  expect shortfalls_of(plan)
    == [(0, 3, :too_narrow, 94), (3, 4, :too_fragile, 94), (4, 5, :too_narrow, 94)]
}

// README.md warns of the rest.

test "a plan can take the mark off an overlap that still shows" {
  lock = lock_after(overlap)
  plan = lock.plan_for(target: lock.colors()[24], shelf: [[lightener(50, 10)]])
  expect zones_of(plan) == [(0, 24, :formula(0)), (24, 30, :alone), (30, 324, :formula(0))]

  forecast = lock.forecast(plan.calendar, 10)
  expect lock.bands(10).size == 1 and forecast.bands.is_empty()
  expect contrast_of(forecast.colors[23], forecast.colors[24]) == 57
}

test "only the reserve keeps a plan from spending all of the hair's strength for any gain" {
  harsh = lightener(10, 1000)
  var lock = lock_after([])

  guarded = lock.plan_for(day: 0, shelf: [[harsh]], reserve: 1)
  expect zones_of(guarded) == [(0, 300, :alone)]
  expect shortfalls_of(guarded) == [(0, 300, :no_formula, 94)]

  plan = lock.plan_for(day: 0, shelf: [[harsh]], reserve: 0)
  expect zones_of(plan) == [(0, 300, :formula(0))]
  expect shortfalls_of(plan) == [(0, 300, :no_formula, 93)]
  expect lock.follow(plan.calendar).is_empty()
  for at in 0..300 { expect lock.segment(at)?.damage == lock.limit() }
}
