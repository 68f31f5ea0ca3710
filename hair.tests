import ./product { Dye }
import ./salon { brown, cut, honey, lock_after, look, on, visit }
import ./samples { bleach, direct_red, permanent_black, shampoo, strong, tint }

fn Lock.treated_days(self, at: Int) -> List<Day> { @history(at).map(entry => entry.day) }

test "a lock grows at its own rate" {
  var lock = Lock.new(brown, 100)
  lock.grow_until(30)
  expect lock.day() == 30 and lock.length() == 112
  expect lock.segment(0)?.eumelanin == 500_000
  expect lock.segment(each(-1, 112)) is none
}

test "growing a day at a time loses nothing to rounding" {
  var lock = Lock.new(brown, 0)
  for day in 1..=1000 { lock.grow_until(day) }
  expect lock.length() == 400
}

test "time doesn't go backward" {
  var lock = Lock.new(brown, 0)
  lock.grow_until(30)
  expect lock.grow_until(30) succeeds
  expect lock.grow_until(29) fails PastDay { today: 30 }
}

test "a cut only shortens, and a shaved lock grows back" {
  var lock = Lock.new(brown, 100)
  lock.cut(101)
  expect lock.length() == 100
  lock.cut(0)
  lock.grow_until(10)
  expect lock.length() == 4
}

test "a treatment changes its span, from the first segment up to the last" {
  var lock = Lock.new(brown, 100)
  expect lock.treat(on(bleach(500), 10, 20)) is none
  expect lock.segment(each(10, 19))?.eumelanin == 250_000
  expect lock.segment(each(9, 20))?.eumelanin == 500_000
}

test "a segment's history moves outward with it" {
  var lock = Lock.new(brown, 100)
  expect lock.treat(on(tint(direct_red, 800), 0, 10)) is none
  lock.grow_until(30)
  expect lock.treat(on(shampoo(500), 5)) is none
  expect lock.history(12)
    == [Entry { day: 0, product: tint(direct_red, 800) }, Entry { day: 30, product: shampoo(500) }]
  expect [4, 11, 21, 22].map(at => lock.treated_days(at)) == [[], [30], [0, 30], [30]]
  expect lock.history(each(Int.min_value(), -1, 112, Int.max_value())).is_empty()
}

test "hair that grows back after a shave remembers nothing" {
  var lock = Lock.new(brown, 100)
  expect lock.treat(on(bleach(500))) is none
  lock.cut(0)
  lock.grow_until(500)
  for at in 0..200 { expect lock.history(at).is_empty() }
}

test "hair that's still under the scalp escapes a treatment" {
  var lock = lock_after([look(2)])
  expect lock.length() == 300
  expect lock.treat(on(strong)) is none
  lock.grow_until(3)
  expect lock.colors() == [Color { red: 76, green: 47, blue: 28 }] + List.filled(300, honey)
  expect lock.history(0).is_empty()
  for at in 1..301 {
    expect lock.history(at) == [Entry { day: 2, product: strong }]
  }
}

test "a treatment of no hair leaves no trace, even once the lock is that long" {
  var lock = Lock.new(brown, 100)
  expect lock.treat(each(on(bleach(500), 100), on(bleach(500), 50, 50), on(bleach(500), tip, tip)))
    is none
  lock.grow_until(500)
  for at in 0..300 {
    expect lock.history(at).is_empty() and lock.segment(at)?.applications == 0
  }
}

test "overlapping retouches break the lock where they overlap" {
  var lock = Lock.new(brown, 300)
  expect lock.treat(on(bleach(500))) is none
  lock.grow_until(30)
  expect lock.treat(on(bleach(500), 0, 20)) is none
  lock.grow_until(60)

  // The hair from 24 to 32 is in all three, and has 1200 of damage.
  expect lock.treat(on(bleach(500), 0, 40)) == Breakage { day: 60, at: 24, lost: 300, damage: 1200 }
  expect lock.length() == 24 and lock.segment(23)?.damage == 800
}

test "damage at the limit holds, and one more wash breaks it" {
  var lock = Lock.new(Nature { ..brown, damage_limit: 400 }, 100)
  expect lock.treat(on(bleach(500), 60, 70)) is none
  expect lock.treat(on(shampoo(0))) == Breakage { day: 0, at: 60, lost: 40, damage: 401 }
}

test "of two weak places the one nearer the root breaks, even if the other is worse" {
  var lock = Lock.new(Nature { ..brown, damage_limit: 500 }, 100)
  for treatment in [on(bleach(1), 20, 21), on(bleach(1), 80, 90), on(shampoo(1), 80, 90)] {
    expect lock.treat(treatment) is none
  }

  expect lock.treat(on(bleach(1)))?.at == 20
}

test "a lock can break at the root, and the largest harshness doesn't overflow" {
  var lock = Lock.new(Nature { ..brown, damage_limit: max_damage }, 100)
  acid = on(Product { ..bleach(1000), harshness: max_damage })
  expect lock.treat(acid) is none
  expect lock.treat(acid) == Breakage { day: 0, at: 0, lost: 100, damage: 2 * max_damage }
  expect lock.length() == 0
}

test "colors run from the root to the tip, and show regrowth" {
  var lock = Lock.new(brown, 2)
  natural = lock.colors()[0]
  expect lock.treat(on(bleach(1000))) is none
  lock.grow_until(3)
  lifted = Color { red: 246, green: 208, blue: 153 }
  expect lock.colors() == [natural, lifted, lifted]
}

test "a calendar grows, treats and cuts, and keeps one day's appointments in order" {
  var lock = Lock.new(brown, 100)
  breaks = lock.follow([
    visit(30, bleach(500)),
    visit(30, tint(direct_red, 1000), 0, 10),
    cut(30, 50),
    look(60),
  ])

  expect breaks.is_empty() and lock.day() == 60 and lock.length() == 62
  expect lock.history(12).map(entry => entry.product) == [bleach(500), tint(direct_red, 1000)]
}

test "a calendar carries on after a break, and reports each one" {
  var lock = Lock.new(brown, 100)
  expect lock.follow([0, 30, 60, 90, 120].map(day => visit(day, bleach(500)))) == [
    Breakage { day: 60, at: 24, lost: 100, damage: 1200 },
    Breakage { day: 90, at: 24, lost: 12, damage: 1200 },
    Breakage { day: 120, at: 24, lost: 12, damage: 1200 },
  ]
}

test "worn ends that are cut first don't break, and those that are cut last do" {
  is_cut_first = each(true, false)
  var lock = lock_after([visit(0, strong, 200)], damage_limit: 400)
  if is_cut_first {
    expect lock.follow([cut(0, 200), visit(0, strong)]).is_empty()
  } else {
    expect lock.follow([visit(0, strong), cut(0, 200)])
      == [Breakage { day: 0, at: 200, lost: 100, damage: 500 }]
  }

  expect lock.colors() == List.filled(200, honey)
  for at in 0..200 { expect lock.segment(at)?.damage == 250 }
}

test "a calendar that's out of order is refused whole" {
  var lock = Lock.new(brown, 100)
  lock.grow_until(10)
  before = copy lock
  expect lock.follow([visit(9, bleach(500))]) fails OutOfOrder { index: 0 }
  expect lock.follow([10, 30, 29, 5].map(day => visit(day, bleach(500)))) fails OutOfOrder {
    index: 2,
  }

  expect lock.follow([]).is_empty()
  expect lock == before
}

fn Lock.band_spans(self) -> List<(Size, Size)> {
  @bands(10).map(band => (band.span.from, band.span.to))
}

test "a retouch that overlaps leaves a band, and one that just meets the old color doesn't" {
  excess = each(0, 8)
  var lock = Lock.new(brown, 100)
  expect lock.follow([visit(0, bleach(500)), visit(30, bleach(500), 0, 12 + excess)]).is_empty()
  expect lock.band_spans() == if excess == 0 { [] } else { [(12, 20)] }
}

test "a narrow overlap that matches the old color doesn't make a band of the whole length" {
  var lock = Lock.new(brown, 300)
  expect lock.follow([
    visit(0, tint(permanent_black, 800)),
    visit(30, tint(direct_red, 100), 0, 13),
  ]).is_empty()
  expect lock.band_spans() == [(12, 13)]
}

test "a band that matches the natural color doesn't take in the regrowth" {
  // On day 0 the dye is only a toner.
  day = each(0, 1)
  var lock = Lock.new(Nature { ..brown, eumelanin: 900, pheomelanin: 600 }, 300)
  expect lock.follow([visit(0, bleach(800)), visit(day, tint(permanent_black, 600), 0, 10)])
    .is_empty()
  lock.grow_until(365)
  expect lock.band_spans() == if day == 0 { [] } else { [(146, 156)] }
}

test "a band that was dyed over comes back at the next lightening, years later" {
  var lock = Lock.new(Nature { ..brown, damage_limit: 2000 }, 100)
  expect lock.follow([
    visit(0, bleach(600)),
    visit(30, bleach(600), 0, 20),
    visit(30, tint(Dye { ..permanent_black, resistance: 0 }, 1000)),
  ]).is_empty()
  expect lock.band_spans().is_empty()

  // By now the overlap has grown 400 mm farther out, and the dyed hair begins at 400.
  expect lock.follow([visit(1030, bleach(900), 400)]).is_empty()
  expect lock.band_spans().has((412, 420))
}

test "a forecast warns of an overlap's band and of its break, and leaves the lock alone" {
  var lock = Lock.new(brown, 100)
  expect lock.follow([visit(0, bleach(500))]).is_empty()
  before = copy lock
  retouch = visit(30, bleach(500), 0, 20)

  once = lock.forecast([retouch], 10)
  expect once.colors.size == 112 and once.breaks.is_empty()
  expect once.bands.map(band => band.span) == [Span { from: 12, to: 20 }]

  twice = lock.forecast([retouch, retouch], 10)
  expect twice.colors.size == 12 and twice.bands.is_empty()
  expect twice.breaks == [Breakage { day: 30, at: 12, lost: 100, damage: 1200 }]

  expect lock.forecast([retouch, visit(29, shampoo(1))], 10) fails OutOfOrder { index: 1 }
  expect lock == before
}
