import ./samples { bleach, direct_red, shampoo, tint }

const brown = Nature { eumelanin: 500, pheomelanin: 400, growth: 400 }

fn on(product: Product, from: Size = 0, to: Size = tip) -> Treatment {
  Treatment { product, span: Span { from, to } }
}

fn Lock.treated_days(self, at: Int) -> List<Day> { @history(at).map(entry => entry.day) }

test "a lock grows at its own rate" {
  var lock = Lock.new(brown, 100)
  lock.grow_until(30)
  expect lock.day() == 30 and lock.length() == 112
  expect lock.segment(0)?.eumelanin == 500_000
  expect lock.segment(each(-1, 112)) is none
}

test "growing a day at a time loses nothing to rounding" {
  var lock = Lock.new(brown, 0)
  for day in 1..=1000 { lock.grow_until(day) }
  expect lock.length() == 400
}

test "time doesn't go backward" {
  var lock = Lock.new(brown, 0)
  lock.grow_until(30)
  expect lock.grow_until(30) succeeds
  expect lock.grow_until(29) fails PastDay { today: 30 }
}

test "a cut only shortens, and a shaved lock grows back" {
  var lock = Lock.new(brown, 100)
  lock.cut(101)
  expect lock.length() == 100
  lock.cut(0)
  lock.grow_until(10)
  expect lock.length() == 4
}

test "a treatment changes its span, from the first segment up to the last" {
  var lock = Lock.new(brown, 100)
  lock.treat(on(bleach(500), 10, 20))
  expect lock.segment(each(10, 19))?.eumelanin == 250_000
  expect lock.segment(each(9, 20))?.eumelanin == 500_000
}

test "a segment's history moves outward with it" {
  var lock = Lock.new(brown, 100)
  lock.treat(on(tint(direct_red, 800), 0, 10))
  lock.grow_until(30)
  lock.treat(on(shampoo(500), 5))
  expect lock.history(12)
    == [Entry { day: 0, product: tint(direct_red, 800) }, Entry { day: 30, product: shampoo(500) }]
  expect [4, 11, 21, 22].map(at => lock.treated_days(at)) == [[], [30], [0, 30], [30]]
  expect lock.history(each(Int.min_value(), -1, 112, Int.max_value())).is_empty()
}

test "hair that grows back after a shave remembers nothing" {
  var lock = Lock.new(brown, 100)
  lock.treat(on(bleach(500)))
  lock.cut(0)
  lock.grow_until(500)
  for at in 0..200 { expect lock.history(at).is_empty() }
}

test "a treatment of no hair leaves no trace, even once the lock is that long" {
  var lock = Lock.new(brown, 100)
  lock.treat(each(on(bleach(500), 100), on(bleach(500), 50, 50), on(bleach(500), tip, tip)))
  lock.grow_until(500)
  for at in 0..300 {
    expect lock.history(at).is_empty() and lock.segment(at)?.applications == 0
  }
}
