import ./product { Action, Color }
import ./samples { bleach, direct_red, permanent_black, shampoo, tint }

fn brown_after(products: [Product]) -> Segment {
  var hair = untreated(500, 400)
  for product in products { hair.receive(product) }
  hair
}

fn Segment.loads(self) -> List<Load> { @deposits.map(deposit => deposit.load) }

const black_and_red = [tint(permanent_black, 1000), tint(direct_red, 1000)]

test "coats of one dye build up ever more slowly" {
  coat = tint(permanent_black, 600)
  expect brown_after([coat]).loads() == [600_000]
  expect brown_after([coat, coat]).loads() == [840_000]
  expect brown_after([coat, coat, coat]).loads() == [936_000]
}

test "dyes that differ in anything are kept apart" {
  twin = each(
    Dye { ..direct_red, fade: 101 },
    Dye { ..direct_red, resistance: 901 },
    Dye { ..direct_red, color: Color { ..direct_red.color, blue: 51 } },
  )

  expect brown_after([tint(direct_red, 600), tint(twin, 300), tint(twin, 500)]).deposits
    == [Deposit { dye: direct_red, load: 600_000 }, Deposit { dye: twin, load: 650_000 }]
}

test "each dye fades at its own rate" {
  expect brown_after(black_and_red + [shampoo(1000)]).loads() == [998_000, 900_000]
  expect brown_after(black_and_red + [shampoo(500)]).loads() == [999_000, 950_000]
}

test "enough washes take a dye out altogether" {
  var hair = brown_after([tint(direct_red, 1000)])
  for _ in 0..200 { hair.receive(shampoo(1000)) }
  expect hair.loads() == [0]
}

test "a lightener strips brown pigment fastest, and dyes by their resistance" {
  hair = brown_after(black_and_red + [bleach(500)])
  expect hair.eumelanin == 250_000 and hair.pheomelanin == 300_000
  expect hair.loads() == [800_000, 950_000]
}

test "dyes and lighteners count as applications, and washes don't" {
  expect brown_after([tint(direct_red, 1), shampoo(1000), bleach(1)]).applications == 2
}

test "washing and lightening never add dye" (steps: List<(Action, Permille)>, strength: Permille) {
  products = steps.map(step => Product { action: step.0, strength: step.1, harshness: 0 })
  before = brown_after(products).loads()
  after = brown_after(products + [each(shampoo(strength), bleach(strength))]).loads()
  expect after.size == before.size
  for at, load in after { expect load <= before[at] }
}
