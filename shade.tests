import ./product { Dye, Permille, Product }
import ./samples { bleach, direct_red, permanent_black, shampoo, tint }
import ./segment { untreated }

fn color_after(eumelanin: Permille, pheomelanin: Permille, products: [Product]) -> Color {
  var hair = untreated(eumelanin, pheomelanin)
  for product in products { hair.receive(product) }
  color_of(hair)
}

fn is_as_light(a: Color, b: Color) -> Bool {
  a.red >= b.red and a.green >= b.green and a.blue >= b.blue
}

test "natural hair is white, brown or black by its pigment" {
  expect color_after(0, 0, []) == Color { red: 255, green: 255, blue: 255 }
  expect color_after(500, 400, []) == Color { red: 76, green: 47, blue: 28 }
  expect color_after(1000, 400, []) == Color { red: 32, green: 22, blue: 18 }
}

test "white hair that's full of a dye has that dye's color, down to the sheen" {
  level = u8(each(0..256))
  dye = Dye { ..direct_red, color: Color { red: level, green: 100, blue: 200 } }
  expect color_after(0, 0, [tint(dye, 1000)]) == Color { ..dye.color, red: max(level, 17) }
}

test "three dyes each filter their own primary" {
  filters = [
    Color { red: 100, green: 255, blue: 255 },
    Color { red: 255, green: 150, blue: 255 },
    Color { red: 255, green: 255, blue: 200 },
  ]

  expect color_after(0, 0, filters.map(color => tint(Dye { ..direct_red, color }, 1000)))
    == Color { red: 100, green: 150, blue: 200 }
}

test "a thousand dyes with a thousandth each show as one full dye does" {
  coats = List.filled_by(1000, fade => tint(Dye { ..direct_red, fade }, 1))
  expect color_after(0, 0, coats) == direct_red.color
}

test "hair with more dye than light can get through shows only the sheen" {
  coats = List.filled_by(1000, fade => tint(Dye { ..permanent_black, fade }, 1000))
  expect color_after(1000, 1000, coats) == Color { red: 16, green: 16, blue: 16 }
}

test "a mixed shade changes hue as its dyes fade at different rates" {
  blue = Dye { color: Color { red: 40, green: 60, blue: 220 }, fade: 300, resistance: 0 }
  violet = [tint(direct_red, 400), tint(blue, 600)]
  fresh = color_after(0, 0, violet)
  washed = color_after(0, 0, violet + List.filled(8, shampoo(1000)))
  expect fresh.blue > fresh.red and washed.red > washed.blue
}

test "a lightener can't lift old dye as it does natural hair" {
  expect color_after(1000, 400, [bleach(900)]).red > 180
  expect color_after(1000, 400, [tint(permanent_black, 800), bleach(900)]).red < 40
}

test "dye never lightens, and nothing else darkens" (
  eumelanin: Permille,
  pheomelanin: Permille,
  coats: List<(Dye, Permille)>,
  dye: Dye,
  strength: Permille,
) {
  past = coats.map(coat => tint(coat.0, coat.1))
  before = color_after(eumelanin, pheomelanin, past)
  expect is_as_light(before, color_after(eumelanin, pheomelanin, past + [tint(dye, strength)]))
  remover = each(shampoo(strength), bleach(strength))
  expect is_as_light(color_after(eumelanin, pheomelanin, past + [remover]), before)
}
