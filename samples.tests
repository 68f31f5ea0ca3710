// The products that the tests share.

import ./product { Color, Dye, Permille, Product }

pub const permanent_black = Dye {
  color: Color { red: 20, green: 18, blue: 22 },
  fade: 2,
  resistance: 600,
}

pub const direct_red = Dye {
  color: Color { red: 220, green: 30, blue: 50 },
  fade: 100,
  resistance: 900,
}

pub fn shampoo(strength: Permille) -> Product { Product { action: :wash, strength, harshness: 1 } }

pub fn bleach(strength: Permille) -> Product {
  Product { action: :lighten, strength, harshness: 400 }
}

pub fn tint(dye: Dye, strength: Permille) -> Product {
  Product { action: :dye(dye), strength, harshness: 50 }
}

pub fn lightener(strength: Permille, harshness: Size) -> Product {
  Product { action: :lighten, strength, harshness }
}

pub const gentle_shampoo = Product { ..shampoo(600), harshness: 0 }

pub const mild = lightener(300, 100)
pub const medium = lightener(500, 180)
pub const strong = lightener(700, 250)

pub const copper = Product {
  action: :dye(Dye { color: Color { red: 150, green: 60, blue: 30 }, fade: 10, resistance: 250 }),
  strength: 500,
  harshness: 40,
}

pub const gloss = Product {
  action: :dye(Dye { color: Color { red: 130, green: 100, blue: 70 }, fade: 50, resistance: 100 }),
  strength: 400,
  harshness: 0,
}

pub const lilac = Product {
  action: :dye(Dye {
    color: Color { red: 170, green: 150, blue: 210 },
    fade: 200,
    resistance: 100,
  }),
  strength: 600,
  harshness: 10,
}
