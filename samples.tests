// The products that the tests share.

import ./product { Color, Dye, Permille, Product }

pub const permanent_black = Dye {
  color: Color { red: 20, green: 18, blue: 22 },
  fade: 2,
  resistance: 600,
}

pub const direct_red = Dye {
  color: Color { red: 220, green: 30, blue: 50 },
  fade: 100,
  resistance: 900,
}

pub fn shampoo(strength: Permille) -> Product { Product { action: :wash, strength, harshness: 1 } }

pub fn bleach(strength: Permille) -> Product {
  Product { action: :lighten, strength, harshness: 400 }
}

pub fn tint(dye: Dye, strength: Permille) -> Product {
  Product { action: :dye(dye), strength, harshness: 50 }
}
