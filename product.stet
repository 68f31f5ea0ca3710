// What a studio can put on hair.

// A share of something, in thousandths.
pub type Permille = Int where 0 <= it <= 1000

// A color in sRGB.
pub data Color { red: u8, green: u8, blue: u8 }

pub data Dye {
  // The color of white hair that holds all of this dye that it can. Hair always has a sheen, so a
  // red, green or blue under 17 shows as 17.
  color: Color,
  // The share of the dye that one wash takes out, at full strength.
  fade: Permille,
  // The share of a lightener's strength that the dye withstands.
  resistance: Permille,
}

pub type Action = wash | lighten | dye(Dye)

pub data Product {
  action: Action,
  // For a dye, the share of the room that's left for it that gets filled. For a lightener, the
  // share of eumelanin that's stripped. For a wash, the share of each dye's `fade` that's taken
  // out.
  strength: Permille,
  // The damage that it adds to each segment, in the same units as the lock's limit.
  harshness: Size,
}

// Products that go on the same hair, in order, on one day.
pub data Formula { products: [Product] }
