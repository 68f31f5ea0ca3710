// The state of one millimeter of hair.

must only panic explicitly

// A share of something, in thousandths.
pub type Permille = Int where 0 <= it <= 1000

// How much of a pigment the hair holds, in millionths of the most that it can. That's finer than a
// Permille so that rounding doesn't outweigh a slow fade.
pub type Load = Int where 0 <= it <= 1_000_000

// One millimeter of a lock, as it is today.
pub data Segment {
  // The natural brown and black pigment.
  eumelanin: Load,
  // The natural red and yellow pigment.
  pheomelanin: Load,
}

pub fn untreated(eumelanin: Permille, pheomelanin: Permille) -> Segment {
  Segment { eumelanin: eumelanin * 1000, pheomelanin: pheomelanin * 1000 }
}
