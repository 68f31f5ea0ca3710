// Works out what each of a plan's choices would do to each millimeter.

must only panic explicitly

import ./bands { Contrast }

// What one choice would do to one millimeter.
pub data Prospect {
  // How far its color would be from the target.
  contrast: Contrast,
  // The damage that it would add, or none if it isn't safe there.
  harshness: Size?,
}

// One millimeter's prospects: first if it's left alone, and then with each formula on the shelf.
// Neighbors are often alike, and then they share a row.
pub type Row = Frozen<List<Prospect>>

pub fn Prospect.miss(self, tolerance: Contrast) -> Contrast { max(@contrast - tolerance, 0) }
