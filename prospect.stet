// Works out what each of a plan's choices would do to each millimeter.

must only panic explicitly

import ./bands { Contrast, contrast_of }
import ./product { Color, Formula, Product }
import ./segment { Segment }
import ./shade { color_of }

// What one choice would do to one millimeter.
pub data Prospect {
  // How far its color would be from the target.
  contrast: Contrast,
  // The damage that it would add, or none if it isn't safe there.
  harshness: Size?,
}

// One millimeter's prospects: first if it's left alone, and then with each formula on the shelf.
// Neighbors are often alike, and then they share a row.
pub type Row = Frozen<List<Prospect>>

pub fn Prospect.miss(self, tolerance: Contrast) -> Contrast { max(@contrast - tolerance, 0) }

// Returns a row for each segment. No choice is safe that adds damage and leaves more than
// `ceiling`.
pub fn rows_for(segments: [Segment], shelf: [Formula], target: Color, ceiling: Int) -> List<Row> {
  var rows = List<Row>()
  for at, hair in segments {
    is_repeat = at > 0 and hair == segments[at - 1]
    rows.push(if is_repeat { rows[at - 1] } else { row_for(hair, shelf, target, ceiling) })
  }

  rows
}

fn row_for(hair: Segment, shelf: [Formula], target: Color, ceiling: Int) -> Row {
  Frozen.of(List.filled_by(shelf.size + 1, column => {
    products: [Product] = if column == 0 { [] } else { shelf[column - 1].products }
    Prospect {
      contrast: contrast_of(color_of(tried(hair, products)), target),
      harshness: safe_harshness(hair.damage, products, ceiling),
    }
  }))
}

// Returns the pigment and dyes that the products would leave, if the hair held. So it counts no
// damage, which an unsafe formula could take past any limit.
fn tried(hair: Segment, products: [Product]) -> Segment {
  var trial = Segment { ..hair, applications: 0, damage: 0 }
  for product in products { trial.receive(Product { ..product, harshness: 0 }) }
  trial
}

// Returns the products' total harshness, or none if that isn't safe on hair with this damage.
fn safe_harshness(damage: Size, products: [Product], ceiling: Int) -> Size? {
  var total = i128(0)
  for product in products { total += product.harshness }
  if total == 0 or damage + total <= ceiling { Size(total) } else { none }
}
