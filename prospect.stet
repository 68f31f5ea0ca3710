// Works out what each of a plan's choices would do to each millimeter.

must only panic explicitly

import ./bands { Contrast, contrast_of, distance }
import ./bounds { max_damage }
import ./history { is_colored_by, same_past_same_color }
import ./product { Color, Formula, Permille, Product }
import ./segment { Segment }
import ./shade { color_of }

// What one choice would do to one millimeter.
pub data Prospect {
  // How far its color would be from the target.
  contrast: Contrast,
  // The damage that it would add, or none if it isn't safe there.
  harshness: Size?,
}

// One millimeter's prospects: first if it's left alone, and then with each formula on the shelf.
// Neighbors are often alike, and then they share a row.
pub type Row = Frozen<List<Prospect>>

pub fn Prospect.miss(self, tolerance: Contrast) -> Contrast { max(@contrast - tolerance, 0) }

// Returns a row for each segment. No choice is safe that adds damage and leaves more than
// `ceiling`.
pub fn rows_for(segments: [Segment], shelf: [Formula], target: Color, ceiling: Int) -> List<Row> {
  proved require ceiling <= max_damage

  claim result.size == segments.size and is_grid(result, shelf.size + 1)
  claim every at, hair in segments { is_row_for(result[at], hair, shelf, target, ceiling) }

  var rows = List<Row>()
  for at, hair in segments {
    is_repeat = at > 0 and hair == segments[at - 1]
    rows.push(if is_repeat { rows[at - 1] } else { row_for(hair, shelf, target, ceiling) })
  }

  rows
}

fn row_for(hair: Segment, shelf: [Formula], target: Color, ceiling: Int) -> Row {
  proved require ceiling <= max_damage

  claim is_row_for(result, hair, shelf, target, ceiling)

  var row: List<Prospect> = [prospect_for(hair, [], target, ceiling)]
  for formula in shelf {
    row.push(prospect_for(hair, formula.products, target, ceiling))
  }

  Frozen.of(row)
}

fn prospect_for(hair: Segment, products: [Product], target: Color, ceiling: Int) -> Prospect {
  proved require ceiling <= max_damage

  claim is_prospect_for(result, hair, products, target, ceiling)

  trial = tried(hair, products)
  color = color_of(trial)
  prove every after: Segment {
    every past: [Product] {
      every eumelanin: Permille {
        every pheomelanin: Permille {
          if is_colored_by(hair, past, eumelanin, pheomelanin)
              and is_colored_by(after, past + products, eumelanin, pheomelanin) {
            color_of(after) == color
          }
        }
      }
    }
  } by {
    same_past_same_color(after, trial, past + products, eumelanin, pheomelanin)
  }

  Prospect {
    contrast: contrast_of(color, target),
    harshness: safe_harshness(hair.damage, products, ceiling),
  }
}

// Returns the pigment and dyes that the products would leave, if the hair held. So it counts no
// damage, which an unsafe formula could take past any limit.
fn tried(hair: Segment, products: [Product]) -> Segment {
  claim has_had(result, hair, products)

  var trial = Segment { ..hair, applications: 0, damage: 0 }
  for index, product in products {
    invariant has_had(trial, hair, products[..index])

    trial.receive(Product { ..product, harshness: 0 })
  }

  trial
}

// Returns the products' total harshness, or none if that isn't safe on hair with this damage.
fn safe_harshness(damage: Size, products: [Product], ceiling: Int) -> Size? {
  proved require ceiling <= max_damage

  claim is_safe_harshness(result, damage, products, ceiling)

  var total = i128(0)
  for product in products { total += product.harshness }

  if total == 0 or damage + total <= ceiling { Size(total) } else { none }
}

// Whether every row has this many choices, of which the first is safe.
pub spec fn is_grid(rows: [Row], columns: Int) -> Bool {
  columns >= 1 and every row in rows { row.size == columns and row[0].harshness is not none }
}

pub spec fn contrast_at(rows: [Row], at: Int, column: Int) -> Int {
  if 0 <= at < rows.size and 0 <= column < rows[at].size { rows[at][column].contrast } else { 0 }
}

pub spec fn harshness_at(rows: [Row], at: Int, column: Int) -> Size? {
  if 0 <= at < rows.size and 0 <= column < rows[at].size {
    rows[at][column].harshness
  } else {
    none
  }
}

pub spec fn products_in(shelf: [Formula], column: Int) -> [Product] {
  if 1 <= column <= shelf.size { shelf[column - 1].products } else { [] }
}

pub spec fn harshness_of(products: [Product]) -> Int { products.sum(product => product.harshness) }

pub spec fn is_row_for(
  row: [Prospect],
  hair: Segment,
  shelf: [Formula],
  target: Color,
  ceiling: Int,
) -> Bool {
  row.size == shelf.size + 1 and every column, prospect in row {
    is_prospect_for(prospect, hair, products_in(shelf, column), target, ceiling)
  }
}

spec fn is_prospect_for(
  prospect: Prospect,
  hair: Segment,
  products: [Product],
  target: Color,
  ceiling: Int,
) -> Bool {
  is_safe_harshness(prospect.harshness, hair.damage, products, ceiling) and every past: [Product] {
    every eumelanin: Permille {
      every pheomelanin: Permille {
        if is_colored_by(hair, past, eumelanin, pheomelanin) {
          leaves_contrast(past + products, eumelanin, pheomelanin, target, prospect.contrast)
        }
      }
    }
  }
}

// Whether all hair with this history has this contrast with the target.
pub spec fn leaves_contrast(
  past: [Product],
  eumelanin: Permille,
  pheomelanin: Permille,
  target: Color,
  contrast: Int,
) -> Bool {
  every hair: Segment {
    if is_colored_by(hair, past, eumelanin, pheomelanin) and color_of(hair) returns color {
      distance(color, target) == contrast
    }
  }
}

// Whether `harshness` is the products' total if they're safe on this damage, and otherwise none.
pub spec fn is_safe_harshness(
  harshness: Size?,
  damage: Int,
  products: [Product],
  ceiling: Int,
) -> Bool {
  total = harshness_of(products)
  is_safe = total == 0 or damage + total <= ceiling
  if harshness is some(given) { is_safe and given == total } else { not is_safe }
}

// Whichever history colored `before`, that and then the products color `after`.
spec fn has_had(after: Segment, before: Segment, products: [Product]) -> Bool {
  every past: [Product] {
    every eumelanin: Permille {
      every pheomelanin: Permille {
        if is_colored_by(before, past, eumelanin, pheomelanin) {
          is_colored_by(after, past + products, eumelanin, pheomelanin)
        }
      }
    }
  }
}
