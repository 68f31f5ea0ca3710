import random

fn rows_of(table: [List<Prospect>]) -> List<Row> { table.map(row => Frozen.of(row)) }

// Returns the column that the zones give each millimeter.
fn columns_of(zones: [Zone]) -> List<Int> {
  zones.flat_map(zone => {
    column = if zone.choice is :formula(number) { number + 1 } else { 0 }
    List.filled(zone.span.to - zone.span.from, column)
  })
}

// Tries every way to give each millimeter a column, and keeps the first by the four rules.
fn best_of_all(table: [List<Prospect>], columns: Int, tolerance: Int, narrowest: Int) -> List<Int> {
  var allowed = List<(Int, Int, Int, List<Int>)>()
  for code in 0..columns.pow(table.size) {
    picks = List.filled_by(table.size, at => code / columns.pow(at) % columns)
    widths = picks.chunks_by(pick => pick).map(run => run.size)
    if widths.size > 1 and widths.any(width => width < narrowest) { continue }

    picked = List.filled_by(table.size, at => table[at][picks[at]])
    harshness = picked.filter_map(prospect => prospect.harshness)
    if harshness.size < picked.size { continue }

    miss = picked.sum(prospect => max(prospect.contrast - tolerance, 0))
    allowed.push((miss, harshness.sum(each => each), widths.size, picks))
  }

  (allowed.min() else panic("hair can always be left alone")).3
}

// The numbers are tiny, so that plans often tie until the last rule.
test "the zones are the best of every possible plan" {
  var rng = random.new(each(0..300))
  (length, narrowest, tolerance) = (rng.below(8), 1 + rng.below(4), rng.below(2))
  harshness = [0, rng.below(2), rng.below(3)]
  var table = List<List<Prospect>>()
  for _ in 0..length {
    table.push(List.filled_by(3, column => Prospect {
      contrast: rng.below(3),
      harshness: if column > 0 and rng.below(6) == 0 { none } else { some(harshness[column]) },
    }))
  }

  zones = best_zones(rows_of(table), 3, tolerance, narrowest)
  best = best_of_all(table, 3, tolerance, narrowest)
  expect columns_of(zones) == best
  expect zones.size == best.chunks_by(pick => pick).size
}

// Only one of the three columns matches, and the others have this contrast.
fn row_matching(match_at: Int, others: Contrast) -> List<Prospect> {
  List.filled_by(3, at => Prospect {
    contrast: if at == match_at { 0 } else { others },
    harshness: 0,
  })
}

test "a zone that could slide goes where the first difference has the earlier choice" {
  // Only the middle millimeter needs the other column, but a zone takes two.
  (outer, inner) = each((1, 2), (2, 1))
  var table = List.filled(7, row_matching(outer, others: 1))
  table[3] = row_matching(inner, others: 9)
  expect columns_of(best_zones(rows_of(table), 3, 0, 2))
    == if outer == 1 { [1, 1, 1, 2, 2, 1, 1] } else { [2, 2, 1, 1, 2, 2, 2] }
}

test "harshness is added exactly, even past 64 bits" {
  row: List<Prospect> = [
    Prospect { contrast: 9, harshness: 0 },
    Prospect { contrast: 0, harshness: max_damage },
    Prospect { contrast: 0, harshness: max_damage - 1 },
  ]

  expect best_zones(rows_of(List.filled(1000, row)), 3, 0, each(1, 300, 1000))
    == [Zone { span: Span { from: 0, to: 1000 }, choice: :formula(1) }]
}
