// Finds the hair that a plan leaves short of its target, and says why.

must only panic explicitly

import ./bands { Contrast }
import ./bounds { max_position }
import ./prospect { Prospect, Row, contrast_at, harshness_at }
import ./span { Span }
import ./zones { Zone, column_at, column_of, covers, is_paintable, zone_has_its_column }

// It's `too_narrow` if a safe choice would have matched that millimeter, and otherwise
// `too_fragile` if an unsafe formula would have, had the hair held.
pub type Reason = too_narrow | too_fragile | no_formula

// A stretch of hair that won't match, all for the same reason. It may cross zones.
pub data Shortfall {
  span: Span,
  reason: Reason,
  // Its greatest contrast with the target.
  contrast: Contrast,
}

// Returns the shortfalls that these zones leave, root first.
pub fn find_shortfalls(rows: [Row], zones: [Zone], tolerance: Contrast) -> List<Shortfall> {
  proved require covers(zones, 0, rows.size), every zone in zones { is_paintable(zone, rows, 0) }

  claim are_shortfalls(result, rows, zones, tolerance, rows.size)

  var shortfalls = List<Shortfall>()
  for index, zone in zones {
    invariant are_shortfalls(
      shortfalls,
      rows,
      zones,
      tolerance,
      if index == 0 { 0 } else { zones[index - 1].span.to },
    )

    proof zone_has_its_column(zones, index, 0, rows.size)

    for at in zone.span.from..zone.span.to {
      invariant are_shortfalls(shortfalls, rows, zones, tolerance, at)

      contrast = rows[at][zone.choice.column()].contrast
      if contrast > tolerance {
        add_miss(edit shortfalls, at, reason_for(rows[at], tolerance), contrast)
      }
    }
  }

  shortfalls
}

fn add_miss(edit shortfalls: List<Shortfall>, at: Size, reason: Reason, contrast: Contrast) {
  proved require at < max_position

  if edit shortfalls.last() is some(last) and last.span.to == at and last.reason == reason {
    last.span = Span { from: last.span.from, to: at + 1 }
    last.contrast = max(last.contrast, contrast)
  } else {
    shortfalls.push(Shortfall { span: Span { from: at, to: at + 1 }, reason, contrast })
  }
}

fn reason_for(row: [Prospect], tolerance: Contrast) -> Reason {
  claim is_reason(result, row, tolerance)

  if row.any(prospect => prospect.contrast <= tolerance and prospect.harshness is not none) {
    :too_narrow
  } else if row.any(prospect => prospect.contrast <= tolerance) {
    :too_fragile
  } else {
    :no_formula
  }
}

// Whether these are just the shortfalls of the hair up to `end`, root first.
pub spec fn are_shortfalls(
  shortfalls: [Shortfall],
  rows: [Row],
  zones: [Zone],
  tolerance: Int,
  end: Int,
) -> Bool {
  (every at in 0..end {
    if contrast_left(rows, zones, at) > tolerance {
      any short in shortfalls { short.span.from <= at < short.span.to }
    }
  })
    and (every short in shortfalls {
      short.span.to <= end and is_shortfall(short, rows, zones, tolerance)
    })
    and every later in 1..shortfalls.size { is_apart(shortfalls[later - 1], shortfalls[later]) }
}

// Whether all of its hair misses for its reason, and its contrast is the greatest there.
spec fn is_shortfall(short: Shortfall, rows: [Row], zones: [Zone], tolerance: Int) -> Bool {
  Span { from, to } = short.span
  to <= rows.size
    and (every at in from..to {
      tolerance < contrast_left(rows, zones, at) <= short.contrast
        and is_reason(short.reason, rows[at], tolerance)
    })
    and any at in from..to { contrast_left(rows, zones, at) == short.contrast }
}

spec fn is_apart(a: Shortfall, b: Shortfall) -> Bool {
  a.span.to < b.span.from or (a.span.to == b.span.from and a.reason != b.reason)
}

pub spec fn contrast_left(rows: [Row], zones: [Zone], at: Int) -> Int {
  contrast_at(rows, at, column_at(zones, at))
}

spec fn is_reason(reason: Reason, row: [Prospect], tolerance: Int) -> Bool {
  has_safe_match = any each in row { each.harshness is not none and each.contrast <= tolerance }
  has_unsafe_match = any each in row { each.harshness is none and each.contrast <= tolerance }
  match reason {
    :too_narrow => has_safe_match
    :too_fragile => not has_safe_match and has_unsafe_match
    :no_formula => not has_safe_match and not has_unsafe_match
  }
}
