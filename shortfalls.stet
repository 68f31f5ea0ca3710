// Finds the hair that a plan leaves short of its target, and says why.

must only panic explicitly

import ./bands { Contrast }
import ./prospect { Prospect, Row }
import ./span { Span }
import ./zones { Zone }

// It's `too_narrow` if a safe choice would have matched that millimeter, and otherwise
// `too_fragile` if an unsafe formula would have, had the hair held.
pub type Reason = too_narrow | too_fragile | no_formula

// A stretch of hair that won't match, all for the same reason. It may cross zones.
pub data Shortfall {
  span: Span,
  reason: Reason,
  // Its greatest contrast with the target.
  contrast: Contrast,
}

// Returns the shortfalls that these zones leave, root first.
pub fn find_shortfalls(rows: [Row], zones: [Zone], tolerance: Contrast) -> List<Shortfall> {
  var shortfalls = List<Shortfall>()
  for zone in zones {
    for at in zone.span.from..zone.span.to {
      contrast = rows[at][zone.choice.column()].contrast
      if contrast > tolerance {
        add_miss(edit shortfalls, at, reason_for(rows[at], tolerance), contrast)
      }
    }
  }

  shortfalls
}

fn add_miss(edit shortfalls: List<Shortfall>, at: Size, reason: Reason, contrast: Contrast) {
  if edit shortfalls.last() is some(last) and last.span.to == at and last.reason == reason {
    last.span = Span { from: last.span.from, to: at + 1 }
    last.contrast = max(last.contrast, contrast)
  } else {
    shortfalls.push(Shortfall { span: Span { from: at, to: at + 1 }, reason, contrast })
  }
}

fn reason_for(row: [Prospect], tolerance: Contrast) -> Reason {
  if row.any(prospect => prospect.contrast <= tolerance and prospect.harshness is not none) {
    :too_narrow
  } else if row.any(prospect => prospect.contrast <= tolerance) {
    :too_fragile
  } else {
    :no_formula
  }
}
