// Finds the bands that overlapping applications have left.

must only panic explicitly

import ./product { Color }
import ./span { Span }

// The largest difference between two colors in red, green or blue.
pub type Contrast = Int where 0 <= it <= 255

// What decides whether a segment is in a band.
pub data Sample { color: Color, lightenings: Size, layers: Size }

// A stretch of hair that stands out because applications overlapped on all of it. It runs from a
// visible line to the next one, to an end of the lock or to where its lightenings or layers change.
pub data Band {
  span: Span,
  // How sharply it stands out, at the sharper of the edges that its overlap explains.
  contrast: Contrast,
}

// Returns the bands, root first. A line is visible if its contrast is more than `tolerance`.
pub fn find_bands(samples: [Sample], tolerance: Contrast) -> List<Band> {
  claim are_bands(result, samples, tolerance)
  claim every band in result { is_all_overlapped(band.span, samples) }
  claim every band in result { is_all_alike(band.span, samples) }

  // It takes two treated neighbors whose numbers differ to make a band.
  claim result.is_empty() or any line in 1..samples.size {
    samples[line - 1].layers >= 1
      and samples[line].layers >= 1
      and not is_level(line - 1, line, samples)
  }

  var bands = List<Band>(), from = 0
  for at in 0..samples.size {
    // The stretch that began at `from` is still open, and every earlier one is dealt with.
    invariant at < samples.size or from == at
    invariant every line in from + 1..at + 1 { not is_edge(line, samples, tolerance) }
    invariant from == 0 or from == samples.size or is_edge(from, samples, tolerance)
    invariant every line in 1..from { is_begun(line, bands, samples, tolerance) }
    invariant every line in 1..from + 1 { is_ended(line, bands, samples, tolerance) }

    is_last = at + 1 == samples.size
    if not is_last and is_same_stretch(samples[at], samples[at + 1], tolerance) { continue }

    at_root = if from == 0 { 0 } else { overlap_contrast(samples[from], samples[from - 1]) }
    at_tip = if is_last { 0 } else { overlap_contrast(samples[at], samples[at + 1]) }
    contrast = max(at_root, at_tip)
    if contrast > tolerance {
      bands.push(Band { span: Span { from, to: at + 1 }, contrast })
    }

    from = at + 1
  }

  bands
}

// A stretch ends where either number changes even if no line shows there, or a band would run on
// into any hair of the same color.
fn is_same_stretch(a: Sample, b: Sample, tolerance: Contrast) -> Bool {
  contrast_of(a.color, b.color) <= tolerance
    and a.lightenings == b.lightenings
    and a.layers == b.layers
}

// Returns how much a segment stands out from its neighbor, or 0 if an overlap on it isn't the
// cause. A line is put down to the side with more lightenings or, if those are level, more layers.
// One against untreated hair is just regrowth, which every colored lock has.
fn overlap_contrast(inside: Sample, outside: Sample) -> Contrast {
  is_cause = (inside.lightenings, inside.layers) > (outside.lightenings, outside.layers)
  is_band = is_cause and inside.layers >= 2 and outside.layers >= 1
  if is_band { contrast_of(inside.color, outside.color) } else { 0 }
}

pub fn contrast_of(a: Color, b: Color) -> Contrast {
  max(gap(a.red, b.red), max(gap(a.green, b.green), gap(a.blue, b.blue)))
}

fn gap(a: u8, b: u8) -> Contrast { (Int(a) - Int(b)).abs() }

// The rule for bands. A line has a band on the side that caused it, if that side qualifies. Each
// band is one whole stretch, and has such a line at one end or both.
pub spec fn are_bands(bands: [Band], samples: [Sample], tolerance: Int) -> Bool {
  (every line in 1..samples.size { is_begun(line, bands, samples, tolerance) })
    and (every line in 1..samples.size { is_ended(line, bands, samples, tolerance) })
    and (every band in bands { is_stretch(band.span, samples, tolerance) })
    and (every band in bands { has_its_contrast(band, samples, tolerance) })
    and is_root_first(bands)
}

// A line that's caused by the hair beyond it begins a band.
spec fn is_begun(line: Int, bands: [Band], samples: [Sample], tolerance: Int) -> Bool {
  not is_caused_by(line, line, samples, tolerance) or any band in bands { band.span.from == line }
}

// A line that's caused by the hair before it ends a band.
spec fn is_ended(line: Int, bands: [Band], samples: [Sample], tolerance: Int) -> Bool {
  not is_caused_by(line, line - 1, samples, tolerance) or any band in bands { band.span.to == line }
}

// Whether the span runs from one edge to the next. The ends of the lock serve as edges too.
spec fn is_stretch(span: Span, samples: [Sample], tolerance: Int) -> Bool {
  Span { from, to } = span
  from < to <= samples.size
    and (from == 0 or is_edge(from, samples, tolerance))
    and (to == samples.size or is_edge(to, samples, tolerance))
    and every inside in from + 1..to { not is_edge(inside, samples, tolerance) }
}

// Whether the band caused a line at either end, and has the contrast of the sharper such line.
spec fn has_its_contrast(band: Band, samples: [Sample], tolerance: Int) -> Bool {
  Span { from, to } = band.span
  at_root = if is_caused_by(from, from, samples, tolerance) { sharpness(from, samples) } else { 0 }
  at_tip = if is_caused_by(to, to - 1, samples, tolerance) { sharpness(to, samples) } else { 0 }
  band.contrast == max(at_root, at_tip) and band.contrast > tolerance
}

// Each band ends before the next begins, so no hair is marked twice.
spec fn is_root_first(bands: [Band]) -> Bool {
  every later in 0..bands.size {
    every earlier in 0..later { bands[earlier].span.to <= bands[later].span.from }
  }
}

// Whether a line shows here, and the segment at `side`, of the two that meet at it, is its cause
// and qualifies as a band.
spec fn is_caused_by(line: Int, side: Int, samples: [Sample], tolerance: Int) -> Bool {
  if not is_line(line, samples, tolerance) { return false }

  (a, b) = (samples[line - 1], samples[line])
  (own, other) = if side == line { (b, a) } else { (a, b) }
  is_cause = own.lightenings > other.lightenings
    or (own.lightenings == other.lightenings and own.layers > other.layers)
  is_cause and own.layers >= 2 and other.layers >= 1
}

// Whether a band may begin or end here, and can't run on, because a line shows or a number changes.
spec fn is_edge(line: Int, samples: [Sample], tolerance: Int) -> Bool {
  0 < line < samples.size
    and (is_line(line, samples, tolerance) or not is_level(line - 1, line, samples))
}

// Whether the segments at `a` and `b` have the same lightenings and the same layers.
spec fn is_level(a: Int, b: Int, samples: [Sample]) -> Bool {
  samples.get(a)?.lightenings == samples.get(b)?.lightenings
    and samples.get(a)?.layers == samples.get(b)?.layers
}

// Whether the color visibly changes just before the segment at `line`.
spec fn is_line(line: Int, samples: [Sample], tolerance: Int) -> Bool {
  0 < line < samples.size and sharpness(line, samples) > tolerance
}

// The contrast between the segment at `line` and the one before it.
spec fn sharpness(line: Int, samples: [Sample]) -> Int {
  if 0 < line < samples.size { distance(samples[line - 1].color, samples[line].color) } else { 0 }
}

// What every claim means by the contrast between two colors. It's kept apart from `contrast_of`,
// so that a slip in the code can't change the claims too.
pub spec fn distance(a: Color, b: Color) -> Int {
  (red, green, blue) = (Int(a.red) - b.red, Int(a.green) - b.green, Int(a.blue) - b.blue)
  max(red.abs(), max(green.abs(), blue.abs()))
}

// Whether every segment in the span has more than one layer.
spec fn is_all_overlapped(span: Span, samples: [Sample]) -> Bool {
  every at in span.from..span.to { (samples.get(at)?.layers else 0) >= 2 }
}

// Whether every segment in the span has the lightenings and the layers of its first.
spec fn is_all_alike(span: Span, samples: [Sample]) -> Bool {
  every at in span.from..span.to { is_level(span.from, at, samples) }
}
