// Takes each segment's shade of gray, lightenings and layers, and returns each band's ends and
// contrast.
fn lightened_bands_in(grays: [(u8, Size, Size)]) -> List<(Size, Size, Contrast)> {
  samples = grays.map(((level, lightenings, layers)) => Sample {
    color: Color { red: level, green: level, blue: level },
    lightenings,
    layers,
  })

  find_bands(samples, 10).map(band => (band.span.from, band.span.to, band.contrast))
}

// The same, for hair that has only been dyed.
fn bands_in(grays: [(u8, Size)]) -> List<(Size, Size, Contrast)> {
  lightened_bands_in(grays.map(((level, layers)) => (level, Size(0), layers)))
}

test "a lock with no visible line has no bands" {
  expect bands_in([]).is_empty() and bands_in([(50, 9)]).is_empty()
  expect bands_in([(50, 1), (60, 5), (50, 2)]).is_empty()
}

test "a line with no overlap beside it isn't a band" {
  expect bands_in([(50, 0), (200, 1), (90, 1)]).is_empty()
}

test "a band is on the side with more layers, and has its sharper edge's contrast" {
  expect bands_in([(50, 2), (61, 3), (63, 3), (40, 2)]) == [(1, 3, 23)]
}

test "a band can reach the root or the tip" {
  expect bands_in([(90, 2), (50, 1), (90, 2), (91, 2)]) == [(0, 1, 40), (2, 4, 40)]
}

test "a line between equal overlaps marks neither side" {
  expect bands_in([(50, 2), (90, 2)]).is_empty()
}

test "more lightenings outweigh any number of layers" {
  expect lightened_bands_in([(90, 2, 2), (50, 1, 9)]) == [(0, 1, 40)]
  expect lightened_bands_in([(50, 1, 9), (90, 2, 2)]) == [(1, 2, 40)]
}

test "if a line's cause has only one layer, the other side isn't marked in its place" {
  expect lightened_bands_in([(50, 0, 3), (90, 1, 1), (50, 0, 3)]).is_empty()
}

test "regrowth isn't a band, however often the hair beyond it was treated" {
  expect bands_in([(50, 0), (200, 3), (200, 3)]).is_empty()
  expect bands_in([(50, 0), (200, 3), (150, 2)]) == [(1, 2, 50)]
}

test "a band ends with its overlap, even where no line shows" {
  plain = Size(each(0, 1))
  expect bands_in([(90, 1), (50, 2), (50, 2), (50, plain)]) == [(1, 3, 40)]
  expect bands_in([(50, plain), (50, 2), (50, 2), (90, 1)]) == [(1, 3, 40)]
  expect bands_in([(90, 1), (50, 3), (50, 2), (50, plain)]) == [(1, 2, 40)]
  expect bands_in([(50, plain), (50, 2), (50, 3), (90, 1)]) == [(2, 3, 40)]
  expect bands_in([(90, 1), (50, 2), (50, plain), (50, 2), (70, 1)]) == [(1, 2, 40), (3, 4, 20)]
}

test "a band ends where either number rises or falls" {
  (lightenings, layers): (Size, Size) = each((0, 3), (2, 3), (1, 2), (1, 4))
  beyond = (u8(50), lightenings, layers)
  expect lightened_bands_in([(90, 1, 1), (50, 1, 3), beyond]) == [(1, 2, 40)]
  expect lightened_bands_in([beyond, (50, 1, 3), (90, 1, 1)]) == [(1, 2, 40)]
}

test "the sharper edge gives the contrast, whichever end it's at" {
  expect bands_in([(10, 1), (90, 2), (70, 1)]) == [(1, 2, 80)]
  expect bands_in([(70, 1), (90, 2), (10, 1)]) == [(1, 2, 80)]
}

test "an edge that the band didn't cause doesn't give its contrast" {
  expect bands_in([(10, 3), (90, 2), (70, 1)]) == [(0, 1, 80), (1, 2, 20)]
  expect bands_in([(70, 1), (90, 2), (10, 3)]) == [(1, 2, 20), (2, 3, 80)]
}

test "many bands come root first, once each" {
  stripes =
    List.filled_by(100, at => if at % 2 == 0 { (u8(50), Size(40)) } else { (u8(90), Size(41)) })
  expect bands_in(stripes)
    == List.filled_by(50, n => (Size(2 * n + 1), Size(2 * n + 2), Contrast(40)))
}
