// Divides a lock into the zones that come nearest a target color.
//
// It works from the tip to the root, and finds the best route from each millimeter to the tip. The
// first zone of such a route is either as narrow as it may be, or else the first zone of a route
// from the next millimeter, made one longer. So each choice has just two routes to compare at each
// millimeter, whatever the narrowest width.

part proofs/zones

must only panic explicitly

import ./bands { Contrast }
import ./bounds { max_damage }
import ./prospect { Prospect, Row, contrast_at, harshness_at, is_grid }
import ./span { Span }

// `formula` gives a place on the shelf, counting from 0.
pub type Choice = alone | formula(Size)

// Returns where the choice is in a row. An earlier column wins a tie.
pub fn Choice.column(self) -> Int {
  if self is :formula(number) { number + 1 } else { 0 }
}

pub data Zone { span: Span, choice: Choice }

// The fields are in the order that they matter. Harshness can pass 64 bits on a long lock.
data Cost { miss: Int = 0, harshness: i128 = 0, zones: Int = 0 }

Cost is Ordered

// The most millimeters that a cost can be for when it's added or taken away. It leaves room for a
// sum over several of the longest lists, and two such costs still add up without overflow.
const max_costed_length = 4 * Size.max_items()

// A way to cover the hair from some millimeter to the tip. Its first zone has the choice in this
// column of the rows, and ends at `to`, where the best route from there takes over.
data Route { cost: Cost, column: Size, to: Size }

// What's known of one choice, at the millimeter that the search has reached.
data Lane {
  // How far the choice is safe from here, up to the narrowest width, and what that hair costs.
  reach: Size = 0,
  cost: Cost = Cost {},
  // The best route from here that begins with this choice.
  route: Route? = none,
}

// Returns the best zones, root first. There's a row for each millimeter, with `columns` choices.
pub fn best_zones(rows: [Row], columns: Size, tolerance: Contrast, narrowest: Int) -> List<Zone> {
  proved require is_grid(rows, columns), narrowest >= 1

  claim never panics
  claim terminates
  claim are_best(result, rows, tolerance, narrowest)

  width = min(narrowest, rows.size)
  routes = best_routes(rows, columns, tolerance, width)
  var zones = List<Zone>(), from = 0
  while from < rows.size {
    decreases rows.size - from
    invariant 0 <= from <= rows.size and routes[from] is not none
    invariant covers(zones, 0, from)
    invariant every zone in zones {
      is_paintable(zone, rows, width) and is_on_route(zone, routes)
    }

    proof neighbors_differ(rows, routes, zones.last()?.span.from else 0, tolerance, width)

    route = routes[from] else panic("hair can always be left alone")
    choice: Choice = if route.column == 0 { :alone } else { :formula(route.column - 1) }
    zones.push(Zone { span: Span { from, to: route.to }, choice })
    from = route.to
  }

  prove every other: [Zone] {
    if is_allowed(other, rows, 0, width) { is_preferred(zones, other, rows, 0, tolerance) }
  } by {
    routes_are_best(zones, other, rows, routes, 0, tolerance, width)
  }

  zones
}

// Returns the best route from each position, or none where the tip is too near to fit a zone. No
// route has neighbors with the same choice, since joining them would save a zone.
fn best_routes(rows: [Row], columns: Size, tolerance: Contrast, width: Size) -> List<Route?> {
  proved require is_grid(rows, columns), width <= rows.size, width >= 1 or rows.is_empty()

  claim never panics
  claim is_solved(result, rows, 0, tolerance, width)
  claim result[0] is not none

  var routes = List<Route?>.filled(rows.size + 1, none), lanes = List.filled(columns, Lane {})
  routes[rows.size] = Route { cost: Cost {}, column: 0, to: rows.size }
  for from in reverse 0..rows.size {
    invariant is_solved(routes, rows, from, tolerance, width)

    // Each lane has the best route that begins with its choice, so the best of them is the best.
    invariant every each in 0..columns {
      is_lane(lanes[each], rows, routes, from, each, tolerance, width)
    }

    var best: Route? = none
    for column in 0..columns {
      invariant every each in 0..column {
        is_lane(lanes[each], rows, routes, from, each, tolerance, width)
      }

      invariant if best is some(chosen) {
        chosen.column < column and lanes[chosen.column].route == best
      }

      invariant every each in 0..column {
        if lanes[each].route is some(other) {
          best is some(chosen)
            and (is_less(score(chosen.cost), score(other.cost))
              or (chosen.cost == other.cost and chosen.column <= each))
        }
      }

      lanes[column] = next_lane(lanes[column], rows, routes, from, column, tolerance, width)
      route = lanes[column].route else continue

      // A tie goes to the earlier choice.
      if best is not some(rival) or route.cost < rival.cost { best = route }
    }

    routes[from] = best
  }

  routes
}

// Returns a choice's lane at `from`, given its lane a millimeter nearer the tip.
fn next_lane(
  lane: Lane,
  rows: [Row],
  routes: [Route?],
  from: Size,
  column: Size,
  tolerance: Contrast,
  width: Size,
) -> Lane {
  proved require from < rows.size, width >= 1, every row in rows { column < row.size }
  proved require is_solved(routes, rows, from + 1, tolerance, width)
  proved require is_lane(lane, rows, routes, from + 1, column, tolerance, width)

  claim never panics
  claim is_lane(result, rows, routes, from, column, tolerance, width)

  here = cost_of(rows[from][column], tolerance) else return Lane {}
  var reach = lane.reach + 1, cost = lane.cost.plus(here)
  if reach > width {
    reach = width
    cost = cost.minus(cost_of(rows[from + width][column], tolerance) else panic("it was in reach"))
  }

  longer = lane.route.map(route => Route { ..route, cost: route.cost.plus(here) })
  if reach < width { return Lane { reach, cost, route: longer } }

  to = from + width
  rest = routes[to] else return Lane { reach, cost, route: longer }
  narrow = Route { cost: cost.plus(rest.cost).plus(Cost { zones: 1 }), column, to }

  // The two first differ at `to`, so a tie goes to the one with the earlier choice there.
  if longer is some(rival) and (rival.cost, column) < (narrow.cost, rest.column) {
    Lane { reach, cost, route: longer }
  } else {
    Lane { reach, cost, route: narrow }
  }
}

// Returns none if the choice isn't safe.
fn cost_of(prospect: Prospect, tolerance: Contrast) -> Cost? {
  Cost { miss: prospect.miss(tolerance), harshness: try prospect.harshness }
}

fn Cost.plus(self, other: Cost) -> Cost {
  proved require is_within(self, max_costed_length), is_within(other, max_costed_length)

  Cost {
    miss: @miss + other.miss,
    harshness: @harshness + other.harshness,
    zones: @zones + other.zones,
  }
}

fn Cost.minus(self, other: Cost) -> Cost {
  proved require is_within(self, max_costed_length), is_within(other, max_costed_length)

  Cost {
    miss: @miss - other.miss,
    harshness: @harshness - other.harshness,
    zones: @zones - other.zones,
  }
}

// Whether the zones are allowed, neighbors have different choices, and no allowed plan is better.
pub spec fn are_best(zones: [Zone], rows: [Row], tolerance: Int, narrowest: Int) -> Bool {
  width = min(narrowest, rows.size)
  is_allowed(zones, rows, 0, width)
    and (every later in 1..zones.size { zones[later - 1].choice != zones[later].choice })
    and every other: [Zone] {
      if is_allowed(other, rows, 0, width) { is_preferred(zones, other, rows, 0, tolerance) }
    }
}

// Whether the zones cover the hair from `from` to the tip, and each is wide enough and safe.
spec fn is_allowed(zones: [Zone], rows: [Row], from: Int, width: Int) -> Bool {
  covers(zones, from, rows.size) and every zone in zones { is_paintable(zone, rows, width) }
}

// Whether each zone begins where the last one ended, from `from` up to `to`.
pub spec fn covers(zones: [Zone], from: Int, to: Int) -> Bool {
  if zones.is_empty() { return from == to }

  zones[0].span.from == from
    and zones[zones.size - 1].span.to == to
    and (every later in 1..zones.size { zones[later - 1].span.to == zones[later].span.from })
    and every zone in zones { zone.span.from < zone.span.to <= to }
}

pub spec fn is_paintable(zone: Zone, rows: [Row], width: Int) -> Bool {
  zone.span.to - zone.span.from >= width
    and is_safe(rows, column_of(zone.choice), zone.span.from, zone.span.to)
}

pub spec fn column_of(choice: Choice) -> Int {
  if choice is :formula(number) { number + 1 } else { 0 }
}

spec fn is_safe(rows: [Row], column: Int, from: Int, to: Int) -> Bool {
  every at in from..to { harshness_at(rows, at, column) is not none }
}

// Whether the four rules put plan `a` no later than plan `b`.
spec fn is_preferred(a: [Zone], b: [Zone], rows: [Row], from: Int, tolerance: Int) -> Bool {
  (ours, theirs) = (score_of(a, rows, tolerance), score_of(b, rows, tolerance))
  is_less(ours, theirs) or (ours == theirs and is_no_later(a, b, from, rows.size))
}

spec data Score { miss: Int, harshness: Int, zones: Int }

spec fn is_less(a: Score, b: Score) -> Bool {
  if a.miss != b.miss { return a.miss < b.miss }
  if a.harshness != b.harshness { return a.harshness < b.harshness }
  a.zones < b.zones
}

spec fn score_of(zones: [Zone], rows: [Row], tolerance: Int) -> Score {
  zone = zones.first() else return Score { miss: 0, harshness: 0, zones: 0 }
  rest = score_of(zones[1..], rows, tolerance)
  with_zone(rest, rows, column_of(zone.choice), zone.span.from, zone.span.to, tolerance)
}

spec fn with_zone(
  rest: Score,
  rows: [Row],
  column: Int,
  from: Int,
  to: Int,
  tolerance: Int,
) -> Score {
  Score {
    miss: rest.miss + miss_in(rows, column, from, to, tolerance),
    harshness: rest.harshness + harshness_in(rows, column, from, to),
    zones: rest.zones + 1,
  }
}

spec fn miss_in(rows: [Row], column: Int, from: Int, to: Int, tolerance: Int) -> Int {
  decreases to - from
  claim if from <= to and tolerance >= 0 { 0 <= result <= 255 * (to - from) }

  if from >= to { return 0 }
  max(contrast_at(rows, from, column) - tolerance, 0)
    + miss_in(rows, column, from + 1, to, tolerance)
}

spec fn harshness_in(rows: [Row], column: Int, from: Int, to: Int) -> Int {
  decreases to - from
  claim if from <= to { 0 <= result <= max_damage * (to - from) }

  if from >= to { return 0 }
  (harshness_at(rows, from, column) else 0) + harshness_in(rows, column, from + 1, to)
}

// Whether `a` has the earlier choice at the first millimeter where they differ, if there is one.
spec fn is_no_later(a: [Zone], b: [Zone], from: Int, to: Int) -> Bool {
  every at in from..to {
    if every before in from..at { column_at(a, before) == column_at(b, before) } {
      column_at(a, at) <= column_at(b, at)
    }
  }
}

pub spec fn column_at(zones: [Zone], at: Int) -> Int {
  zone = zones.first() else return 0
  if at < zone.span.to { column_of(zone.choice) } else { column_at(zones[1..], at) }
}
