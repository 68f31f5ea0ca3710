// Divides a lock into the zones that come nearest a target color.
//
// It works from the tip to the root, and finds the best route from each millimeter to the tip. The
// first zone of such a route is either as narrow as it may be, or else the first zone of a route
// from the next millimeter, made one longer. So each choice has just two routes to compare at each
// millimeter, whatever the narrowest width.

must only panic explicitly

import ./bands { Contrast }
import ./prospect { Prospect, Row }
import ./span { Span }

// `formula` gives a place on the shelf, counting from 0.
pub type Choice = alone | formula(Size)

// Returns where the choice is in a row. An earlier column wins a tie.
pub fn Choice.column(self) -> Int {
  if self is :formula(number) { number + 1 } else { 0 }
}

pub data Zone { span: Span, choice: Choice }

// The fields are in the order that they matter. Harshness can pass 64 bits on a long lock.
data Cost { miss: Int = 0, harshness: i128 = 0, zones: Int = 0 }

Cost is Ordered

// A way to cover the hair from some millimeter to the tip. Its first zone has the choice in this
// column of the rows, and ends at `to`, where the best route from there takes over.
data Route { cost: Cost, column: Size, to: Size }

// What's known of one choice, at the millimeter that the search has reached.
data Lane {
  // How far the choice is safe from here, up to the narrowest width, and what that hair costs.
  reach: Size = 0,
  cost: Cost = Cost {},
  // The best route from here that begins with this choice.
  route: Route? = none,
}

// Returns the best zones, root first. There's a row for each millimeter, with `columns` choices.
pub fn best_zones(rows: [Row], columns: Size, tolerance: Contrast, narrowest: Int) -> List<Zone> {
  routes = best_routes(rows, columns, tolerance, min(narrowest, rows.size))
  var zones = List<Zone>(), from = 0
  while from < rows.size {
    route = routes[from] else panic("hair can always be left alone")
    choice: Choice = if route.column == 0 { :alone } else { :formula(route.column - 1) }
    zones.push(Zone { span: Span { from, to: route.to }, choice })
    from = route.to
  }

  zones
}

// Returns the best route from each position, or none where the tip is too near to fit a zone. No
// route has neighbors with the same choice, since joining them would save a zone.
fn best_routes(rows: [Row], columns: Size, tolerance: Contrast, width: Size) -> List<Route?> {
  var routes = List<Route?>.filled(rows.size + 1, none), lanes = List.filled(columns, Lane {})
  routes[rows.size] = Route { cost: Cost {}, column: 0, to: rows.size }
  for from in reverse 0..rows.size {
    var best: Route? = none
    for column in 0..columns {
      lanes[column] = next_lane(lanes[column], rows, routes, from, column, tolerance, width)
      route = lanes[column].route else continue

      // A tie goes to the earlier choice.
      if best is not some(rival) or route.cost < rival.cost { best = route }
    }

    routes[from] = best
  }

  routes
}

// Returns a choice's lane at `from`, given its lane a millimeter nearer the tip.
fn next_lane(
  lane: Lane,
  rows: [Row],
  routes: [Route?],
  from: Size,
  column: Size,
  tolerance: Contrast,
  width: Size,
) -> Lane {
  here = cost_of(rows[from][column], tolerance) else return Lane {}
  var reach = lane.reach + 1, cost = lane.cost.plus(here)
  if reach > width {
    reach = width
    cost = cost.minus(cost_of(rows[from + width][column], tolerance) else panic("it was in reach"))
  }

  longer = lane.route.map(route => Route { ..route, cost: route.cost.plus(here) })
  if reach < width { return Lane { reach, cost, route: longer } }

  to = from + width
  rest = routes[to] else return Lane { reach, cost, route: longer }
  narrow = Route { cost: cost.plus(rest.cost).plus(Cost { zones: 1 }), column, to }

  // The two first differ at `to`, so a tie goes to the one with the earlier choice there.
  if longer is some(rival) and (rival.cost, column) < (narrow.cost, rest.column) {
    Lane { reach, cost, route: longer }
  } else {
    Lane { reach, cost, route: narrow }
  }
}

// Returns none if the choice isn't safe.
fn cost_of(prospect: Prospect, tolerance: Contrast) -> Cost? {
  Cost { miss: prospect.miss(tolerance), harshness: try prospect.harshness }
}

fn Cost.plus(self, other: Cost) -> Cost {
  Cost {
    miss: @miss + other.miss,
    harshness: @harshness + other.harshness,
    zones: @zones + other.zones,
  }
}

fn Cost.minus(self, other: Cost) -> Cost {
  Cost {
    miss: @miss - other.miss,
    harshness: @harshness - other.harshness,
    zones: @zones - other.zones,
  }
}
