// Why the search in zones.stet finds the best plan.

part of zones

spec fn score(cost: Cost) -> Score {
  Score { miss: cost.miss, harshness: cost.harshness, zones: cost.zones }
}

// Whether a cost is no more than this many millimeters could have.
spec fn is_within(cost: Cost, length: Int) -> Bool {
  0 <= cost.miss <= 255 * length
    and 0 <= cost.harshness <= max_damage * length
    and 0 <= cost.zones <= length
}

spec fn route_at(routes: [Route?], at: Int) -> Route? {
  if 0 <= at < routes.size { routes[at] } else { none }
}

// Whether a route from `from` could begin with a zone that has this column and ends at `to`.
spec fn is_open(
  rows: [Row],
  routes: [Route?],
  from: Int,
  column: Int,
  to: Int,
  width: Int,
) -> Bool {
  from < to
    and from + width <= to
    and route_at(routes, to) is not none
    and is_safe(rows, column, from, to)
}

spec fn score_via(
  rows: [Row],
  routes: [Route?],
  from: Int,
  column: Int,
  to: Int,
  tolerance: Int,
) -> Score {
  rest = route_at(routes, to) else return Score { miss: 0, harshness: 0, zones: 0 }
  with_zone(score(rest.cost), rows, column, from, to, tolerance)
}

// Whether the route can be taken, and costs what it says.
spec fn is_route(
  route: Route,
  rows: [Row],
  routes: [Route?],
  from: Int,
  tolerance: Int,
  width: Int,
) -> Bool {
  is_open(rows, routes, from, route.column, route.to, width)
    and score(route.cost) == score_via(rows, routes, from, route.column, route.to, tolerance)
    and is_within(route.cost, rows.size - from)
}

// Whether the route is at least as good as the one whose first zone has this column and end.
spec fn beats(
  route: Route,
  rows: [Row],
  routes: [Route?],
  from: Int,
  column: Int,
  to: Int,
  tolerance: Int,
) -> Bool {
  other = score_via(rows, routes, from, column, to, tolerance)
  if score(route.cost) != other { return is_less(score(route.cost), other) }
  if route.column != column { return route.column < column }
  if route.to < to { return (route_at(routes, route.to)?.column else 0) <= column }
  route.to == to or column < (route_at(routes, to)?.column else 0)
}

spec fn is_lane(
  lane: Lane,
  rows: [Row],
  routes: [Route?],
  from: Int,
  column: Int,
  tolerance: Int,
  width: Int,
) -> Bool {
  end = from + lane.reach
  lane.reach <= width
    and end <= rows.size
    and is_safe(rows, column, from, end)
    and (lane.reach == width or harshness_at(rows, end, column) is none)
    and lane.cost.miss == miss_in(rows, column, from, end, tolerance)
    and lane.cost.harshness == harshness_in(rows, column, from, end)
    and lane.cost.zones == 0
    and (if lane.route is some(route) {
      route.column == column and is_route(route, rows, routes, from, tolerance, width)
    })
    and every to in from + 1..rows.size + 1 {
      if is_open(rows, routes, from, column, to, width) {
        lane.route is some(route) and beats(route, rows, routes, from, column, to, tolerance)
      }
    }
}

// Whether the route at `from` is the best way to go on to any of the later ones.
spec fn is_best(routes: [Route?], rows: [Row], from: Int, tolerance: Int, width: Int) -> Bool {
  (if route_at(routes, from) is some(route) {
    is_route(route, rows, routes, from, tolerance, width)
  })
    and every column: Int {
      every to in from + 1..rows.size + 1 {
        if is_open(rows, routes, from, column, to, width) {
          route_at(routes, from) is some(route)
            and beats(route, rows, routes, from, column, to, tolerance)
        }
      }
    }
}

spec fn is_solved(routes: [Route?], rows: [Row], from: Int, tolerance: Int, width: Int) -> Bool {
  routes.size == rows.size + 1
    and routes[rows.size] is some(last)
    and last.cost == Cost {}
    and every at in from..rows.size { is_best(routes, rows, at, tolerance, width) }
}

spec fn is_on_route(zone: Zone, routes: [Route?]) -> Bool {
  route_at(routes, zone.span.from) is some(route)
    and route.to == zone.span.to
    and route.column == column_of(zone.choice)
}

// Joining two neighbors that had the same choice would save a zone.
proof fn neighbors_differ(rows: [Row], routes: [Route?], from: Int, tolerance: Int, width: Int) {
  require is_solved(routes, rows, 0, tolerance, width)

  claim if route_at(routes, from) is some(first) and from < rows.size and first.to < rows.size {
    route_at(routes, first.to) is some(second) and second.column != first.column
  }
}

// No allowed plan scores less than the best route, or ties with it and begins with an earlier
// choice.
proof fn route_is_cheapest(
  zones: [Zone],
  rows: [Row],
  routes: [Route?],
  from: Int,
  tolerance: Int,
  width: Int,
) {
  require is_solved(routes, rows, 0, tolerance, width), is_allowed(zones, rows, from, width)

  claim route_at(routes, from) is some(route)
    and not is_less(score_of(zones, rows, tolerance), score(route.cost))
  claim if route_at(routes, from) is some(route)
      and zones.first() is some(zone)
      and score_of(zones, rows, tolerance) == score(route.cost) {
    route.column <= column_of(zone.choice)
  }

  if zones.first() is some(zone) {
    route_is_cheapest(zones[1..], rows, routes, zone.span.to, tolerance, width)
    prove is_best(routes, rows, from, tolerance, width)
    prove is_open(rows, routes, from, column_of(zone.choice), zone.span.to, width)
  }
}

proof fn route_has_its_cost(
  zones: [Zone],
  rows: [Row],
  routes: [Route?],
  from: Int,
  tolerance: Int,
  width: Int,
) {
  require is_solved(routes, rows, 0, tolerance, width), covers(zones, from, rows.size)
  require every zone in zones { is_on_route(zone, routes) }

  claim route_at(routes, from) is some(route)
    and score_of(zones, rows, tolerance) == score(route.cost)

  if zones.first() is some(zone) {
    route_has_its_cost(zones[1..], rows, routes, zone.span.to, tolerance, width)
  }
}

// In a tie, the first zones settle the last rule unless they're the same, and then the rest do.
proof fn routes_are_best(
  ours: [Zone],
  theirs: [Zone],
  rows: [Row],
  routes: [Route?],
  from: Int,
  tolerance: Int,
  width: Int,
) {
  require is_solved(routes, rows, 0, tolerance, width), is_allowed(theirs, rows, from, width)
  require covers(ours, from, rows.size), every zone in ours { is_on_route(zone, routes) }

  claim is_preferred(ours, theirs, rows, from, tolerance)

  route_is_cheapest(theirs, rows, routes, from, tolerance, width)
  route_has_its_cost(ours, rows, routes, from, tolerance, width)
  is_tie = score_of(ours, rows, tolerance) == score_of(theirs, rows, tolerance)
  if is_tie and ours.first() is some(our) and theirs.first() is some(their) {
    route_is_cheapest(theirs[1..], rows, routes, their.span.to, tolerance, width)
    route_has_its_cost(ours[1..], rows, routes, our.span.to, tolerance, width)
    neighbors_differ(rows, routes, from, tolerance, width)
    prove is_best(routes, rows, from, tolerance, width)
    prove is_open(rows, routes, from, column_of(their.choice), their.span.to, width)
    end = min(our.span.to, their.span.to)

    if column_of(our.choice) != column_of(their.choice) {
      prove column_at(ours, from) < column_at(theirs, from)
    } else if our.span.to != their.span.to {
      prove column_at(ours, end) < column_at(theirs, end)
    } else {
      routes_are_best(ours[1..], theirs[1..], rows, routes, end, tolerance, width)
      prove is_no_later(ours[1..], theirs[1..], end, rows.size)
      prove every at in end..rows.size {
        column_at(ours, at) == column_at(ours[1..], at)
          and column_at(theirs, at) == column_at(theirs[1..], at)
      }
    }

    prove is_no_later(ours, theirs, from, rows.size)
  }
}

pub proof fn zone_has_its_column(zones: [Zone], index: Int, from: Int, to: Int) {
  require covers(zones, from, to), 0 <= index < zones.size

  claim zones[index].span.from >= from
  claim every at in zones[index].span.from..zones[index].span.to {
    column_at(zones, at) == column_of(zones[index].choice)
  }

  if index > 0 {
    zone_has_its_column(zones[1..], index - 1, zones[0].span.to, to)
  }
}

pub proof fn every_choice_is_safe(zones: [Zone], rows: [Row], from: Int) {
  require covers(zones, from, rows.size), every zone in zones { is_paintable(zone, rows, 0) }

  claim every at in from..rows.size { harshness_at(rows, at, column_at(zones, at)) is not none }

  if zones.first() is some(zone) { every_choice_is_safe(zones[1..], rows, zone.span.to) }
}
