// Plans a color correction: what to put where, to come nearest a target without breaking the hair.

part of hair

// Millimeters.
pub type Width = Int where it >= 1

// Damage, in the same units as a lock's limit.
pub type Reserve = Int where it >= 0

// What a colorist wants from a visit, and has to work with.
pub data Request {
  day: Day,
  target: Color,
  // The most contrast with the target that still matches.
  tolerance: Contrast,
  // The formulas to choose from, which are numbered from 0.
  shelf: [Formula],
  // The narrowest zone that can be painted.
  narrowest: Width,
  // How far under the lock's limit a formula has to leave the hair, unless it has no harshness.
  reserve: Reserve,
}

// Every position is from where the root will be on the day of the visit.
pub data Plan {
  // They cover the lock, root first.
  zones: List<Zone>,
  // An appointment for each product of each zone. If nothing is treated, it just looks on the day.
  calendar: List<Appointment>,
  // The hair that won't match afterward, root first.
  shortfalls: List<Shortfall>,
}

// Plans a visit for the lock as it will be on that day, after growth alone, and leaves it as it is.
// Of the safe plans, this has the least miss, then the least harshness, then the fewest zones, and
// then the earlier choice nearest the root.
export fn Lock.plan(self, request: Request) -> Plan fails PastDay {
  var grown = copy self
  grown.grow_until(request.day)

  ceiling = @nature.damage_limit - request.reserve
  rows = rows_for(grown.segments, request.shelf, request.target, ceiling)
  zones = best_zones(rows, request.shelf.size + 1, request.tolerance, request.narrowest)
  Plan {
    zones,
    calendar: calendar_for(zones, request.shelf, request.day),
    shortfalls: find_shortfalls(rows, zones, request.tolerance),
  }
}

fn calendar_for(zones: [Zone], shelf: [Formula], day: Day) -> List<Appointment> {
  var calendar = List<Appointment>()
  for zone in zones {
    :formula(number) = zone.choice else continue
    for product in shelf[number].products {
      calendar.push(Appointment { day, service: :treat(Treatment { product, span: zone.span }) })
    }
  }

  if calendar.is_empty() { calendar.push(Appointment { day, service: :look }) }
  calendar
}
