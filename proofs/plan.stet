// Why following a plan's calendar does just what the plan says.

part of hair

// If no millimeter ends a visit over the limit, nothing breaks along the way, and each has had just
// the products that were put on it.
proof fn visit_holds(lock: Lock, calendar: [Appointment], day: Day) {
  require is_one_visit(calendar, day), day >= lock.today
  require every at in 0..length_on(lock, day) {
    damage_on(lock, day, at) + harshness_of(products_on(calendar, at)) <= lock.nature.damage_limit
  }

  spec outcome = outcome_of(lock, calendar)
  spec rate = lock.nature.growth

  claim outcome.today == day
    and outcome.length == length_on(lock, day)
    and outcome.limit == lock.nature.damage_limit
    and outcome.strains.is_empty()
  claim every at in 0..length_on(lock, day) {
    products_at(outcome.records, place_of(at, day, rate))
      == past_on(lock, day, at) + products_on(calendar, at)
  }

  claim every at in 0..length_on(lock, day) {
    total_harshness(outcome.records, place_of(at, day, rate))
      == damage_on(lock, day, at) + harshness_of(products_on(calendar, at))
  }

  earlier = calendar[..calendar.size - 1]
  prove every at in 0..length_on(lock, day) {
    harshness_of(products_on(earlier, at)) <= harshness_of(products_on(calendar, at))
  }

  if not earlier.is_empty() { visit_holds(lock, earlier, day) }

  prove every at in 0..length_on(lock, day) {
    total_harshness(outcome.records, place_of(at, day, rate))
      == damage_on(lock, day, at) + harshness_of(products_on(calendar, at))
  }
}

proof fn plan_holds(
  lock: Lock,
  request: Request,
  rows: [Row],
  zones: [Zone],
  calendar: [Appointment],
  shortfalls: [Shortfall],
) {
  require request.day >= lock.today, are_prospects(rows, lock, request)
  require are_best(zones, rows, request.tolerance, request.narrowest)
  require are_shortfalls(shortfalls, rows, zones, request.tolerance, rows.size)
  require paints(calendar, zones, request.shelf, request.day, rows.size)
  require every at in 0..rows.size { damage_on(lock, request.day, at) <= lock.nature.damage_limit }

  claim is_harmless(outcome_of(lock, calendar), lock, request)
  claim falls_short_at(shortfalls, outcome_of(lock, calendar), lock.nature, request)

  every_choice_is_safe(zones, rows, 0)
  prove every at in 0..rows.size {
    is_safe_harshness(
      harshness_at(rows, at, column_at(zones, at)),
      damage_on(lock, request.day, at),
      products_on(calendar, at),
      lock.nature.damage_limit - request.reserve,
    )
  }

  prove every at in 0..rows.size {
    leaves_contrast(
      past_on(lock, request.day, at) + products_on(calendar, at),
      lock.nature.eumelanin,
      lock.nature.pheomelanin,
      request.target,
      contrast_left(rows, zones, at),
    )
  }

  visit_holds(lock, calendar, request.day)
}
