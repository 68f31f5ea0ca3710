// Plans a color correction: what to put where, to come nearest a target without breaking the hair.

part of hair

// Millimeters.
pub type Width = Int where it >= 1

// Damage, in the same units as a lock's limit.
pub type Reserve = Int where it >= 0

// What a colorist wants from a visit, and has to work with.
pub data Request {
  day: Day,
  target: Color,
  // The most contrast with the target that still matches.
  tolerance: Contrast,
  // The formulas to choose from, which are numbered from 0.
  shelf: [Formula],
  // The narrowest zone that can be painted.
  narrowest: Width,
  // How far under the lock's limit a formula has to leave the hair, unless it has no harshness.
  reserve: Reserve,
}

// Every position is from where the root will be on the day of the visit.
pub data Plan {
  // They cover the lock, root first.
  zones: List<Zone>,
  // An appointment for each product of each zone. If nothing is treated, it just looks on the day.
  calendar: List<Appointment>,
  // The hair that won't match afterward, root first.
  shortfalls: List<Shortfall>,
}

// Plans a visit for the lock as it will be on that day, after growth alone, and leaves it as it is.
// Of the safe plans, this has the least miss, then the least harshness, then the fewest zones, and
// then the earlier choice nearest the root.
export fn Lock.plan(self, request: Request) -> Plan fails PastDay {
  claim fails == (request.day < @today)
  claim if fails PastDay { today } { today == @today }
  claim if succeeds {
    any rows: [Row] {
      are_prospects(rows, self, request)
        and are_best(result.zones, rows, request.tolerance, request.narrowest)
        and are_shortfalls(result.shortfalls, rows, result.zones, request.tolerance, rows.size)
    }
  }

  claim if succeeds {
    paints(result.calendar, result.zones, request.shelf, request.day, length_on(self, request.day))
  }

  // Whatever the rules above allow, its calendar does no harm and leaves no surprise.
  claim if succeeds {
    is_harmless(outcome_of(self, result.calendar), self, request)
  }

  claim if succeeds {
    falls_short_at(result.shortfalls, outcome_of(self, result.calendar), @nature, request)
  }

  var grown = copy self
  grown.grow_until(request.day)

  ceiling = @nature.damage_limit - request.reserve
  rows = rows_for(grown.segments, request.shelf, request.target, ceiling)
  zones = best_zones(rows, request.shelf.size + 1, request.tolerance, request.narrowest)

  prove every at, hair in grown.segments {
    hair.damage == damage_on(self, request.day, at)
      and is_result_of(hair, past_on(self, request.day, at), @nature.eumelanin, @nature.pheomelanin)
  }

  prove are_prospects(rows, self, request)
  prove every zone in zones {
    harshness_at(rows, zone.span.from, column_of(zone.choice)) is not none
  }

  calendar = calendar_for(zones, request.shelf, request.day)
  shortfalls = find_shortfalls(rows, zones, request.tolerance)

  proof plan_holds(self, request, rows, zones, calendar, shortfalls)

  Plan { zones, calendar, shortfalls }
}

fn calendar_for(zones: [Zone], shelf: [Formula], day: Day) -> List<Appointment> {
  spec length = zones.last()?.span.to else 0

  proved require covers(zones, 0, length),
    every zone in zones { column_of(zone.choice) <= shelf.size }

  claim paints(result, zones, shelf, day, length)

  var calendar = List<Appointment>()
  for index, zone in zones {
    invariant every each in calendar { each.day == day and each.service is :treat(_) }
    invariant every at in 0..length {
      products_on(calendar, at)
        == if index > 0 and at < zones[index - 1].span.to {
          products_in(shelf, column_at(zones, at))
        } else {
          []
        }
    }

    proof zone_has_its_column(zones, index, 0, length)

    :formula(number) = zone.choice else continue
    for count, product in shelf[number].products {
      invariant every at in 0..length {
        products_on(calendar, at)
          == if at < zone.span.from {
            products_in(shelf, column_at(zones, at))
          } else if at < zone.span.to {
            shelf[number].products[..count]
          } else {
            []
          }
      }

      calendar.push(Appointment { day, service: :treat(Treatment { product, span: zone.span }) })
    }
  }

  if calendar.is_empty() { calendar.push(Appointment { day, service: :look }) }
  calendar
}

// Whether the rows say what each choice would do to each millimeter, on the day of the visit.
spec fn are_prospects(rows: [Row], lock: Lock, request: Request) -> Bool {
  Nature { eumelanin, pheomelanin, damage_limit, .. } = lock.nature
  rows.size == length_on(lock, request.day) and every at, row in rows {
    row.size == request.shelf.size + 1 and every column, prospect in row {
      is_safe_harshness(
        prospect.harshness,
        damage_on(lock, request.day, at),
        products_in(request.shelf, column),
        damage_limit - request.reserve,
      )
        and leaves_contrast(
          past_on(lock, request.day, at) + products_in(request.shelf, column),
          eumelanin,
          pheomelanin,
          request.target,
          prospect.contrast,
        )
    }
  }
}

// Whether the calendar is all on this day, and does nothing but give each millimeter its choice.
spec fn paints(
  calendar: [Appointment],
  zones: [Zone],
  shelf: [Formula],
  day: Day,
  length: Int,
) -> Bool {
  is_one_visit(calendar, day) and every at in 0..length {
    products_on(calendar, at) == products_in(shelf, column_at(zones, at))
  }
}

spec fn is_one_visit(calendar: [Appointment], day: Day) -> Bool {
  not calendar.is_empty()
    and every each in calendar { each.day == day and each.service is :treat(_) | :look }
}

spec fn products_on(calendar: [Appointment], at: Int) -> [Product] {
  last = calendar.last() else return []
  earlier = products_on(calendar[..calendar.size - 1], at)
  if last.service is :treat(treatment) and touches(treatment, at) {
    earlier + [treatment.product]
  } else {
    earlier
  }
}

// Whether nothing broke, the limit is as it was, and each millimeter either has its old damage or
// is clear of the reserve.
spec fn is_harmless(outcome: Outcome, lock: Lock, request: Request) -> Bool {
  outcome.strains.is_empty()
    and outcome.limit == lock.nature.damage_limit
    and outcome.length == length_on(lock, request.day)
    and every at in 0..outcome.length {
      damage = total_harshness(outcome.records, place_of(at, request.day, lock.nature.growth))
      damage == damage_on(lock, request.day, at)
        or damage + request.reserve <= lock.nature.damage_limit
    }
}

// Whether the hair that doesn't match is exactly the hair in the shortfalls.
spec fn falls_short_at(
  shortfalls: [Shortfall],
  outcome: Outcome,
  nature: Nature,
  request: Request,
) -> Bool {
  (every short in shortfalls { short.span.to <= outcome.length })
    and every at in 0..outcome.length {
      past = products_at(outcome.records, place_of(at, request.day, nature.growth))
      every hair: Segment {
        if is_result_of(hair, past, nature.eumelanin, nature.pheomelanin)
            and color_of(hair) returns color {
          (distance(color, request.target) > request.tolerance)
            == any short in shortfalls { short.span.from <= at < short.span.to }
        }
      }
    }
}

// For claims outside this module.
pub spec fn limit_of(lock: Lock) -> Int { lock.nature.damage_limit }
