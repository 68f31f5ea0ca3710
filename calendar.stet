// Takes a lock through a calendar of appointments, or shows what one would do.

part of hair

// `cut` gives the length to keep. `look` does nothing, so it just lets the hair grow until its day.
// `set_limit` gives the lock's new damage limit. Each case's position is its number in C.
pub type Service = treat(Treatment) | cut(Size) | look | set_limit(Size)

pub data Appointment { day: Day, service: Service }

// The appointment at this index is earlier than the one before it, or than the lock's own day.
pub data OutOfOrder { index: Size }

// What a calendar would leave, just after its last appointment.
pub data Forecast {
  // The color of each millimeter, from the root to the tip.
  colors: List<Color>,
  bands: List<Band>,
  // Each break along the way. Its position is from where the root would be on its own day.
  breaks: List<Breakage>,
}

// Keeps each appointment in turn, growing the lock in between, and returns the breaks in the order
// that they happened. Appointments may share a day.
export fn Lock.follow(edit self, calendar: [Appointment]) -> List<Breakage> fails OutOfOrder {
  claim succeeds == is_in_order(calendar, old @today)
  claim if fails OutOfOrder { index } { is_first_out_of_order(index, calendar, old @today) }
  claim if fails { identical(self, old self) }
  claim grows_same_hair(@nature, old @nature)
  claim if succeeds { @limit() == last_limit(calendar, old @limit()) }
  claim if succeeds { @today == (calendar.last()?.day else old @today) }
  claim if succeeds { has_outcome(self, result, outcome_of(old self, calendar)) }

  // Whatever is booked, hair that's still there hasn't healed or got its pigment back.
  claim is_no_better(self, old self)

  // A failure doesn't undo edits, so the whole calendar is checked first.
  check_order(calendar, @today)

  var breaks = List<Breakage>()
  for index, appointment in calendar {
    invariant grows_same_hair(@nature, old @nature)
    invariant @limit() == last_limit(calendar[..index], old @limit())
    invariant @today == if index == 0 { old @today } else { calendar[index - 1].day }
    invariant has_outcome(self, breaks, outcome_of(old self, calendar[..index]))
    invariant is_no_better(self, old self)

    // So the panic can't happen.
    prove @today <= appointment.day

    @grow_until(appointment.day) catch _ { panic("the calendar was checked") }
    proof strains_agree(self, appointment.service)

    match appointment.service {
      :treat(treatment) => if @treat(treatment) is some(broken) { breaks.push(broken) }
      :cut(length) => @cut(length)
      :look => {}
      :set_limit(limit) => if @set_limit(limit) is some(broken) { breaks.push(broken) }
    }
  }

  breaks
}

// Returns what following the calendar would do, and leaves the lock as it is. `tolerance` is the
// most contrast that doesn't show as a line.
export fn Lock.forecast(self, calendar: [Appointment], tolerance: Contrast) -> Forecast
    fails OutOfOrder {
  claim succeeds == is_in_order(calendar, @today)
  claim if fails OutOfOrder { index } { is_first_out_of_order(index, calendar, @today) }

  var trial = copy self
  breaks = trial.follow(calendar)
  Forecast { colors: trial.colors(), bands: trial.bands(tolerance), breaks }
}

fn check_order(calendar: [Appointment], today: Day) fails OutOfOrder {
  claim succeeds == is_in_order(calendar, today)
  claim if fails OutOfOrder { index } { is_first_out_of_order(index, calendar, today) }

  for index, appointment in calendar {
    earliest = if index == 0 { today } else { calendar[index - 1].day }
    if appointment.day < earliest { fail OutOfOrder { index } }
  }
}

spec fn is_in_order(calendar: [Appointment], today: Day) -> Bool {
  (calendar.is_empty() or today <= calendar[0].day)
    and every index in 1..calendar.size { calendar[index - 1].day <= calendar[index].day }
}

spec fn is_first_out_of_order(index: Int, calendar: [Appointment], today: Day) -> Bool {
  0 <= index < calendar.size
    and is_in_order(calendar[..index], today)
    and not is_in_order(calendar[..index + 1], today)
}

// The last limit that's booked, or else the one that the lock had.
spec fn last_limit(calendar: [Appointment], had: Int) -> Int {
  last = calendar.last() else return had
  if last.service is :set_limit(limit) {
    limit
  } else {
    last_limit(calendar[..calendar.size - 1], had)
  }
}

// What a calendar leaves. It needs no segments, since a Lock's claims work them out from `records`.
spec data Outcome {
  today: Int,
  length: Int,
  limit: Int,
  records: List<Record>,
  // What caused each of its breaks, in order.
  strains: List<Strain>,
}

spec fn has_outcome(lock: Lock, breaks: [Breakage], outcome: Outcome) -> Bool {
  lock.today == outcome.today
    and lock.segments.size == outcome.length
    and lock.nature.damage_limit == outcome.limit
    and lock.records == outcome.records
    and breaks.size == outcome.strains.size
    and every index, broken in breaks { is_breakage_for(broken, outcome.strains[index]) }
}

spec fn outcome_of(lock: Lock, calendar: [Appointment]) -> Outcome {
  last = calendar.last() else return Outcome {
    today: lock.today,
    length: lock.segments.size,
    limit: lock.nature.damage_limit,
    records: lock.records,
    strains: [],
  }

  after_appointment(outcome_of(lock, calendar[..calendar.size - 1]), last, lock.nature.growth)
}

spec fn after_appointment(before: Outcome, appointment: Appointment, rate: Int) -> Outcome {
  day = appointment.day
  length = before.length + new_growth(before.today, day, rate)
  arrived = Outcome { ..before, today: day, length }
  match appointment.service {
    :look => arrived
    :cut(kept) => Outcome { ..arrived, length: min(length, kept) }
    :set_limit(limit) => after_any_break(Outcome { ..arrived, limit }, rate)
    :treat(treatment) => {
      records = before.records + [record_of(treatment, day, rate)]
      after_any_break(Outcome { ..arrived, records }, rate)
    }
  }
}

spec fn record_of(treatment: Treatment, day: Day, rate: GrowthRate) -> Record {
  Record {
    entry: Entry { day, product: treatment.product },
    from: place_of(treatment.span.from, day, rate),
    to: place_of(treatment.span.to, day, rate),
  }
}

spec fn after_any_break(before: Outcome, rate: Int) -> Outcome {
  strain = strain_in(before.records, before.today, rate, before.length, before.limit)
  length = length_left(strain)
  if length < before.length {
    Outcome { ..before, length, strains: before.strains + [strain] }
  } else {
    before
  }
}

spec fn strain_in(records: [Record], day: Int, rate: Int, length: Int, limit: Int) -> Strain {
  damages = range_list(0, length).map(at => total_harshness(records, place_of(at, day, rate)))
  Strain { day, damages, limit }
}
