// Takes a lock through a calendar of appointments, or shows what one would do.

part of hair

// `cut` gives the length to keep. `look` does nothing, so it just lets the hair grow until its day.
pub type Service = treat(Treatment) | cut(Size) | look

pub data Appointment { day: Day, service: Service }

// The appointment at this index is earlier than the one before it, or than the lock's own day.
pub data OutOfOrder { index: Size }

// What a calendar would leave, just after its last appointment.
pub data Forecast {
  // The color of each millimeter, from the root to the tip.
  colors: List<Color>,
  bands: List<Band>,
  // Each break along the way. Its position is from where the root would be on its own day.
  breaks: List<Breakage>,
}

// Keeps each appointment in turn, growing the lock in between, and returns the breaks in the order
// that they happened. Appointments may share a day.
export fn Lock.follow(edit self, calendar: [Appointment]) -> List<Breakage> fails OutOfOrder {
  claim succeeds == is_in_order(calendar, old @today)
  claim if fails { identical(self, old self) }
  claim if succeeds { @today == (calendar.last()?.day else old @today) }

  // A failure doesn't undo edits, so the whole calendar is checked first.
  check_order(calendar, @today)

  var breaks = List<Breakage>()
  for appointment in calendar {
    @grow_until(appointment.day) catch _ { panic("the calendar was checked") }
    match appointment.service {
      :treat(treatment) => if @treat(treatment) is some(broken) { breaks.push(broken) }
      :cut(length) => @cut(length)
      :look => {}
    }
  }

  breaks
}

// Returns what following the calendar would do, and leaves the lock as it is. `tolerance` is the
// most contrast that doesn't show as a line.
export fn Lock.forecast(self, calendar: [Appointment], tolerance: Contrast) -> Forecast
    fails OutOfOrder {
  claim succeeds == is_in_order(calendar, @today)

  var trial = copy self
  breaks = trial.follow(calendar)
  Forecast { colors: trial.colors(), bands: trial.bands(tolerance), breaks }
}

fn check_order(calendar: [Appointment], today: Day) fails OutOfOrder {
  claim succeeds == is_in_order(calendar, today)

  for index, appointment in calendar {
    earliest = if index == 0 { today } else { calendar[index - 1].day }
    if appointment.day < earliest { fail OutOfOrder { index } }
  }
}

spec fn is_in_order(calendar: [Appointment], today: Day) -> Bool {
  (calendar.is_empty() or today <= calendar[0].day)
    and every index in 1..calendar.size { calendar[index - 1].day <= calendar[index].day }
}
