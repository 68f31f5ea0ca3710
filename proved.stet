// Rules that take several calls to state.

import ./bands { Contrast }
import ./hair { Appointment, Lock, tip }
import ./segment { Segment }
import ./shade { color_of }

// A forecast shows just what the same calendar then really does.
pub fn forecast_comes_true(edit lock: Lock, calendar: [Appointment], tolerance: Contrast) -> Bool {
  claim if succeeds { result }

  forecast = lock.forecast(calendar, tolerance)
  breaks = lock.follow(calendar)
  forecast.breaks == breaks
    and forecast.colors == lock.colors()
    and forecast.bands == lock.bands(tolerance)
}

// A cut leaves the color of every millimeter that remains.
pub fn cut_keeps_colors(edit lock: Lock, length: Size) -> Bool {
  claim result

  before = lock.colors()
  lock.cut(length)
  lock.colors() == before[..min(length, before.size)]
}

// Color comes from pigment and dye alone, so neither damage nor the count of applications shows.
pub proof fn damage_does_not_show(a: Segment, b: Segment) {
  require a.eumelanin == b.eumelanin, a.pheomelanin == b.pheomelanin, a.deposits == b.deposits

  claim color_of(a) == color_of(b)
}

// A treatment that's meant for the whole lock never stops short of its end.
pub proof fn tip_is_past_all_hair(lock: Lock) { claim lock.length() <= tip }
