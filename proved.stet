// Rules that take several calls to state.

import ./bands { Contrast }
import ./hair { Appointment, Lock }

// A forecast shows just what the same calendar then really does.
pub fn forecast_comes_true(edit lock: Lock, calendar: [Appointment], tolerance: Contrast) -> Bool {
  claim if succeeds { result }

  forecast = lock.forecast(calendar, tolerance)
  breaks = lock.follow(calendar)
  forecast.breaks == breaks
    and forecast.colors == lock.colors()
    and forecast.bands == lock.bands(tolerance)
}
