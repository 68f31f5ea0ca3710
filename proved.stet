// Rules that take several calls to state.

import ./bands { Contrast, distance }
import ./hair { Appointment, Lock, Request, limit_of, tip }
import ./segment { Segment }
import ./shade { color_of }

// A forecast shows just what the same calendar then really does.
pub fn forecast_comes_true(edit lock: Lock, calendar: [Appointment], tolerance: Contrast) -> Bool {
  claim if succeeds { result }

  forecast = lock.forecast(calendar, tolerance)
  breaks = lock.follow(calendar)
  forecast.breaks == breaks
    and forecast.colors == lock.colors()
    and forecast.bands == lock.bands(tolerance)
}

// Following a plan never breaks the lock, and adds no damage that ends up inside the reserve. Nor
// does it make room by raising the limit.
pub fn plan_does_no_harm(edit lock: Lock, request: Request) -> ProofOnly<Bool> {
  claim if request.day >= old lock.day() { succeeds and result }
  claim limit_of(lock) == limit_of(old lock)

  var untouched = copy lock
  untouched.grow_until(request.day)
  plan = lock.plan(request)
  breaks = lock.follow(plan.calendar)
  proof_only(
    breaks.is_empty() and lock.length() == untouched.length() and every at in 0..lock.length() {
      lock.segment(at) is some(after)
        and untouched.segment(at) is some(before)
        and (after.damage == before.damage or after.damage + request.reserve <= limit_of(lock))
    }
  )
}

// After a plan's calendar, the hair that doesn't match is exactly its shortfalls.
pub fn shortfalls_come_true(edit lock: Lock, request: Request) -> ProofOnly<Bool> {
  claim if request.day >= old lock.day() { succeeds and result }

  plan = lock.plan(request)
  _ = lock.follow(plan.calendar)
  colors = lock.colors()
  proof_only(
    (every short in plan.shortfalls { short.span.to <= colors.size })
      and every at,
    color in colors {
      (distance(color, request.target) > request.tolerance)
        == any short in plan.shortfalls { short.span.from <= at < short.span.to }
    },
  )
}

// A cut leaves the color of every millimeter that remains.
pub fn cut_keeps_colors(edit lock: Lock, length: Size) -> Bool {
  claim result

  before = lock.colors()
  lock.cut(length)
  lock.colors() == before[..min(length, before.size)]
}

// Color comes from pigment and dye alone, so neither damage nor the count of applications shows.
pub proof fn damage_does_not_show(a: Segment, b: Segment) {
  require a.eumelanin == b.eumelanin, a.pheomelanin == b.pheomelanin, a.deposits == b.deposits

  claim color_of(a) == color_of(b)
}

// A treatment that's meant for the whole lock never stops short of its end.
pub proof fn tip_is_past_all_hair(lock: Lock) { claim lock.length() <= tip }
