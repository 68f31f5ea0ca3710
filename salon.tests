// The lock and the appointments that the tests share. samples.tests has the products.

import ./bands { Contrast }
import ./hair { Appointment, Day, Lock, Nature, Treatment, tip }
import ./product { Color, Product }
import ./samples { strong }
import ./span { Span }

pub const brown = Nature { eumelanin: 500, pheomelanin: 400, growth: 400, damage_limit: 1000 }

// The color that brown hair is after one coat of `strong`.
pub const honey = Color { red: 170, green: 127, blue: 82 }

// A product goes all over unless it's given a span, here and in the next two.
pub fn on(product: Product, from: Size = 0, to: Size = tip) -> Treatment {
  Treatment { product, span: Span { from, to } }
}

pub fn visit(day: Day, product: Product, from: Size = 0, to: Size = tip) -> Appointment {
  Appointment { day, service: :treat(on(product, from, to)) }
}

// Puts each product on the same hair, in order.
pub fn sitting(day: Day, products: [Product], from: Size = 0, to: Size = tip) -> List<Appointment> {
  products.map(product => visit(day, product, from, to))
}

pub fn look(day: Day) -> Appointment { Appointment { day, service: :look } }

pub fn cut(day: Day, length: Size) -> Appointment { Appointment { day, service: :cut(length) } }

pub fn new_limit(day: Day, limit: Size) -> Appointment {
  Appointment { day, service: :set_limit(limit) }
}

// A retouch that goes 6 mm past the regrowth, and so lightens 24 to 30 twice.
pub const overlap: List<Appointment> = [visit(0, strong), visit(60, strong, 0, 30)]

// Follows the calendar on a new brown lock of 300 mm. It mustn't break, and its forecast has to
// have the same bands.
pub fn lock_after(calendar: [Appointment], damage_limit: Size = brown.damage_limit) -> Lock {
  var lock = Lock.new(Nature { ..brown, damage_limit }, 300)
  forecast = lock.forecast(calendar, 10)
  expect lock.follow(calendar).is_empty()
  expect lock.bands(10) == forecast.bands
  lock
}

// Returns each band's ends and contrast.
pub fn marks(lock: Lock, tolerance: Contrast = 10) -> List<(Size, Size, Int)> {
  lock.bands(tolerance).map(band => (band.span.from, band.span.to, Int(band.contrast)))
}
