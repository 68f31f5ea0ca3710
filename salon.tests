// The lock and the appointments that the tests share. samples.tests has the products.

import ./hair { Appointment, Day, Lock, Nature, Treatment, tip }
import ./product { Product }
import ./span { Span }

pub const brown = Nature { eumelanin: 500, pheomelanin: 400, growth: 400, damage_limit: 1000 }

// A product goes all over unless it's given a span, here and in the next two.
pub fn on(product: Product, from: Size = 0, to: Size = tip) -> Treatment {
  Treatment { product, span: Span { from, to } }
}

pub fn visit(day: Day, product: Product, from: Size = 0, to: Size = tip) -> Appointment {
  Appointment { day, service: :treat(on(product, from, to)) }
}

// Puts each product on the same hair, in order.
pub fn sitting(day: Day, products: [Product], from: Size = 0, to: Size = tip) -> List<Appointment> {
  products.map(product => visit(day, product, from, to))
}

pub fn look(day: Day) -> Appointment { Appointment { day, service: :look } }

pub fn cut(day: Day, length: Size) -> Appointment { Appointment { day, service: :cut(length) } }

pub fn new_limit(day: Day, limit: Size) -> Appointment {
  Appointment { day, service: :set_limit(limit) }
}

// Follows the calendar on a new brown lock of 300 mm. It mustn't break, and its forecast has to
// have the same bands.
pub fn lock_after(calendar: [Appointment], damage_limit: Size = brown.damage_limit) -> Lock {
  var lock = Lock.new(Nature { ..brown, damage_limit }, 300)
  forecast = lock.forecast(calendar, 10)
  expect lock.follow(calendar).is_empty()
  expect lock.bands(10) == forecast.bands
  lock
}

// Returns each band's ends and contrast.
pub fn marks(lock: Lock) -> List<(Size, Size, Int)> {
  lock.bands(10).map(band => (band.span.from, band.span.to, Int(band.contrast)))
}
