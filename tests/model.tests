// Compares a Lock with a slow, plain model, in which each millimeter keeps its own diary and
// everything else is worked out from that. The model calls none of the library's code.

import ../hair { Appointment, Breakage, Entry, Lock, Nature, Service, Treatment }
import ../product { Action, Dye, Permille, Product }
import ../samples { direct_red, permanent_black }
import ../segment { Deposit, Segment }
import ../span { Span }

type Model {
  nature: Nature,
  day: Int = 0,
  micrometers_under_scalp: Int = 0,
  diaries: List<List<Entry>>,
  breaks: List<Breakage> = [],
}

fn Model.keep(edit self, appointment: Appointment) {
  while @day < appointment.day {
    @day += 1
    @micrometers_under_scalp += @nature.growth
    while @micrometers_under_scalp >= 1000 {
      @micrometers_under_scalp -= 1000
      @diaries.insert(0, [])
    }
  }

  match appointment.service {
    :look => {}
    :cut(length) => while @diaries.size > length { _ = @diaries.pop() }
    :treat(treatment) => for at in 0..@diaries.size {
      if treatment.span.from <= at < treatment.span.to {
        @diaries[at].push(Entry { day: @day, product: treatment.product })
      }
    }
  }

  damages = @diaries.map(diary => diary.sum(entry => entry.product.harshness))
  if damages.find_where(damage => damage > @nature.damage_limit) is some(at) {
    @breaks.push(Breakage { day: @day, at, lost: damages.size - at, damage: damages[at] })
    @diaries.truncate(at)
  }
}

fn Model.segment(self, at: Size) -> Segment {
  products = @diaries[at].map(entry => entry.product)
  var eumelanin = @nature.eumelanin * 1000, pheomelanin = @nature.pheomelanin * 1000
  var dyes = List<Dye>()
  for product in products {
    if product.action is :dye(dye) { dyes.push_unique(dye) }
    if product.action is :lighten {
      eumelanin -= (eumelanin * product.strength).ceil_div(1000)
      pheomelanin -= (pheomelanin * product.strength).ceil_div(2000)
    }
  }

  Segment {
    eumelanin,
    pheomelanin,
    deposits: dyes.map(dye => Deposit { dye, load: load_after(products, dye) }),
    applications: products.count(product => product.action != :wash),
    damage: products.sum(product => product.harshness),
  }
}

fn load_after(products: [Product], dye: Dye) -> Int {
  var load = 0
  for product in products {
    match product.action {
      :dye(used) => if used == dye {
        load += ((1_000_000 - load) * product.strength).ceil_div(1000)
      }
      :wash => load -= (load * product.strength * dye.fade).ceil_div(1_000_000)
      :lighten => load -= (load * product.strength * (1000 - dye.resistance)).ceil_div(1_000_000)
    }
  }

  load
}

// The numbers are small and there are two dyes, so that treatments often overlap and break the
// lock.
type Few = Int where 0 <= it <= 30
type Bottle = shampoo | bleach | black | red
type Step = wait(Few) | cut(Few) | treat(Bottle, Permille, Few, Few, Few)

fn service_for(step: Step) -> Service {
  match step {
    :wait(_) => :look
    :cut(length) => :cut(length)
    :treat(bottle, strength, harshness, a, b) => {
      action: Action = match bottle {
        :shampoo => :wash
        :bleach => :lighten
        :black => :dye(permanent_black)
        :red => :dye(direct_red)
      }

      span = Span { from: min(a, b), to: max(a, b) }
      :treat(Treatment { product: Product { action, strength, harshness }, span })
    }
  }
}

test "a lock agrees with the model after every appointment" (
  growth: Permille,
  length: Few,
  half_limit: Few,
  steps: List<Step>,
) {
  nature = Nature { eumelanin: 777, pheomelanin: 333, growth, damage_limit: half_limit * 2 }
  var model = Model { nature, diaries: List.filled(length, List<Entry>()) }
  var lock = Lock.new(nature, length), calendar = List<Appointment>(), breaks = List<Breakage>()

  for step in steps {
    days = if step is :wait(waited) { waited } else { 0 }
    appointment = Appointment { day: model.day + days, service: service_for(step) }
    calendar.push(appointment)
    model.keep(appointment)
    breaks.append(lock.follow([appointment]))

    expect lock.length() == model.diaries.size and breaks == model.breaks
    for at, diary in model.diaries {
      expect lock.history(at) == diary
      expect lock.segment(at) == model.segment(at)
    }
  }

  var all_at_once = Lock.new(nature, length)
  expect all_at_once.follow(calendar) == model.breaks
  expect all_at_once == lock
}
