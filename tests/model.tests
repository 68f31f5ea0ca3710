// Compares a Lock with a slow, plain model, in which each millimeter keeps its own diary and
// everything else is worked out from that. The model calls none of the library's code.

import random
import ../bands { Band, Contrast }
import ../hair { Appointment, Breakage, Entry, Lock, Nature, Plan, Request, Service, Treatment }
import ../product { Action, Color, Dye, Formula, Permille, Product }
import ../samples { direct_red, permanent_black }
import ../segment { Deposit, Segment }
import ../shade { color_of }
import ../shortfalls { Reason, Shortfall }
import ../span { Span }
import ../zones { Choice, Zone }

type Model {
  nature: Nature,
  day: Int = 0,
  micrometers_under_scalp: Int = 0,
  diaries: List<List<Entry>>,
  breaks: List<Breakage> = [],
}

fn Model.keep(edit self, appointment: Appointment) {
  while @day < appointment.day {
    @day += 1
    @micrometers_under_scalp += @nature.growth
    while @micrometers_under_scalp >= 1000 {
      @micrometers_under_scalp -= 1000
      @diaries.insert(0, [])
    }
  }

  match appointment.service {
    :look => {}
    :set_limit(limit) => @nature.damage_limit = limit
    :cut(length) => while @diaries.size > length { _ = @diaries.pop() }
    :treat(treatment) => for at in 0..@diaries.size {
      if treatment.span.from <= at < treatment.span.to {
        @diaries[at].push(Entry { day: @day, product: treatment.product })
      }
    }
  }

  damages = @diaries.map(diary => diary.sum(entry => entry.product.harshness))
  if damages.find_where(damage => damage > @nature.damage_limit) is some(at) {
    @breaks.push(Breakage { day: @day, at, lost: damages.size - at, damage: damages[at] })
    @diaries.truncate(at)
  }
}

fn Model.segment(self, at: Size) -> Segment {
  products = @diaries[at].map(entry => entry.product)
  var eumelanin = @nature.eumelanin * 1000, pheomelanin = @nature.pheomelanin * 1000
  var dyes = List<Dye>()
  for product in products {
    if product.action is :dye(dye) { dyes.push_unique(dye) }
    if product.action is :lighten {
      eumelanin -= (eumelanin * product.strength).ceil_div(1000)
      pheomelanin -= (pheomelanin * product.strength).ceil_div(2000)
    }
  }

  Segment {
    eumelanin,
    pheomelanin,
    deposits: dyes.map(dye => Deposit { dye, load: load_after(products, dye) }),
    applications: products.count(product => product.action != :wash),
    damage: products.sum(product => product.harshness),
  }
}

fn load_after(products: [Product], dye: Dye) -> Int {
  var load = 0
  for product in products {
    match product.action {
      :dye(used) => if used == dye {
        load += ((1_000_000 - load) * product.strength).ceil_div(1000)
      }
      :wash => load -= (load * product.strength * dye.fade).ceil_div(1_000_000)
      :lighten => load -= (load * product.strength * (1000 - dye.resistance)).ceil_div(1_000_000)
    }
  }

  load
}

// Passes the light through one filter after another, where the library adds up densities.
fn color_shown(hair: Segment) -> Color {
  browns = [2.6, 3.2, 3.7]
  reds = [0.2, 1.1, 2.8]
  levels = [0, 1, 2].map(primary => {
    var light = 239.0
    light *= (-browns[primary]).exp().pow(F64(hair.eumelanin) / 1e6)
    light *= (-reds[primary]).exp().pow(F64(hair.pheomelanin) / 1e6)
    for deposit in hair.deposits {
      level = max(primaries(deposit.dye.color)[primary], 17)
      light *= (F64(level - 16) / 239.0).pow(F64(deposit.load) / 1e6)
    }

    u8(16 + (light.round().to_int() else panic("the light is from 0 to 239")))
  })

  Color { red: levels[0], green: levels[1], blue: levels[2] }
}

fn primaries(color: Color) -> [Int; 3] { [color.red, color.green, color.blue] }

// Counts the dyes and lighteners, and takes off each dye that follows a lightener on its day.
fn layers_in(diary: [Entry]) -> Int {
  applied = diary.filter(entry => entry.product.action != :wash)
  var toners = 0
  for at in 1..applied.size {
    (first, second) = (applied[at - 1], applied[at])
    is_pair = first.product.action is :lighten and second.product.action is :dye(_)
    if is_pair and first.day == second.day { toners += 1 }
  }

  applied.size - toners
}

// Cuts the hair into stretches at its lines and wherever either number changes, and then blames
// each line on one side or neither.
fn Model.bands(self, tolerance: Contrast) -> List<Band> {
  hairs = @segments()
  lightenings = @diaries.map(diary => diary.count(entry => entry.product.action == :lighten))
  layers = @diaries.map(layers_in)
  colors = hairs.map(hair => primaries(color_shown(hair)))
  var stretches: List<Band> = [Band { span: Span { from: 0, to: hairs.size }, contrast: 0 }]
  for at in 1..hairs.size {
    contrast = [0, 1, 2].map(each => (colors[at][each] - colors[at - 1][each]).abs()).max() else 0
    (near, far) = (layers[at - 1], layers[at])

    // This is positive if the far side is the cause, and negative if the near side is.
    var lead = lightenings[at] - lightenings[at - 1]
    if lead == 0 { lead = far - near }
    if contrast <= tolerance and lead == 0 { continue }

    is_overlap = contrast > tolerance and min(near, far) >= 1
    edit ended = stretches[stretches.size - 1]
    ended.span = Span { from: ended.span.from, to: at }
    if is_overlap and lead < 0 and near >= 2 { ended.contrast = max(ended.contrast, contrast) }
    stretches.push(Band {
      span: Span { from: at, to: hairs.size },
      contrast: if is_overlap and lead > 0 and far >= 2 { contrast } else { 0 },
    })
  }

  stretches.filter(stretch => stretch.contrast > 0)
}

fn Model.segments(self) -> List<Segment> { List.filled_by(@diaries.size, at => @segment(at)) }

fn distance(a: Color, b: Color) -> Int {
  [0, 1, 2].map(each => (primaries(a)[each] - primaries(b)[each]).abs()).max() else 0
}

// What a choice would do to one millimeter.
data Trial { contrast: Int, harshness: Int, is_safe: Bool }

fn Model.trial(self, at: Size, products: [Product], request: Request) -> Trial {
  diary = @diaries[at] + products.map(product => Entry { day: @day, product })
  after = Model { nature: @nature, diaries: [diary] }.segment(0)
  harshness = products.sum(product => product.harshness)
  Trial {
    contrast: distance(color_shown(after), request.target),
    harshness,
    is_safe: harshness == 0 or after.damage + request.reserve <= @nature.damage_limit,
  }
}

// Returns each millimeter's choice, where -1 leaves it alone. From each position it tries every
// first zone, before the best plan for the rest, and compares whole plans by the four rules.
fn best_picks(trials: [List<Trial>], request: Request) -> List<Int> {
  var best = Map<Int, (Int, Int, Int, List<Int>)>()
  best[trials.size] = (0, 0, 0, [])
  for from in reverse 0..trials.size {
    var plans = List<(Int, Int, Int, List<Int>)>()
    for pick in -1..request.shelf.size {
      var miss = 0, harshness = 0
      for to in from + 1..=trials.size {
        trial = trials[to - 1][pick + 1]
        if not trial.is_safe { break }

        miss += max(trial.contrast - request.tolerance, 0)
        harshness += trial.harshness
        is_wide = to - from >= request.narrowest or to - from == trials.size
        if is_wide and best.get(to) is some(rest) {
          plans.push(
            (miss + rest.0, harshness + rest.1, 1 + rest.2, List.filled(to - from, pick) + rest.3)
          )
        }
      }
    }

    if plans.min() is some(plan) { best[from] = plan }
  }

  (best.get(0) else panic("hair can always be left alone")).3
}

// The model has to have reached the request's day.
fn Model.plan(self, request: Request) -> Plan {
  trials = List.filled_by(@diaries.size, at => {
    [@trial(at, [], request)] + request.shelf.map(formula => @trial(at, formula.products, request))
  })

  picks = best_picks(trials, request)
  positions = List.filled_by(picks.size, at => at)
  var plan = Plan { zones: [], calendar: [], shortfalls: [] }
  for run in positions.chunks_by(at => picks[at]) {
    (pick, span) = (picks[run[0]], Span { from: run[0], to: run[0] + run.size })
    plan.zones.push(Zone { span, choice: if pick < 0 { Choice.alone } else { :formula(pick) } })
    if pick < 0 { continue }

    for product in request.shelf[pick].products {
      plan.calendar.push(Appointment { day: @day, service: :treat(Treatment { product, span }) })
    }
  }

  if plan.calendar.is_empty() { plan.calendar = [Appointment { day: @day, service: :look }] }

  contrasts = positions.map(at => trials[at][picks[at] + 1].contrast)
  reasons = positions.map(at => reason_for(contrasts[at], trials[at], request.tolerance))
  for run in positions.chunks_by(at => reasons[at]) {
    reason = reasons[run[0]] else continue
    span = Span { from: run[0], to: run[0] + run.size }
    plan.shortfalls.push(Shortfall {
      span,
      reason,
      contrast: run.map(at => contrasts[at]).max() else 0,
    })
  }

  plan
}

fn reason_for(contrast: Int, trials: [Trial], tolerance: Int) -> Reason? {
  if contrast <= tolerance { return none }

  matches = trials.filter(trial => trial.contrast <= tolerance)
  if matches.is_empty() { return :no_formula }
  if matches.any(trial => trial.is_safe) { :too_narrow } else { :too_fragile }
}

// The numbers are small and there are two dyes, so that treatments often overlap and break the
// lock.
type Few = Int where 0 <= it <= 30
type Bottle = shampoo | bleach | black | red
type Step = wait(Few) | cut(Few) | set_limit(Few) | treat(Bottle, Permille, Few, Few, Few)

fn service_for(step: Step) -> Service {
  match step {
    :wait(_) => :look
    :cut(length) => :cut(length)
    :set_limit(half) => :set_limit(half * 2)
    :treat(bottle, strength, harshness, a, b) => {
      action: Action = match bottle {
        :shampoo => :wash
        :bleach => :lighten
        :black => :dye(permanent_black)
        :red => :dye(direct_red)
      }

      span = Span { from: min(a, b), to: max(a, b) }
      :treat(Treatment { product: Product { action, strength, harshness }, span })
    }
  }
}

test "a lock agrees with the model after every appointment" (
  growth: Permille,
  length: Few,
  half_limit: Few,
  steps: List<Step>,
  tolerance: Few,
) {
  nature = Nature { eumelanin: 777, pheomelanin: 333, growth, damage_limit: half_limit * 2 }
  var model = Model { nature, diaries: List.filled(length, List<Entry>()) }
  var lock = Lock.new(nature, length), calendar = List<Appointment>(), breaks = List<Breakage>()

  for step in steps {
    days = if step is :wait(waited) { waited } else { 0 }
    appointment = Appointment { day: model.day + days, service: service_for(step) }
    calendar.push(appointment)
    model.keep(appointment)
    breaks.append(lock.follow([appointment]))

    expect lock.length() == model.diaries.size and breaks == model.breaks
    expect lock.limit() == model.nature.damage_limit
    for at, diary in model.diaries {
      expect lock.history(at) == diary
      expect lock.segment(at) == model.segment(at)
    }
  }

  var all_at_once = Lock.new(nature, length)
  expect all_at_once.follow(calendar) == model.breaks
  expect all_at_once == lock
  expect lock.colors() == model.segments().map(color_shown)
  expect lock.bands(tolerance) == model.bands(tolerance)
}

// Twelve dyes, each of which differs from some others in only its color, fade or resistance.
fn any_dye(edit rng: random.Rng) -> Dye {
  colors = [permanent_black.color, direct_red.color, Color { red: 40, green: 160, blue: 220 }]
  Dye {
    color: colors[rng.below(3)],
    fade: 200 + 500 * rng.below(2),
    resistance: 300 * rng.below(2),
  }
}

// Dyes are weak and the rest is strong, so that the hair stays light enough to show a difference.
fn any_service(edit rng: random.Rng) -> Service {
  if rng.below(30) == 0 { return :cut(40 + rng.below(40)) }

  (action, strength): (Action, Int) = match rng.below(4) {
    0 => (:wash, rng.below(1001))
    1 => (:lighten, rng.below(600))
    else => (:dye(any_dye(edit rng)), rng.below(300))
  }

  from = rng.below(3) * rng.below(30)
  product = Product { action, strength, harshness: rng.below(20) }
  :treat(Treatment { product, span: Span { from, to: from + rng.below(80) } })
}

// Generated lists are too short to put dozens of applications and many dyes on the same hair.
test "a forecast agrees with the model after years of many dyes" {
  var rng = random.new(each(0..12))
  nature = Nature {
    eumelanin: rng.below(1001),
    pheomelanin: rng.below(1001),
    growth: 60,
    damage_limit: each(350, 5000),
  }

  var model = Model { nature, diaries: List.filled(60, List<Entry>()) }
  var calendar = List<Appointment>()
  for _ in 0..150 {
    appointment = Appointment { day: model.day + rng.below(15), service: any_service(edit rng) }
    calendar.push(appointment)
    model.keep(appointment)
  }

  hairs = model.segments()
  expect hairs.any(hair => hair.applications >= 10 and hair.deposits.size >= 5)

  var lock = Lock.new(nature, 60)
  for tolerance in [0, 3, 10] {
    forecast = lock.forecast(calendar, tolerance)
    expect forecast.breaks == model.breaks and forecast.colors == hairs.map(color_shown)
    expect forecast.bands == model.bands(tolerance) and not forecast.bands.is_empty()
  }

  expect lock.follow(calendar) == model.breaks
  for at, hair in hairs {
    expect lock.segment(at) == hair and lock.history(at) == model.diaries[at]
  }
}

// Several products share each day here, so toners are common, and so are cuts and breaks among
// them.
test "bands agree with the model through busy sittings" {
  var rng = random.new(each(0..40))
  nature = Nature { eumelanin: 300, pheomelanin: 200, growth: 1500, damage_limit: each(60, 5000) }
  var model = Model { nature, diaries: List.filled(40, List<Entry>()) }
  var lock = Lock.new(nature, 40), marked = 0
  for _ in 0..30 {
    days = if rng.below(4) == 0 { 1 + rng.below(3) } else { 0 }
    appointment = Appointment { day: model.day + days, service: any_service(edit rng) }
    model.keep(appointment)
    _ = lock.follow([appointment])
    bands = model.bands(3)
    expect lock.bands(3) == bands
    marked += bands.size
  }

  expect marked > 0
}

// Generated limits seldom come after enough damage to break the lock by themselves.
test "a lock agrees with the model through many strand tests" {
  var rng = random.new(each(0..20))
  nature = Nature { eumelanin: 300, pheomelanin: 200, growth: 1500, damage_limit: 100 }
  var model = Model { nature, diaries: List.filled(40, List<Entry>()) }
  var lock = Lock.new(nature, 40), calendar = List<Appointment>(), broken_by_limits = 0
  for _ in 0..80 {
    is_test = rng.below(4) == 0
    service: Service = if is_test { :set_limit(rng.below(120)) } else { any_service(edit rng) }
    appointment = Appointment { day: model.day + rng.below(3), service }
    calendar.push(appointment)

    earlier = model.breaks.size
    model.keep(appointment)
    breaks = lock.follow([appointment])
    if is_test { broken_by_limits += breaks.size }

    expect breaks == model.breaks[earlier..] and lock.limit() == model.nature.damage_limit
    expect lock.bands(3) == model.bands(3)
  }

  expect broken_by_limits > 0
  for at, diary in model.diaries { expect lock.history(at) == diary }

  forecast = Lock.new(nature, 40).forecast(calendar, 3)
  expect forecast.breaks == model.breaks and forecast.colors == model.segments().map(color_shown)
}

test "any segment has the model's color" (hair: Segment) {
  expect color_of(hair) == color_shown(hair)
}

// Some products do no damage, and a formula may be empty.
fn any_formula(edit rng: random.Rng) -> List<Product> {
  var products = List<Product>()
  for _ in 0..rng.below(4) {
    :treat(treatment) = any_service(edit rng) else continue
    products.push(Product { ..treatment.product, harshness: 10 * rng.below(3) })
  }

  products
}

// Plans for a lock with a random past. The plan has to be the model's, and do just what it says.
fn checked_plan(seed: Int, is_limit_revised: Bool) -> Plan {
  var rng = random.new(seed)
  nature = Nature { eumelanin: 300, pheomelanin: 200, growth: 500, damage_limit: 90 }
  var model = Model { nature, diaries: List.filled(50, List<Entry>()) }
  var lock = Lock.new(nature, 50)
  for _ in 0..rng.below(14) {
    appointment = Appointment { day: model.day + rng.below(4), service: any_service(edit rng) }
    model.keep(appointment)
    _ = lock.follow([appointment])
  }

  if is_limit_revised {
    limit = 40 + rng.below(100)
    model.keep(Appointment { day: model.day, service: :set_limit(limit) })
    _ = lock.set_limit(limit)
  }

  model.keep(Appointment { day: model.day + rng.below(10), service: :look })
  formulas = List.filled_by(rng.below(12), _ => any_formula(edit rng))

  // The target is a color that some of the hair has, so that some of it matches.
  before = model.segments()
  request = Request {
    day: model.day,
    target: color_shown(before[rng.below(before.size)]),
    tolerance: rng.below(40),
    shelf: formulas.map(products => Formula { products }),
    narrowest: 1 + rng.below(4) * rng.below(10),
    reserve: rng.below(100),
  }

  plan = lock.plan(request)
  expect plan == model.plan(request)

  expect lock.follow(plan.calendar).is_empty() and lock.length() == before.size
  for at, color in lock.colors() {
    damage = lock.segment(at)?.damage else panic("nothing broke")
    expect damage == before[at].damage or damage + request.reserve <= model.nature.damage_limit

    is_short = plan.shortfalls.any(short => short.span.from <= at < short.span.to)
    expect is_short == (distance(color, request.target) > request.tolerance)
  }

  plan
}

test "plans agree with the model, and keep their word when they're followed" {
  is_limit_revised = each(false, true)
  plans = List.filled_by(400, seed => checked_plan(seed, is_limit_revised))

  // The draws have to reach the harder cases.
  expect plans.count(plan => plan.zones.size >= 3) >= 20
  for reason in Reason.all {
    expect plans.count(plan => plan.shortfalls.any(short => short.reason == reason)) >= 20
  }
}
