// The state of one millimeter of hair, and what each product does to it.

must only panic explicitly

import ./bounds { max_count, max_damage }
import ./product { Dye, Permille, Product }

pub const full_load = 1_000_000

// How much of a pigment or a dye the hair holds, in millionths of the most that it can. That's
// finer than a Permille so that rounding doesn't outweigh a slow fade.
pub type Load = Int where 0 <= it <= full_load

// What's left in the hair of one dye.
pub data Deposit { dye: Dye, load: Load }

// One millimeter of a lock, as it is today.
pub data Segment {
  // The natural brown and black pigment.
  eumelanin: Load,
  // The natural red and yellow pigment.
  pheomelanin: Load,
  // Each dye that has been put on it, once, in the order of their first use.
  deposits: List<Deposit> = [],
  // How many times it has been dyed or lightened.
  applications: Size = 0,
  // The total harshness of all that it has been through.
  damage: Size = 0,
}

// Red and yellow pigment outlasts brown, which is why dark hair lightens through orange.
const pheomelanin_resistance = 500

pub fn untreated(eumelanin: Permille, pheomelanin: Permille) -> Segment {
  Segment { eumelanin: eumelanin * 1000, pheomelanin: pheomelanin * 1000 }
}

// With more than one caller it would be left as a call, which makes a treatment a third slower.
pub inline fn Segment.receive(edit self, product: Product) {
  proved require @damage + product.harshness <= max_damage
  proved require @applications < max_count

  claim never panics
  claim has_received(self, old self, product)

  // Pigment never comes back, and only a lightener takes it away.
  claim @eumelanin <= old @eumelanin and @pheomelanin <= old @pheomelanin
  claim if product.action is not :lighten {
    @eumelanin == old @eumelanin and @pheomelanin == old @pheomelanin
  }

  match product.action {
    :wash => @wash(product.strength)
    :lighten => @lighten(product.strength)
    :dye(dye) => @absorb(dye, product.strength)
  }

  @damage += product.harshness
  if product.action is not :wash { @applications += 1 }
}

fn Segment.wash(edit self, strength: Permille) {
  for edit deposit in @deposits {
    deposit.load = reduced(deposit.load, strength, deposit.dye.fade)
  }
}

fn Segment.lighten(edit self, strength: Permille) {
  @eumelanin = reduced(@eumelanin, strength, 1000)
  @pheomelanin = reduced(@pheomelanin, strength, 1000 - pheomelanin_resistance)
  for edit deposit in @deposits {
    deposit.load = reduced(deposit.load, strength, 1000 - deposit.dye.resistance)
  }
}

// Each coat fills a share of the room that's left, so repeated coats build up ever more slowly.
fn Segment.absorb(edit self, dye: Dye, strength: Permille) {
  if edit @deposits.first_where(each => each.dye == dye) is some(deposit) {
    deposit.load = full_load - reduced(full_load - deposit.load, strength, 1000)
  } else {
    @deposits.push(Deposit { dye, load: strength * 1000 })
  }
}

// Returns what's left of a load, when a product at full strength would take `share` of it.
fn reduced(load: Load, strength: Permille, share: Permille) -> Load {
  claim result <= load

  load * (1_000_000 - strength * share) / 1_000_000
}

// Whether `after` is just what the chemistry in README.md makes of `before`.
pub spec fn has_received(after: Segment, before: Segment, product: Product) -> Bool {
  after.eumelanin == eumelanin_after(before.eumelanin, product)
    and after.pheomelanin == pheomelanin_after(before.pheomelanin, product)
    and dyes_in(after.deposits) == dyes_after(dyes_in(before.deposits), product)
    and (every dye: Dye {
      load_of(after.deposits, dye) == load_after(load_of(before.deposits, dye), dye, product)
    })
    and after.applications == before.applications + (if product.action is :wash { 0 } else { 1 })
    and after.damage == before.damage + product.harshness
}

pub spec fn eumelanin_after(load: Int, product: Product) -> Int {
  if product.action is :lighten { load * (1000 - product.strength) / 1000 } else { load }
}

pub spec fn pheomelanin_after(load: Int, product: Product) -> Int {
  if product.action is :lighten { load * (2000 - product.strength) / 2000 } else { load }
}

pub spec fn dyes_after(dyes: [Dye], product: Product) -> [Dye] {
  if product.action is :dye(used) and not dyes.has(used) { dyes + [used] } else { dyes }
}

// What a product makes of one dye's load. No other dye in the hair has any say in it.
pub spec fn load_after(load: Int, dye: Dye, product: Product) -> Int {
  match product.action {
    :wash => load * (1_000_000 - product.strength * dye.fade) / 1_000_000
    :lighten => load * (1_000_000 - product.strength * (1000 - dye.resistance)) / 1_000_000
    :dye(used) if used == dye => 1_000_000 - (1_000_000 - load) * (1000 - product.strength) / 1000
    :dye(_) => load
  }
}

pub spec fn dyes_in(deposits: [Deposit]) -> [Dye] { deposits.map(deposit => deposit.dye) }

pub spec fn load_of(deposits: [Deposit], dye: Dye) -> Int {
  deposits.first_where(deposit => deposit.dye == dye)?.load else 0
}
