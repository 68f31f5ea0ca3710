// Says what a segment and its tally have to be, given nothing but its history. Only the claims use
// this.

import ./hair { Entry }
import ./product { Dye, Permille, Product }
import ./segment {
  Segment, dyes_after, dyes_in, eumelanin_after, load_after, load_of, pheomelanin_after,
}
import ./tally { Tally }

// Whether `hair` is just what these products, oldest first, make of this natural pigment.
pub spec fn is_result_of(
  hair: Segment,
  past: [Product],
  eumelanin: Permille,
  pheomelanin: Permille,
) -> Bool {
  is_colored_by(hair, past, eumelanin, pheomelanin)
    and hair.applications == past.count(product => product.action is not :wash)
    and hair.damage == past.sum(product => product.harshness)
}

// The same, for just its pigment and its dyes.
pub spec fn is_colored_by(
  hair: Segment,
  past: [Product],
  eumelanin: Permille,
  pheomelanin: Permille,
) -> Bool {
  hair.eumelanin == eumelanin_left(eumelanin * 1000, past)
    and hair.pheomelanin == pheomelanin_left(pheomelanin * 1000, past)
    and dyes_in(hair.deposits) == dyes_used(past)
    and (every dye: Dye { load_of(hair.deposits, dye) == load_left(dye, past) })
}

// A history settles all that a segment's color depends on.
pub proof fn same_past_same_color(
  a: Segment,
  b: Segment,
  past: [Product],
  eumelanin: Permille,
  pheomelanin: Permille,
) {
  require is_colored_by(a, past, eumelanin, pheomelanin),
    is_colored_by(b, past, eumelanin, pheomelanin)

  claim a.eumelanin == b.eumelanin and a.pheomelanin == b.pheomelanin and a.deposits == b.deposits
}

spec fn eumelanin_left(natural: Int, past: [Product]) -> Int {
  last = past.last() else return natural
  eumelanin_after(eumelanin_left(natural, past[..past.size - 1]), last)
}

spec fn pheomelanin_left(natural: Int, past: [Product]) -> Int {
  last = past.last() else return natural
  pheomelanin_after(pheomelanin_left(natural, past[..past.size - 1]), last)
}

spec fn dyes_used(past: [Product]) -> [Dye] {
  claim every later in 0..result.size {
    every earlier in 0..later { result[earlier] != result[later] }
  }

  last = past.last() else return []
  dyes_after(dyes_used(past[..past.size - 1]), last)
}

spec fn load_left(dye: Dye, past: [Product]) -> Int {
  last = past.last() else return 0
  load_after(load_left(dye, past[..past.size - 1]), dye, last)
}

// Whether `tally` is just what this history, oldest first, adds up to.
pub spec fn is_tally_of(tally: Tally, past: [Entry]) -> Bool {
  tally.lightenings == lightenings_in(past)
    and tally.layers == layers_in(past)
    and tally.toner_day
      == if last_application(past) is some(last) and last.product.action is :lighten {
        some(last.day)
      } else {
        none
      }
}

// Whether two histories have the same lightenings and the same layers.
pub spec fn is_alike(a: [Entry], b: [Entry]) -> Bool {
  lightenings_in(a) == lightenings_in(b) and layers_in(a) == layers_in(b)
}

pub spec fn lightenings_in(past: [Entry]) -> Int {
  past.count(entry => entry.product.action is :lighten)
}

// Counts the dyes and lighteners in a history, leaving out toners.
pub spec fn layers_in(past: [Entry]) -> Int {
  // So hair with two layers has had at least two applications.
  claim 0 <= result <= past.count(entry => entry.product.action is not :wash)

  last = past.last() else return 0
  earlier = past[..past.size - 1]
  layers_in(earlier) + if last.product.action is :wash or is_toner(last, earlier) { 0 } else { 1 }
}

// A dye is a toner if the last dye or lightener before it was a lightener on the same day.
spec fn is_toner(entry: Entry, earlier: [Entry]) -> Bool {
  entry.product.action is :dye(_)
    and last_application(earlier) is some(before)
    and before.product.action is :lighten
    and before.day == entry.day
}

spec fn last_application(past: [Entry]) -> Entry? {
  past.last_where(entry => entry.product.action is not :wash)
}
