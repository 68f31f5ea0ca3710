// The claims' words for growth, where `rate` is in micrometers a day. They're kept apart from
// `Lock.grown_by` and `Lock.place`, so that a slip in the code can't change the claims too.

part of hair

// The whole millimeters that have come out of the scalp from day 0 until `day`.
spec fn total_growth(day: Int, rate: Int) -> Int { day * rate / 1000 }

// The millimeters that appear at the root between two days.
spec fn new_growth(from: Int, to: Int, rate: Int) -> Int {
  total_growth(to, rate) - total_growth(from, rate)
}

// The place of the hair that's `at` millimeters from the root on `day`. Its place is its position
// on day 0, which is negative if it was still under the scalp.
spec fn place_of(at: Int, day: Int, rate: Int) -> Int { at - total_growth(day, rate) }

// Whether the new growth is untreated and has no history, and the older hair has just moved
// outward with its own.
spec fn has_only_grown(after: Lock, before: Lock) -> Bool {
  added = new_growth(before.today, after.today, before.nature.growth)
  added >= 0
    and after.length() == before.length() + added
    and (every at in 0..added { is_untreated(after.segments[at], after.nature) })
    and (every at in 0..added { after.history(at).is_empty() })
    and after.segments[added..] == before.segments
    and every at in 0..before.length() { after.history(added + at) == before.history(at) }
}

spec fn is_untreated(hair: Segment, nature: Nature) -> Bool {
  hair.eumelanin == nature.eumelanin * 1000
    and hair.pheomelanin == nature.pheomelanin * 1000
    and hair.deposits.is_empty()
    and hair.applications == 0
    and hair.damage == 0
}

spec fn grows_same_hair(a: Nature, b: Nature) -> Bool {
  a.eumelanin == b.eumelanin and a.pheomelanin == b.pheomelanin and a.growth == b.growth
}

// These three describe a lock as it will be on a later day, after growth alone.
spec fn length_on(lock: Lock, day: Day) -> Int {
  lock.segments.size + new_growth(lock.today, day, lock.nature.growth)
}

spec fn damage_on(lock: Lock, day: Day, at: Int) -> Int {
  total_harshness(lock.records, place_of(at, day, lock.nature.growth))
}

spec fn past_on(lock: Lock, day: Day, at: Int) -> [Product] {
  products_at(lock.records, place_of(at, day, lock.nature.growth))
}
