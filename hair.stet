// Grows locks of hair through months of coloring, washing and cutting. A lock is a row of segments
// that are each a millimeter long, and every position counts millimeters from the root.
//
// The calls are here, but for `follow` and `forecast` in calendar.stet and `plan` in plan.stet. The
// words that their claims use are defined in growth.stet, treatment.stet and breakage.stet.

part breakage, calendar, growth, plan, treatment, proofs/calendar, proofs/plan

must only panic explicitly

import ./bands { Band, Contrast, Sample, are_bands, distance, find_bands }
import ./bounds { max_count, max_damage, max_position }
import ./history { is_alike, is_result_of, is_tally_of, layers_in, lightenings_in }
import ./product { Color, Formula, Permille, Product }
import ./prospect {
  Row, harshness_at, harshness_of, is_safe_harshness, leaves_contrast, products_in, rows_for,
}
import ./records { Record, entries_at, products_at, total_harshness }
import ./segment { Segment, has_received, untreated }
import ./shade { color_of }
import ./shortfalls { Shortfall, are_shortfalls, contrast_left, find_shortfalls }
import ./span { Span }
import ./tally { Tally, count_in, cut_tallies, fresh_tallies, grow_tallies, samples_of }
import ./zones {
  Zone, are_best, best_zones, column_at, column_of, covers, every_choice_is_safe,
  zone_has_its_column,
}

// These three ranges are far beyond any real head. They keep a mistaken number from growing a lock
// that fills the caller's memory.

// Days since the lock was made, up to a hundred years.
pub type Day = Int where 0 <= it <= 36_525

// Micrometers a day. Real hair grows about 400.
pub type GrowthRate = Int where 0 <= it <= 10_000

// Millimeters.
pub type StartingLength = Int where 0 <= it <= 10_000

// The hair that a client grows.
pub data Nature {
  // Brown and black pigment: about 100 for blond hair, 500 for brown and 1000 for black.
  eumelanin: Permille,
  // Red and yellow pigment, which is slower to lighten.
  pheomelanin: Permille,
  growth: GrowthRate,
  // The most damage that a segment can take without breaking, until the lock is given a new limit.
  damage_limit: Size,
}

// A span that ends here reaches the tip of any lock.
export const tip = max_position

// One line of a segment's history.
pub data Entry { day: Day, product: Product }

// A lock can't go back to a day that has passed.
pub data PastDay { today: Day }

pub type Lock {
  nature: Nature,
  today: Day,
  // The root comes first.
  segments: List<Segment>,
  // One for each segment. They're kept apart so that C doesn't see them, a wash doesn't read them
  // and growth doesn't move them.
  tallies: Deque<Tally>,
  // Every treatment that it has had, oldest first.
  records: List<Record> = [],
}
  claim every hair in @segments { hair.damage <= @nature.damage_limit }
  claim every at, hair in @segments {
    hair.damage == total_harshness(@records, place_of(at, @today, @nature.growth))
  }
  // Each segment is just what its history makes it.
  claim every at, hair in @segments {
    is_result_of(
      hair,
      products_at(@records, place_of(at, @today, @nature.growth)),
      @nature.eumelanin,
      @nature.pheomelanin,
    )
  }
  claim @tallies.size == @segments.size
  claim every at in 0..@tallies.size {
    is_tally_of(@tallies[at], entries_at(@records, place_of(at, @today, @nature.growth)))
  }
  // `stet prove` proves these two, but hair.h lists them as not proved. So each method says what
  // it does to the nature too.
  claim every method { grows_same_hair(@nature, old @nature) }
  claim every method except [set_limit, follow] { @nature.damage_limit == old @nature.damage_limit }
  claim every record in @records { record.from >= place_of(0, @today, @nature.growth) }

// Makes an untreated lock, on day 0.
export fn Lock.new(nature: Nature, length: StartingLength) -> Lock {
  claim result.today == 0 and result.nature == nature and result.length() == length
  claim result.limit() == nature.damage_limit
  claim every each in result.segments { is_untreated(each, nature) }
  claim every at in 0..length { result.history(at).is_empty() }

  Lock { nature, today: 0, segments: fresh_hair(nature, length), tallies: fresh_tallies(length) }
}

// Returns the day that the lock has reached.
export fn Lock.day(self) -> Day { @today }

// Returns the length in millimeters, which is also the number of segments.
export fn Lock.length(self) -> Size { @segments.size }

// Returns the most damage that a segment can take without breaking.
export fn Lock.limit(self) -> Size { @nature.damage_limit }

// Returns a copy of the segment `at` millimeters from the root, or none if there's no hair there.
export fn Lock.segment(self, at: Int) -> Segment? { @segments.get(at) }

// Returns the color of each millimeter, from the root to the tip.
export fn Lock.colors(self) -> List<Color> {
  claim result.size == @length()
  claim every at, color in result { color == color_of(@segments[at]) }

  @segments.map(color_of)
}

// Returns the bands that show today, root first. A change of color between two segments is visible
// if its contrast is more than `tolerance`.
export fn Lock.bands(self, tolerance: Contrast) -> List<Band> {
  // This counts from each history, so that a slip in a tally can't change the claims too.
  spec shown = range_list(0, @length()).map(at => Sample {
    color: color_of(@segments[at]),
    lightenings: lightenings_in(@history(at)),
    layers: layers_in(@history(at)),
  })

  claim are_bands(result, shown, tolerance)

  // Nobody is warned about hair that has had no second application, or only a toner for one.
  claim every band in result {
    every at in band.span.from..band.span.to { layers_in(@history(at)) >= 2 }
  }

  // A band is one overlap, and takes in none of the hair around it.
  claim every band in result {
    every at in band.span.from..band.span.to { is_alike(@history(band.span.from), @history(at)) }
  }

  // Exact retouches with one formula leave all of the treated hair alike, and get no warning.
  claim if every a in 0..@length() {
    every b in 0..@length() {
      layers_in(@history(a)) == 0
        or layers_in(@history(b)) == 0
        or is_alike(@history(a), @history(b))
    }
  } {
    result.is_empty()
  }

  // The tallies have the same counts. The proof takes five times as long without this step.
  prove every at in 0..@length() {
    @tallies[at].lightenings == shown[at].lightenings and @tallies[at].layers == shown[at].layers
  }

  // Colors take a third as long in a pass of their own.
  find_bands(samples_of(@colors(), @tallies), tolerance)
}

// Returns every treatment that has touched the segment `at` millimeters from the root, oldest
// first. It's empty if there's no hair there.
export fn Lock.history(self, at: Int) -> List<Entry> {
  // It accounts for all of the segment's pigment, dyes, applications and damage.
  claim if @segment(at) is some(hair) {
    is_result_of(hair, result.map(entry => entry.product), @nature.eumelanin, @nature.pheomelanin)
  } else {
    result.is_empty()
  }

  if not 0 <= at < @length() { return [] }

  entries_at(@records, @place(at))
}

// Lets time pass until `day`. New hair appears at the root, and pushes the rest outward.
export fn Lock.grow_until(edit self, day: Day) fails PastDay {
  claim @nature == old @nature
  claim fails == (day < old @today)
  claim if fails PastDay { today } { today == @today }
  claim if fails { identical(self, old self) }
  claim if succeeds {
    @today == day and @day() == day and has_only_grown(self, old self)
  }

  if day < @today { fail PastDay { today: @today } }

  roots = fresh_hair(@nature, @grown_by(day) - @grown_by(@today))
  @segments.replace_range(0, 0, roots)
  grow_tallies(edit @tallies, roots.size)
  @today = day
}

// Gives a treatment today. If that breaks the lock, it returns where, and the lock now ends there.
export fn Lock.treat(edit self, treatment: Treatment) -> Breakage? {
  spec before = old self
  spec strain = strain_by_treatment(before, treatment)

  claim @today == before.today and @nature == before.nature
  claim has_had_treatment(self, before, treatment)
  claim is_breakage_for(result, strain) and @length() == length_left(strain)

  // Damage never heals, and pigment never comes back.
  claim is_no_better(self, before)

  record = Record {
    entry: Entry { day: @today, product: treatment.product },
    from: @place(treatment.span.from),
    to: @place(treatment.span.to),
  }

  // Hair that breaks off is gone, so only what's left has to be treated.
  breakage = @find_breakage(treatment)
  if breakage is some(broken) { @cut(broken.at) }

  apply(edit @segments, treatment)
  count_in(edit @tallies, record.entry, treatment.span)
  @records.push(record)
  breakage
}

// Cuts the lock to `length` millimeters. One that's already that short is left alone.
export fn Lock.cut(edit self, length: Size) {
  claim @segments == (old @segments)[..min(length, old @length())]
  claim every at in 0..@length() { @history(at) == (old self).history(at) }
  claim @today == old @today and @nature == old @nature

  @segments.truncate(length)
  cut_tallies(edit @tallies, length)
}

// Gives the lock a new damage limit today. If some hair is already over it, the lock breaks at
// once. Then this returns where, and the lock now ends there.
export fn Lock.set_limit(edit self, limit: Size) -> Breakage? {
  spec before = old self
  spec strain = strain_by_limit(before, limit)

  claim @limit() == limit and @nature == Nature { ..before.nature, damage_limit: limit }

  // It isn't a treatment, and brings no hair back.
  claim @today == before.today and @records == before.records
  claim @length() <= before.length() and @segments == before.segments[..@length()]
  claim every at in 0..@length() { @history(at) == before.history(at) }

  claim is_breakage_for(result, strain) and @length() == length_left(strain)

  // Nobody loses hair on learning that it's as strong as we thought, or stronger.
  claim if limit >= before.limit() { result is none }

  breakage = @segments
    .find_where(hair => hair.damage > limit)
    .map(at => Breakage { day: @today, at, lost: @length() - at, damage: @segments[at].damage })

  if breakage is some(broken) { @cut(broken.at) }

  @nature.damage_limit = limit
  breakage
}

// Counts whole millimeters from day 0, so that short waits lose no growth to rounding.
fn Lock.grown_by(self, day: Day) -> Size {
  claim result == total_growth(day, @nature.growth)

  day * @nature.growth / 1000
}

fn Lock.place(self, at: Size) -> Int {
  claim result == place_of(at, @today, @nature.growth)

  at - @grown_by(@today)
}

fn fresh_hair(nature: Nature, length: Size) -> List<Segment> {
  List.filled(length, untreated(nature.eumelanin, nature.pheomelanin))
}
