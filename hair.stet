// Grows locks of hair through months of coloring, washing and cutting. A lock is a row of segments
// that are each a millimeter long, and every position counts millimeters from the root.

must only panic explicitly

import ./product { Permille, Product }
import ./segment { Segment, untreated }
import ./span { Span }

// These three ranges are far beyond any real head. They keep a mistaken number from growing a lock
// that fills the caller's memory.

// Days since the lock was made, up to a hundred years.
pub type Day = Int where 0 <= it <= 36_525

// Micrometers a day. Real hair grows about 400.
pub type GrowthRate = Int where 0 <= it <= 10_000

// Millimeters.
pub type StartingLength = Int where 0 <= it <= 10_000

// The hair that a client grows.
pub data Nature {
  // Brown and black pigment: about 100 for blond hair, 500 for brown and 1000 for black.
  eumelanin: Permille,
  // Red and yellow pigment, which is slower to lighten.
  pheomelanin: Permille,
  growth: GrowthRate,
}

// A span that ends here reaches the tip of any lock.
export const tip = 1 << 56

pub data Treatment { product: Product, span: Span }

// One line of a segment's history.
pub data Entry { day: Day, product: Product }

// A lock can't go back to a day that has passed.
pub data PastDay { today: Day }

// A treatment that was given, and the places that it covered, from `from` up to `to`. A segment's
// place is its position on day 0, which is negative if it was still under the scalp. Growth changes
// a segment's position but never its place, and no place is used twice.
type Record { entry: Entry, from: Int, to: Int }

pub type Lock {
  nature: Nature,
  today: Day,
  // The root comes first.
  segments: List<Segment>,
  // Each treatment is stored once, and not in every segment that it touched.
  records: List<Record> = [],
}
  claim every record in @records { record.from >= @place(0) }

// Makes an untreated lock, on day 0.
export fn Lock.new(nature: Nature, length: StartingLength) -> Lock {
  claim result.today == 0 and result.nature == nature and result.length() == length
  claim every each in result.segments { is_untreated(each, nature) }
  claim every at in 0..length { result.history(at).is_empty() }

  Lock { nature, today: 0, segments: fresh_hair(nature, length) }
}

// Returns the day that the lock has reached.
export fn Lock.day(self) -> Day { @today }

// Returns the length in millimeters, which is also the number of segments.
export fn Lock.length(self) -> Size { @segments.size }

// Returns a copy of the segment `at` millimeters from the root, or none if there's no hair there.
export fn Lock.segment(self, at: Int) -> Segment? { @segments.get(at) }

// Returns every treatment that has touched the segment `at` millimeters from the root, oldest
// first. It's empty if there's no hair there.
export fn Lock.history(self, at: Int) -> List<Entry> {
  if not 0 <= at < @length() { return [] }

  entries_at(@records, @place(at))
}

// Lets time pass until `day`. New hair appears at the root, and pushes the rest outward.
export fn Lock.grow_until(edit self, day: Day) fails PastDay {
  spec added = day * (old @nature.growth) / 1000 - old (@today * @nature.growth / 1000)

  claim fails == (day < old @today)
  claim if fails { identical(self, old self) }
  claim if succeeds { @today == day and @length() == old @length() + added }
  claim if succeeds {
    every at in 0..added { is_untreated(@segments[at], @nature) }
  }

  claim if succeeds { @segments[added..] == old @segments }
  claim if succeeds {
    every at in 0..added { @history(at).is_empty() }
  }

  claim if succeeds {
    every at in 0..old @length() { @history(added + at) == (old self).history(at) }
  }

  if day < @today { fail PastDay { today: @today } }

  roots = fresh_hair(@nature, @grown_by(day) - @grown_by(@today))
  older = replace(edit @segments, roots)
  @segments.append(older)
  @today = day
}

// Gives a treatment today.
export fn Lock.treat(edit self, treatment: Treatment) {
  spec entry = Entry { day: old @today, product: treatment.product }

  claim @today == old @today and @length() == old @length()
  claim every at in 0..@length() {
    if treatment.span.from <= at < treatment.span.to {
      @history(at) == (old self).history(at) + [entry]
    } else {
      @history(at) == (old self).history(at) and @segments[at] == (old @segments)[at]
    }
  }

  for at in treatment.span.from..min(treatment.span.to, @length()) {
    @segments[at].receive(treatment.product)
  }

  @records.push(Record {
    entry: Entry { day: @today, product: treatment.product },
    from: @place(treatment.span.from),
    to: @place(treatment.span.to),
  })
}

// Cuts the lock to `length` millimeters. One that's already that short is left alone.
export fn Lock.cut(edit self, length: Size) {
  claim @segments == (old @segments)[..min(length, old @length())]
  claim every at in 0..@length() { @history(at) == (old self).history(at) }
  claim @today == old @today

  @segments.truncate(length)
}

// Counts whole millimeters from day 0, so that short waits lose no growth to rounding.
fn Lock.grown_by(self, day: Day) -> Size { day * @nature.growth / 1000 }

fn Lock.place(self, at: Size) -> Int { at - @grown_by(@today) }

fn entries_at(records: [Record], place: Int) -> List<Entry> {
  records.filter(record => record.from <= place < record.to).map(record => record.entry)
}

fn fresh_hair(nature: Nature, length: Size) -> List<Segment> {
  List.filled(length, untreated(nature.eumelanin, nature.pheomelanin))
}

spec fn is_untreated(hair: Segment, nature: Nature) -> Bool {
  hair.eumelanin == nature.eumelanin * 1000
    and hair.pheomelanin == nature.pheomelanin * 1000
    and hair.deposits.is_empty()
    and hair.applications == 0
}
