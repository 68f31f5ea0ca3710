// Counts what the rule for bands needs from a millimeter's history, as that history is made. A
// lock has one tally for each segment, root first.

must only panic explicitly

import ./bands { Sample }
import ./bounds { max_count }
import ./hair { Day, Entry }
import ./history { is_tally_of }
import ./product { Color }
import ./span { Span }

pub data Tally {
  // The lighteners that it has had.
  lightenings: Size = 0,
  // The dyes and lighteners that it has had, leaving out toners.
  layers: Size = 0,
  // The day of its last dye or lightener, if that was a lightener. A dye on that day is a toner.
  toner_day: Day? = none,
}

pub fn fresh_tallies(length: Size) -> Deque<Tally> { Deque.of(List.filled(length, Tally {})) }

// Adds a blank tally at the root for each millimeter of new growth. As a call, it makes growing a
// little slower.
pub inline fn grow_tallies(edit tallies: Deque<Tally>, added: Size) {
  for count in 0..added {
    invariant tallies.size == count + old tallies.size
    invariant every at in 0..tallies.size {
      tallies[at] == if at < count { Tally {} } else { (old tallies)[at - count] }
    }

    tallies.push_front(Tally {})
  }
}

pub fn cut_tallies(edit tallies: Deque<Tally>, length: Size) {
  while tallies.size > length { tallies.pop_back() }
}

// Counts a treatment in the tally of each millimeter in its span.
pub fn count_in(edit tallies: Deque<Tally>, entry: Entry, span: Span) {
  proved require every at in 0..tallies.size {
    tallies[at].lightenings < max_count and tallies[at].layers < max_count
  }

  claim tallies.size == old tallies.size
  claim every at in 0..tallies.size {
    if span.from <= at < span.to {
      has_counted(tallies[at], (old tallies)[at], entry)
    } else {
      tallies[at] == (old tallies)[at]
    }
  }

  // Most treatments are washes, which change no tally.
  if entry.product.action is :wash { return }

  for at in span.from..min(span.to, tallies.size) {
    invariant every each in 0..tallies.size {
      if span.from <= each < at {
        has_counted(tallies[each], (old tallies)[each], entry)
      } else {
        tallies[each] == (old tallies)[each]
      }
    }

    tallies[at].add(entry)
  }
}

// Puts each millimeter's color with its counts.
pub fn samples_of(colors: [Color], tallies: Deque<Tally>) -> List<Sample> {
  proved require colors.size == tallies.size

  List.filled_by(colors.size, at => sample_of(colors[at], tallies[at]))
}

fn sample_of(color: Color, tally: Tally) -> Sample {
  Sample { color, lightenings: tally.lightenings, layers: tally.layers }
}

fn Tally.add(edit self, entry: Entry) {
  proved require @lightenings < max_count, @layers < max_count

  claim has_counted(self, old self, entry)

  match entry.product.action {
    :wash => {}
    :lighten => {
      @lightenings += 1
      @layers += 1
      @toner_day = entry.day
    }
    :dye(_) => {
      if @toner_day != entry.day { @layers += 1 }
      @toner_day = none
    }
  }
}

// Whichever history `before` was the tally of, `after` is the tally of that and the entry.
spec fn has_counted(after: Tally, before: Tally, entry: Entry) -> Bool {
  every past: [Entry] {
    if is_tally_of(before, past) { is_tally_of(after, past + [entry]) }
  }
}
