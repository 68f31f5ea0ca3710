// Counts what the rule for bands needs from a millimeter's history, as that history is made.

must only panic explicitly

import ./bounds { max_count }
import ./hair { Day, Entry }
import ./history { is_tally_of }

pub data Tally {
  // The lighteners that it has had.
  lightenings: Size = 0,
  // The dyes and lighteners that it has had, leaving out toners.
  layers: Size = 0,
  // The day of its last dye or lightener, if that was a lightener. A dye on that day is a toner.
  toner_day: Day? = none,
}

pub fn Tally.add(edit self, entry: Entry) {
  proved require @lightenings < max_count, @layers < max_count

  claim has_counted(self, old self, entry)

  match entry.product.action {
    :wash => {}
    :lighten => {
      @lightenings += 1
      @layers += 1
      @toner_day = entry.day
    }
    :dye(_) => {
      if @toner_day != entry.day { @layers += 1 }
      @toner_day = none
    }
  }
}

// Whichever history `before` was the tally of, `after` is the tally of that and the entry.
pub spec fn has_counted(after: Tally, before: Tally, entry: Entry) -> Bool {
  every past: [Entry] {
    if is_tally_of(before, past) { is_tally_of(after, past + [entry]) }
  }
}
