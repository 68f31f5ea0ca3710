// The store of a lock's past. Each treatment is kept once, and not in every segment that it
// touched.

must only panic explicitly

import ./hair { Entry }
import ./product { Product }

// A treatment that was given, and the places that it covered, from `from` up to `to`. A segment's
// place is its position on day 0, which is negative if it was still under the scalp. Growth changes
// a segment's position but never its place, and no place is used twice.
pub data Record { entry: Entry, from: Int, to: Int }

// Returns the history of the hair at this place, oldest first.
pub fn entries_at(records: [Record], place: Int) -> List<Entry> {
  records.filter(record => record.from <= place < record.to).map(record => record.entry)
}

pub spec fn products_at(records: [Record], place: Int) -> [Product] {
  records.filter(record => record.from <= place < record.to).map(record => record.entry.product)
}

pub spec fn total_harshness(records: [Record], place: Int) -> Int {
  claim if every record in records { place < record.from } { result == 0 }

  last = records.last() else return 0
  earlier = total_harshness(records[..records.size - 1], place)
  if last.from <= place < last.to { earlier + last.entry.product.harshness } else { earlier }
}
