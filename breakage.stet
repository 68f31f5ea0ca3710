// Where a lock breaks. The rule is stated once, here, and the claims of `treat`, `set_limit` and
// `follow` all go by it.

part of hair

// The place where a lock broke.
pub data Breakage {
  day: Day,
  // The segment that gave way, which was lost with all beyond it. So this is also the length that
  // was left.
  at: Size,
  // The millimeters that fell off.
  lost: Size,
  // The damage that the segment had reached.
  damage: Int,
}

// A lock straight after a treatment or a new limit, before any of it has broken off. It has each
// segment's damage, root first.
spec data Strain { day: Int, damages: List<Int>, limit: Int }

// A lock breaks at the segment nearest the root whose damage exceeds the limit. If there's none, it
// keeps its whole length.
spec fn length_left(strain: Strain) -> Int {
  strain.damages.find_where(damage => damage > strain.limit) else strain.damages.size
}

// Whether `breakage` describes that break, or is none if there isn't one.
spec fn is_breakage_for(breakage: Breakage?, strain: Strain) -> Bool {
  (at, length) = (length_left(strain), strain.damages.size)
  broken = breakage else return at == length
  broken.at == at < length
    and broken.lost == length - at
    and broken.day == strain.day
    and broken.damage == strain.damages[at]
}

spec fn strain_by_treatment(lock: Lock, treatment: Treatment) -> Strain {
  Strain {
    day: lock.today,
    damages: range_list(0, lock.segments.size).map(at => damage_after(lock, treatment, at)),
    limit: lock.nature.damage_limit,
  }
}

spec fn strain_by_limit(lock: Lock, limit: Int) -> Strain {
  Strain { day: lock.today, damages: lock.segments.map(hair => Int(hair.damage)), limit }
}

// No segment is over the limit beforehand, so only one that the treatment touches can break.
fn Lock.find_breakage(self, treatment: Treatment) -> Breakage? {
  claim is_breakage_for(result, strain_by_treatment(self, treatment))

  for at in treatment.span.from..min(treatment.span.to, @length()) {
    damage = @segments[at].damage + treatment.product.harshness
    if damage > @nature.damage_limit {
      return Breakage { day: @today, at, lost: @length() - at, damage }
    }
  }

  none
}
