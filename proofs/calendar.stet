// Why `follow` breaks a lock just where a calendar's outcome says.

part of hair

// `treat` and `set_limit` work out a strain from the segments, and an outcome does from the
// records.
proof fn strains_agree(lock: Lock, service: Service) {
  spec rate = lock.nature.growth
  spec length = lock.segments.size

  claim if service is :treat(treatment) {
    records = lock.records + [record_of(treatment, lock.today, rate)]
    strain_by_treatment(lock, treatment)
      == strain_in(records, lock.today, rate, length, lock.nature.damage_limit)
  }

  claim if service is :set_limit(limit) {
    strain_by_limit(lock, limit) == strain_in(lock.records, lock.today, rate, length, limit)
  }
}
