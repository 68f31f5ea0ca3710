// What one treatment does to the hair that it touches. breakage.stet says where it breaks.

part of hair

pub data Treatment { product: Product, span: Span }

fn apply(edit segments: [Segment], treatment: Treatment) {
  proved require every at, hair in segments {
    not touches(treatment, at) or hair.damage + treatment.product.harshness <= max_damage
  }

  proved require every hair in segments { hair.applications < max_count }

  claim every at, hair in segments {
    if touches(treatment, at) {
      has_received(hair, (old segments)[at], treatment.product)
        and hair.eumelanin <= (old segments)[at].eumelanin
        and hair.pheomelanin <= (old segments)[at].pheomelanin
    } else {
      hair == (old segments)[at]
    }
  }

  for at in treatment.span.from..min(treatment.span.to, segments.size) {
    segments[at].receive(treatment.product)
  }
}

// Whether the hair that's left has had the treatment just where it touched, and is otherwise as it
// was.
spec fn has_had_treatment(after: Lock, before: Lock, treatment: Treatment) -> Bool {
  entry = Entry { day: before.today, product: treatment.product }
  after.length() <= before.length() and every at in 0..after.length() {
    if touches(treatment, at) {
      after.history(at) == before.history(at) + [entry]
        and has_received(after.segments[at], before.segments[at], treatment.product)
    } else {
      after.history(at) == before.history(at) and after.segments[at] == before.segments[at]
    }
  }
}

// Whether none of the hair that's still there has healed, or got its pigment back.
spec fn is_no_better(after: Lock, before: Lock) -> Bool {
  added = new_growth(before.today, after.today, before.nature.growth)
  added >= 0
    and after.segments.size <= before.segments.size + added
    and every at in added..after.segments.size {
      after.segments[at].damage >= before.segments[at - added].damage
        and after.segments[at].eumelanin <= before.segments[at - added].eumelanin
        and after.segments[at].pheomelanin <= before.segments[at - added].pheomelanin
    }
}

spec fn touches(treatment: Treatment, at: Int) -> Bool {
  treatment.span.from <= at < treatment.span.to
}

spec fn damage_after(lock: Lock, treatment: Treatment, at: Int) -> Int {
  (lock.segment(at)?.damage else 0)
    + if touches(treatment, at) { treatment.product.harshness } else { 0 }
}
