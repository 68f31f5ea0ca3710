# Reviews

## 2027-01-08, at 566a70a

**No bug found.**

### What was tried
All of it went through the C interface of a release build.

- 930,000 random calls on 20,000 short locks, under the sanitizers, against a separate model in
  Python. They mixed every call, with many ties, limits at and beside the hair's damage, empty locks,
  shelves and formulas, and harshness up to 2^56. Every answer agreed, including 68,000 plans.
- Bad products and spans in `treat`, `follow` and `forecast`, and bad products deep in a plan's shelf.
  Each `hair_try_…` call refused them, and left the lock's day and length as they were.
- Four threads planning and forecasting on one lock, which all agreed.
- The 375 m lock with no two neighbors alike. A plan with 50 formulas took about 4 s at each of four
  widths, and following its million appointments took 0.1 s. A century of daily washes and monthly
  new dyes on an ordinary lock took 1 s.
- The studio, README.md's examples and the C tests.

### For the owner to decide
These do what README.md says, but could hurt a user. Each starts with the ticket's 300 mm lock and
uses its products.

1. **A limit that's typed too low loses the hair for good.** Put on copper and set the limit to 39.
   All 300 mm break off, and setting it back to 1000 leaves 0 mm. The studio then has to enter the
   whole past again, which the ticket set out to avoid. This is the open question in NOTES.md.
2. **Nothing stops a plan that's out of date.** Put on copper, and plan as in the ticket's case 4, but
   with the limit at 1000. Set the limit to 400 and follow that plan: it breaks at 24, and loses
   300 mm. Following the same plan again is accepted too, and with the limit at 1000 the third time
   breaks it at 24. The breaks are reported, but only afterward, unless the calendar is forecast.
3. **One number that's out of range ends the studio's program,** unless it uses the `hair_try_…` forms.
   README.md's examples and the studio don't. The library can't save a lock, so they all go with it.

You've already accepted the gaps below. They still behave as described, at a tolerance of 10.

- Strong twice on 100 to 110 of untreated hair has a contrast of 146, and no band. Nor has a patch
  with soft edges and a contrast of 92.
- After strong, and strong on 0 to 18 on day 60, the missed strip isn't marked. Strong all over then
  marks 0 to 18 and 24 to 324, and not the strip.
- A bleach band under a full coat of black with a resistance of 300 stays hidden after a lightener
  of 900.
- The zones of case 4's plan each match, and leave a line with a contrast of 20 between them.

## 2027-01-08, at 61c29d4

**No bug found.** This looked where the review above didn't.

### What was tried
It all went through the C interface, with a release build unless it says otherwise.

- **Known answers.** 5,000 striped locks, each built so that one plan is exact, with every formula on
  the shelf three times. 5,000 locks with retouches that overlapped by 0 to 5 mm. Every zone and band
  was where it had been planted. Each of a dye's 256 levels shows on white hair as hair.h says.
- **One argument changed,** in 18,000 plans for full-length locks. A reversed shelf gave the same miss
  and harshness. More formulas, a narrower brush or less reserve never gave more miss. Growing first,
  with 2^55 added to both the limit and the reserve, gave the same plan.
- **Awkward callers,** on 20,000 locks: junk in padding and unused union members, inputs freed straight
  after the call, a moved lock, each rounding mode, floating-point traps and a 96 KB stack. No answer
  changed, and valgrind found nothing in 500 of them. Also positions at the ends of int64, and four
  threads that each had a lock and had every other call refused.
- **Older callers.** The studio and the C tests from before each of the last three tickets compile
  unchanged. They pass, but for the check that service 3 is refused, which is now `set_limit`. On
  1,000 busy locks, a build from before the last ticket gave the same answers in the same time.
- **Time.** A plan's grows in step with the shelf and the dyes, and not with the width. A 10 m lock
  with 50 formulas and no two neighbors alike took 1 s with 50 dyes, and 16 s with 1,000. With 20 mm
  stripes, 1,000 dyes took 1 s. A century of daily washes and weekly new dyes took 8 s.
- **Running out of memory** at each allocation of a forecast and a plan, which left the lock alone.
- **The studio** reports a swatch file that it can't write. It exits 0 if only its report can't be.

### For the owner to decide
These follow README.md's rules, or are in a gap that it names, but could hurt a user. Each starts with
the ticket's 300 mm lock and uses its products, at a tolerance of 10.

1. **A real bleach overlap can go unmarked, or the hair around it be marked instead.** Put on strong,
   and strong on 0 to 30 on day 60, which leaves a band from 24 to 30. Then put a lightener of
   strength 50 and harshness 10 on everything but that band. The stripe still has a contrast of 57,
   but there are no bands. Do that again, and 0 to 24 and 30 to 324 are marked, and not the stripe.
   The rule counts lighteners, however weak. README.md's three unmarked cases don't include this one.
2. **An all-over gloss turns plain regrowth into a band.** Put on strong, and on day 60 there are no
   bands. Then put on gloss, and 24 to 324 is marked with a contrast of 69, though the gloss softened
   that line from 94. A dye of no strength, which changes no color, marks it too.
3. **A plan will spend all of the hair's strength for any gain.** Plan for day 0, with a target of
   170, 127, 82, a narrowest zone of 5, no reserve and one formula: a lightener of strength 10 and
   harshness 1000. It goes on all over, to take the contrast from 94 to 93, and leaves the hair at its
   limit, where any harshness breaks it at the root. Only the reserve guards against that.
4. **A `hair_try_…` call that runs out of memory can leave a lock half treated.** With NULL for the
   heap, as README.md advises, put on copper and fail its 101st allocation. The first 100 mm have the
   dye and its damage, and nothing in their history. The status is `hair_OUT_OF_MEMORY`, where a bad
   number gives `hair_PANICKED` and changes nothing. README.md doesn't say to tell the two apart, and
   to stop using the lock after the first.
