# Reviews

## 2027-01-08, at 566a70a

**No bug found.**

### What was tried
All of it went through the C interface of a release build.

- 930,000 random calls on 20,000 short locks, under the sanitizers, against a separate model in
  Python. They mixed every call, with many ties, limits at and beside the hair's damage, empty locks,
  shelves and formulas, and harshness up to 2^56. Every answer agreed, including 68,000 plans.
- Bad products and spans in `treat`, `follow` and `forecast`, and bad products deep in a plan's shelf.
  Each `hair_try_…` call refused them, and left the lock's day and length as they were.
- Four threads planning and forecasting on one lock, which all agreed.
- The 375 m lock with no two neighbors alike. A plan with 50 formulas took about 4 s at each of four
  widths, and following its million appointments took 0.1 s. A century of daily washes and monthly
  new dyes on an ordinary lock took 1 s.
- The studio, README.md's examples and the C tests.

### For the owner to decide
These do what README.md says, but could hurt a user. Each starts with the ticket's 300 mm lock and
uses its products.

1. **A limit that's typed too low loses the hair for good.** Put on copper and set the limit to 39.
   All 300 mm break off, and setting it back to 1000 leaves 0 mm. The studio then has to enter the
   whole past again, which the ticket set out to avoid. This is the open question in NOTES.md.
2. **Nothing stops a plan that's out of date.** Put on copper, and plan as in the ticket's case 4, but
   with the limit at 1000. Set the limit to 400 and follow that plan: it breaks at 24, and loses
   300 mm. Following the same plan again is accepted too, and with the limit at 1000 the third time
   breaks it at 24. The breaks are reported, but only afterward, unless the calendar is forecast.
3. **One number that's out of range ends the studio's program,** unless it uses the `hair_try_…` forms.
   README.md's examples and the studio don't. The library can't save a lock, so they all go with it.

You've already accepted the gaps below. They still behave as described, at a tolerance of 10.

- Strong twice on 100 to 110 of untreated hair has a contrast of 146, and no band. Nor has a patch
  with soft edges and a contrast of 92.
- After strong, and strong on 0 to 18 on day 60, the missed strip isn't marked. Strong all over then
  marks 0 to 18 and 24 to 324, and not the strip.
- A bleach band under a full coat of black with a resistance of 300 stays hidden after a lightener
  of 900.
- The zones of case 4's plan each match, and leave a line with a contrast of 20 between them.
