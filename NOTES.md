# Notes

## Rules that must always hold
1. A treatment changes only the hair that it touched.
2. Hair that grows after a treatment starts untreated, and older hair carries its history outward.
3. Cutting never alters the history or the color of what remains.
4. A lock breaks at the segment nearest the root whose damage exceeds the limit, and never otherwise.
5. Damage never heals, and stripped pigment never comes back, whatever is put over it.
6. A lock keeps its natural pigment and its rate of growth, and its limit is the last one that it was
   given.
7. A forecast shows just what the same calendar would really do.
8. Every visible line whose cause qualifies is marked on that side, and no band is marked without
   such a line. Every millimeter in a band has at least two layers in its own history, and all of it
   has the same layers and the same lightenings. README.md defines these words.
9. Following a plan's calendar, on the lock that it was made for, never breaks it, and adds no damage
   that takes a millimeter into the reserve or further in. Afterward, the hair that doesn't match the
   target is exactly the plan's shortfalls.
10. A call that only reads a lock, such as a forecast or a plan, leaves it as it was, even if memory
    runs out. Only a call that changes a lock can lose it that way.
11. A call that's refused, for a calendar out of order or a number out of range, leaves the lock as it
    was. Its status is never that of a call that ran out of memory.
12. The studio exits 0 only if all of its report and its swatches were written.

What 10 and 11 say of memory and of numbers out of range is for calls with no `hair_Heap`.

## Other rules
- A lock lives for up to 36,525 days, starts at up to 10 m and grows up to 10 mm a day. The spec
  gives no limits, and these keep a mistaken number from filling the caller's memory.
- Growth appears a whole millimeter at a time. The rest waits under the scalp, where no treatment
  reaches it.
- A span or a cut may go past the tip.
- Appointments on the same day happen in the order given, and a calendar carries on after a break.
- A forecast's colors and bands are those after its last appointment. Each break's position is from
  the root on the day of that break.
- Dye fades only by washing and lightening, and not by time alone.
- Washes are in a segment's history, but don't count as applications. Every dye or lightener does,
  even a toner or one of no strength.
- A plan's positions are from the root on the day of the visit.
- A plan's narrowest width and its reserve have no upper limit, and nor has a formula's total
  harshness.
- A formula may have no products, and is then never chosen.
