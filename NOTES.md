# Notes

## Open questions about the spec
- **What is left after a break?** The spec says where a lock breaks. Here it breaks straight after
  the treatment, and the damaged segment is lost along with everything beyond it.
- **What counts as a band?** The spec doesn't say. Here it's a stretch of hair set off by a visible
  line, on the side of that line that has had more applications, and at least two. The studio says
  how much contrast is visible. A line against hair that was never dyed or lightened is taken for
  regrowth, and marks nothing. Are these results of that rule wanted?
  - Bleach and then toner are two overlapping applications. So a retouch of both that just meets
    the faded lengths marks the whole lock. One day's products could count as one instead.
  - A stripe that's bleached twice isn't marked if there's untreated hair on both sides of it. Only
    a line with the untreated hair nearer the root could count as regrowth instead.
  - If a retouch misses a strip and the whole lock is then lightened, the hair on each side is
    marked, and not the dark strip.
  - A patch with soft edges isn't marked, however much it stands out, if no single millimeter's step
    is visible. Colors could be compared over a few millimeters instead.
- **Must a hidden band always come back at the next lightening?** Here it does only if the dye over
  it lifts. Under a full coat of black with a resistance of 300, a lightener of 900 leaves the hair
  too dark to show a bleach band. Damaged hair could take up or lose dye differently instead.
- **Which chemistry?** The spec gives no formulas. Those in README.md are invented to behave as
  colorists expect, and aren't measured from real hair.

## Rules that must always hold
1. A treatment changes only the hair that it touched.
2. Hair that grows after a treatment starts untreated, and older hair carries its history outward.
3. Cutting never alters the history or the color of what remains.
4. A lock breaks at the segment nearest the root whose damage exceeds the limit, and never otherwise.
5. Damage never heals, and stripped pigment never comes back, whatever is put over it.
6. A forecast shows just what the same calendar would really do, and leaves the lock alone.
7. A calendar that's refused changes nothing.
8. A band holds only hair on which applications overlapped.

## Other rules
- A lock lives for up to 36,525 days, starts at up to 10 m and grows up to 10 mm a day. The spec
  gives no limits, and these keep a mistaken number from filling the caller's memory.
- Growth appears a whole millimeter at a time. The rest waits under the scalp, where no treatment
  reaches it.
- A span includes its `from` and not its `to`. A span or a cut may go past the tip.
- Appointments on the same day happen in the order given, and a calendar carries on after a break.
- A forecast's colors and bands are those after its last appointment. Each break's position is from
  the root on the day of that break.
- Dye fades only by washing and lightening, and not by time alone. Damage doesn't affect color.
- Two dyes are the same dye if their color, fade and resistance all match.
- Washes are in a segment's history, but don't count as applications. A dye or a lightener counts
  even at no strength.
