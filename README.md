# Hair That Remembers

This is a library for C programs that shows a colorist what a treatment will do to hair that has a
past. It grows locks of hair through months of coloring, washing and cutting, and each millimeter
remembers what was put on it. So a stripe that's hidden under dark dye comes back at the next
lightening, if that lifts the dye.

Its main job is to forecast a calendar of treatments. It returns the color along the lock, and says
where overlapping applications would leave bands or break the hair. It can also plan a color
correction. It's written in Stet, whose compiler proves most of its rules, as "What's proved" explains.

## The words it uses

- A **lock** is a row of **segments** that are each a millimeter long. It grows at the root, and every
  position counts millimeters from there.
- A **product** is a **dye**, which adds color, a **lightener** such as bleach, which strips color, or
  a **wash**, which fades dye.
- A **treatment** puts one product on one **span** of the lock. A span includes its `from` and not its
  `to`, and one that ends at `hair_tip` reaches the tip of any lock.
- A **calendar** is a list of **appointments**. Each has a day, and is a treatment, a cut, a new limit
  or a **look**, which just lets the hair grow until then.
- Products add **damage**, and a lock has a **limit** on how much any segment can take.
- The **contrast** between two colors is their largest difference in red, green or blue, out of 255.
  Your **tolerance** is the most contrast that doesn't show.
- A **band** is a stretch of hair that stands out because applications overlapped on it. "Bands" gives
  the exact rule.

## Try it

You need `stet` and a C compiler. In this folder, these commands build the library into out/, and
then build and run the studio, which is a small program that calls it.

    stet release hair.stet --lib c -o out
    cc -O2 -iquote out hosts/c/studio.c out/hair_rt.c out/libhair.a -pthread -o out/studio
    out/studio out/swatches.svg

The studio prints a report on two invented clients. Ada has years of dark dye that would leave her
striped if she went blond, so she gets a plan for a correction. Bea has a violet that fades, and a
retouch that overlaps.

It also draws their swatches in out/swatches.svg, with the root on the left. A blue bar marks a band,
and a red line marks hair that broke off. If the studio can't write all of its report or its
swatches, it says so on standard error and exits 1.

## Call it

This program forecasts an all-over bleach, and a retouch of the roots a month later.

```c
#include <stdio.h>
#include "hair.h"

int main(void) {
  hair_Nature brown = {.eumelanin = 500, .pheomelanin = 400, .growth = 400, .damage_limit = 1000};
  hair_Product bleach = {.action = {.kind = hair_Action_lighten}, .strength = 500, .harshness = 400};
  hair_Lock lock;
  hair_Lock_new(&brown, 300, &lock);

  // A month grows 12 mm of roots, so a retouch of 20 mm overlaps.
  hair_Appointment calendar[] = {
    {.day = 0, .service = {.kind = hair_Service_treat, .treat = {bleach, {0, hair_tip}}}},
    {.day = 30, .service = {.kind = hair_Service_treat, .treat = {bleach, {0, 20}}}},
  };
  hair_ForecastOrOutOfOrder forecast = hair_Lock_forecast(&lock, (hair_AppointmentSlice){calendar, 2}, 10);
  if (forecast.kind == hair_ForecastOrOutOfOrder_ok) {
    for (size_t i = 0; i < forecast.ok.bands.size; i++) {
      hair_Span span = forecast.ok.bands.data[i].span;
      printf("a band from %d to %d mm\n", (int)span.from, (int)span.to);
    }
    hair_drop_Forecast(&forecast.ok);
  } else {
    printf("appointment %d is out of order\n", (int)forecast.failed.index);
  }
  hair_drop_Lock(&lock);
}
```

Once you've built the library as above, save the program as out/forecast.c, and run these commands.
It prints `a band from 12 to 20 mm`, which is the hair that was bleached twice.

    cc -O2 -iquote out out/forecast.c out/hair_rt.c out/libhair.a -pthread -o out/forecast
    out/forecast

These are all of the library's calls.

| `hair_Lock_…` | What it does |
|-|-|
| `new` | Makes an untreated lock, on day 0 |
| `grow_until`, `treat`, `cut` | Take one step. `treat` returns the break, if there was one |
| `set_limit` | Gives the lock a new damage limit, and returns the break, if there was one |
| `follow` | Keeps a whole calendar, and returns its breaks |
| `forecast` | Returns the colors, bands and breaks that a calendar would leave, and changes nothing |
| `plan` | Says what to put where to come nearest a target color, and changes nothing |
| `colors`, `bands` | Show the lock as it is today |
| `history`, `segment` | Give one millimeter's treatments, and its pigment, dyes and damage |
| `day`, `length`, `limit` | Give the lock's day, its length and its damage limit |

out/hair.h describes every field and its range. Positions are millimeters from the root, growth is
micrometers a day, and shares are thousandths. Free each result that holds a list with its
`hair_drop_…` function. A lock that's being changed belongs to one thread. A number that's out of
range aborts the process, unless you do as "When a call stops" says.

## The chemistry

The chemistry is invented, and is no guide to treating real hair.

- A **dye** fills its `strength` of the room that's left for that dye, so coats build up.
- A **wash** takes out `strength` times each dye's own `fade`.
- A **lightener** strips its `strength` of the brown pigment, half that share of the red pigment,
  and `strength` times what each dye's `resistance` lets through.
- Every product adds its `harshness` to the damage of the hair that it touches.
- Pigments and dyes filter the light together, so differences hardly show in dark hair.

## Breaks and limits

A lock breaks straight after a treatment that leaves some hair's damage over the limit. It breaks at
the first such segment from the root, which is lost with all of the hair beyond it.

If a strand test shows that the hair is weaker or stronger than you thought, call
`hair_Lock_set_limit(&lock, 400)`, or book the new limit as an appointment of its own:
`{.day = 30, .service = {.kind = hair_Service_set_limit, .set_limit = 400}}`. From then on,
treatments, forecasts and plans go by it, for the whole lock and for hair that grows later. It isn't
a treatment, so it goes in no history, counts toward no band and takes no time.

**If some hair is already over the new limit, the lock breaks at once,** at the place nearest the
root. `set_limit` returns that break, and a calendar lists it with the others. A higher limit doesn't
bring the hair back, so forecast a lower one before you set it.

## Bands

Two numbers come from each millimeter's history. Washes don't matter to them, and a product counts
even at no strength.

- Its **lightenings** are the lighteners that it has had.
- Its **layers** are the dyes and lighteners that it has had, leaving out toners. A dye is a **toner**
  there if the last dye or lightener before it was a lightener on the same day.

A **line** shows where the contrast between neighboring segments is more than your tolerance. A
tolerance of about 10 works well. The line's **cause** is the side with more lightenings or, if those
are level, the side with more layers. If both are level, it marks nothing.

The cause is a **band** if it has at least two layers and the other side has at least one. The other
side is never a band on account of that line. A band runs from its line to the next one, to an end of
the lock or to where either number changes, whichever comes first.

**"No bands" doesn't mean that the color is even.** These aren't marked, however much they stand out:

- A stripe with untreated hair on both sides, even if it was bleached twice.
- A patch with soft edges, where no single millimeter's step is more than the tolerance.
- A strip that a retouch missed. After an all-over lightening, the hair beside it may be marked.
- A line between level counts, even at a real bleach overlap. **Products are counted and not
  weighed,** so one weak lightener on the hair around an overlap levels the counts, and takes its
  mark away. A second coat marks the hair around it instead, so the side that's marked needn't be the
  paler one. Following a plan can lead there too.

**A band doesn't always mean a careless retouch.** Any all-over dye or lightener on a later visit can
make a band of the old lengths, with the regrowth line as its edge. It gives the old lengths a second
layer, and the regrowth its first. So a gloss over grown-out bleach can mark everything from that
line to the tip, even though it softens the line.

## Planning a correction

A plan says what to put where, to come nearest a target color without breaking the hair. You give it
a **shelf** of formulas to choose from. A **formula** is a list of products that go on in order.

In this program, which you build like the first, a retouch missed a strip. It prints
`formula 1 from 18 to 26 mm`, and then `24 to 26 mm will be 61 off`, since the strip is narrower than
the brush.

```c
#include <stdio.h>
#include "hair.h"

int main(void) {
  hair_Nature brown = {.eumelanin = 500, .pheomelanin = 400, .growth = 400, .damage_limit = 1000};
  hair_Product mild = {.action = {.kind = hair_Action_lighten}, .strength = 300, .harshness = 100};
  hair_Product strong = {.action = {.kind = hair_Action_lighten}, .strength = 700, .harshness = 250};
  hair_Lock lock;
  hair_Lock_new(&brown, 300, &lock);
  hair_Lock_treat(&lock, &(hair_Treatment){strong, {0, hair_tip}});
  hair_Lock_grow_until(&lock, 60);
  hair_Lock_treat(&lock, &(hair_Treatment){strong, {0, 18}});

  hair_Formula shelf[] = {{.products = {&mild, 1}}, {.products = {&strong, 1}}};
  hair_Request request = {
    .day = 60, .target = {170, 127, 82}, .tolerance = 10, .shelf = {shelf, 2}, .narrowest = 8, .reserve = 100,
  };
  hair_PlanOrPastDay plan = hair_Lock_plan(&lock, &request);
  if (plan.kind == hair_PlanOrPastDay_ok) {
    for (size_t i = 0; i < plan.ok.zones.size; i++) {
      hair_Zone zone = plan.ok.zones.data[i];
      if (zone.choice.kind == hair_Choice_alone) continue;
      printf("formula %d from %d to %d mm\n", (int)zone.choice.formula, (int)zone.span.from, (int)zone.span.to);
    }
    for (size_t i = 0; i < plan.ok.shortfalls.size; i++) {
      hair_Shortfall off = plan.ok.shortfalls.data[i];
      printf("%d to %d mm will be %d off\n", (int)off.span.from, (int)off.span.to, (int)off.contrast);
    }
    // To forecast or follow it, pass (hair_AppointmentSlice){plan.ok.calendar.data, plan.ok.calendar.size}.
    hair_drop_Plan(&plan.ok);
  } else {
    printf("it's already day %d\n", (int)plan.failed.today);
  }
  hair_drop_Lock(&lock);
}
```

A plan is for the lock as it will be on the request's `day`, after growth alone. If you treat, wash
or cut the lock before then, or change its limit, plan again.

**Zones** cover the lock from root to tip. Each gets one formula from the shelf or is left alone, and
neighbors differ. None is under `narrowest`, except that a shorter lock is one zone. A zone's choice
has to be **safe** on every millimeter of it: that hair's damage, the formula's total harshness and
the `reserve` add up to no more than the lock's limit. A formula with no harshness is always safe,
and so is leaving hair alone.

A millimeter's **miss** is how far its contrast with the target exceeds the tolerance, and with none
it **matches**. Of the plans that are allowed, you get the one with:

1. The least miss, added over every millimeter.
2. Then the least harshness, added over every millimeter.
3. Then the fewest zones.
4. Then the earlier choice at the first millimeter from the root where they differ. Leaving alone
   comes first, and then the shelf in order.

**A plan will spend all of the hair's strength for any gain, and the `reserve` is the only guard
against that.** Harshness only settles ties. So with no reserve, a plan may take the whole lock to its
limit to bring a contrast of 94 down to 93, and any harshness after that breaks it at the root. Set the
reserve to the damage that the hair should still be able to take afterward.

A plan's **calendar** has an appointment for each product of each zone, root first, or just looks on
the day if nothing is treated. Its **shortfalls** are the hair that won't match, each with its greatest
contrast with the target, and the first of these reasons that fits:

- `too_narrow`: a safe choice would have matched that millimeter.
- `too_fragile`: an unsafe formula would have, had the hair held.
- `no_formula`: nothing would have.

**Zones that each match can still show a line between them.** They may lie on opposite sides of the
target, up to twice the tolerance apart. So forecast the plan's calendar, and look at its colors as
well as its bands.

## When a call stops

A number that's out of range aborts the process, and so does running out of memory. To get a status
instead, compile out/hair_try.c too and call the `hair_try_…` form. Pass NULL for its heap: with a
`hair_Heap`, any call that stops loses every lock that was made with that heap, even for one number
that's out of range. With NULL, the rule is:

| Status | When | The lock is |
|-|-|-|
| `hair_PANICKED` | A number was out of range, in any call | As it was |
| `hair_OUT_OF_MEMORY` | Memory ran out in a call that only reads the lock | As it was |
| `hair_OUT_OF_MEMORY` | Memory ran out in a call that changes the lock | **Lost** |

The calls that change a lock are `grow_until`, `treat`, `cut`, `set_limit` and `follow`. If `new`
stops, it has made no lock. A call that stops gives no result, so there's none to read or free.

**Never use a lost lock again, and don't free it,** with `hair_drop_Lock` or any other way. It may be
half changed, and nothing marks it as lost, so a later call can give a wrong answer or end the
process. Its memory is leaked, as is whatever any call was working with when memory ran out. Your
other locks and earlier results are unharmed.

**To get it back,** make a new lock and follow its calendar. The library can't give you that
calendar, so keep it as you go:

1. Keep the nature and the length that you gave `new`, with the limit that the lock had then.
2. Keep an appointment for each change, in order: every treatment, wash, cut and new limit, and a
   `look` for each `grow_until`. Leave out any call that was refused.
3. End with the change that ran out of memory, or all of its appointments if it was a `follow`. That
   makes the change, so don't also try the call again.
4. Once there's memory to spare, call `new` and `follow`, as below. The new lock can go where the
   lost one was. You get all of its breaks again, with any that the last change caused.

```c
#include "hair.h"

// Makes a lost lock again, and gives you its breaks to free. If this returns false, there's still no lock.
bool remake(hair_Lock *lock, const hair_Nature *nature, int64_t length, hair_AppointmentSlice calendar,
            hair_BreakageList *breaks) {
  if (hair_try_Lock_new(NULL, nature, length, lock) != hair_RETURNED) return false;

  hair_BreakageListOrOutOfOrder followed;
  hair_TryStatus status = hair_try_Lock_follow(NULL, lock, calendar, &followed);
  if (status == hair_OUT_OF_MEMORY) return false;  // It's lost again, so don't free it.
  if (status != hair_RETURNED || followed.kind != hair_BreakageListOrOutOfOrder_ok) {
    hair_drop_Lock(lock);  // The calendar was refused, so this lock is still untreated.
    return false;
  }

  *breaks = followed.ok;
  return true;
}
```

## Time and memory

A treatment takes time in proportion to the hair that it touches and the dyes in that hair. Three
years of daily washes take about 4 ms for an ordinary lock. The longest lock, of 375 m, takes about
15 s for a century of monthly washes and retouches. Each step of growth takes time in proportion to
the whole lock, so growing that one a day at a time takes about 20 s. It holds about 800 MB with 50
different dyes along all of its length. A new limit looks at the whole lock too, which takes about
1 ms for that one.

A plan takes time in proportion to the lock's length and the shelf's size, whatever the narrowest
width. It also takes longer the more dyes there are in the hair. Trying the formulas costs the most,
and neighbors that are alike share one trial. With 50 formulas of three products, a 10 m lock with no
two neighbors alike takes about 0.5 s if it has 50 dyes, and about 8 s if it has 1,000. At 375 m with
50 dyes, it takes about 18 s, and 1 GB on top of the lock.

## What's proved

The compiler proves these rules, and won't release the library otherwise. The end of this section
says where the proofs stop.

**Treating, growing and cutting**

- A treatment goes in the history of just the hair in its span. Other hair is unchanged, unless it
  falls off in a break. A span that ends at `hair_tip` reaches the tip of any lock.
- Each millimeter's pigment, dyes, count of applications and damage are exactly what the chemistry
  above makes of its history. Dyes that differ in color, fade or resistance are kept apart.
- New growth is untreated and has no history. Older hair moves outward and keeps its history.
- A cut changes nothing about the hair that remains, including its history and its color.
- No treatment or calendar heals damage or restores pigment. Damage doesn't affect color.
- No call changes a lock's natural pigment or its rate of growth.

**Breaks and limits**

- A lock breaks exactly when a treatment or a new limit leaves some hair's damage over the limit. It
  breaks at the first such millimeter from the root.
- A lock's limit is the last one that it was given, by `new`, `set_limit` or a calendar that was
  followed. Nothing else changes it.
- A new limit changes neither the day nor the hair that remains, including its history, and brings
  no hair back. One that's no lower than the old never breaks the lock.

**Bands**

- The bands are exactly those that "Bands" describes. They come root first and never overlap. A
  band's contrast is that of the sharpest line that makes it a band.
- Every millimeter in a band has at least two layers in its own history, and all of one band has the
  same layers and the same lightenings.
- If all of a lock's dyed or lightened hair has the same layers and lightenings, it has no bands.

**Calendars**

- `follow` grows, treats, cuts and sets the limit as each appointment says, and returns every break
  in order.
- A forecast gives the same colors, bands and breaks as following its calendar would.
- A calendar is refused exactly when an appointment is earlier than the one before it, or than the
  lock's own day. The refusal names the first such appointment, and nothing changes.

**Plans**

- A plan's zones obey the rules in "Planning a correction", and no allowed plan ranks higher.
- Its calendar is all on its day, and gives each millimeter just its zone's products, in order.
- If the lock hasn't changed since the plan was made, following that calendar never breaks it or
  changes its limit. Any hair that it damages still has the reserve to spare. Afterward, the hair that
  doesn't match is exactly the shortfalls.
- Shortfalls come root first, each with the right reason and its greatest contrast. Two that touch
  have different reasons.
- A plan is refused exactly when its day is past, and the refusal gives the lock's day. Planning can
  only read the lock, which the compiler checks.

Every index and sum is also proved to be in range.

**Where the proofs stop.** The formula that turns pigment and dyes into a color is only tested. So
the rules for bands and plans are proved for whatever colors it gives. The proofs are about the Stet
source, and about calls that return. They don't cover the generated C or running out of memory.

A released hair.h lists two `every method` claims as not proved. They say that a lock's natural
pigment and growth never change, and that only `set_limit` and `follow` change its limit. Both are
proved for every call that changes a lock, and the header lists the same facts under each of those.
A function added later would be covered only if it's a method of `Lock`.

## What's only tested

These are tried on examples or on generated inputs, and aren't proved.

- The color that a segment's pigment and dyes give, and that working it out never panics. It's
  compared with a second formula that has the same invented constants, and with examples of up to a
  thousand dyes.
- That a hidden band comes back at a lightening, in two examples. It depends on the products.
- That exact retouches with one formula leave no bands, on generated formulas and calendars.
- That a plan's appointments are one for each product of each zone, root first, or else one look.
- The C interface. test/hosts.sh runs the C tests, the studio and the examples above under the
  sanitizers, and then the longest lock that the ranges allow.
- The rule in "When a call stops", and its steps for a lost lock. Through one busy lock's life, each
  call has every allocation fail in turn, and numbers out of range are tried at each step.
- That the studio exits 0 only if all of its report and its swatches were written, with full disks
  and closed outputs.

Whole locks, with their colors, bands and breaks, are also compared with a plain model, on generated
calendars, on years of many dyes and through many new limits. So are plans, and zones are compared
with every possible plan on short locks.

The ranges of what C passes in are checked on every call.

## Working on it

The first of these commands proves the rules. The second runs the Stet tests, and then test/hosts.sh,
which runs the C programs. Together they take about a minute.

    stet prove --thorough
    stet test --thorough --scripts

The scripts need Linux, since they use `/dev/full` and `stdbuf`, and a C compiler with the address and
undefined-behavior sanitizers. Elsewhere, leave out `--scripts`.

SPEC.md is the brief, and NOTES.md has the rules that must always hold, with a few finer points.

| To find | Look in |
|-|-|
| The calls | hair.stet, calendar.stet and plan.stet |
| The rules for growing, treating and breaking | growth.stet, treatment.stet and breakage.stet |
| The chemistry, and the color that it gives | product.stet, segment.stet and shade.stet |
| How the past is kept, and what it has to add up to | records.stet, tally.stet and history.stet |
| The rule for bands | bands.stet |
| How a plan is found | prospect.stet, zones.stet and shortfalls.stet |
| Rules that take several calls to state, and the longer proofs | proved.stet and proofs/ |
| The products and helpers that the tests share | samples.tests, salon.tests and hosts/c/samples.h |

A spec function is kept apart from the code that it checks, however alike they look, and so is the
plain model in tests/model.tests. Otherwise one slip would change both.
