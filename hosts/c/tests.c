// Tests the library as a C program sees it.
#include "expect.h"
#include "hair.h"
#include "samples.h"

static void test_growing_and_cutting(void) {
  hair_Lock lock;
  hair_Lock_new(&brown, 100, &lock);
  hair_Lock_grow_until(&lock, 30);
  EXPECT(hair_Lock_day(&lock) == 30 && hair_Lock_length(&lock) == 112);
  hair_Lock_cut(&lock, 50);
  EXPECT(hair_Lock_length(&lock) == 50);
  hair_drop_Lock(&lock);
}

static void test_history(void) {
  hair_Treatment red_roots = {
    .product = {
      .action = {.kind = hair_Action_dye, .dye = {.color = {220, 30, 50}, .fade = 100}},
      .strength = 800,
    },
    .span = {0, 10},
  };
  hair_Lock lock;
  hair_Lock_new(&brown, 100, &lock);
  hair_Lock_treat(&lock, &red_roots);
  hair_Lock_grow_until(&lock, 30);

  hair_EntryList history = hair_Lock_history(&lock, 12);
  EXPECT(history.size == 1 && history.data[0].day == 0);
  EXPECT(history.data[0].product.action.dye.color.red == 220);
  hair_drop_EntryList(&history);

  hair_SegmentOrNone dyed = hair_Lock_segment(&lock, 12);
  EXPECT(dyed.is_some && dyed.value.deposits.size == 1);
  EXPECT(dyed.value.deposits.data[0].load == 800000);
  hair_drop_SegmentOrNone(&dyed);
  hair_drop_Lock(&lock);
}

static void test_forecast(void) {
  hair_Lock lock;
  hair_Lock_new(&brown, 100, &lock);

  hair_Appointment calendar[] = {
    visit(0, bleach(500), 0, hair_tip), visit(0, bleach(500), 60, 70),
    visit(30, bleach(500), 0, 20), visit(30, bleach(500), 50, 80),
  };
  hair_ForecastOrOutOfOrder forecast = hair_Lock_forecast(&lock, (hair_AppointmentSlice){calendar, 4}, 10);
  EXPECT(forecast.kind == hair_ForecastOrOutOfOrder_ok);
  EXPECT(forecast.ok.breaks.size == 1 && forecast.ok.breaks.data[0].at == 72);
  EXPECT(forecast.ok.colors.size == 72);
  EXPECT(forecast.ok.colors.data[12].red > forecast.ok.colors.data[11].red);
  EXPECT(forecast.ok.bands.size == 2);
  EXPECT(forecast.ok.bands.data[0].span.from == 12 && forecast.ok.bands.data[0].span.to == 20);
  EXPECT(forecast.ok.bands.data[1].span.from == 50 && forecast.ok.bands.data[1].span.to == 72);
  hair_drop_Forecast(&forecast.ok);

  EXPECT(hair_Lock_day(&lock) == 0 && hair_Lock_length(&lock) == 100);
  hair_drop_Lock(&lock);
}

static void test_refusals(void) {
  hair_Lock lock;
  hair_Lock_new(&brown, 100, &lock);

  hair_Appointment calendar[] = {cut(30, 10), look(29)};
  hair_AppointmentSlice both = {calendar, 2};
  hair_BreakageListOrOutOfOrder followed = hair_Lock_follow(&lock, both);
  EXPECT(followed.kind == hair_BreakageListOrOutOfOrder_failed && followed.failed.index == 1);

  // A number that's out of range stops the call before it begins, wherever it is in the calendar.
  hair_Treatment bad[] = {
    {.product = {.action = {.kind = hair_Action_lighten}, .strength = 1001}, .span = {0, 10}},
    {.product = {.action = {.kind = hair_Action_wash}, .harshness = -1}, .span = {0, 10}},
    {.product = {.action = {.kind = hair_Action_wash}}, .span = {10, 9}},
    {.product = {.action = {.kind = hair_Action_wash}}, .span = {-1, 10}},
    {.product = {.action = {.kind = hair_Action_dye + 1}}, .span = {0, 10}},
  };
  for (size_t i = 0; i < sizeof bad / sizeof *bad; i++) {
    calendar[1] = visit(30, bad[i].product, bad[i].span.from, bad[i].span.to);
    EXPECT(hair_try_Lock_follow(NULL, &lock, both, &followed) == hair_PANICKED);
  }

  hair_Appointment unbookable[] = {
    look(36526),
    cut(30, -1),
    new_limit(30, -1),
    new_limit(30, max_damage + 1),
    {.day = 30, .service = {.kind = hair_Service_set_limit + 1}},
  };
  for (size_t i = 0; i < sizeof unbookable / sizeof *unbookable; i++) {
    calendar[1] = unbookable[i];
    EXPECT(hair_try_Lock_follow(NULL, &lock, both, &followed) == hair_PANICKED);
  }

  EXPECT(hair_Lock_day(&lock) == 0 && hair_Lock_length(&lock) == 100);
  hair_drop_Lock(&lock);
}

// README.md warns of this, and says to pass NULL for the heap.
static void test_refusal_with_a_heap(void) {
  hair_Heap heap = {0};
  hair_Lock lock;
  EXPECT(hair_try_Lock_new(&heap, &brown, 100, &lock) == hair_RETURNED);
  EXPECT(hair_try_Lock_cut(&heap, &lock, -1) == hair_PANICKED);
  EXPECT(hair_try_Lock_cut(&heap, &lock, 50) == hair_HEAP_LOST);
}

static void test_single_steps(void) {
  hair_Lock lock;
  hair_Lock_new(&brown, 100, &lock);
  hair_Treatment all = {bleach(500), {0, hair_tip}}, roots = {bleach(500), {0, 20}};
  EXPECT(!hair_Lock_treat(&lock, &all).is_some);
  EXPECT(hair_Lock_grow_until(&lock, 30).kind == hair_NothingOrPastDay_ok);
  EXPECT(!hair_Lock_treat(&lock, &roots).is_some);

  hair_NothingOrPastDay back = hair_Lock_grow_until(&lock, 29);
  EXPECT(back.kind == hair_NothingOrPastDay_failed && back.failed.today == 30);

  hair_ColorList colors = hair_Lock_colors(&lock);
  hair_BandList bands = hair_Lock_bands(&lock, 10);
  EXPECT(colors.size == 112 && bands.size == 1);
  EXPECT(bands.data[0].span.from == 12 && bands.data[0].span.to == 20);
  EXPECT(colors.data[11].green == 93 && colors.data[12].green == 141 && bands.data[0].contrast == 48);
  hair_drop_ColorList(&colors);
  hair_drop_BandList(&bands);

  hair_BreakageOrNone broken = hair_Lock_treat(&lock, &roots);
  EXPECT(broken.is_some && broken.value.day == 30 && broken.value.at == 12);
  EXPECT(broken.value.lost == 100 && broken.value.damage == 1200);
  EXPECT(!hair_Lock_segment(&lock, 12).is_some);
  hair_drop_Lock(&lock);
}

// The roots are bleached 6 mm into the toned lengths, which are then toned twice more.
static void test_overlap_beside_toner(void) {
  hair_Lock lock;
  hair_Lock_new(&brown, 300, &lock);
  hair_Lock_treat(&lock, &(hair_Treatment){strong, {0, hair_tip}});
  hair_Lock_treat(&lock, &(hair_Treatment){lilac, {0, hair_tip}});
  for (int day = 5; day <= 55; day += 5) {
    hair_Lock_grow_until(&lock, day);
    hair_Lock_treat(&lock, &(hair_Treatment){gentle_shampoo, {0, hair_tip}});
  }
  hair_Lock_grow_until(&lock, 60);
  hair_Lock_treat(&lock, &(hair_Treatment){strong, {0, 30}});
  for (int coat = 0; coat < 2; coat++) hair_Lock_treat(&lock, &(hair_Treatment){lilac, {30, hair_tip}});

  hair_BandList bands = hair_Lock_bands(&lock, 10);
  EXPECT(bands.size == 1 && bands.data[0].contrast == 100);
  EXPECT(bands.data[0].span.from == 24 && bands.data[0].span.to == 30);
  hair_drop_BandList(&bands);

  hair_SegmentOrNone toned = hair_Lock_segment(&lock, 30);
  EXPECT(toned.is_some && toned.value.applications == 4);
  hair_drop_SegmentOrNone(&toned);
  hair_drop_Lock(&lock);
}

// A retouch missed 18 to 24 mm, and the brush is 8 mm wide.
static void test_plan(void) {
  hair_Lock lock;
  hair_Lock_new(&brown, 300, &lock);
  hair_Lock_treat(&lock, &(hair_Treatment){strong, {0, hair_tip}});
  hair_Lock_grow_until(&lock, 60);
  hair_Lock_treat(&lock, &(hair_Treatment){strong, {0, 18}});

  hair_Formula shelf[] = {{{&mild, 1}}, {{NULL, 0}}, {{&strong, 1}}};
  hair_Request request = {
    .day = 60, .target = {170, 127, 82}, .tolerance = 10, .shelf = {shelf, 3}, .narrowest = 8, .reserve = 0,
  };
  hair_PlanOrPastDay plan = hair_Lock_plan(&lock, &request);
  EXPECT(plan.kind == hair_PlanOrPastDay_ok && plan.ok.zones.size == 3);
  EXPECT(plan.ok.zones.data[0].choice.kind == hair_Choice_alone);
  hair_Zone strip = plan.ok.zones.data[1];
  EXPECT(strip.span.from == 18 && strip.span.to == 26);
  EXPECT(strip.choice.kind == hair_Choice_formula && strip.choice.formula == 2);

  EXPECT(plan.ok.shortfalls.size == 1);
  hair_Shortfall spill = plan.ok.shortfalls.data[0];
  EXPECT(spill.span.from == 24 && spill.span.to == 26);
  EXPECT(spill.reason == hair_Reason_too_narrow && spill.contrast == 61);

  hair_AppointmentSlice calendar = {plan.ok.calendar.data, plan.ok.calendar.size};
  hair_BreakageListOrOutOfOrder breaks = hair_Lock_follow(&lock, calendar);
  EXPECT(calendar.size == 1 && breaks.kind == hair_BreakageListOrOutOfOrder_ok && breaks.ok.size == 0);
  hair_drop_BreakageList(&breaks.ok);
  hair_drop_Plan(&plan.ok);

  hair_ColorList colors = hair_Lock_colors(&lock);
  EXPECT(colors.data[18].red == 170 && colors.data[18].green == 127 && colors.data[18].blue == 82);
  hair_drop_ColorList(&colors);

  request.day = 59;
  plan = hair_Lock_plan(&lock, &request);
  EXPECT(plan.kind == hair_PlanOrPastDay_failed && plan.failed.today == 60);
  hair_drop_Lock(&lock);
}

static void test_new_limit(void) {
  hair_Lock lock;
  hair_Lock_new(&brown, 100, &lock);
  hair_Treatment ends = {bleach(500), {60, hair_tip}};
  EXPECT(!hair_Lock_treat(&lock, &ends).is_some && hair_Lock_limit(&lock) == 1000);
  EXPECT(!hair_Lock_set_limit(&lock, 400).is_some && hair_Lock_limit(&lock) == 400);

  hair_BreakageOrNone broken;
  EXPECT(hair_try_Lock_set_limit(NULL, &lock, -1, &broken) == hair_PANICKED);
  EXPECT(hair_Lock_limit(&lock) == 400 && hair_Lock_length(&lock) == 100);

  broken = hair_Lock_set_limit(&lock, 399);
  EXPECT(broken.is_some && broken.value.at == 60 && broken.value.lost == 40 && broken.value.damage == 400);
  EXPECT(hair_Lock_limit(&lock) == 399 && hair_Lock_length(&lock) == 60);
  hair_drop_Lock(&lock);
}

// A caller may have saved calendars with these numbers in them.
_Static_assert(hair_Service_treat == 0 && hair_Service_cut == 1 && hair_Service_look == 2, "a service was renumbered");

static void test_booked_limit(void) {
  hair_Lock lock;
  hair_Lock_new(&brown, 100, &lock);
  hair_Appointment calendar[] = {
    visit(0, bleach(500), 60, hair_tip),
    new_limit(30, 399),
    new_limit(60, max_damage),
  };
  hair_BreakageListOrOutOfOrder breaks = hair_Lock_follow(&lock, (hair_AppointmentSlice){calendar, 3});
  EXPECT(breaks.kind == hair_BreakageListOrOutOfOrder_ok && breaks.ok.size == 1);
  EXPECT(breaks.ok.data[0].day == 30 && breaks.ok.data[0].at == 72 && breaks.ok.data[0].lost == 40);
  hair_drop_BreakageList(&breaks.ok);

  EXPECT(hair_Lock_limit(&lock) == max_damage && hair_Lock_length(&lock) == 84);
  hair_drop_Lock(&lock);
}

// A number that's out of range has just one status.
static bool has_returned(hair_TryStatus status) {
  EXPECT(status == hair_RETURNED || status == hair_PANICKED);
  return status == hair_RETURNED;
}

static bool is_planned(hair_Request request) {
  hair_Lock lock;
  hair_Lock_new(&brown, 100, &lock);
  hair_PlanOrPastDay plan;
  bool accepted = has_returned(hair_try_Lock_plan(NULL, &lock, &request, &plan));
  if (accepted) {
    EXPECT(plan.kind == hair_PlanOrPastDay_ok);
    hair_drop_Plan(&plan.ok);
  }
  hair_drop_Lock(&lock);
  return accepted;
}

static void test_request_ranges(void) {
  hair_Product products[] = {lightener(1000, max_damage), lightener(1001, 0)};
  hair_Formula shelf[] = {{{products, 1}}, {{products, 2}}};
  EXPECT(is_planned((hair_Request){.narrowest = 1}));
  EXPECT(is_planned((hair_Request){
    .day = 36525, .tolerance = 255, .shelf = {shelf, 1}, .narrowest = INT64_MAX, .reserve = INT64_MAX,
  }));

  hair_Request bad[] = {
    {.narrowest = 0},
    {.narrowest = 1, .day = -1},
    {.narrowest = 1, .day = 36526},
    {.narrowest = 1, .tolerance = -1},
    {.narrowest = 1, .tolerance = 256},
    {.narrowest = 1, .reserve = -1},
    {.narrowest = 1, .shelf = {shelf, 2}},
  };
  for (size_t i = 0; i < sizeof bad / sizeof *bad; i++) EXPECT(!is_planned(bad[i]));
}

// Every number that has a range, but for a request's and a span's `from`, which are tried above.
enum {
  EUMELANIN, PHEOMELANIN, GROWTH, LIMIT, LENGTH, DAY, FADE, RESISTANCE, STRENGTH, HARSHNESS, TO, CUT,
  TOLERANCE, NEW_LIMIT, NUMBERS,
};

static const int64_t largest[NUMBERS] = {
  [EUMELANIN] = 1000, [PHEOMELANIN] = 1000, [GROWTH] = 10000, [LIMIT] = max_damage, [LENGTH] = 10000,
  [DAY] = 36525, [FADE] = 1000, [RESISTANCE] = 1000, [STRENGTH] = 1000, [HARSHNESS] = max_damage,
  [TO] = hair_tip, [CUT] = hair_tip, [TOLERANCE] = 255, [NEW_LIMIT] = max_damage,
};

// Takes a lock through each step, with this value for one number and 0 for the others.
static bool is_accepted(int number, int64_t value) {
  int64_t n[NUMBERS] = {0};
  n[number] = value;
  hair_Nature nature = {n[EUMELANIN], n[PHEOMELANIN], n[GROWTH], n[LIMIT]};
  hair_Action dye = {.kind = hair_Action_dye, .dye = {.fade = n[FADE], .resistance = n[RESISTANCE]}};
  hair_Treatment treatment = {{dye, n[STRENGTH], n[HARSHNESS]}, {0, n[TO]}};

  hair_Lock lock;
  if (!has_returned(hair_try_Lock_new(NULL, &nature, n[LENGTH], &lock))) return false;

  hair_NothingOrPastDay grown;
  hair_BreakageOrNone broken;
  hair_BandList bands;
  bool accepted = has_returned(hair_try_Lock_grow_until(NULL, &lock, n[DAY], &grown))
    && has_returned(hair_try_Lock_treat(NULL, &lock, &treatment, &broken))
    && has_returned(hair_try_Lock_cut(NULL, &lock, n[CUT]))
    && has_returned(hair_try_Lock_set_limit(NULL, &lock, n[NEW_LIMIT], &broken))
    && has_returned(hair_try_Lock_bands(NULL, &lock, n[TOLERANCE], &bands));
  if (accepted) hair_drop_BandList(&bands);
  hair_drop_Lock(&lock);
  return accepted;
}

static void test_ranges(void) {
  for (int number = 0; number < NUMBERS; number++) {
    EXPECT(is_accepted(number, 0) && is_accepted(number, largest[number]));
    EXPECT(!is_accepted(number, -1) && !is_accepted(number, largest[number] + 1));
  }
}

int main(void) {
  test_growing_and_cutting();
  test_history();
  test_forecast();
  test_refusals();
  test_refusal_with_a_heap();
  test_single_steps();
  test_overlap_beside_toner();
  test_plan();
  test_new_limit();
  test_booked_limit();
  test_request_ranges();
  test_ranges();
  puts("The C tests passed.");
}
