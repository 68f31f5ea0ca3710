// Tests what a call that runs out of memory, or is refused, leaves of its lock.
#include "expect.h"
#include "hair.h"
#include "remake.h"  // README.md's steps for a lost lock, which test/hosts.sh copies out.
#include "samples.h"

// ---- An allocator that fails when it's told to ----

static int64_t allocations, failing_allocation;

static bool may_allocate(void) { return ++allocations != failing_allocation; }
static void *allocate(size_t size) { return may_allocate() ? malloc(size) : NULL; }
static void *allocate_zeros(size_t size) { return may_allocate() ? calloc(1, size) : NULL; }
static void *resize(void *block, size_t size) { return may_allocate() ? realloc(block, size) : NULL; }

static const hair_Allocator allocator = {allocate, allocate_zeros, resize, free};

// Fails the nth allocation from now, counting from 1.
static void fail_allocation(int64_t nth) {
  allocations = 0;
  failing_allocation = nth;
}

// Lets every allocation succeed again, and returns whether one has failed.
static bool stop_failing(void) {
  bool has_failed = allocations >= failing_allocation;
  failing_allocation = 0;
  return has_failed;
}

// ---- What a lock should be ----

static void expect_same_color(hair_Color a, hair_Color b) {
  EXPECT(a.red == b.red && a.green == b.green && a.blue == b.blue);
}

// Expects 300 mm on day 0, all of it alike.
static void expect_even(const hair_Lock *lock, hair_Color color, int64_t damage, size_t entries) {
  hair_ColorList colors = hair_Lock_colors(lock);
  EXPECT(hair_Lock_day(lock) == 0 && hair_Lock_length(lock) == 300 && colors.size == 300);
  for (int at = 0; at < 300; at++) {
    expect_same_color(colors.data[at], color);

    hair_SegmentOrNone hair = hair_Lock_segment(lock, at);
    hair_EntryList history = hair_Lock_history(lock, at);
    EXPECT(hair.is_some && hair.value.damage == damage && history.size == entries);
    hair_drop_SegmentOrNone(&hair);
    hair_drop_EntryList(&history);
  }
  hair_drop_ColorList(&colors);
}

static void expect_same_dye(hair_Dye a, hair_Dye b) {
  expect_same_color(a.color, b.color);
  EXPECT(a.fade == b.fade && a.resistance == b.resistance);
}

static void expect_same_segment(hair_SegmentOrNone a, hair_SegmentOrNone b) {
  EXPECT(a.is_some && b.is_some && a.value.deposits.size == b.value.deposits.size);
  EXPECT(a.value.eumelanin == b.value.eumelanin && a.value.pheomelanin == b.value.pheomelanin);
  EXPECT(a.value.applications == b.value.applications && a.value.damage == b.value.damage);
  for (size_t i = 0; i < a.value.deposits.size; i++) {
    expect_same_dye(a.value.deposits.data[i].dye, b.value.deposits.data[i].dye);
    EXPECT(a.value.deposits.data[i].load == b.value.deposits.data[i].load);
  }
  hair_drop_SegmentOrNone(&a);
  hair_drop_SegmentOrNone(&b);
}

static void expect_same_history(hair_EntryList a, hair_EntryList b) {
  EXPECT(a.size == b.size);
  for (size_t i = 0; i < a.size; i++) {
    hair_Product x = a.data[i].product, y = b.data[i].product;
    EXPECT(a.data[i].day == b.data[i].day && x.action.kind == y.action.kind);
    EXPECT(x.strength == y.strength && x.harshness == y.harshness);
    if (x.action.kind == hair_Action_dye) expect_same_dye(x.action.dye, y.action.dye);
  }
  hair_drop_EntryList(&a);
  hair_drop_EntryList(&b);
}

static void expect_same_bands(hair_BandList a, hair_BandList b) {
  EXPECT(a.size == b.size);
  for (size_t i = 0; i < a.size; i++) {
    EXPECT(a.data[i].span.from == b.data[i].span.from && a.data[i].span.to == b.data[i].span.to);
    EXPECT(a.data[i].contrast == b.data[i].contrast);
  }
  hair_drop_BandList(&a);
  hair_drop_BandList(&b);
}

static void expect_same(const hair_Lock *a, const hair_Lock *b) {
  EXPECT(hair_Lock_day(a) == hair_Lock_day(b) && hair_Lock_limit(a) == hair_Lock_limit(b));
  EXPECT(hair_Lock_length(a) == hair_Lock_length(b));
  for (int64_t at = 0; at < hair_Lock_length(a); at++) {
    expect_same_segment(hair_Lock_segment(a, at), hair_Lock_segment(b, at));
    expect_same_history(hair_Lock_history(a, at), hair_Lock_history(b, at));
  }
  expect_same_bands(hair_Lock_bands(a, 0), hair_Lock_bands(b, 0));
}

// ---- Every call ----

// Makes the single call that an appointment stands for. Only a look goes by its day.
static hair_TryStatus take_step(hair_Lock *lock, hair_Appointment step) {
  hair_BreakageOrNone broken;
  hair_NothingOrPastDay grown;
  switch (step.service.kind) {
    case hair_Service_look: return hair_try_Lock_grow_until(NULL, lock, step.day, &grown);
    case hair_Service_treat: return hair_try_Lock_treat(NULL, lock, &step.service.treat, &broken);
    case hair_Service_cut: return hair_try_Lock_cut(NULL, lock, step.service.cut);
    case hair_Service_set_limit: return hair_try_Lock_set_limit(NULL, lock, step.service.set_limit, &broken);
    default: abort();
  }
}

static void make_by_steps(hair_Lock *lock, hair_AppointmentSlice steps) {
  hair_Lock_new(&brown, 300, lock);
  for (size_t i = 0; i < steps.size; i++) EXPECT(take_step(lock, steps.data[i]) == hair_RETURNED);
}

// Every call that only reads a lock, but for `day`, `length` and `limit`, which can't stop.
enum { FORECAST, PLAN, COLORS, BANDS, HISTORY, SEGMENT, READINGS };

// Frees the answer, if there is one. The lock mustn't be past day 60.
static hair_TryStatus read_lock(const hair_Lock *lock, int reading) {
  hair_TryStatus status;
  if (reading == FORECAST) {
    hair_Appointment dyeing = visit(hair_Lock_day(lock) + 30, copper, 0, hair_tip);
    hair_ForecastOrOutOfOrder forecast;
    status = hair_try_Lock_forecast(NULL, lock, (hair_AppointmentSlice){&dyeing, 1}, 10, &forecast);
    if (status == hair_RETURNED) hair_drop_Forecast(&forecast.ok);
  } else if (reading == PLAN) {
    hair_Formula shelf[] = {{{&strong, 1}}, {{&copper, 1}}};
    hair_Request request = {.day = 60, .target = {170, 127, 82}, .tolerance = 10, .shelf = {shelf, 2}, .narrowest = 5};
    hair_PlanOrPastDay plan;
    status = hair_try_Lock_plan(NULL, lock, &request, &plan);
    if (status == hair_RETURNED) hair_drop_Plan(&plan.ok);
  } else if (reading == COLORS) {
    hair_ColorList colors;
    status = hair_try_Lock_colors(NULL, lock, &colors);
    if (status == hair_RETURNED) hair_drop_ColorList(&colors);
  } else if (reading == BANDS) {
    hair_BandList bands;
    status = hair_try_Lock_bands(NULL, lock, 10, &bands);
    if (status == hair_RETURNED) hair_drop_BandList(&bands);
  } else if (reading == HISTORY) {
    hair_EntryList history;
    status = hair_try_Lock_history(NULL, lock, 25, &history);
    if (status == hair_RETURNED) hair_drop_EntryList(&history);
  } else {
    hair_SegmentOrNone hair;
    status = hair_try_Lock_segment(NULL, lock, 25, &hair);
    if (status == hair_RETURNED) hair_drop_SegmentOrNone(&hair);
  }
  return status;
}

// ---- The tests ----

static void test_lost_and_made_again(void) {
  hair_Appointment dyeing = visit(0, copper, 0, hair_tip);
  for (int64_t nth = 1;; nth++) {
    hair_Lock lock;
    hair_Lock_new(&brown, 300, &lock);

    hair_BreakageOrNone broken;
    fail_allocation(nth);
    hair_TryStatus status = hair_try_Lock_treat(NULL, &lock, &dyeing.service.treat, &broken);
    if (!stop_failing()) {
      EXPECT(status == hair_RETURNED && nth > 1);
      hair_drop_Lock(&lock);
      return;
    }
    EXPECT(status == hair_OUT_OF_MEMORY);

    hair_BreakageList breaks;
    EXPECT(remake(&lock, &brown, 300, (hair_AppointmentSlice){&dyeing, 1}, &breaks) && breaks.size == 0);
    expect_even(&lock, (hair_Color){61, 29, 19}, 40, 1);
    hair_drop_BreakageList(&breaks);
    hair_drop_Lock(&lock);
  }
}

static void test_bad_number_and_retry(void) {
  hair_Lock lock;
  hair_Lock_new(&brown, 300, &lock);

  hair_Treatment dyeing = {copper, {0, hair_tip}}, too_strong = dyeing;
  too_strong.product.strength = 1001;
  hair_BreakageOrNone broken;
  EXPECT(hair_try_Lock_treat(NULL, &lock, &too_strong, &broken) == hair_PANICKED);
  expect_even(&lock, (hair_Color){76, 47, 28}, 0, 0);

  EXPECT(hair_try_Lock_treat(NULL, &lock, &dyeing, &broken) == hair_RETURNED);
  expect_even(&lock, (hair_Color){61, 29, 19}, 40, 1);
  hair_drop_Lock(&lock);
}

static void test_only_reading(void) {
  hair_Lock lock;
  hair_Lock_new(&brown, 300, &lock);
  hair_Lock_treat(&lock, &(hair_Treatment){strong, {0, hair_tip}});
  for (int reading = 0; reading < READINGS; reading++) {
    for (int64_t nth = 1;; nth++) {
      fail_allocation(nth);
      hair_TryStatus status = read_lock(&lock, reading);
      if (!stop_failing()) {
        EXPECT(status == hair_RETURNED && (nth > 1 || reading == SEGMENT));  // Only a dyed segment needs memory.
        break;
      }
      EXPECT(status == hair_OUT_OF_MEMORY);
      expect_even(&lock, (hair_Color){170, 127, 82}, 250, 1);
    }
  }
  hair_drop_Lock(&lock);
}

// This and the next two take the steps that make a lock, and compare it with a twin that had no trouble.
static void test_readings_leave_it_alone(hair_AppointmentSlice steps) {
  hair_Lock lock, twin;
  make_by_steps(&lock, steps);
  make_by_steps(&twin, steps);
  for (int reading = 0; reading < READINGS; reading++) {
    bool has_failed = true;
    for (int64_t nth = 1; has_failed; nth++) {
      fail_allocation(nth);
      hair_TryStatus status = read_lock(&lock, reading);
      has_failed = stop_failing();
      EXPECT(status == (has_failed ? hair_OUT_OF_MEMORY : hair_RETURNED));
      expect_same(&lock, &twin);
    }
  }
  hair_drop_Lock(&lock);
  hair_drop_Lock(&twin);
}

static void test_bad_numbers_leave_it_alone(hair_AppointmentSlice steps) {
  hair_Lock lock, twin;
  make_by_steps(&lock, steps);
  make_by_steps(&twin, steps);

  // Each number that a change takes, just past each end of its range.
  hair_Product bad[] = {copper, copper, copper, copper, copper, copper, copper, copper};
  bad[0].strength = bad[1].harshness = bad[2].action.dye.fade = bad[3].action.dye.resistance = -1;
  bad[4].strength = bad[5].action.dye.fade = bad[6].action.dye.resistance = 1001;
  bad[7].harshness = max_damage + 1;
  hair_Appointment refused[] = {
    visit(90, bad[0], 0, 50), visit(90, bad[1], 0, 50), visit(90, bad[2], 0, 50), visit(90, bad[3], 0, 50),
    visit(90, bad[4], 0, 50), visit(90, bad[5], 0, 50), visit(90, bad[6], 0, 50), visit(90, bad[7], 0, 50),
    visit(90, copper, -1, 50), visit(90, copper, 51, 50), visit(90, copper, 0, hair_tip + 1),
    look(-1), look(36526), cut(90, -1), cut(90, hair_tip + 1), new_limit(90, -1), new_limit(90, max_damage + 1),
  };

  for (size_t i = 0; i < sizeof refused / sizeof *refused; i++) {
    hair_Appointment calendar[] = {visit(90, copper, 0, hair_tip), refused[i]};
    hair_BreakageListOrOutOfOrder breaks;
    hair_ForecastOrOutOfOrder forecast;

    // A refusal needs no memory, so it's never mistaken for running out.
    fail_allocation(1);
    EXPECT(take_step(&lock, refused[i]) == hair_PANICKED);
    EXPECT(hair_try_Lock_follow(NULL, &lock, (hair_AppointmentSlice){calendar, 2}, &breaks) == hair_PANICKED);
    EXPECT(hair_try_Lock_forecast(NULL, &lock, (hair_AppointmentSlice){calendar, 2}, 10, &forecast) == hair_PANICKED);
    EXPECT(!stop_failing());
    expect_same(&lock, &twin);
  }
  hair_drop_Lock(&lock);
  hair_drop_Lock(&twin);
}

// Memory runs out at each allocation of the last step.
static void test_lost_lock_comes_back(hair_AppointmentSlice steps) {
  hair_Lock lock, twin;
  make_by_steps(&twin, steps);
  bool has_failed = true;
  for (int64_t nth = 1; has_failed; nth++) {
    make_by_steps(&lock, (hair_AppointmentSlice){steps.data, steps.size - 1});
    fail_allocation(nth);
    hair_TryStatus status = take_step(&lock, steps.data[steps.size - 1]);
    has_failed = stop_failing();
    EXPECT(status == (has_failed ? hair_OUT_OF_MEMORY : hair_RETURNED));
    if (has_failed) {
      hair_BreakageList breaks;
      EXPECT(remake(&lock, &brown, 300, steps, &breaks));
      hair_drop_BreakageList(&breaks);
    }
    expect_same(&lock, &twin);
    hair_drop_Lock(&lock);
  }
  hair_drop_Lock(&twin);
}

// Memory runs out at each allocation of `new` and `follow`, as the lock is being made again.
static void test_lost_twice(hair_AppointmentSlice steps, size_t break_count) {
  hair_Lock lock, twin;
  hair_BreakageList breaks;
  bool has_failed = true;
  for (int64_t nth = 1; has_failed; nth++) {
    fail_allocation(nth);
    bool is_back = remake(&lock, &brown, 300, steps, &breaks);
    has_failed = stop_failing();
    EXPECT(has_failed ? !is_back && hair_stopped_status() == hair_OUT_OF_MEMORY : is_back);
  }

  make_by_steps(&twin, steps);
  expect_same(&lock, &twin);
  EXPECT(breaks.size == break_count);
  hair_drop_BreakageList(&breaks);
  hair_drop_Lock(&lock);
  hair_drop_Lock(&twin);
}

static void test_bad_calendar_makes_no_lock(void) {
  hair_Appointment out_of_order[] = {look(30), look(29)}, out_of_range[] = {look(30), look(36526)};
  hair_Lock lock;
  hair_BreakageList breaks;
  EXPECT(!remake(&lock, &brown, 300, (hair_AppointmentSlice){out_of_order, 2}, &breaks));
  EXPECT(!remake(&lock, &brown, 300, (hair_AppointmentSlice){out_of_range, 2}, &breaks));
}

int main(void) {
  hair_use_allocator(&allocator);
  test_lost_and_made_again();
  test_bad_number_and_retry();
  test_only_reading();
  test_bad_calendar_makes_no_lock();

  // It has each kind of step, bands, and a break from a treatment and from a new limit.
  hair_Appointment life[] = {
    visit(0, strong, 0, hair_tip), visit(0, copper, 0, 200), look(30), visit(30, shampoo(600), 0, hair_tip),
    cut(30, 250), look(60), visit(60, strong, 0, 30), visit(60, strong, 150, 160), new_limit(60, 600),
    visit(60, strong, 155, hair_tip), visit(60, copper, 100, 155), new_limit(60, 580), new_limit(60, 2000),
  };
  size_t size = sizeof life / sizeof *life;
  for (size_t taken = 1; taken <= size; taken++) {
    hair_AppointmentSlice steps = {life, taken};
    test_readings_leave_it_alone(steps);
    test_bad_numbers_leave_it_alone(steps);
    test_lost_lock_comes_back(steps);
  }
  test_lost_twice((hair_AppointmentSlice){life, size}, 2);

  puts("The tests of running out of memory passed.");
}
