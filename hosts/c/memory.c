// Tests what a call that runs out of memory, or is refused, leaves of its lock.
#include "expect.h"
#include "hair.h"
#include "remake.h"  // README.md's steps for a lost lock, which test/hosts.sh copies out.

static const hair_Nature brown = {
  .eumelanin = 500, .pheomelanin = 400, .growth = 400, .damage_limit = 1000,
};

static const hair_Product copper = {
  {.kind = hair_Action_dye, .dye = {.color = {150, 60, 30}, .fade = 10, .resistance = 250}},
  .strength = 500,
  .harshness = 40,
};

static hair_Appointment visit(int64_t day, hair_Product product, int64_t from, int64_t to) {
  return (hair_Appointment){day, {.kind = hair_Service_treat, .treat = {product, {from, to}}}};
}

// ---- An allocator that fails when it's told to ----

static int64_t allocations, failing_allocation;

static bool may_allocate(void) { return ++allocations != failing_allocation; }
static void *allocate(size_t size) { return may_allocate() ? malloc(size) : NULL; }
static void *allocate_zeros(size_t size) { return may_allocate() ? calloc(1, size) : NULL; }
static void *resize(void *block, size_t size) { return may_allocate() ? realloc(block, size) : NULL; }

static const hair_Allocator allocator = {allocate, allocate_zeros, resize, free};

// Fails the nth allocation from now, counting from 1.
static void fail_allocation(int64_t nth) {
  allocations = 0;
  failing_allocation = nth;
}

// Lets every allocation succeed again, and returns whether one has failed.
static bool stop_failing(void) {
  bool has_failed = allocations >= failing_allocation;
  failing_allocation = 0;
  return has_failed;
}

// ---- What a lock should be ----

// Expects 300 mm on day 0, all of it alike.
static void expect_even(const hair_Lock *lock, hair_Color color, int64_t damage, size_t entries) {
  hair_ColorList colors = hair_Lock_colors(lock);
  EXPECT(hair_Lock_day(lock) == 0 && hair_Lock_length(lock) == 300 && colors.size == 300);
  for (int at = 0; at < 300; at++) {
    hair_Color shown = colors.data[at];
    EXPECT(shown.red == color.red && shown.green == color.green && shown.blue == color.blue);

    hair_SegmentOrNone hair = hair_Lock_segment(lock, at);
    hair_EntryList history = hair_Lock_history(lock, at);
    EXPECT(hair.is_some && hair.value.damage == damage && history.size == entries);
    hair_drop_SegmentOrNone(&hair);
    hair_drop_EntryList(&history);
  }
  hair_drop_ColorList(&colors);
}

// ---- The tests ----

static void test_lost_and_made_again(void) {
  hair_Appointment dyeing = visit(0, copper, 0, hair_tip);
  for (int64_t nth = 1;; nth++) {
    hair_Lock lock;
    hair_Lock_new(&brown, 300, &lock);

    hair_BreakageOrNone broken;
    fail_allocation(nth);
    hair_TryStatus status = hair_try_Lock_treat(NULL, &lock, &dyeing.service.treat, &broken);
    if (!stop_failing()) {
      EXPECT(status == hair_RETURNED && nth > 1);
      hair_drop_Lock(&lock);
      return;
    }
    EXPECT(status == hair_OUT_OF_MEMORY);

    hair_BreakageList breaks;
    EXPECT(remake(&lock, &brown, 300, (hair_AppointmentSlice){&dyeing, 1}, &breaks) && breaks.size == 0);
    expect_even(&lock, (hair_Color){61, 29, 19}, 40, 1);
    hair_drop_BreakageList(&breaks);
    hair_drop_Lock(&lock);
  }
}

static void test_bad_number_and_retry(void) {
  hair_Lock lock;
  hair_Lock_new(&brown, 300, &lock);

  hair_Treatment dyeing = {copper, {0, hair_tip}}, too_strong = dyeing;
  too_strong.product.strength = 1001;
  hair_BreakageOrNone broken;
  EXPECT(hair_try_Lock_treat(NULL, &lock, &too_strong, &broken) == hair_PANICKED);
  expect_even(&lock, (hair_Color){76, 47, 28}, 0, 0);

  EXPECT(hair_try_Lock_treat(NULL, &lock, &dyeing, &broken) == hair_RETURNED);
  expect_even(&lock, (hair_Color){61, 29, 19}, 40, 1);
  hair_drop_Lock(&lock);
}

int main(void) {
  hair_use_allocator(&allocator);
  test_lost_and_made_again();
  test_bad_number_and_retry();
  puts("The tests of running out of memory passed.");
}
