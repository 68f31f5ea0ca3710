// Runs the longest lock that the ranges allow, and a studio's worth of ordinary ones, and times them.
#include <time.h>
#include "expect.h"
#include "hair.h"
#include "samples.h"

enum { LAST_DAY = 36525, FORMULAS = 50 };

static const hair_Product dye = {
  {.kind = hair_Action_dye, .dye = {.color = {70, 26, 18}, .fade = 1, .resistance = 250}},
  .strength = 600,
  .harshness = 40,
};

static hair_Appointment calendar[2 * LAST_DAY];
static size_t booked;

static void book(int day, hair_Product product, int64_t to) {
  calendar[booked++] = visit(day, product, 0, to);
}

static void report_time(const char *what, clock_t start) {
  printf("%s took %.2f s.\n", what, (double)(clock() - start) / CLOCKS_PER_SEC);
}

static hair_Product shade(int number, int strength) {
  hair_Dye made = {.color = {250 - 3 * number, 100 + 2 * number, 40 + number}, .fade = 5, .resistance = 250};
  return (hair_Product){{.kind = hair_Action_dye, .dye = made}, .strength = strength, .harshness = 1};
}

// Plans with 50 formulas of three products each, and returns the number of zones.
static size_t time_plan(const char *what, const hair_Lock *lock, int64_t narrowest) {
  hair_Product products[FORMULAS][3];
  hair_Formula shelf[FORMULAS];
  for (int i = 0; i < FORMULAS; i++) {
    products[i][0] = lightener(20 * i, 5 * i);
    products[i][1] = shampoo(600);
    products[i][2] = shade(i, 50);
    shelf[i] = (hair_Formula){{products[i], 3}};
  }

  hair_Request request = {
    .day = hair_Lock_day(lock), .target = {170, 127, 82}, .tolerance = 3, .shelf = {shelf, FORMULAS},
    .narrowest = narrowest, .reserve = 100,
  };
  clock_t start = clock();
  hair_PlanOrPastDay plan = hair_Lock_plan(lock, &request);
  printf("With zones of %d mm or more, ", (int)narrowest);
  report_time(what, start);

  EXPECT(plan.kind == hair_PlanOrPastDay_ok);
  int64_t reached = 0;
  for (size_t i = 0; i < plan.ok.zones.size; i++) {
    hair_Span span = plan.ok.zones.data[i].span;
    EXPECT(span.from == reached && span.to - span.from >= narrowest);
    reached = span.to;
  }
  EXPECT(reached == hair_Lock_length(lock));

  size_t zones = plan.ok.zones.size;
  hair_drop_Plan(&plan.ok);
  return zones;
}

// A 10 m lock with 50 dyes along all of it, on which no millimeter is like the next.
static void test_long_plans(void) {
  hair_Lock lock;
  hair_Lock_new(&brown, 10000, &lock);
  for (int i = 0; i < 50; i++) hair_Lock_treat(&lock, &(hair_Treatment){shade(i, 10), {0, hair_tip}});
  for (int at = 0; at < 10000; at++) {
    hair_Lock_treat(&lock, &(hair_Treatment){lightener(at * 7 % 900, at % 700), {at, at + 1}});
  }

  EXPECT(time_plan("a plan for 10 m", &lock, 1) > 1000);
  EXPECT(time_plan("a plan for 10 m", &lock, 50) > 50);
  EXPECT(time_plan("a plan for 10 m", &lock, 3000) <= 3);
  hair_drop_Lock(&lock);
}

// A century of the fastest growth. Each month has a wash, and a retouch that overlaps by 10 mm.
static void test_longest_lock(void) {
  clock_t start = clock();
  booked = 0;
  for (int day = 0; day <= LAST_DAY; day += 30) {
    book(day, dye, day == 0 ? hair_tip : 310);
    book(day, shampoo(600), hair_tip);
  }
  book(LAST_DAY, lightener(800, 380), hair_tip);

  hair_Nature nature = {.eumelanin = 900, .pheomelanin = 600, .growth = 10000, .damage_limit = 5000};
  hair_Lock lock;
  hair_Lock_new(&nature, 10000, &lock);
  hair_BreakageListOrOutOfOrder breaks = hair_Lock_follow(&lock, (hair_AppointmentSlice){calendar, booked});
  EXPECT(breaks.kind == hair_BreakageListOrOutOfOrder_ok && breaks.ok.size == 0);
  hair_drop_BreakageList(&breaks.ok);

  // The tip had the first dye, all 1218 washes and the lightener.
  hair_EntryList history = hair_Lock_history(&lock, 375249);
  EXPECT(history.size == 1220);
  hair_drop_EntryList(&history);

  // Each of the 1217 retouches left a band, and so did the edge of the newest dye.
  hair_ForecastOrOutOfOrder today = hair_Lock_forecast(&lock, (hair_AppointmentSlice){calendar, 0}, 5);
  EXPECT(today.kind == hair_ForecastOrOutOfOrder_ok);
  EXPECT(today.ok.colors.size == 375250 && today.ok.bands.size == 1218);
  hair_drop_Forecast(&today.ok);
  report_time("The longest lock", start);

  EXPECT(time_plan("its plan", &lock, 5) > 1);

  // The first retouch's overlap has the most damage, so a limit just under that breaks the lock there.
  start = clock();
  hair_SegmentOrNone overlap = hair_Lock_segment(&lock, 365250);
  EXPECT(overlap.is_some);
  int64_t worst = overlap.value.damage;
  hair_drop_SegmentOrNone(&overlap);
  for (int i = 0; i < 100; i++) EXPECT(!hair_Lock_set_limit(&lock, worst + i).is_some);
  hair_BreakageOrNone broken = hair_Lock_set_limit(&lock, worst - 1);
  EXPECT(broken.is_some && broken.value.at == 365250 && broken.value.lost == 10000);
  report_time("A hundred new limits for it", start);
  hair_drop_Lock(&lock);
}

// Three years of daily washes and six-weekly retouches, on each of 1000 locks.
static void test_many_locks(void) {
  clock_t start = clock();
  booked = 0;
  for (int day = 0; day <= 1095; day++) {
    if (day % 42 == 0) book(day, dye, day == 0 ? hair_tip : 25);
    book(day, shampoo(600), hair_tip);
  }

  hair_Nature nature = {.eumelanin = 900, .pheomelanin = 600, .growth = 400, .damage_limit = 5000};
  for (int length = 0; length < 1000; length++) {
    hair_Lock lock;
    hair_Lock_new(&nature, length, &lock);
    hair_ForecastOrOutOfOrder forecast = hair_Lock_forecast(&lock, (hair_AppointmentSlice){calendar, booked}, 10);
    EXPECT(forecast.kind == hair_ForecastOrOutOfOrder_ok && (int)forecast.ok.colors.size == length + 438);
    hair_drop_Forecast(&forecast.ok);
    hair_drop_Lock(&lock);
  }
  report_time("A thousand ordinary locks", start);
}

int main(void) {
  test_longest_lock();
  test_many_locks();
  test_long_plans();
}
