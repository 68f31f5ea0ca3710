// A studio's swatch display, for two invented clients. It prints what it finds, and draws the
// swatches in an SVG file.
#include <stdio.h>
#include <stdlib.h>
#include "hair.h"

enum { TOLERANCE = 10, PIXELS_PER_MM = 2, MARGIN = 20, ROW_HEIGHT = 84, SWATCH_HEIGHT = 36, ROWS = 9 };

static const hair_Product shampoo = {{.kind = hair_Action_wash}, .strength = 600, .harshness = 1};
static const hair_Product bleach = {{.kind = hair_Action_lighten}, .strength = 800, .harshness = 380};

static hair_Product dye(hair_Color color, int strength, int fade, int resistance, int harshness) {
  hair_Dye made = {.color = color, .fade = fade, .resistance = resistance};
  return (hair_Product){{.kind = hair_Action_dye, .dye = made}, .strength = strength, .harshness = harshness};
}

// ---- Calendars ----

typedef struct {
  hair_Appointment appointments[1000];
  size_t size;
} Calendar;

static void book(Calendar *calendar, int day, hair_Service service) {
  if (calendar->size == sizeof calendar->appointments / sizeof *calendar->appointments) abort();
  calendar->appointments[calendar->size++] = (hair_Appointment){.day = day, .service = service};
}

static void book_treatment(Calendar *calendar, int day, hair_Product product, int64_t from, int64_t to) {
  hair_Treatment treatment = {.product = product, .span = {.from = from, .to = to}};
  book(calendar, day, (hair_Service){.kind = hair_Service_treat, .treat = treatment});
}

static void book_washes(Calendar *calendar, int after_day, int last_day) {
  for (int day = after_day + 3; day <= last_day; day += 3) book_treatment(calendar, day, shampoo, 0, hair_tip);
}

// ---- The display ----

static FILE *svg;
static int row;

static void draw_box(int64_t from, int64_t to, int y, int height, hair_Color color) {
  fprintf(svg, "<rect x='%d' y='%d' width='%d' height='%d' fill='#%02x%02x%02x'/>\n",
          (int)(MARGIN + from * PIXELS_PER_MM), y, (int)((to - from) * PIXELS_PER_MM), height,
          color.red, color.green, color.blue);
}

// Draws a swatch with its root on the left, a blue bar under each band and a red one for lost hair.
static void display(const char *title, const hair_Forecast *forecast) {
  int top = MARGIN + row++ * ROW_HEIGHT + 20, marks = top + SWATCH_HEIGHT + 4;
  printf("%s: %zu mm long\n", title, forecast->colors.size);
  fprintf(svg, "<text x='%d' y='%d'>%s</text>\n", MARGIN, top - 7, title);

  for (size_t at = 0; at < forecast->colors.size; at++) {
    draw_box(at, at + 1, top, SWATCH_HEIGHT, forecast->colors.data[at]);
  }

  for (size_t i = 0; i < forecast->bands.size; i++) {
    hair_Band band = forecast->bands.data[i];
    printf("  a band from %d to %d mm, with a contrast of %d\n", (int)band.span.from, (int)band.span.to,
           (int)band.contrast);
    draw_box(band.span.from, band.span.to, marks + i % 2 * 5, 4, (hair_Color){40, 110, 200});
  }

  for (size_t i = 0; i < forecast->breaks.size; i++) {
    hair_Breakage broken = forecast->breaks.data[i];
    printf("  a break at %d mm on day %d, which loses %d mm\n", (int)broken.at, (int)broken.day, (int)broken.lost);
    // This is where it was on the day it broke. If a calendar goes on, add the growth since then.
    draw_box(broken.at, broken.at + broken.lost, top + SWATCH_HEIGHT / 2 - 1, 2, (hair_Color){210, 40, 40});
  }
}

// Shows what the calendar would do to the lock.
static void preview(const char *title, const hair_Lock *lock, const Calendar *calendar) {
  hair_AppointmentSlice appointments = {calendar->appointments, calendar->size};
  hair_ForecastOrOutOfOrder forecast = hair_Lock_forecast(lock, appointments, TOLERANCE);
  if (forecast.kind == hair_ForecastOrOutOfOrder_failed) {
    fprintf(stderr, "%s: appointment %d is out of order\n", title, (int)forecast.failed.index);
    exit(1);
  }

  display(title, &forecast.ok);
  hair_drop_Forecast(&forecast.ok);
}

// Shows the calendar, then really keeps it, and empties it.
static void keep(const char *title, hair_Lock *lock, Calendar *calendar) {
  preview(title, lock, calendar);
  hair_BreakageListOrOutOfOrder breaks =
      hair_Lock_follow(lock, (hair_AppointmentSlice){calendar->appointments, calendar->size});
  if (breaks.kind != hair_BreakageListOrOutOfOrder_ok) abort();  // The preview accepted it.
  hair_drop_BreakageList(&breaks.ok);
  calendar->size = 0;
}

// Shows what the best plan would do to the lock, and then what goes where. `names` has one for each formula.
static void correct(const char *title, const hair_Lock *lock, const hair_Request *request, const char **names) {
  static const char *reasons[] = {
    [hair_Reason_too_narrow] = "too narrow to paint",
    [hair_Reason_too_fragile] = "too fragile",
    [hair_Reason_no_formula] = "no formula would match",
  };

  hair_PlanOrPastDay plan = hair_Lock_plan(lock, request);
  if (plan.kind == hair_PlanOrPastDay_failed) {
    fprintf(stderr, "%s: it's already day %d\n", title, (int)plan.failed.today);
    exit(1);
  }

  static Calendar calendar;
  calendar.size = 0;
  for (size_t i = 0; i < plan.ok.calendar.size; i++) {
    book(&calendar, plan.ok.calendar.data[i].day, plan.ok.calendar.data[i].service);
  }
  preview(title, lock, &calendar);

  for (size_t i = 0; i < plan.ok.zones.size; i++) {
    hair_Zone zone = plan.ok.zones.data[i];
    printf("  a zone from %d to %d mm: %s\n", (int)zone.span.from, (int)zone.span.to,
           zone.choice.kind == hair_Choice_alone ? "leave it alone" : names[zone.choice.formula]);
  }

  for (size_t i = 0; i < plan.ok.shortfalls.size; i++) {
    hair_Shortfall shortfall = plan.ok.shortfalls.data[i];
    printf("  a shortfall from %d to %d mm, with a contrast of %d: %s\n", (int)shortfall.span.from,
           (int)shortfall.span.to, (int)shortfall.contrast, reasons[shortfall.reason]);
  }
  hair_drop_Plan(&plan.ok);
}

// ---- The clients ----

// Ada's retouches each ran 6 mm into the last one, and nobody could tell.
static void ada(void) {
  static Calendar calendar;
  hair_Product espresso = dye((hair_Color){70, 26, 18}, 600, 1, 250, 40);
  hair_Nature nature = {.eumelanin = 900, .pheomelanin = 600, .growth = 400, .damage_limit = 1000};
  hair_Lock lock;
  hair_Lock_new(&nature, 250, &lock);

  for (int day = 0; day < 720; day += 90) {
    book_treatment(&calendar, day, espresso, 0, day == 0 ? hair_tip : 36 + 6);
    book_washes(&calendar, day, day + 90);
  }
  book(&calendar, 720, (hair_Service){.kind = hair_Service_cut, .cut = 300});
  keep("Ada after two years of dark dye", &lock, &calendar);

  book_washes(&calendar, 720, 1095);
  keep("Ada after a year without it", &lock, &calendar);

  book_treatment(&calendar, 1095, bleach, 0, hair_tip);
  preview("Ada if she went blond today", &lock, &calendar);

  // That would leave her striped, so she settles for the auburn that most of the old dye lifts to.
  hair_Product booster = {{.kind = hair_Action_lighten}, .strength = 130, .harshness = 100};
  hair_Product boosted[] = {bleach, booster}, glossed[] = {bleach, dye((hair_Color){150, 80, 50}, 520, 50, 100, 0)};
  hair_Formula shelf[] = {{{&bleach, 1}}, {{boosted, 2}}, {{glossed, 2}}};
  const char *names[] = {"bleach", "bleach and a booster", "bleach and a gloss"};
  hair_Request request = {
    .day = 1095, .target = {120, 64, 33}, .tolerance = TOLERANCE, .shelf = {shelf, 3}, .narrowest = 5, .reserve = 100,
  };
  correct("Ada if she had a correction to auburn", &lock, &request, names);
  hair_drop_Lock(&lock);
}

// Bea's violet is a blue that washes out quickly, over a pink that doesn't.
static void bea(void) {
  static Calendar calendar;
  hair_Nature nature = {.eumelanin = 300, .pheomelanin = 200, .growth = 400, .damage_limit = 1000};
  hair_Lock lock;
  hair_Lock_new(&nature, 380, &lock);

  book_treatment(&calendar, 0, bleach, 0, hair_tip);
  book_treatment(&calendar, 0, dye((hair_Color){245, 70, 170}, 600, 30, 500, 0), 0, hair_tip);
  book_treatment(&calendar, 0, dye((hair_Color){50, 90, 250}, 500, 200, 100, 0), 0, hair_tip);
  keep("Bea bleached and dyed violet", &lock, &calendar);

  book_washes(&calendar, 0, 60);
  keep("Bea after twenty washes", &lock, &calendar);

  book_treatment(&calendar, 60, bleach, 0, 24 + 12);
  keep("Bea after a retouch that overlapped", &lock, &calendar);

  book_washes(&calendar, 60, 120);
  book_treatment(&calendar, 120, bleach, 0, 24);
  preview("Bea if the next one kept to the new roots", &lock, &calendar);

  calendar.size--;
  book_treatment(&calendar, 120, bleach, 0, hair_tip);
  preview("Bea if it were pulled through to the ends", &lock, &calendar);
  hair_drop_Lock(&lock);
}

// Returns whether everything was written, and says so on standard error if it wasn't.
static bool close_output(FILE *file, const char *name) {
  bool has_failed = ferror(file);
  if (fclose(file) != 0 || has_failed) {
    perror(name);
    return false;
  }
  return true;
}

int main(int count, char **arguments) {
  if (count != 2) {
    fputs("usage: studio SWATCHES.svg\n", stderr);
    return 2;
  }

  svg = fopen(arguments[1], "w");
  if (!svg) {
    perror(arguments[1]);
    return 1;
  }

  int width = 2 * MARGIN + 450 * PIXELS_PER_MM, height = MARGIN + ROWS * ROW_HEIGHT;
  fprintf(svg, "<svg xmlns='http://www.w3.org/2000/svg' width='%d' height='%d' font-family='sans-serif' "
               "font-size='14' shape-rendering='crispEdges'>\n", width, height);
  fprintf(svg, "<rect width='%d' height='%d' fill='#eceef0'/>\n", width, height);
  ada();
  bea();
  fputs("</svg>\n", svg);

  // The swatches go first. If standard output began closed, they have its descriptor until then.
  bool has_swatches = close_output(svg, arguments[1]);
  bool has_report = close_output(stdout, "standard output");
  return has_swatches && has_report ? 0 : 1;
}
