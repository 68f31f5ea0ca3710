// Tests the library as a C program sees it.
#include <stdio.h>
#include <stdlib.h>
#include "hair.h"

#define EXPECT(condition) \
  do { \
    if (!(condition)) { \
      fprintf(stderr, "%s:%d: failed: %s\n", __FILE__, __LINE__, #condition); \
      exit(1); \
    } \
  } while (0)

static const hair_Nature brown = {.eumelanin = 500, .pheomelanin = 400, .growth = 400};

static void test_growing_and_cutting(void) {
  hair_Lock lock;
  hair_Lock_new(&brown, 100, &lock);
  hair_Lock_grow_until(&lock, 30);
  EXPECT(hair_Lock_day(&lock) == 30 && hair_Lock_length(&lock) == 112);
  hair_Lock_cut(&lock, 50);
  EXPECT(hair_Lock_length(&lock) == 50);
  hair_drop_Lock(&lock);
}

int main(void) {
  test_growing_and_cutting();
  puts("The C tests passed.");
}
