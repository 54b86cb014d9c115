// Prints preplan.c's sheets after changing its sample, so that test/hosts.sh can check the wording
// that the sample never shows. Each argument names a change, and some are followed by a number.
#include <stdlib.h>
#include <string.h>

#define main print_both_sheets
#include "preplan.c"
#undef main

enum { MILL_ROAD = 1, RIDGE_ROAD, CREEK_ROAD };

static void pin(Truck *trucks, size_t count, const char *source) {
  for (size_t i = 0; i < count; i++) trucks[i].tanker.pinned_to = (shuttle_IntOrNone){true, atoi(source)};
}

int main(int argc, char **argv) {
  for (int i = 1; i < argc; i++) {
    const char *change = argv[i];
    if (strcmp(change, "need") == 0) {
      need.flow = atoi(argv[++i]);
    } else if (strcmp(change, "pin-tanker-2") == 0) {
      pin(&own[1], 1, argv[++i]);
    } else if (strcmp(change, "pin-elk-run") == 0) {
      pin(&neighbors[1], 1, argv[++i]);
    } else if (strcmp(change, "pin-everyone") == 0) {
      pin(own, COUNT(own), argv[++i]);
      pin(neighbors, COUNT(neighbors), argv[i]);
    } else if (strcmp(change, "cut-off-creek") == 0) {
      roads[CREEK_ROAD].from = WESTON;
    } else if (strcmp(change, "cut-off-pond") == 0) {
      roads[MILL_ROAD].from = roads[RIDGE_ROAD].from = ELK_RUN;
    } else {
      fprintf(stderr, "There's no change called %s\n", change);
      return 2;
    }
  }

  return print_both_sheets();
}
