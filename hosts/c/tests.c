// Checks what a C program sees when it calls the library.
#include <stdio.h>
#include <stdlib.h>
#include "shuttle.h"

#define EXPECT(condition) \
  do { \
    if (!(condition)) { \
      fprintf(stderr, "%s:%d: failed: %s\n", __FILE__, __LINE__, #condition); \
      exit(1); \
    } \
  } while (0)

// It weighs 36,700 pounds when it's full.
static const shuttle_Tanker tanker = {
  .capacity = 2000, .empty_weight = 20000, .fill_rate = 1000, .dump_rate = 2000,
};

static const shuttle_TankerSlice one_tanker = {&tanker, 1};

static shuttle_Site site_at(int64_t junction) {
  return (shuttle_Site){
    .junction = junction, .places = 1, .place_rate = 5000, .max_flow = 5000, .handling = 30,
  };
}

static void a_full_tanker_avoids_a_weak_bridge(void) {
  shuttle_Site pond = site_at(1);
  shuttle_Road roads[] = {
    {.from = 0, .to = 1, .seconds = 60, .bridge_limit = {.is_some = true, .value = 30000}},
    {.from = 0, .to = 1, .seconds = 180},
  };
  shuttle_Property farm = {
    .dump = site_at(0), .sources = {.data = &pond, .size = 1}, .roads = {.data = roads, .size = 2},
  };

  shuttle_Plan plan = shuttle_plan(&farm, one_tanker, one_tanker);
  EXPECT(plan.shuttle.flow == 250 && plan.shuttle.trips.size == 1);
  const shuttle_Trip *trip = &plan.shuttle.trips.data[0];
  EXPECT(trip->out.drives.size == 1 && trip->out.drives.data[0].road == 0);
  EXPECT(trip->back.drives.size == 1 && trip->back.drives.data[0].road == 1);
  EXPECT(trip->back.weight == 36700 && trip->seconds == 480);
  EXPECT(plan.bottleneck.kind == shuttle_Bottleneck_tankers);
  EXPECT(plan.help.is_some && plan.help.value.gain == 250);
  shuttle_drop_Plan(&plan);
}

int main(void) {
  a_full_tanker_avoids_a_weak_bridge();
  puts("The C tests passed.");
}
