// Prints the advance plan for one sample property. The library works with positions in lists, so
// the names are kept here, in lists of the same order.
#include <inttypes.h>
#include <stdio.h>
#include "shuttle.h"

#define COUNT(array) (sizeof(array) / sizeof(array)[0])
#define BRIDGE(pounds) {.is_some = true, .value = (pounds)}

enum { FARM, CORNERS, POND, CREEK };
static const char *junction_names[] = {"Hale Farm", "Four Corners", "Mill Pond", "Otter Creek"};

static const char *road_names[] = {"Farm Lane", "Mill Road", "Ridge Road", "Creek Road"};
static shuttle_Road roads[] = {
  {.from = FARM, .to = CORNERS, .seconds = 60},
  {.from = CORNERS, .to = POND, .seconds = 110, .bridge_limit = BRIDGE(36000)},
  {.from = CORNERS, .to = POND, .seconds = 200},
  {.from = FARM, .to = CREEK, .seconds = 150, .bridge_limit = BRIDGE(30000)},
};

static shuttle_Site sources[] = {
  {.junction = POND, .places = 1, .place_rate = 1000, .max_flow = 1000, .handling = 60},
  {.junction = CREEK, .places = 1, .place_rate = 500, .max_flow = 250, .handling = 45,
   .stores_water = true},
};

static const shuttle_Property farm = {
  .dump = {.junction = FARM, .places = 2, .place_rate = 2000, .max_flow = 1500, .handling = 40,
           .stores_water = true},
  .sources = {.data = sources, .size = COUNT(sources)},
  .roads = {.data = roads, .size = COUNT(roads)},
};

static const char *tanker_names[] = {"Tanker 1", "Tanker 2", "Engine 3"};
static const shuttle_Tanker tankers[] = {
  {.capacity = 3000, .empty_weight = 28000, .fill_rate = 1000, .dump_rate = 2000},
  {.capacity = 1800, .empty_weight = 19000, .fill_rate = 1000, .dump_rate = 1500},
  {.capacity = 1000, .empty_weight = 20000, .fill_rate = 600, .dump_rate = 750},
};

static const char *neighbor_names[] = {"Weston Tanker 5", "Elk Run Tanker 9"};
static const shuttle_Tanker neighbors[] = {
  {.capacity = 1250, .empty_weight = 17000, .fill_rate = 750, .dump_rate = 1200},
  {.capacity = 2500, .empty_weight = 26000, .fill_rate = 1000, .dump_rate = 2000},
};

static const char *source_name(int64_t source) { return junction_names[sources[source].junction]; }

static void print_time(int64_t seconds) {
  printf("  %3" PRId64 ":%02" PRId64 "  ", seconds / 60, seconds % 60);
}

static void print_step(int64_t seconds, const char *what) {
  if (seconds == 0) return;
  print_time(seconds);
  puts(what);
}

static void print_leg(const shuttle_Leg *leg) {
  for (size_t i = 0; i < leg->drives.size; i++) {
    const shuttle_Drive *drive = &leg->drives.data[i];
    shuttle_IntOrNone limit = roads[drive->road].bridge_limit;
    print_time(drive->seconds);
    printf("%s to %s", road_names[drive->road], junction_names[drive->to]);
    if (limit.is_some) printf(" (%" PRId64 " lb on a bridge for %" PRId64 ")", leg->weight, limit.value);
    putchar('\n');
  }
}

static void print_stop(const shuttle_Stop *stop, const char *pumping) {
  print_step(stop->waiting, "wait in line");
  print_step(stop->handling, "pull in and out");
  print_step(stop->pumping, pumping);
}

// A neighbor that joins a shuttle is numbered after the company's own tankers.
static const char *tanker_name(int64_t tanker, const char *neighbor) {
  return (size_t)tanker < COUNT(tankers) ? tanker_names[tanker] : neighbor;
}

static void print_shuttle(const shuttle_Shuttle *shuttle, const char *neighbor) {
  for (size_t i = 0; i < shuttle->trips.size; i++) {
    const shuttle_Trip *trip = &shuttle->trips.data[i];
    printf("\n%s: %" PRId64 " gallons from %s\n", tanker_name(trip->tanker, neighbor), trip->gallons,
           source_name(trip->source));
    print_leg(&trip->out);
    print_stop(&trip->filling, "fill");
    print_leg(&trip->back);
    print_stop(&trip->dumping, "dump");
    print_step(trip->seconds, "ROUND TRIP");
  }

  for (size_t i = 0; i < shuttle->idle.size; i++) {
    const shuttle_Idle *idle = &shuttle->idle.data[i];
    bool has_route = idle->reason != shuttle_IdleReason_no_route;
    printf("\n%s: stays out, as it %s\n", tanker_name(idle->tanker, neighbor),
           has_route ? "would add no flow" : "has no safe route to water");
  }
}

static void print_bottleneck(shuttle_Bottleneck limit) {
  printf("Limited by: ");
  switch (limit.kind) {
    case shuttle_Bottleneck_tankers: puts("the number of tankers"); break;
    case shuttle_Bottleneck_no_source: puts("no source that can be reached"); break;
    case shuttle_Bottleneck_bridge: printf("the bridge on %s\n", road_names[limit.bridge]); break;
    case shuttle_Bottleneck_source_flow:
      printf("the supply at %s\n", source_name(limit.source_flow));
      break;
    case shuttle_Bottleneck_filling_places:
      printf("the filling places at %s\n", source_name(limit.filling_places));
      break;
    case shuttle_Bottleneck_dump_flow: puts("the flow that the dump can take"); break;
    case shuttle_Bottleneck_dumping_places: puts("the dumping places"); break;
  }
}

// The flow only holds if these sites really have their pools or tanks, so the crew has to know.
static void print_storage(const shuttle_Site *site, const char *use) {
  printf("  %s (%s): %s\n", junction_names[site->junction], use,
         site->stores_water ? "stores water" : "stores none");
}

static void print_plan(const shuttle_Plan *plan) {
  printf("WATER SHUTTLE PLAN: %s\n", junction_names[farm.dump.junction]);
  printf("Estimated steady flow: %" PRId64 " gpm\n", plan->shuttle.flow);
  puts("This takes it that:");
  print_storage(&farm.dump, "dump");
  for (size_t i = 0; i < COUNT(sources); i++) print_storage(&sources[i], "source");
  print_bottleneck(plan->bottleneck);
  if (!plan->help.is_some) {
    puts("Call first: nobody, as no neighbor's tanker would add flow");
    print_shuttle(&plan->shuttle, NULL);
    return;
  }

  const shuttle_Help *help = &plan->help.value;
  const char *neighbor = neighbor_names[help->neighbor];
  printf("Call first: %s, for %" PRId64 " gpm more\n", neighbor, help->gain);
  print_shuttle(&plan->shuttle, NULL);
  printf("\nONCE %s ARRIVES: %" PRId64 " gpm\n", neighbor, help->shuttle.flow);
  print_shuttle(&help->shuttle, neighbor);
}

int main(void) {
  shuttle_TankerSlice own = {tankers, COUNT(tankers)}, others = {neighbors, COUNT(neighbors)};
  shuttle_Heap heap = {0};
  shuttle_Plan plan;
  if (shuttle_TRY(&heap, plan = shuttle_plan(&farm, own, others)) != shuttle_RETURNED) {
    fprintf(stderr, "Can't plan: %s\n", shuttle_stopped());
    return 1;
  }

  print_plan(&plan);
  shuttle_free_heap(&heap);  // This frees the plan too.
  if (fflush(stdout) != 0 || ferror(stdout)) {
    perror("Can't print the plan");
    return 1;
  }

  return 0;
}
