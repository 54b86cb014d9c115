// Prints the advance plan for one sample property, and then the response to a fire there. The library
// works with positions in lists, so the names are kept here, in lists of the same order.
#include <inttypes.h>
#include <stdio.h>
#include "shuttle.h"

#define COUNT(array) (sizeof(array) / sizeof(array)[0])
#define BRIDGE(pounds) {.is_some = true, .value = (pounds)}
#define PIN(source) {.is_some = true, .value = (source)}
#define NO_PIN {.is_some = false}

enum { FARM, CORNERS, POND, CREEK, STATION, WESTON, ELK_RUN, ASHBY, NORTH_HILL };
static const char *junction_names[] = {
  "Hale Farm", "Four Corners", "Mill Pond", "Otter Creek",
  "our station", "Weston", "Elk Run", "Ashby", "North Hill",
};

static const char *road_names[] = {
  "Farm Lane", "Mill Road", "Ridge Road", "Creek Road",
  "Main Street", "Weston Road", "Elk Run Road", "Ashby Pike", "Gorge Road",
};
static shuttle_Road roads[] = {
  {.from = FARM, .to = CORNERS, .seconds = 60},
  {.from = CORNERS, .to = POND, .seconds = 110, .bridge_limit = BRIDGE(36000)},
  {.from = CORNERS, .to = POND, .seconds = 200},
  {.from = FARM, .to = CREEK, .seconds = 150, .bridge_limit = BRIDGE(30000)},
  {.from = STATION, .to = CORNERS, .seconds = 240},
  {.from = WESTON, .to = CREEK, .seconds = 420},
  {.from = ELK_RUN, .to = POND, .seconds = 480},
  {.from = ASHBY, .to = CORNERS, .seconds = 960},
  {.from = NORTH_HILL, .to = CORNERS, .seconds = 300, .bridge_limit = BRIDGE(24000)},
};

static shuttle_Site sources[] = {
  {.junction = POND, .places = 1, .place_rate = 1000, .max_flow = 1000, .handling = 60},
  {.junction = CREEK, .places = 1, .place_rate = 500, .max_flow = 250, .handling = 45,
   .stores_water = true},
};

static const shuttle_Property farm = {
  .dump = {.junction = FARM, .places = 2, .place_rate = 2000, .max_flow = 1500, .handling = 40,
           .stores_water = true},
  .sources = {.data = sources, .size = COUNT(sources)},
  .roads = {.data = roads, .size = COUNT(roads)},
};

// test/hosts.sh pins these two. A pin is a position in `sources`, so PIN(0) is Mill Pond.
#ifndef TANKER_2_PIN
#define TANKER_2_PIN NO_PIN
#endif
#ifndef ELK_RUN_PIN
#define ELK_RUN_PIN NO_PIN
#endif

static const char *tanker_names[] = {"Tanker 1", "Tanker 2", "Engine 3"};
static const shuttle_Tanker tankers[] = {
  {.capacity = 3000, .empty_weight = 28000, .fill_rate = 1000, .dump_rate = 2000},
  {.capacity = 1800, .empty_weight = 19000, .fill_rate = 1000, .dump_rate = 1500,
   .pinned_to = TANKER_2_PIN},
  {.capacity = 1000, .empty_weight = 20000, .fill_rate = 600, .dump_rate = 750},
};

static const char *neighbor_names[] = {
  "Weston Tanker 5", "Elk Run Tanker 9", "Ashby Tanker 4", "North Hill Tanker 7",
};
static const shuttle_Tanker neighbors[] = {
  {.capacity = 1250, .empty_weight = 17000, .fill_rate = 750, .dump_rate = 1200},
  {.capacity = 2500, .empty_weight = 26000, .fill_rate = 1000, .dump_rate = 2000,
   .pinned_to = ELK_RUN_PIN},
  {.capacity = 2000, .empty_weight = 22000, .fill_rate = 1000, .dump_rate = 1500},
  {.capacity = 2000, .empty_weight = 21000, .fill_rate = 750, .dump_rate = 1500},
};

typedef struct { int64_t junction, turnout; } Station;
static const Station tanker_stations[COUNT(tankers)] = {{STATION, 240}, {STATION, 240}, {STATION, 120}};
static const Station neighbor_stations[COUNT(neighbors)] = {
  {WESTON, 300}, {ELK_RUN, 300}, {ASHBY, 240}, {NORTH_HILL, 180},
};

// test/hosts.sh tries other needs too.
#ifndef NEED_GPM
#define NEED_GPM 750
#endif

static const shuttle_Need need = {.flow = NEED_GPM, .seconds = 2 * 60 * 60};
static const shuttle_IntOrNone source_gallons[COUNT(sources)] = {
  {.is_some = true, .value = 90000}, {.is_some = false},
};

static const char *source_name(int64_t source) { return junction_names[sources[source].junction]; }

static void print_time(int64_t seconds) {
  printf("  %3" PRId64 ":%02" PRId64 "  ", seconds / 60, seconds % 60);
}

static void print_step(int64_t seconds, const char *what) {
  if (seconds == 0) return;
  print_time(seconds);
  puts(what);
}

static void print_leg(const shuttle_Leg *leg) {
  for (size_t i = 0; i < leg->drives.size; i++) {
    const shuttle_Drive *drive = &leg->drives.data[i];
    shuttle_IntOrNone limit = roads[drive->road].bridge_limit;
    print_time(drive->seconds);
    printf("%s to %s", road_names[drive->road], junction_names[drive->to]);
    if (limit.is_some) printf(" (%" PRId64 " lb on a bridge for %" PRId64 ")", leg->weight, limit.value);
    putchar('\n');
  }
}

static void print_stop(const shuttle_Stop *stop, const char *pumping) {
  print_step(stop->waiting, "wait in line");
  print_step(stop->handling, "pull in and out");
  print_step(stop->pumping, pumping);
}

// Neighbors are numbered after the company's own tankers, starting from `first_neighbor`.
static const char *tanker_name(size_t tanker, size_t first_neighbor) {
  if (tanker < COUNT(tankers)) return tanker_names[tanker];
  return neighbor_names[first_neighbor + tanker - COUNT(tankers)];
}

static shuttle_IntOrNone tanker_pin(size_t tanker, size_t first_neighbor) {
  if (tanker < COUNT(tankers)) return tankers[tanker].pinned_to;
  return neighbors[first_neighbor + tanker - COUNT(tankers)].pinned_to;
}

static void print_idle(const shuttle_Idle *idle, size_t first_neighbor) {
  shuttle_IntOrNone pin = tanker_pin(idle->tanker, first_neighbor);
  printf("\n%s: stays out, as it ", tanker_name(idle->tanker, first_neighbor));
  if (idle->reason != shuttle_IdleReason_no_route) {
    puts("would add no flow");
  } else if (pin.is_some) {
    printf("has no safe route to %s, where it's pinned\n", source_name(pin.value));
  } else {
    puts("has no safe route to water");
  }
}

static void print_shuttle(const shuttle_Shuttle *shuttle, size_t first_neighbor) {
  for (size_t i = 0; i < shuttle->trips.size; i++) {
    const shuttle_Trip *trip = &shuttle->trips.data[i];
    bool is_pinned = tanker_pin(trip->tanker, first_neighbor).is_some;
    printf("\n%s: %" PRId64 " gallons from %s%s\n", tanker_name(trip->tanker, first_neighbor),
           trip->gallons, source_name(trip->source), is_pinned ? " (pinned)" : "");
    print_leg(&trip->out);
    print_stop(&trip->filling, "fill");
    print_leg(&trip->back);
    print_stop(&trip->dumping, "dump");
    print_step(trip->seconds, "ROUND TRIP");
  }

  for (size_t i = 0; i < shuttle->idle.size; i++) print_idle(&shuttle->idle.data[i], first_neighbor);
}

static void print_bottleneck(shuttle_Bottleneck limit) {
  printf("Limited by: ");
  switch (limit.kind) {
    case shuttle_Bottleneck_tankers: puts("the number of tankers"); break;
    case shuttle_Bottleneck_no_source: puts("no route to a source that the tankers may use"); break;
    case shuttle_Bottleneck_bridge: printf("the bridge on %s\n", road_names[limit.bridge]); break;
    case shuttle_Bottleneck_source_flow:
      printf("the supply at %s\n", source_name(limit.source_flow));
      break;
    case shuttle_Bottleneck_filling_places:
      printf("the filling places at %s\n", source_name(limit.filling_places));
      break;
    case shuttle_Bottleneck_dump_flow: puts("the flow that the dump can take"); break;
    case shuttle_Bottleneck_dumping_places: puts("the dumping places"); break;
    case shuttle_Bottleneck_source_gallons:
      printf("the gallons in %s\n", source_name(limit.source_gallons));
      break;
  }
}

// The flow only holds if these sites really have their pools or tanks, so the crew has to know.
static void print_storage(const shuttle_Site *site, const char *use) {
  printf("  %s (%s): %s\n", junction_names[site->junction], use,
         site->stores_water ? "stores water" : "stores none");
}

static void print_plan(const shuttle_Plan *plan) {
  printf("WATER SHUTTLE PLAN: %s\n", junction_names[farm.dump.junction]);
  printf("Estimated steady flow: %" PRId64 " gpm\n", plan->shuttle.flow);
  puts("This takes it that:");
  print_storage(&farm.dump, "dump");
  for (size_t i = 0; i < COUNT(sources); i++) print_storage(&sources[i], "source");
  print_bottleneck(plan->bottleneck);
  if (!plan->help.is_some) {
    puts("Call first: nobody, as no neighbor's tanker would add flow");
    print_shuttle(&plan->shuttle, 0);
    return;
  }

  const shuttle_Help *help = &plan->help.value;
  const char *neighbor = neighbor_names[help->neighbor];
  printf("Call first: %s, for %" PRId64 " gpm more\n", neighbor, help->gain);
  print_shuttle(&plan->shuttle, 0);
  printf("\nONCE %s ARRIVES: %" PRId64 " gpm\n", neighbor, help->shuttle.flow);
  print_shuttle(&help->shuttle, help->neighbor);
}

static void print_any_rounding(const shuttle_StageList *stages, int64_t met_at) {
  for (size_t i = 0; i < stages->size; i++) {
    int64_t flow = stages->data[i].shuttle.flow;
    if (stages->data[i].at != met_at || flow >= need.flow) continue;
    printf("That stage is stated at %" PRId64 " gpm. The difference of %" PRId64 " gpm is only rounding.\n",
           flow, need.flow - flow);
  }
}

static void print_verdict(const shuttle_Response *response) {
  shuttle_Verdict verdict = response->verdict;
  if (verdict.kind == shuttle_Verdict_met_at) {
    printf("The need is met %" PRId64 ":%02" PRId64 " after the call.\n", verdict.met_at / 60,
           verdict.met_at % 60);
    print_any_rounding(&response->stages, verdict.met_at);
  } else {
    printf("The need is NOT met: %" PRId64 " gpm short.\n", verdict.short_by);
  }

  print_bottleneck(response->bottleneck);
}

static void print_calls(const shuttle_Response *response) {
  puts(response->called.size == 0 ? "\nCALL: nobody" : "\nCALL NOW, to arrive at:");
  for (size_t i = 0; i < response->called.size; i++) {
    int64_t neighbor = response->called.data[i];
    print_time(response->arrivals.data[COUNT(tankers) + neighbor].value.at);
    puts(neighbor_names[neighbor]);
  }

  puts(response->unable.size == 0 ? "\nCAN'T GET THERE: nobody" : "\nCAN'T GET THERE:");
  for (size_t i = 0; i < response->unable.size; i++) {
    printf("  %s\n", tanker_name(response->unable.data[i], 0));
  }
}

static void print_stages(const shuttle_StageList *stages) {
  puts("\nSTAGES, as steady estimates that don't count the first loads:");
  if (stages->size == 0) puts("  none, as nobody arrives");
  for (size_t i = 0; i < stages->size; i++) {
    const shuttle_Shuttle *shuttle = &stages->data[i].shuttle;
    print_time(stages->data[i].at);
    printf("%" PRId64 " gpm, with %zu there and %zu hauling\n", shuttle->flow,
           shuttle->trips.size + shuttle->idle.size, shuttle->trips.size);
  }
}

static bool is_called(const shuttle_Response *response, size_t neighbor) {
  for (size_t i = 0; i < response->called.size; i++) {
    if ((size_t)response->called.data[i] == neighbor) return true;
  }

  return false;
}

static void print_directions_in(const shuttle_Response *response) {
  puts("\nDIRECTIONS IN");
  for (size_t i = 0; i < response->arrivals.size; i++) {
    if (!response->arrivals.data[i].is_some) continue;
    const shuttle_Arrival *arrival = &response->arrivals.data[i].value;
    bool is_ours = i < COUNT(tankers);
    Station station = is_ours ? tanker_stations[i] : neighbor_stations[i - COUNT(tankers)];
    printf("\n%s: from %s%s\n", tanker_name(i, 0), junction_names[station.junction],
           is_ours || is_called(response, i - COUNT(tankers)) ? "" : " (not called)");
    print_step(arrival->turnout, "turn out");
    print_leg(&arrival->leg);
    print_time(arrival->at);
    puts("ARRIVAL");
  }
}

static void print_response(const shuttle_Response *response) {
  printf("\nRESPONSE: %s, %" PRId64 " gpm for %g minutes\n", junction_names[farm.dump.junction],
         need.flow, need.seconds / 60.0);
  print_verdict(response);
  puts("Times are in minutes and seconds.");
  print_calls(response);
  print_stages(&response->stages);
  print_directions_in(response);
  if (response->stages.size == 0) return;

  const shuttle_Shuttle *last = &response->stages.data[response->stages.size - 1].shuttle;
  printf("\nTRIPS OF THE LAST STAGE: %" PRId64 " gpm\n", last->flow);
  print_shuttle(last, 0);
}

static shuttle_Responder stationed(shuttle_Tanker tanker, Station station) {
  return (shuttle_Responder){.tanker = tanker, .station = station.junction, .turnout = station.turnout};
}

static shuttle_Response ask_whom_to_call(void) {
  shuttle_Responder own[COUNT(tankers)], others[COUNT(neighbors)];
  for (size_t i = 0; i < COUNT(own); i++) own[i] = stationed(tankers[i], tanker_stations[i]);
  for (size_t i = 0; i < COUNT(others); i++) others[i] = stationed(neighbors[i], neighbor_stations[i]);
  return shuttle_respond(&farm, &need, (shuttle_ResponderSlice){own, COUNT(own)},
                         (shuttle_ResponderSlice){others, COUNT(others)},
                         (shuttle_IntOrNoneSlice){source_gallons, COUNT(source_gallons)});
}

int main(void) {
  shuttle_TankerSlice own = {tankers, COUNT(tankers)}, others = {neighbors, COUNT(neighbors)};
  shuttle_Heap heap = {0};
  shuttle_Plan plan;
  if (shuttle_TRY(&heap, plan = shuttle_plan(&farm, own, others)) != shuttle_RETURNED) {
    fprintf(stderr, "Can't plan: %s\n", shuttle_stopped());
    return 1;
  }

  shuttle_Response response;
  if (shuttle_TRY(&heap, response = ask_whom_to_call()) != shuttle_RETURNED) {
    fprintf(stderr, "Can't work out the response: %s\n", shuttle_stopped());
    return 1;
  }

  print_plan(&plan);
  print_response(&response);
  shuttle_free_heap(&heap);  // This frees both answers too.
  if (fflush(stdout) != 0 || ferror(stdout)) {
    perror("Can't print the plan");
    return 1;
  }

  return 0;
}
