// Prints the advance plan for one sample property, and then the response to a fire there. The library
// works with positions in lists, so the names are kept here, in lists of the same order.
#include <inttypes.h>
#include <stdio.h>
#include "shuttle.h"

#define COUNT(array) (sizeof(array) / sizeof(array)[0])
#define BRIDGE(pounds) {.is_some = true, .value = (pounds)}

enum { FARM, CORNERS, POND, CREEK, STATION, WESTON, ELK_RUN, ASHBY, NORTH_HILL };
static const char *junction_names[] = {
  "Hale Farm", "Four Corners", "Mill Pond", "Otter Creek",
  "our station", "Weston", "Elk Run", "Ashby", "North Hill",
};

static const char *road_names[] = {
  "Farm Lane", "Mill Road", "Ridge Road", "Creek Road",
  "Main Street", "Weston Road", "Elk Run Road", "Ashby Pike", "Gorge Road",
};
static shuttle_Road roads[] = {
  {.from = FARM, .to = CORNERS, .seconds = 60},
  {.from = CORNERS, .to = POND, .seconds = 110, .bridge_limit = BRIDGE(36000)},
  {.from = CORNERS, .to = POND, .seconds = 200},
  {.from = FARM, .to = CREEK, .seconds = 150, .bridge_limit = BRIDGE(30000)},
  {.from = STATION, .to = CORNERS, .seconds = 240},
  {.from = WESTON, .to = CREEK, .seconds = 420},
  {.from = ELK_RUN, .to = POND, .seconds = 480},
  {.from = ASHBY, .to = CORNERS, .seconds = 960},
  {.from = NORTH_HILL, .to = CORNERS, .seconds = 300, .bridge_limit = BRIDGE(24000)},
};

static shuttle_Site sources[] = {
  {.junction = POND, .places = 1, .place_rate = 1000, .max_flow = 1000, .handling = 60},
  {.junction = CREEK, .places = 1, .place_rate = 500, .max_flow = 250, .handling = 45,
   .stores_water = true},
};

static const shuttle_Property farm = {
  .dump = {.junction = FARM, .places = 2, .place_rate = 2000, .max_flow = 1500, .handling = 40,
           .stores_water = true},
  .sources = {.data = sources, .size = COUNT(sources)},
  .roads = {.data = roads, .size = COUNT(roads)},
};

typedef struct {
  const char *name;
  int64_t station, turnout;
  // To keep one to Mill Pond, which is first in `sources`, give it `.pinned_to = {true, 0}`.
  shuttle_Tanker tanker;
} Truck;

static Truck own[] = {
  {.name = "Tanker 1", .station = STATION, .turnout = 240,
   .tanker = {.capacity = 3000, .empty_weight = 28000, .fill_rate = 1000, .dump_rate = 2000}},
  {.name = "Tanker 2", .station = STATION, .turnout = 240,
   .tanker = {.capacity = 1800, .empty_weight = 19000, .fill_rate = 1000, .dump_rate = 1500}},
  {.name = "Engine 3", .station = STATION, .turnout = 120,
   .tanker = {.capacity = 1000, .empty_weight = 20000, .fill_rate = 600, .dump_rate = 750}},
};

static Truck neighbors[] = {
  {.name = "Weston Tanker 5", .station = WESTON, .turnout = 300,
   .tanker = {.capacity = 1250, .empty_weight = 17000, .fill_rate = 750, .dump_rate = 1200}},
  {.name = "Elk Run Tanker 9", .station = ELK_RUN, .turnout = 300,
   .tanker = {.capacity = 2500, .empty_weight = 26000, .fill_rate = 1000, .dump_rate = 2000}},
  {.name = "Ashby Tanker 4", .station = ASHBY, .turnout = 240,
   .tanker = {.capacity = 2000, .empty_weight = 22000, .fill_rate = 1000, .dump_rate = 1500}},
  {.name = "North Hill Tanker 7", .station = NORTH_HILL, .turnout = 180,
   .tanker = {.capacity = 2000, .empty_weight = 21000, .fill_rate = 750, .dump_rate = 1500}},
};

static shuttle_Need need = {.flow = 750, .seconds = 2 * 60 * 60};
static const shuttle_IntOrNone source_gallons[COUNT(sources)] = {
  {.is_some = true, .value = 90000}, {.is_some = false},
};

static const char *source_name(int64_t source) { return junction_names[sources[source].junction]; }

static void print_time(int64_t seconds) {
  printf("  %3" PRId64 ":%02" PRId64 "  ", seconds / 60, seconds % 60);
}

static void print_step(int64_t seconds, const char *what) {
  if (seconds == 0) return;
  print_time(seconds);
  puts(what);
}

static void print_leg(const shuttle_Leg *leg) {
  for (size_t i = 0; i < leg->drives.size; i++) {
    const shuttle_Drive *drive = &leg->drives.data[i];
    shuttle_IntOrNone limit = roads[drive->road].bridge_limit;
    print_time(drive->seconds);
    printf("%s to %s", road_names[drive->road], junction_names[drive->to]);
    if (limit.is_some) printf(" (%" PRId64 " lb on a bridge for %" PRId64 ")", leg->weight, limit.value);
    putchar('\n');
  }
}

static void print_stop(const shuttle_Stop *stop, const char *pumping) {
  print_step(stop->waiting, "wait in line");
  print_step(stop->handling, "pull in and out");
  print_step(stop->pumping, pumping);
}

// An answer numbers the company's own trucks first, and then its `guests`. Those are all of the
// neighbors in a response, and just the one that's named in a plan.
static const Truck *numbered(size_t number, const Truck *guests) {
  return number < COUNT(own) ? &own[number] : &guests[number - COUNT(own)];
}

static void print_idle(const shuttle_Idle *idle, const Truck *truck) {
  shuttle_IntOrNone pin = truck->tanker.pinned_to;
  printf("\n%s: stays out, as it ", truck->name);
  if (idle->reason != shuttle_IdleReason_no_route) {
    puts("would add no flow");
  } else if (pin.is_some) {
    printf("has no safe route to %s, where it's pinned\n", source_name(pin.value));
  } else {
    puts("has no safe route to water");
  }
}

static void print_shuttle(const shuttle_Shuttle *shuttle, const Truck *guests) {
  for (size_t i = 0; i < shuttle->trips.size; i++) {
    const shuttle_Trip *trip = &shuttle->trips.data[i];
    const Truck *truck = numbered(trip->tanker, guests);
    printf("\n%s: %" PRId64 " gallons from %s%s\n", truck->name, trip->gallons,
           source_name(trip->source), truck->tanker.pinned_to.is_some ? " (pinned)" : "");
    print_leg(&trip->out);
    print_stop(&trip->filling, "fill");
    print_leg(&trip->back);
    print_stop(&trip->dumping, "dump");
    print_step(trip->seconds, "ROUND TRIP");
  }

  for (size_t i = 0; i < shuttle->idle.size; i++) {
    const shuttle_Idle *idle = &shuttle->idle.data[i];
    print_idle(idle, numbered(idle->tanker, guests));
  }
}

static void print_bottleneck(shuttle_Bottleneck limit) {
  printf("Limited by: ");
  switch (limit.kind) {
    case shuttle_Bottleneck_tankers: puts("the number of tankers"); break;
    case shuttle_Bottleneck_no_source: puts("no route to a source that the tankers may use"); break;
    case shuttle_Bottleneck_bridge: printf("the bridge on %s\n", road_names[limit.bridge]); break;
    case shuttle_Bottleneck_source_flow:
      printf("the supply at %s\n", source_name(limit.source_flow));
      break;
    case shuttle_Bottleneck_filling_places:
      printf("the filling places at %s\n", source_name(limit.filling_places));
      break;
    case shuttle_Bottleneck_dump_flow: puts("the flow that the dump can take"); break;
    case shuttle_Bottleneck_dumping_places: puts("the dumping places"); break;
    case shuttle_Bottleneck_source_gallons:
      printf("the gallons in %s\n", source_name(limit.source_gallons));
      break;
  }
}

// The flow only holds if these sites really have their pools or tanks, so the crew has to know.
static void print_storage(const shuttle_Site *site, const char *use) {
  printf("  %s (%s): %s\n", junction_names[site->junction], use,
         site->stores_water ? "stores water" : "stores none");
}

static void print_plan(const shuttle_Plan *plan) {
  printf("WATER SHUTTLE PLAN: %s\n", junction_names[farm.dump.junction]);
  printf("Estimated steady flow: %" PRId64 " gpm\n", plan->shuttle.flow);
  puts("This takes it that:");
  print_storage(&farm.dump, "dump");
  for (size_t i = 0; i < COUNT(sources); i++) print_storage(&sources[i], "source");
  print_bottleneck(plan->bottleneck);
  if (!plan->help.is_some) {
    puts("Call first: nobody, as no neighbor's tanker would add flow");
    print_shuttle(&plan->shuttle, neighbors);
    return;
  }

  const shuttle_Help *help = &plan->help.value;
  const Truck *neighbor = &neighbors[help->neighbor];
  printf("Call first: %s, for %" PRId64 " gpm more\n", neighbor->name, help->gain);
  print_shuttle(&plan->shuttle, neighbors);
  printf("\nONCE %s ARRIVES: %" PRId64 " gpm\n", neighbor->name, help->shuttle.flow);
  print_shuttle(&help->shuttle, neighbor);
}

static void print_any_rounding(const shuttle_StageList *stages, int64_t met_at) {
  for (size_t i = 0; i < stages->size; i++) {
    int64_t flow = stages->data[i].shuttle.flow;
    if (stages->data[i].at != met_at || flow >= need.flow) continue;
    printf("That stage is stated at %" PRId64 " gpm. The difference of %" PRId64 " gpm is only rounding.\n",
           flow, need.flow - flow);
  }
}

static void print_verdict(const shuttle_Response *response) {
  shuttle_Verdict verdict = response->verdict;
  if (verdict.kind == shuttle_Verdict_met_at) {
    printf("The need is met %" PRId64 ":%02" PRId64 " after the call.\n", verdict.met_at / 60,
           verdict.met_at % 60);
    print_any_rounding(&response->stages, verdict.met_at);
  } else {
    printf("The need is NOT met: %" PRId64 " gpm short.\n", verdict.short_by);
  }

  print_bottleneck(response->bottleneck);
}

static void print_calls(const shuttle_Response *response) {
  puts(response->called.size == 0 ? "\nCALL: nobody" : "\nCALL NOW, to arrive at:");
  for (size_t i = 0; i < response->called.size; i++) {
    int64_t neighbor = response->called.data[i];
    print_time(response->arrivals.data[COUNT(own) + neighbor].value.at);
    puts(neighbors[neighbor].name);
  }

  puts(response->unable.size == 0 ? "\nCAN'T GET THERE: nobody" : "\nCAN'T GET THERE:");
  for (size_t i = 0; i < response->unable.size; i++) {
    printf("  %s\n", numbered(response->unable.data[i], neighbors)->name);
  }
}

static void print_stages(const shuttle_StageList *stages) {
  puts("\nSTAGES, as steady estimates that don't count the first loads:");
  if (stages->size == 0) puts("  none, as nobody arrives");
  for (size_t i = 0; i < stages->size; i++) {
    const shuttle_Shuttle *shuttle = &stages->data[i].shuttle;
    print_time(stages->data[i].at);
    printf("%" PRId64 " gpm, with %zu there and %zu hauling\n", shuttle->flow,
           shuttle->trips.size + shuttle->idle.size, shuttle->trips.size);
  }
}

static bool is_called(const shuttle_Response *response, size_t neighbor) {
  for (size_t i = 0; i < response->called.size; i++) {
    if ((size_t)response->called.data[i] == neighbor) return true;
  }

  return false;
}

static void print_directions_in(const shuttle_Response *response) {
  puts("\nDIRECTIONS IN");
  for (size_t i = 0; i < response->arrivals.size; i++) {
    if (!response->arrivals.data[i].is_some) continue;
    const shuttle_Arrival *arrival = &response->arrivals.data[i].value;
    const Truck *truck = numbered(i, neighbors);
    bool is_coming = i < COUNT(own) || is_called(response, i - COUNT(own));
    printf("\n%s: from %s%s\n", truck->name, junction_names[truck->station],
           is_coming ? "" : " (not called)");
    print_step(arrival->turnout, "turn out");
    print_leg(&arrival->leg);
    print_time(arrival->at);
    puts("ARRIVAL");
  }
}

static void print_response(const shuttle_Response *response) {
  printf("\nRESPONSE: %s, %" PRId64 " gpm for %g minutes\n", junction_names[farm.dump.junction],
         need.flow, need.seconds / 60.0);
  print_verdict(response);
  puts("Times are in minutes and seconds.");
  print_calls(response);
  print_stages(&response->stages);
  print_directions_in(response);
  if (response->stages.size == 0) return;

  const shuttle_Shuttle *last = &response->stages.data[response->stages.size - 1].shuttle;
  printf("\nTRIPS OF THE LAST STAGE: %" PRId64 " gpm\n", last->flow);
  print_shuttle(last, neighbors);
}

static shuttle_Plan ask_for_plan(void) {
  shuttle_Tanker ours[COUNT(own)], theirs[COUNT(neighbors)];
  for (size_t i = 0; i < COUNT(ours); i++) ours[i] = own[i].tanker;
  for (size_t i = 0; i < COUNT(theirs); i++) theirs[i] = neighbors[i].tanker;
  return shuttle_plan(&farm, (shuttle_TankerSlice){ours, COUNT(ours)},
                      (shuttle_TankerSlice){theirs, COUNT(theirs)});
}

static shuttle_Responder responder(const Truck *truck) {
  return (shuttle_Responder){.tanker = truck->tanker, .station = truck->station, .turnout = truck->turnout};
}

static shuttle_Response ask_whom_to_call(void) {
  shuttle_Responder ours[COUNT(own)], theirs[COUNT(neighbors)];
  for (size_t i = 0; i < COUNT(ours); i++) ours[i] = responder(&own[i]);
  for (size_t i = 0; i < COUNT(theirs); i++) theirs[i] = responder(&neighbors[i]);
  return shuttle_respond(&farm, &need, (shuttle_ResponderSlice){ours, COUNT(ours)},
                         (shuttle_ResponderSlice){theirs, COUNT(theirs)},
                         (shuttle_IntOrNoneSlice){source_gallons, COUNT(source_gallons)});
}

int main(void) {
  // A refused call frees every earlier answer on its heap, so each answer has its own.
  shuttle_Heap plan_heap = {0}, response_heap = {0};
  shuttle_Plan plan;
  if (shuttle_TRY(&plan_heap, plan = ask_for_plan()) != shuttle_RETURNED) {
    fprintf(stderr, "Can't plan: %s\n", shuttle_stopped());
    return 1;
  }

  shuttle_Response response;
  if (shuttle_TRY(&response_heap, response = ask_whom_to_call()) != shuttle_RETURNED) {
    fprintf(stderr, "Can't work out the response: %s\n", shuttle_stopped());
    shuttle_free_heap(&plan_heap);
    return 1;
  }

  print_plan(&plan);
  print_response(&response);
  shuttle_free_heap(&plan_heap);  // This frees its answer too.
  shuttle_free_heap(&response_heap);
  if (fflush(stdout) != 0 || ferror(stdout)) {
    perror("Can't print the plan");
    return 1;
  }

  return 0;
}
