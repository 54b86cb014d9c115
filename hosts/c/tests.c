// Checks what a C program sees when it calls the library.
#include <stdio.h>
#include <stdlib.h>
#include <time.h>
#include "shuttle.h"

#define EXPECT(condition) \
  do { \
    if (!(condition)) { \
      fprintf(stderr, "%s:%d: failed: %s\n", __FILE__, __LINE__, #condition); \
      exit(1); \
    } \
  } while (0)

// It weighs 36,700 pounds when it's full.
static const shuttle_Tanker tanker = {
  .capacity = 2000, .empty_weight = 20000, .fill_rate = 1000, .dump_rate = 2000,
};

static shuttle_Site site_at(int64_t junction) {
  return (shuttle_Site){
    .junction = junction, .places = 1, .place_rate = 5000, .max_flow = 5000, .handling = 30,
  };
}

// A fire to which one tanker of ours and one neighbor's could come.
typedef struct {
  shuttle_Site dump, sources[2];
  shuttle_Road roads[2];
  shuttle_IntOrNone gallons[2];
  size_t sources_given, roads_given, gallons_given;
  shuttle_Need need;
  shuttle_Responder own, neighbor;
} Fire;

// There's one pond, and a round trip to it takes 600 seconds.
static Fire barn_fire(void) {
  return (Fire){
    .dump = site_at(0),
    .sources = {site_at(1)}, .sources_given = 1,
    .roads = {{.from = 0, .to = 1, .seconds = 180}}, .roads_given = 1,
    .gallons_given = 1,
    .need = {.flow = 400, .seconds = 7200},
    .own = {.tanker = tanker, .station = 0, .turnout = 60},
    .neighbor = {.tanker = tanker, .station = 1, .turnout = 120},
  };
}

static shuttle_Property property_of(Fire *fire) {
  return (shuttle_Property){
    .dump = fire->dump,
    .sources = {.data = fire->sources, .size = fire->sources_given},
    .roads = {.data = fire->roads, .size = fire->roads_given},
  };
}

static shuttle_Plan plan_for(Fire *fire) {
  shuttle_Property farm = property_of(fire);
  shuttle_TankerSlice own = {&fire->own.tanker, 1}, neighbors = {&fire->neighbor.tanker, 1};
  return shuttle_plan(&farm, own, neighbors);
}

static shuttle_Response response_to(Fire *fire) {
  shuttle_Property farm = property_of(fire);
  shuttle_ResponderSlice own = {&fire->own, 1}, neighbors = {&fire->neighbor, 1};
  shuttle_IntOrNoneSlice gallons = {fire->gallons, fire->gallons_given};
  return shuttle_respond(&farm, &fire->need, own, neighbors, gallons);
}

typedef enum { PLAN, RESPONSE } Question;

// It asks on a heap of its own, which it then frees.
static bool is_refused(Question question, Fire *fire) {
  shuttle_Heap heap = {0};
  shuttle_TryStatus status =
    question == PLAN ? shuttle_TRY(&heap, plan_for(fire)) : shuttle_TRY(&heap, response_to(fire));
  shuttle_free_heap(&heap);
  return status != shuttle_RETURNED;
}

static void a_full_tanker_avoids_a_weak_bridge(void) {
  Fire fire = barn_fire();
  fire.roads[fire.roads_given++] = fire.roads[0];
  fire.roads[0] = (shuttle_Road){.from = 0, .to = 1, .seconds = 60, .bridge_limit = {true, 30000}};

  shuttle_Plan plan = plan_for(&fire);
  EXPECT(plan.shuttle.flow == 250 && plan.shuttle.trips.size == 1);
  const shuttle_Trip *trip = &plan.shuttle.trips.data[0];
  EXPECT(trip->out.drives.size == 1 && trip->out.drives.data[0].road == 0);
  EXPECT(trip->back.drives.size == 1 && trip->back.drives.data[0].road == 1);
  EXPECT(trip->back.weight == 36700 && trip->seconds == 480);
  EXPECT(plan.bottleneck.kind == shuttle_Bottleneck_tankers);
  EXPECT(plan.help.is_some && plan.help.value.gain == 250);
  shuttle_drop_Plan(&plan);
}

static int64_t flow_from(shuttle_Site pump) {
  Fire fire = barn_fire();
  fire.sources[0] = pump;
  shuttle_Plan plan = plan_for(&fire);
  int64_t flow = plan.shuttle.flow;
  shuttle_drop_Plan(&plan);
  return flow;
}

static void a_site_stores_no_water_unless_the_caller_says_so(void) {
  shuttle_Site pump = {.junction = 1, .places = 1, .place_rate = 1000, .max_flow = 250, .handling = 30};
  EXPECT(flow_from(pump) == 125);
  pump.stores_water = true;
  EXPECT(flow_from(pump) == 200);
}

static void a_quantity_out_of_range_is_refused(void) {
  Fire fire = barn_fire();
  EXPECT(!is_refused(PLAN, &fire));
  fire.roads[0].seconds = -1;
  EXPECT(is_refused(PLAN, &fire));

  fire = barn_fire();
  fire.roads[0].bridge_limit = (shuttle_IntOrNone){true, 0};
  EXPECT(is_refused(PLAN, &fire));

  fire = barn_fire();
  fire.sources[0] = (shuttle_Site){.junction = 1};
  EXPECT(is_refused(PLAN, &fire));

  // A weight that was left out mustn't pass for a light tanker.
  fire = barn_fire();
  fire.own.tanker.empty_weight = 0;
  EXPECT(is_refused(PLAN, &fire));
  fire.own.tanker.empty_weight = shuttle_max_quantity;
  EXPECT(!is_refused(PLAN, &fire));
  fire.own.tanker.empty_weight++;
  EXPECT(is_refused(PLAN, &fire));
}

static void empty_lists_give_no_flow(void) {
  shuttle_Property nowhere = {.dump = site_at(0)};
  shuttle_Plan plan = shuttle_plan(&nowhere, (shuttle_TankerSlice){&tanker, 1}, (shuttle_TankerSlice){0});
  EXPECT(plan.shuttle.flow == 0 && plan.shuttle.idle.size == 1 && !plan.help.is_some);
  EXPECT(plan.bottleneck.kind == shuttle_Bottleneck_no_source);
  shuttle_drop_Plan(&plan);
}

static void a_neighbor_is_called_unless_the_source_would_run_dry(void) {
  Fire fire = barn_fire();
  shuttle_Response response = response_to(&fire);
  EXPECT(response.verdict.kind == shuttle_Verdict_met_at && response.verdict.met_at == 300);
  EXPECT(response.called.size == 1 && response.called.data[0] == 0 && response.stages.size == 2);
  shuttle_drop_Response(&response);

  fire.gallons[0] = (shuttle_IntOrNone){true, 12000};
  response = response_to(&fire);
  EXPECT(response.verdict.kind == shuttle_Verdict_short_by && response.verdict.short_by == 300);
  EXPECT(response.bottleneck.kind == shuttle_Bottleneck_source_gallons && response.called.size == 0);
  shuttle_drop_Response(&response);
}

static void a_fire_out_of_range_is_refused(void) {
  Fire fire = barn_fire();
  fire.gallons[0] = (shuttle_IntOrNone){true, 12000};
  struct { int64_t *value, least; } fields[] = {
    {&fire.need.flow, 1}, {&fire.need.seconds, 1}, {&fire.gallons[0].value, 1},
    {&fire.own.turnout, 0}, {&fire.neighbor.turnout, 0}, {&fire.neighbor.tanker.empty_weight, 1},
  };

  for (size_t i = 0; i < sizeof fields / sizeof fields[0]; i++) {
    int64_t least = fields[i].least, most = shuttle_max_quantity;
    int64_t values[] = {least - 1, most + 1, least, most};
    for (int k = 0; k < 4; k++) {
      *fields[i].value = values[k];
      EXPECT(is_refused(RESPONSE, &fire) == (k < 2));
    }
  }

  // There's no second source for these gallons to be in.
  fire.gallons[fire.gallons_given++] = fire.gallons[0];
  EXPECT(is_refused(RESPONSE, &fire));
}

static void a_pin_to_no_source_is_refused(Question question) {
  Fire fire = barn_fire();
  fire.sources[fire.sources_given++] = site_at(2);
  fire.roads[fire.roads_given++] = (shuttle_Road){.from = 0, .to = 2, .seconds = 480};
  shuttle_Responder *everyone[] = {&fire.own, &fire.neighbor};
  for (int i = 0; i < 2; i++) {
    for (int64_t source = -1; source <= 2; source++) {
      everyone[i]->tanker.pinned_to = (shuttle_IntOrNone){true, source};
      EXPECT(is_refused(question, &fire) == (source == -1 || source == 2));
      everyone[i]->tanker.pinned_to.is_some = false;
      EXPECT(!is_refused(question, &fire));
    }
  }

  // It's refused even on a tanker that can't get there.
  fire.neighbor.station = 9;
  fire.neighbor.tanker.pinned_to = (shuttle_IntOrNone){true, 2};
  EXPECT(is_refused(question, &fire));
}

static void a_plan_outlives_a_refusal_on_another_heap(void) {
  Fire fire = barn_fire();
  fire.dump.place_rate = 2000;
  fire.dump.max_flow = 1500;
  fire.sources[0].places = 2;
  fire.sources[0].place_rate = fire.sources[0].max_flow = 1000;
  fire.dump.stores_water = fire.sources[0].stores_water = true;
  shuttle_Heap heap = {0};
  shuttle_Plan plan;
  EXPECT(shuttle_TRY(&heap, plan = plan_for(&fire)) == shuttle_RETURNED);

  fire.need.flow = 0;
  EXPECT(is_refused(RESPONSE, &fire));
  EXPECT(plan.shuttle.flow == 200 && plan.shuttle.trips.size == 1);
  EXPECT(plan.shuttle.trips.data[0].seconds == 600);
  shuttle_free_heap(&heap);
}

// The same numbers on every machine.
static int64_t draw(int64_t low, int64_t high) {
  static uint64_t state = 1;
  state = state * 6364136223846793005u + 1442695040888963407u;
  return low + (int64_t)(state >> 33) % (high - low + 1);
}

// Returns the leg's seconds, after checking it against the caller's own roads.
static int64_t checked_leg(const shuttle_Leg *leg, const shuttle_Road *roads, double weight) {
  int64_t seconds = 0;
  for (size_t i = 0; i < leg->drives.size; i++) {
    const shuttle_Road *road = &roads[leg->drives.data[i].road];
    EXPECT(!road->bridge_limit.is_some || weight <= road->bridge_limit.value);
    seconds += road->seconds;
  }
  return seconds;
}

static int64_t stop_seconds(shuttle_Stop stop) { return stop.waiting + stop.handling + stop.pumping; }

// slow/county.sh asks for more of both.
#ifndef TANKERS
#define TANKERS 10
#define SOURCES 5
#endif

enum { SIDE = 30 };

// A grid of roads with a bridge on every fifth. It's only good until the next one is drawn.
static shuttle_Property drawn_county(bool stores_water) {
  static shuttle_Road roads[2 * SIDE * SIDE];
  size_t count = 0;
  for (int at = 0; at < SIDE * SIDE; at++) {
    if (at % SIDE > 0) roads[count++] = (shuttle_Road){.from = at, .to = at - 1};
    if (at >= SIDE) roads[count++] = (shuttle_Road){.from = at, .to = at - SIDE};
  }
  for (size_t i = 0; i < count; i++) {
    roads[i].seconds = draw(10, 60);
    roads[i].bridge_limit = (shuttle_IntOrNone){i % 5 == 0, draw(15000, 60000)};
  }

  static shuttle_Site sources[SOURCES];
  for (int i = 0; i < SOURCES; i++) {
    sources[i] = site_at(draw(0, SIDE * SIDE - 1));
    sources[i].max_flow = draw(150, 1000);
    sources[i].stores_water = stores_water;
  }

  shuttle_Property county = {
    .dump = site_at(SIDE * SIDE / 2 + SIDE / 2),
    .sources = {.data = sources, .size = SOURCES},
    .roads = {.data = roads, .size = count},
  };
  county.dump.places = 3;
  county.dump.stores_water = stores_water;
  return county;
}

static shuttle_Tanker drawn_tanker(void) {
  shuttle_Tanker truck = {0};
  truck.capacity = draw(1000, 3500);
  truck.empty_weight = draw(15000, 30000);
  truck.fill_rate = draw(500, 1200);
  truck.dump_rate = draw(500, 2500);
  return truck;
}

// This has more tankers than a volunteer company does.
static void a_whole_county_is_planned(bool stores_water) {
  enum { NEIGHBORS = TANKERS };
  shuttle_Property county = drawn_county(stores_water);
  shuttle_Tanker fleet[TANKERS + NEIGHBORS];
  for (int i = 0; i < TANKERS + NEIGHBORS; i++) fleet[i] = drawn_tanker();
  shuttle_TankerSlice own = {fleet, TANKERS}, neighbors = {fleet + TANKERS, NEIGHBORS};
  shuttle_Plan plan = shuttle_plan(&county, own, neighbors);
  EXPECT(plan.shuttle.trips.size + plan.shuttle.idle.size == TANKERS);

  const shuttle_Road *roads = county.roads.data;
  double hauled = 0;
  for (size_t i = 0; i < plan.shuttle.trips.size; i++) {
    const shuttle_Trip *trip = &plan.shuttle.trips.data[i];
    const shuttle_Tanker *truck = &fleet[trip->tanker];
    int64_t out = checked_leg(&trip->out, roads, truck->empty_weight);
    int64_t back = checked_leg(&trip->back, roads, truck->empty_weight + 8.346 * truck->capacity);
    EXPECT(trip->seconds == out + stop_seconds(trip->filling) + back + stop_seconds(trip->dumping));
    hauled += 60.0 * truck->capacity / trip->seconds;
  }
  EXPECT(plan.shuttle.flow > 0 && plan.shuttle.flow <= hauled && hauled < plan.shuttle.flow + 1.01);
  shuttle_drop_Plan(&plan);
}

// Four tankers, twelve neighbors and four sources. No group meets this need, so many are called.
static void a_whole_county_responds(void) {
  shuttle_Property county = drawn_county(false);
  county.sources.size = 4;
  shuttle_Responder fleet[16];
  for (int i = 0; i < 16; i++) {
    fleet[i].tanker = drawn_tanker();
    fleet[i].station = draw(0, SIDE * SIDE - 1);
    fleet[i].turnout = draw(60, 600);
  }

  shuttle_Need need = {.flow = 5000, .seconds = 7200};
  shuttle_IntOrNone cistern = {true, 30000};
  shuttle_ResponderSlice own = {fleet, 4}, neighbors = {fleet + 4, 12};
  clock_t start = clock();
  shuttle_Response response =
    shuttle_respond(&county, &need, own, neighbors, (shuttle_IntOrNoneSlice){&cistern, 1});
  EXPECT(clock() - start < 60 * CLOCKS_PER_SEC);
  EXPECT(response.called.size > 6 && response.arrivals.size == 16);
  for (int i = 0; i < 16; i++) {
    if (!response.arrivals.data[i].is_some) continue;
    const shuttle_Arrival *arrival = &response.arrivals.data[i].value;
    double weight = fleet[i].tanker.empty_weight + 8.346 * fleet[i].tanker.capacity;
    EXPECT(arrival->at == fleet[i].turnout + checked_leg(&arrival->leg, county.roads.data, weight));
  }
  shuttle_drop_Response(&response);
}

enum { MOST_LISTED = 40 };

// A fire with eight sources that store no water, and four tankers of ours.
typedef struct {
  shuttle_Site sources[8];
  shuttle_Road roads[8];
  shuttle_Responder own[4], neighbors[MOST_LISTED];
} LongList;

// The first neighbor arrives at 300 seconds, and each of the others `gap` seconds after the last.
static LongList long_list(int64_t gap) {
  LongList list = {0};
  for (int i = 0; i < 8; i++) {
    list.sources[i] = (shuttle_Site){
      .junction = i + 1, .places = 1, .place_rate = 1000, .max_flow = 250 + 50 * i, .handling = 30,
    };
    list.roads[i] = (shuttle_Road){.from = 0, .to = i + 1, .seconds = 300 + 60 * i};
  }
  for (int i = 0; i < 4; i++) list.own[i] = (shuttle_Responder){.tanker = tanker, .turnout = 60};
  for (int i = 0; i < MOST_LISTED; i++) {
    list.neighbors[i] = (shuttle_Responder){.tanker = tanker, .turnout = 300 + gap * i};
    list.neighbors[i].tanker.capacity = 1000 + 100 * (7 * i % 26);
  }
  return list;
}

// Asks whom to call of the first `listed` neighbors, and fails if that takes this many seconds.
static shuttle_Response response_within(int seconds, LongList *list, size_t listed, int64_t gpm) {
  shuttle_Property property = {
    .dump = {.junction = 0, .places = 3, .place_rate = 2000, .max_flow = 2000, .handling = 30,
             .stores_water = true},
    .sources = {.data = list->sources, .size = 8},
    .roads = {.data = list->roads, .size = 8},
  };
  shuttle_Need need = {.flow = gpm, .seconds = 7200};
  shuttle_ResponderSlice own = {list->own, 4}, neighbors = {list->neighbors, listed};
  clock_t start = clock();
  shuttle_Response response =
    shuttle_respond(&property, &need, own, neighbors, (shuttle_IntOrNoneSlice){0});
  EXPECT(clock() - start < seconds * CLOCKS_PER_SEC);
  return response;
}

static void the_nearest_three_of_thirty_are_called_in_seconds(void) {
  LongList list = long_list(60);
  shuttle_Response response = response_within(5, &list, 30, 600);
  EXPECT(response.verdict.kind == shuttle_Verdict_met_at && response.verdict.met_at == 420);
  EXPECT(response.called.size == 3);
  for (int i = 0; i < 3; i++) EXPECT(response.called.data[i] == i);
  shuttle_drop_Response(&response);
}

static void a_need_that_twenty_cant_meet_is_answered_in_a_minute(void) {
  LongList list = long_list(60);
  shuttle_Response response = response_within(60, &list, 20, 2500);
  EXPECT(response.verdict.kind == shuttle_Verdict_short_by);
  EXPECT(response.stages.data[response.stages.size - 1].shuttle.flow >= 1900);
  shuttle_drop_Response(&response);
}

// Whether they arrive together, in a few waves or one by one, and in whatever order they're listed.
static void a_need_that_a_few_can_meet_is_answered_in_seconds(int64_t arrival_times) {
  LongList list = long_list(0);
  for (int i = 0; i < MOST_LISTED; i++) {
    list.neighbors[i].tanker = drawn_tanker();
    list.neighbors[i].turnout = 300 + 60 * draw(1, arrival_times);
  }

  shuttle_Response response = response_within(15, &list, MOST_LISTED, draw(500, 800));
  EXPECT(response.verdict.kind == shuttle_Verdict_met_at && response.called.size <= 6);
  shuttle_drop_Response(&response);
}

int main(void) {
  a_full_tanker_avoids_a_weak_bridge();
  a_site_stores_no_water_unless_the_caller_says_so();
  a_quantity_out_of_range_is_refused();
  empty_lists_give_no_flow();
  a_neighbor_is_called_unless_the_source_would_run_dry();
  a_fire_out_of_range_is_refused();
  a_pin_to_no_source_is_refused(PLAN);
  a_pin_to_no_source_is_refused(RESPONSE);
  a_plan_outlives_a_refusal_on_another_heap();
  a_whole_county_is_planned(true);
  a_whole_county_is_planned(false);
  a_whole_county_responds();
  the_nearest_three_of_thirty_are_called_in_seconds();
  a_need_that_twenty_cant_meet_is_answered_in_a_minute();
  for (int times = 1; times <= 81; times *= 3) a_need_that_a_few_can_meet_is_answered_in_seconds(times);
  puts("The C tests passed.");
}
