# Rural water shuttle plan

Beyond the last hydrant, a fire company gets its water from tankers that drive back and forth from
ponds. This library, which a C program calls, works out how much flow they can keep up at one property.
It answers two questions.

- **A plan** is made in advance. It sends each tanker to a source, lists its round trip step by step,
  and gives the steady flow, the bottleneck and the neighboring tanker that would add the most.
- **A response** is for one fire. Given the flow that's needed and where each tanker is stationed, it
  says which neighbors to call, and when the need is met or how far short you'll be.

## Getting a plan and a response

Units are US gallons, gallons a minute (gpm), pounds and seconds. Save this as first.c, in this folder:

```c
#include <stdio.h>
#include "shuttle.h"

int main(void) {
  // The fire is at junction 0. A pond at junction 1 is three minutes away, over a 20-ton bridge.
  shuttle_Road road = {.from = 0, .to = 1, .seconds = 180, .bridge_limit = {true, 40000}};
  shuttle_Site pond = {.junction = 1, .places = 1, .place_rate = 1000, .max_flow = 1000, .handling = 30};
  shuttle_Property farm = {
    .dump = {.junction = 0, .places = 1, .place_rate = 2000, .max_flow = 1500, .handling = 30,
             .stores_water = true},  // It has portable tanks.
    .sources = {.data = &pond, .size = 1},
    .roads = {.data = &road, .size = 1},
  };
  shuttle_Tanker tanker = {.capacity = 2000, .empty_weight = 20000, .fill_rate = 1000, .dump_rate = 2000};

  // A refused call frees every earlier answer on its heap, so each answer has its own.
  shuttle_Heap plan_heap = {0}, response_heap = {0};

  shuttle_TankerSlice tankers = {&tanker, 1}, no_neighbors = {0};
  shuttle_Plan plan;
  if (shuttle_TRY(&plan_heap, plan = shuttle_plan(&farm, tankers, no_neighbors)) != shuttle_RETURNED) {
    fprintf(stderr, "Can't plan: %s\n", shuttle_stopped());
    return 1;
  }

  printf("Our tanker can keep up %d gpm.\n", (int)plan.shuttle.flow);

  // A fire there needs 400 gpm for two hours, and the pond holds 60,000 gallons.
  shuttle_Need need = {.flow = 400, .seconds = 7200};
  shuttle_IntOrNone in_pond = {true, 60000};
  shuttle_Responder ours = {.tanker = tanker, .station = 0, .turnout = 60};
  shuttle_Responder theirs = {.tanker = tanker, .station = 1, .turnout = 120};
  shuttle_ResponderSlice own = {&ours, 1}, neighbors = {&theirs, 1};
  shuttle_IntOrNoneSlice gallons = {&in_pond, 1};
  shuttle_Response response;
  if (shuttle_TRY(&response_heap, response = shuttle_respond(&farm, &need, own, neighbors, gallons)) !=
      shuttle_RETURNED) {
    fprintf(stderr, "Can't respond: %s\n", shuttle_stopped());
    return 1;
  }

  for (size_t i = 0; i < response.called.size; i++) {
    printf("Call neighbor %d.\n", (int)response.called.data[i]);
  }
  if (response.verdict.kind == shuttle_Verdict_met_at) {
    printf("The need is met after %d seconds.\n", (int)response.verdict.met_at);
  } else {
    printf("We're %d gpm short.\n", (int)response.verdict.short_by);
  }

  shuttle_free_heap(&plan_heap);  // This frees its answer too.
  shuttle_free_heap(&response_heap);
}
```

Then build the library, and run it:

```sh
stet release shuttle.stet --lib c -o out
cc -O2 -iquote out first.c out/shuttle_rt.c out/libshuttle.a -pthread -o out/first
out/first
```

It prints:

```text
Our tanker can keep up 200 gpm.
Call neighbor 0.
The need is met after 300 seconds.
```

out/shuttle.h describes every field. [hosts/c/preplan.c](hosts/c/preplan.c) is a fuller caller to copy,
which builds the same way and prints [an advance plan and a dispatcher's sheet](hosts/c/preplan.txt).
[NOTES.md](NOTES.md) has the exact rules, such as how the bottleneck and the neighbors are chosen.

- Quantities run from 1 to 2,147,483,647, and times from 0, though a fire lasts at least a second.
  Anything else is refused, which aborts the program unless the call is inside `shuttle_TRY`.
- Set a site's `stores_water` only if it has a pool or portable tanks that hold about two loads. Its
  `max_flow` then limits only its average. Otherwise tankers never pump faster than that between them.
- `gallons` is in the order of the sources. A source that has none there never runs dry.
- To keep a tanker to one source, set its `pinned_to` to that source's place in your list, counted
  from 0. Start each struct from zeros, as an initializer does, so that nothing is pinned by accident.
- A response has a *stage* for each second at which tankers arrive, with the shuttle of those that are
  there by then. Your tankers are numbered first, and the neighbors follow on, except in `called`.

## Limits

The flow is an estimate from one short simulated drill. It has no margin for spills or delays, so take
off your own, and it doesn't count the first loads that the tankers bring with them.

- In a simulated two-day drill, the tests' drawn properties deliver 97% to 103% of the stated flow.
  That can fall to 90% if the tankers start in another order, and to 92% if pools hold only one load.
  These aren't bounds. The worst known case delivers 505 gpm of a stated 567.
- A site that's wrongly said to store water can deliver far less, such as 111 gpm of 200. So can
  tankers that split a pump evenly, since the plan takes it that the first to come is served first.
- A flow can rest on a lucky rhythm, so a better site can get less.
- A plan with over 5,000 possible assignments is too large to try in full, and its search may miss the
  best. Six tankers with three sources just fit. So listing sources that nobody uses can lower the flow,
  as from 713 gpm to 678. With over six neighbors, a response may miss the best group too.
- Each cistern's flow is rounded down alone, and even one of just the right size can be called a few
  gpm short.
- The order of the sources can decide a verdict that rests on rounding.
- Gallons are averaged over the fire and not counted in whole loads, so the last tanker may find less
  than a load. A tanker never moves on from an empty cistern.
- Nobody is called if your own tankers meet the need, however late they arrive.
- A refused call frees every earlier answer on its heap. Give each answer that you keep its own heap.

## How long it takes

A response's time goes mostly by how many neighbors have to be called. These were measured with four
tankers of the company's own in each response, and aren't bounds.

| Question | Seconds |
|-|-|
| A response that calls 2 or 3 of 30 to 60 neighbors, with 8 roads | under 1 |
| A response that calls 13 or 14 of 30 neighbors, with 8 roads | 1 to 2 |
| A response to a need that 20 to 40 neighbors can't meet, with 8 roads | 5 to 8 |
| A response to a need that 12 to 20 neighbors can't meet, with 1,740 roads | 5 to 40 |
| A plan for 10 tankers and 10 neighbors, with 1,740 roads | 1 to 2 |
| A plan for 20 tankers and 20 neighbors, with 1,740 roads | about 5 |

Finding the bridge to mend takes longer where hundreds are weak. With 870 bridges on those 1,740 roads,
a plan has taken nearly a minute, and a response 83 seconds.

## What's proved

These hold of every answer that's returned, by the claims in [shuttle.stet](shuttle.stet) and
[src/calls.stet](src/calls.stet). Their exact terms are in [src/rules.stet](src/rules.stet).

In every plan and every stage:

- No tanker crosses a bridge that can't carry its weight on that leg, counting 8.35 pounds a gallon.
  Its directions join up and obey one-way roads. Both are true of its way in from its station too.
- Each round trip and each arrival is the sum of its listed steps. The driving, handling and pumping
  times are those that the input gives, and no tanker outpumps a site that stores no water.
- The flow is what the tankers haul on their listed trips. On average it's never more than the sources,
  the tankers or the dump can each handle, and no source averages more than its gallons allow.
- Each tanker is listed once, as working or as staying out. It's said to have no route, or no way in,
  only if that's so.
- A road or source that's named as the bottleneck exists.

In a plan:

- The order of your tankers changes neither the flow nor the bottleneck.
- A neighbor that's named adds just the flow that's stated. None would add more by working in a plan
  that listed it as your own last tanker. If none is named, none would add more than rounding that way.

In a response:

- No stage has less flow than the one before. The verdict names the first stage that meets the need,
  allowing for rounding, and that stage's dump and sources always allow the need.
- The need is met if calling every neighbor that can get there would meet it.
- Nobody is called if your own tankers meet the need. Without any one that's called, the goal would be
  reached later or never. The goal is the need, unless that isn't met.
- If any listed tanker can get there, at least one is sent.

Two more rules are checked on every call. A pinned tanker never fills at another source, and nobody uses
a source that couldn't fill it once.

## What's only tested

The proofs go by the plans that the search finds, and a search that found no flow would pass them. So
these rest on tests, which mostly compare drawn properties with slow models:

- The routes are the quickest that are open.
- The tankers can really take turns with the listed waits, as closely as [Limits](#limits) says.
- A small plan has the best estimated flow. On 200 drawn fleets of six, the search for larger plans is
  never more than 4% short.
- The bottleneck is the right one. If mending any one bridge would be enough, mending the named one is.
- With up to six neighbors, the best group is called, and a goal below the need is the right one. The
  order of your tankers changes no response's flows, bottleneck or calls.
- A call returns at all, even with the smallest and largest quantities.
- The example above and both of preplan.c's sheets print what they should.

To check all of this, run `stet prove` and `stet test --scripts`. slow/county.sh runs a larger fleet.
