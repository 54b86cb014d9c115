# Rural water shuttle plan

A library for C programs. Given one property's roads, bridges and water sources, it assigns a fire
company's tankers to sources and lists each round trip step by step. It returns the estimated steady
flow, the bottleneck and the neighboring tanker that would add the most. It can also say
[whom to call](#asking-whom-to-call) for the flow that a fire needs.

## Using it

Units are US gallons, gallons a minute, pounds and seconds. Save this as first.c:

```c
#include <stdio.h>
#include "shuttle.h"

int main(void) {
  // The fire is at junction 0. A pond at junction 1 is three minutes away, over a 20-ton bridge.
  shuttle_Road road = {.from = 0, .to = 1, .seconds = 180, .bridge_limit = {true, 40000}};
  shuttle_Site pond = {.junction = 1, .places = 1, .place_rate = 1000, .max_flow = 1000, .handling = 30};
  shuttle_Property farm = {
    .dump = {.junction = 0, .places = 1, .place_rate = 2000, .max_flow = 1500, .handling = 30,
             .stores_water = true},  // It has portable tanks.
    .sources = {.data = &pond, .size = 1},
    .roads = {.data = &road, .size = 1},
  };
  shuttle_Tanker tanker = {.capacity = 2000, .empty_weight = 20000, .fill_rate = 1000, .dump_rate = 2000};
  shuttle_TankerSlice tankers = {&tanker, 1}, neighbors = {0};

  shuttle_Heap heap = {0};
  shuttle_Plan plan;
  if (shuttle_TRY(&heap, plan = shuttle_plan(&farm, tankers, neighbors)) != shuttle_RETURNED) {
    fprintf(stderr, "Can't plan: %s\n", shuttle_stopped());
    return 1;
  }

  printf("%d gpm\n", (int)plan.shuttle.flow);  // 200 gpm
  shuttle_free_heap(&heap);                    // This frees the plan too.
}
```

```sh
stet release shuttle.stet --lib c -o out
cc -O2 -iquote out first.c out/shuttle_rt.c out/libshuttle.a -pthread -o out/first
out/first
```

out/shuttle.h describes the types. [hosts/c/preplan.c](hosts/c/preplan.c) is a fuller caller, which
builds the same way and prints [an advance plan and a dispatcher's sheet](hosts/c/preplan.txt).

Quantities run from 1 to 2,147,483,647, and times from 0. Anything else is refused before planning
starts, which aborts the program unless the call is inside `shuttle_TRY`.

A site stores no water unless you set its `stores_water`.

- **If it does,** as with a pool at a source or portable tanks at the dump, it's taken to hold about
  two loads. Its `max_flow` then limits only its average, and a tanker may pump faster than that.
- **If it doesn't,** no tanker pumps faster than `max_flow`, and those that pump at the same time share
  it, first come first served. The first pumps as if it were alone, and each later one has what those
  before it leave, and keeps its place until it's done. The listed pumping is that of a tanker alone,
  and the time lost to sharing is listed as waiting.

The flow is an estimate from one short drill, in which a source that can't keep up holds its tankers
back. It needn't be that of the worst rhythm that they could fall into, and how far off it has been
is [below](#whats-only-tested). It has no safety margin for spills or delays, so take off your own. The
drive from the station, with its bridges, and a source that runs dry only count in a response.
[NOTES.md](NOTES.md) says how the bottleneck is chosen.

Every assignment is tried if there are at most 5,000, as with six tankers and three sources. Larger
plans get a search that may miss the best one. Ten tankers, ten neighbors, five sources and 1,740
roads take a second or two, and twenty of each with eight sources about five (slow/county.sh).
Finding the bridge to mend takes longer where hundreds are weak. With 870 bridges on those roads, it
has taken 15 seconds for ten tankers, and nearly a minute for twenty.

## Asking whom to call

The *response* also takes the flow that's needed and for how long, each tanker's station and seconds
to turn out, and the gallons of any source that can run dry. Add this to first.c, before it frees the
heap:

```c
  shuttle_Need need = {.flow = 400, .seconds = 7200};
  shuttle_Responder ours = {.tanker = tanker, .station = 0, .turnout = 60};
  shuttle_Responder theirs = {.tanker = tanker, .station = 1, .turnout = 120};
  shuttle_IntOrNone in_pond = {true, 60000};
  shuttle_ResponderSlice own = {&ours, 1}, others = {&theirs, 1};
  shuttle_IntOrNoneSlice gallons = {&in_pond, 1};

  shuttle_Response answer;
  if (shuttle_TRY(&heap, answer = shuttle_respond(&farm, &need, own, others, gallons)) != shuttle_RETURNED) {
    fprintf(stderr, "Can't respond: %s\n", shuttle_stopped());
    return 1;
  }

  for (size_t i = 0; i < answer.called.size; i++) printf("Call %d\n", (int)answer.called.data[i]);  // Call 0
  if (answer.verdict.kind == shuttle_Verdict_met_at) printf("Met at %d s\n", (int)answer.verdict.met_at);  // 300
```

The duration is at least a second. `gallons` is in the order of the sources, and is refused if it's
longer. A source that has none there, or is past its end, never runs dry.

- **Arrivals.** Everyone is called at second 0, turns out, and drives in full by the quickest open
  roads. `arrivals` has each tanker's directions, called or not, and `unable` lists those with no way.
- **Stages.** There's one for each second at which any of yours or a called neighbor arrives, with the
  whole shuttle of those there by then. **A stage's flow is a steady estimate, and doesn't count the
  first loads** that the tankers bring with them.
- **Numbers.** Your tankers go by their places in your list, and the neighbors follow on. With three
  of your own, neighbor 2 is tanker 5 in every stage. Only `called` gives it as 2.
- **Gallons** are spread evenly over the duration, in whole gpm rounded down. That adds waiting, and
  never slows pumping. A source isn't used if it comes to 0 gpm, or by a tanker that it couldn't fill.
- **A tanker that arrives after the duration has run out still counts,** since a fire that was short of
  water is still burning. But a source's gallons are only made to last for the duration.
- **A stage meets the need** if its flow is at least the need, or if both of these are true. So a
  cistern of 30,000 gallons can meet 250 gpm for two hours, though its stage is stated at 249.
  - It's short by no more than rounding could add: 1 gpm, plus its flow over its shortest round trip's
    seconds, rounded down.
  - The dump's `max_flow` allows the need, and so do the sources that the stage uses, added together.
    Each allows its `max_flow`, or the gpm that its gallons come to if that's less.
- **That allowance has a limit.** A cistern of just the right size can now and then still be called
  2 gpm short, as with 748 of 750 on trips of 890 seconds, where the allowance is 1.
- **Whom to call.** The `goal` is the need, or if no group meets it, 98% of the most that any gives,
  rounded up. Nobody is called if your tankers reach it alone. Otherwise it's the group that reaches it
  soonest, and then the one with the fewest tankers, the most flow, and the earliest in your list.
- **Someone is always sent,** if anyone can get there. If none of yours can, or you list none, and no
  group would bring any flow, the neighbor that arrives first is called for its load, and of equals the
  earliest in your list. The goal is then 0, and the verdict is short.
- **The verdict** is the second at which the need is first met, or else how short the last stage is.
  The bottleneck is that stage's, and may be `source_gallons`. A shortfall and a goal of 98% go by the
  stated flows, with no allowance for rounding. If the stage that meets the need is stated below it,
  the dispatcher's sheet says that the difference is only rounding.
- **If it's short, a bridge is blamed first,** even one that keeps tankers from coming in, or makes the
  neighbors not worth calling. That's if weight limits cost all the listed tankers at least what the last
  stage's average working tanker brings, or any flow if none works. One that only delays them isn't named.

The choice is exact if at most six neighbors can get there, or can do so by the time that calling
everyone would meet the need. Beyond that a search may miss the best group, but it meets the need
whenever calling everyone would. Against trying every group, it called the same one in 391 of 400 drawn
cases with nine neighbors, and 59 of 60 with twelve. It never missed a need that could be met. Of the ten
misses, one reached its goal four minutes later, one called a tanker more, and none ended with 2% less
flow. These were one-off trials, and aren't bounds.

The time goes mostly by how many have to be called, and little by how many are listed. These are for four
tankers of your own, and eight sources that store no water:

| Neighbors listed | They arrive | Need | Called | Seconds |
|-|-|-|-|-|
| 30 | a minute apart | 600 gpm | 3 | 0.1 |
| 30 | a minute apart | 1,500 gpm | 13 | 1 |
| 60 | together | 600 gpm | 2 | 1 |
| 30 | together | 1,800 gpm | 14 | 3 |
| 20 | a minute apart | can't be met | 18 | 7 |
| 40 | ten seconds apart | can't be met | 18 | 11 |

On 1,740 roads, with a need that none could meet, twelve neighbors and four sources took 11 to 14
seconds, and twenty with eight took 13 to 22. With 870 bridges and one to blame, those took up to 44 and 83.

## Pinning a tanker to one source

A tanker is sent wherever the flow is best, unless you set its `pinned_to`. That takes a source's place
in the property's list, counted from 0, and not its junction. It works for your tankers and your
neighbors', in both the plan and the response. Add this to first.c, before it plans:

```c
  tanker.pinned_to = (shuttle_IntOrNone){true, 0};  // It only fills at the pond.
```

- A pinned tanker uses that source, even where another would give more flow. Like any other, it waits
  its turn, and stays out if it would add no flow. If it can't get there and back, it has no route.
- Tankers that aren't pinned are planned around it, and may use that source too.
- The most useful neighbor, whom to call and the bottleneck are all worked out with the pins kept. The
  pin itself is never the bottleneck.
- A pin to a source that isn't in the list is refused.
- Both of preplan.c's sheets say "pinned" in the heading of a pinned tanker's round trip.

A `pinned_to` that's left out of an initializer is no pin, so a caller that was written before there
were pins need only be compiled again. But one that fills in a `shuttle_Tanker` field by field has to
start from zeros, as with `= {0}` or `calloc`.

## What's proved

The proofs are about the plans that the search finds, with their estimated waits. They don't show that
no better plan exists. So a tanker that "isn't needed", or a neighbor that isn't named or called, might
still add flow, and a need that's called short might be within reach.

These hold for every plan that's returned, both with and without the neighbor. Their exact terms are
in [src/rules.stet](src/rules.stet).

- No tanker crosses a bridge whose limit is below its weight on that leg, which is empty on the way
  out, and 8.35 pounds a gallon more on the way back.
- A pinned tanker never fills at any other source. That's checked on every call.
- Each tanker's drives join up, from the fire to its source and back, and obey one-way roads.
- Each round trip is the sum of its listed steps. The driving, handling and pumping times are those
  that the input gives, with pumping rounded up to a second.
- At a site that stores no water, no listed fill or dump is quicker than its `max_flow` allows. The
  time that tankers lose by sharing it is only tested.
- Each tanker is listed just once, as working or as staying out. One that stays out is said to have
  no route exactly when no source that it may use has a safe way there and back.
- The flow is what the tankers haul in whole trips over a very long time, rounded down. On average,
  that's within the `max_flow` of each source and of the dump, and their places have time for it. That
  the tankers can really take turns with just the listed waits is only tested.
- So the flow is at most what the sources are rated for together, what the dump is rated for, and the
  sum of the tankers' loads over their round trips, each rounded up.

And of an advance plan's neighbor and bottleneck, by the claims in [shuttle.stet](shuttle.stet) and
[src/neighbors.stet](src/neighbors.stet):

- The same tankers, listed in any order, get the same flow and the same bottleneck.
- A named neighbor's tanker works in its plan, and the flow is higher by just the gain that's stated,
  which is more than rounding could add.
- Of the plans found in which a neighbor's tanker works, the named neighbor's has the most flow, and a
  tie goes to the first neighbor. If nobody is named, none adds more than rounding could. That includes
  any such plan that you'd get by listing one neighbor as your own last tanker.
- A source that's named as the bottleneck exists, and a road that's named exists and has a bridge.
  "No source" is only given if no tanker has a route. If there are tankers and none has a route, the
  bottleneck is that or a bridge.

And of every response, by the claims in shuttle.stet, [src/response.stet](src/response.stet) and
[src/calls.stet](src/calls.stet):

- Each way in joins up from the station to the dump, obeys one-way roads, and crosses no bridge that
  can't carry the full tanker. The arrival is the turnout plus those drives. A tanker is listed as
  unable exactly when it has no such way.
- There's one stage, in order, for each second at which any of yours or a called neighbor arrives. It
  lists just those there by then, and all of the first list above holds of it. No stage has less flow
  than an earlier one.
- No stage averages more from a source than its gallons allow. That doesn't count whole loads, so the
  last tanker to fill may find less than a load. That nobody uses a source that comes to 0 gpm, or that
  starts with less than its load, is checked on every call.
- Those that are called reach the stated goal, and without any one of them it would be reached later or
  never. Nobody is called if your tankers reach it alone.
- If calling every neighbor that can get there would meet the need, it's met. If any listed tanker can
  get there, at least one is sent. The rest of how the goal and the group are chosen is only tested.
- The verdict names the first listed stage that meets the need, by the rule above, and gives a shortfall
  only if none does. The goal is the need exactly when that's met.
- The need is never said to be met by a stage whose dump or sources in use don't allow it.
- A road or source that's named as the bottleneck exists, and a source's gallons are only named if some
  were given, so never in an advance plan.

## What's only tested

A search that never sent anyone would pass those proofs, so how good a plan is rests on
tests. The drawn properties have either straight roads to each source, or networks with bridges in a
row, shared roads and one-way loops. The routes, the best flow, the neighbor, a plan's bottleneck and
whom to call are also tested with about half of the tankers pinned. The figures for the drill, and for
how close the searches come, were measured with no pins.

- Routes are the quickest that are open, and small plans with stored water and a place for every
  tanker have the best flow, by slow models. On 200 drawn fleets of six, the search for larger plans
  was never more than 4% short of trying every assignment.
- Beyond 64 pairs of a tanker and a source that it could use, that search tries only the likeliest
  changes, and then every move of one tanker. On 120 drawn fleets of 13 to 20, its flow was the same on
  average as if it tried them all, and at worst 2% less.
- The waits are usually close, by a two-day simulated drill with both lines for places and each
  site's `max_flow`. These figures aren't bounds.
  - **Where every site stores water,** it delivered 97% to 102% of the stated flow in 400 drawn cases,
    with room for two loads at each. With room for one it delivered at least 92%, and when the tankers
    started in another order, at least 90%. In a trial of 3,000 more cases, it ranged from 97% to 105%.
    A site that's wrongly said to store water can deliver far less, such as 111 gpm of 200.
  - **With a small creek near the fire and one dumping place,** it delivered 97% to 103% in 300 drawn
    cases, and moving any one tanker never delivered over 3% more in 150. In a trial of 6,000, it was
    0.2% off on average and at most 103%. Eight fell below 97%, and the worst to 89%, or 505 gpm of 567.
  - **Where most store none,** it delivered 97% to 103% in 200 drawn cases, and at least 90% when the
    tankers started in another order. In a trial of 6,000, it ranged from 93% to 115%, with 3 below
    97%. In another order, the worst was 88%.
  - **That depends on sharing first come first served.** Tankers that split a pump evenly tend to leave
    together, and it then stands idle. In a trial of 3,000 cases with no storage, that took one in ten
    below 90%, and the worst to 55%.
- The bottleneck is the right one, by lifting limits or adding a tanker, and planning again. If a
  bridge is named and mending any one bridge would be enough, mending the named one is, by mending
  each road in turn. The drawn cases have up to five tankers.
- In a plan, a tanker that's told it isn't needed would add no flow by joining the others at any source
  that it may use. That goes by the plan's own estimate of the waits, and not by the two-day drill.
- A response has the quickest arrivals, and with up to six neighbors the right goal, group, order of
  calls and flows, by a slow model that plans each stage of each group. The cases include gallons and
  ratings at just the need, and 1 gpm to either side. The order of your tankers changes no flow,
  bottleneck or call.
- If weight limits leave a response short, a bridge is named, and if mending any one would be enough,
  mending that one is, by mending each road in turn. Otherwise its bottleneck is that of an advance plan
  if no gallons are given, and is checked by lifting limits if they are.
- A cistern of just the right size meets a need that's up to 89% of what the tankers could haul.
- A need that a few of forty neighbors can meet is answered in seconds, however they arrive.
- A call returns at all. Overflow and indexes are checked as it runs, and are tested with the
  smallest and largest quantities. The range of the input is checked on every call.
- The C caller prints both sheets correctly.
