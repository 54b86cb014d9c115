# Notes

## Rules that must always hold
These hold of every plan, and of each stage of a response and the tankers that are there by then.

1. No tanker is sent over a bridge that can't carry what it weighs on that leg, empty or full. That
   includes its way in from its station, which it drives full.
2. The stated flow is never more than the sources, the tankers or the dumping places can each handle.
3. Every round trip and every arrival equals the sum of its listed steps, in whole seconds.
4. A tanker's directions can be driven: they join up, from the fire to its source and back, and never
   go the wrong way on a one-way road.
5. Each tanker is listed once, as working or as staying out, and is only told that it has no route if
   it has none.
6. A pinned tanker never fills at any other source. Its routes are those to its own source, even if it
   could use another.
7. At a site that stores no water, no listed fill or dump is quicker than its `max_flow` allows.
8. Reordering the company's tankers never changes the flow or the bottleneck.
9. If a bridge is named and mending any one bridge would be enough, mending the named one is.
   [Naming a bridge](#naming-a-bridge) says what's enough.

In an advance plan:

10. A neighbor is only recommended if its tanker raises the flow, and no plan that's found with another
    raises it more, even by planning it directly. One is recommended if any adds more than rounding.

In a response:

11. No stage, kept up for the duration, averages more from a source than its gallons allow.
12. Nobody is called if our tankers meet the need alone, and without any one called neighbor, the goal
    would be reached later or never.
13. No stage has less flow than the one before.
14. The need is met whenever calling everyone who can get there would meet it, however long the list.
15. The need is never said to be met when the dump or the sources in use don't allow it.
16. If any listed tanker can get to the fire, at least one is sent.

## Other rules

### Trips and waits
- A tanker is empty on its way out and full on its way back. Pumping is rounded up to a second.
- At a site that stores no water, tankers that pump at the same time share its `max_flow`. The first
  pumps as if it were alone, and each later one has what those before it leave, and keeps its place until
  it's done. The listed pumping is that of a tanker alone, and the time lost to sharing is waiting.
- A listed wait is that tanker's average, rounded up, when all leave the fire together and are served
  first come first served. It's lengthened if a site would otherwise be overloaded.
- A source that can't keep up, by its `max_flow` or its gallons, holds its tankers back, which changes
  the others' waits at the dump. Its own tankers wait just long enough to keep to its average.
- Of tankers that arrive together, the largest is served first, and then the faster filler, the faster
  dumper, the lighter, and one that's pinned, to the earlier source if both are. The caller's order
  only settles ties between tankers that are just alike, pins and all.
- The flow counts only whole round trips over a very long time, so one that's exactly a whole number
  may be stated 1 gpm low.
- Rounding could add 1 gpm, plus the flow over the shortest round trip's seconds, rounded down. That's
  2 gpm for 700 gpm and 600 seconds.
- Beyond 64 pairs of a tanker and a source that it could use, the search tries only the likeliest changes,
  and then every move of one tanker. A tanker that's told it isn't needed would add no flow by joining in.
- Of assignments with the same flow, the one with fewer tankers wins, and then the one with shorter
  trips. A pin gives a tanker no right to work, so it stays out if the others do as well without it.
- A tanker always carries a full load, and takes the quickest roads that are open to its weight.
- A bridge carries exactly its posted weight, one tanker at a time. Waits for a bridge aren't counted.

### Pins
- A pinned tanker uses its source even where another would give more flow. Others are planned around it,
  and may use that source too.
- The most useful neighbor, whom to call and the bottleneck are all worked out with the pins kept, for
  neighbors too. A pin is never itself the bottleneck.
- A pin to a source that isn't in the list is refused.
- Both sheets say "pinned" in the heading of a pinned tanker's round trip.

### The most useful neighbor
- A neighbor has to add more than rounding could. Of equally useful ones, the first is named.
- Each neighbor is planned as if it were the company's own tanker, and also starting from the company's
  plan. The better is kept, so in a large fleet its flow may be above that of planning it directly.

### Arrivals and stages
- Only a response counts the drive from the station, with its bridges, or a source that runs dry.
- Everyone is called at second 0, turns out, and drives in by the quickest open roads. Each tanker gets
  directions, called or not, or is listed as unable.
- A tanker that arrives after the duration has run out still counts, since a fire that was short of
  water is still burning.
- A source's gallons are spread evenly over just the duration, in whole gpm rounded down. That adds
  waiting, and never slows pumping. A source isn't used if it comes to 0 gpm, or by a tanker that it
  couldn't fill.
- A list of gallons that's longer than that of the sources is refused. A source that's past its end
  never runs dry.
- Each stage is planned afresh, so a tanker may change sources or drop out when another arrives. If
  that plan has less flow than the stage before, the earlier trips go on and the newcomers stay out,
  though one might add a little by joining them.

### The verdict, and whom to call
- A stage meets the need if its flow is at least the need, or if both of these are true:
  - It's short by no more than rounding could add.
  - The dump's `max_flow` allows the need, and so do the sources that the stage uses, added together.
    Each allows its `max_flow`, or the gpm that its gallons come to if that's less.
- A stage's trips are chosen for their flow, without regard to the need, and only those trips are
  judged. So a stage can be short where other trips, with no more flow, would have met the need by the
  allowance for rounding. That can happen after an earlier stage has met it, and the verdict stands.
- The verdict is the second at which the need is first met, or else how short the last stage is. If the
  stage that meets it is stated lower, the dispatcher's sheet says that the difference is only rounding.
- The goal is the need, or if no group meets it, 98% of the most that any gives, rounded up. That and a
  shortfall go by the stated flows, with no allowance for rounding.
- Nobody is called if our tankers reach the goal alone. Otherwise it's the group that reaches it soonest,
  and then the one with the fewest tankers, the most flow, and the earliest in the list.
- That choice is exact if at most six neighbors can get there, or can do so by the time that calling
  everyone would meet the need.
- If none of ours can get there and no group would bring any flow, the neighbor that arrives first is
  called for its load, and of equals the earliest in the list. The goal is then 0, and the verdict is short.

### The bottleneck
A response's bottleneck is that of the stage that its verdict is about, and of the tankers that are there
by then. If nobody arrives, it's a bridge or else the tankers. That of a plan or a stage is the first of
these that applies:

1. A bridge, as below.
2. No source, if no tanker can get to one that it may use, and back.
3. The site's limit that would add the most flow if it were lifted, which is its `max_flow`, the
   number and speed of its places, or in a response its gallons. This applies if that adds more than
   rounding could, and either a tanker isn't needed, it adds as much as an average working tanker
   brings, or it beats one more tanker by more than rounding. "One more" is the best twin of one of
   the company's own, or in a response of any that's there. A twin has the same pin.
4. The tankers, if one more would add more than rounding could, and at least a quarter of what an
   average working tanker brings.
5. The fullest site, in whole percent rounded up, and the dump before a source. If none is more than
   half full, it's the tankers. A source's gallons are named in place of its `max_flow` if they come
   to fewer gpm.

### Naming a bridge
Repairs are *enough* if they'd add at least the flow that an average working tanker brings, or any flow
if none works. A bridge is named if mending them all would be enough.

That goes by the flow of the tankers that are there. But a response that's short first goes by the flow
of all the listed tankers, called or not, and by its last stage's average tanker. Bridges on the way in
then count too, though one that only delays an arrival isn't named.

A bridge is *overloaded* if a plan with no limits would overload it, or a tanker that's kept out would
on its quickest way in. Just one bridge is named:

1. Of the overloaded ones that are enough alone, the one that would cost the most if it were the only
   limit.
2. Failing that, of any others that are enough alone, the first of those that would add the most.
3. Failing that, one of a set of the overloaded ones that's enough and has no bridge to spare. Among
   them, it would cost the most if it were the only limit.
