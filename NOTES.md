# Notes

## Open questions
None.

## Rules that must always hold
1. No tanker is sent over a bridge that can't carry what it weighs on that leg, empty or full.
2. The stated flow is never more than the sources, the tankers or the dumping places can each handle.
3. Every round trip equals the sum of its listed steps, in whole seconds.
4. A tanker's directions can be driven: they join up, from the fire to its source and back, and never
   go the wrong way on a one-way road.
5. A neighbor is only recommended if its tanker raises the flow, and no plan that's found with another
   raises it more, even by planning it directly. One is recommended if any adds more than rounding.
6. Each tanker is listed once, as working or as staying out, and is only told that it has no route if
   it has none. A pinned tanker's routes are those to its own source, even if it could use another.
7. At a site that stores no water, no listed fill or dump is quicker than its `max_flow` allows.
8. Reordering the company's tankers never changes the flow or the bottleneck.
9. If a bridge is named and mending any one bridge would be enough, mending the named one is.

In a response, rules 1 to 4 and 6 to 8 hold for each stage and the tankers that are there. Rule 9 holds
too, by the flow that the bridges were judged by, which is below. Also:

10. No tanker comes in over a bridge that can't carry it full, and its arrival is the sum of its
    listed steps.
11. No stage, kept up for the duration, averages more from a source than its gallons allow.
12. Nobody is called if our tankers meet the need alone, and without any one called neighbor, the goal
    would be reached later or never.
13. No stage has less flow than the one before.
14. The need is met whenever calling everyone who can get there would meet it, however long the list.
15. The need is never said to be met when the dump or the sources in use don't allow it.
16. If any listed tanker can get to the fire, at least one is sent.

In every plan and stage:

17. A pinned tanker never fills at any other source.

## Other rules
- The bottleneck is the first of these that applies:
  1. A bridge, if weight limits cost at least the flow that an average working tanker brings, or any
     flow if none works. Repairs are enough if they'd add that much. Just one bridge is named:
     - Of those that a plan with no limits would overload and that are enough alone, the one that
       would cost the most if it were the only limit.
     - Failing that, of any others that are enough alone, the first of those that would add the most.
     - Failing that, one of a set of the overloaded ones that's enough and has no bridge to spare.
       Among them, it would cost the most if it were the only limit.
  2. No source, if no tanker can get to one that it may use, and back.
  3. The site's limit that would add the most flow if it were lifted, which is its `max_flow`, the
     number and speed of its places, or in a response its gallons. This applies if that adds more than
     rounding could, and either a tanker isn't needed, it adds as much as an average working tanker
     brings, or it beats one more tanker by more than rounding. "One more" is the best twin of one of
     the company's own, or in a response of any that's there. A twin has the same pin.
  4. The tankers, if one more would add more than rounding could, and at least a quarter of what an
     average working tanker brings.
  5. The fullest site, in whole percent rounded up, and the dump before a source. If none is more than
     half full, it's the tankers. A source's gallons are named in place of its `max_flow` if they come
     to fewer gpm.
- A listed wait is that tanker's average, rounded up, when all leave the fire together and are served
  first come first served. It's lengthened if a site would otherwise be overloaded.
- A source that can't keep up, by its `max_flow` or its gallons, holds its tankers back, which changes
  the others' waits at the dump. Its own tankers wait just long enough to keep to its average.
- Of tankers that arrive together, the largest is served first, and then the faster filler, the faster
  dumper, the lighter, and one that's pinned, to the earlier source if both are. The caller's order
  only settles ties between tankers that are just alike, pins and all.
- The flow counts only whole round trips over a very long time, so one that's exactly a whole number
  may be stated 1 gpm low.
- Of assignments with the same flow, the one with fewer tankers wins, and then the one with shorter
  trips. A pin gives a tanker no right to work, so it stays out if the others do as well without it.
- A tanker always carries a full load, and takes the quickest roads that are open to its weight.
- A bridge carries exactly its posted weight, one tanker at a time. Waits for a bridge aren't counted.
- A neighbor has to add more than rounding could, which is 1 gpm plus the flow over the shortest
  round trip's seconds (2 gpm for 700 gpm and 600 seconds). Of equally useful ones, the first is named.
- Each neighbor is planned as if it were the company's own tanker, and also starting from the company's
  plan. The better is kept, so in a large fleet its flow may be above that of planning it directly.
- Each stage is planned afresh, so a tanker may change sources or drop out when another arrives. If
  that plan has less flow than the stage before, the earlier trips go on and the newcomers stay out,
  though one might add a little by joining them.
- A stage's trips are chosen for their flow, without regard to the need, and only those trips are
  judged. So a stage can be short where other trips, with no more flow, would have met the need by the
  allowance for rounding. That can happen after an earlier stage has met it, and the verdict stands.
- When the need isn't met, the weight limits are first judged by the flow of all the listed tankers,
  called or not, and those on the way in count too. If they cost at least what the last stage's average
  working tanker brings, or any flow if none works, the bottleneck is a bridge. It's chosen as above, by
  what repairs would add to that flow. The overloaded ones then include those on the quickest way in of
  each tanker that's kept out. A bridge that only delays an arrival isn't named.
- Otherwise, a response's bottleneck is about the tankers that are there, and is the tankers if none is.
