# Reviews

Each is of the commit that it names. Both bugs, and cases 1, 3, 4, 7 and 11, have since been fixed.

## 2027-01-08, of c726f0a

One bug was found. Everything was tried from C, against the released library.

- 12,000 drawn plans and responses with pins, bridges and one-way roads, against a separate route
  finder and against calling every group in turn. Routes, arrivals, pins and calls were all right.
- 20,000 with the smallest and largest quantities, and 500 fleets of seven to ten. None panicked.
- 10,000 plans with one input improved at a time, and 12,000 against a separate two-day drill.
- 150,000 cisterns of just the right size. None was called short where the tankers could haul the need.
- Bad pins and gallons, a bridge at just a tanker's weight, 20 tankers and 20 neighbors all alike,
  40 neighbors (the slowest, at 17 s), 100,000 roads, README.md's examples and the sample's sheets.

Unless a case says otherwise: every site stores water, with 30 s of handling. The dump has one place of
2,000 gpm and a `max_flow` of 1,500. Source 0 is a pond, 180 s away by a two-way road, with two places of
1,000 gpm and a `max_flow` of 1,000. A tanker holds 2,000 gallons, weighs 20,000 lb empty, fills at
1,000 gpm, dumps at 2,000, and arrives at 60 s. The duration is 7,200 s.

### Bug: a small source near the fire goes unused, and a need that can be met is called short

**Input.** Source 1 is a creek, 30 s away by a road of its own, with one place of 1,000 gpm and a
`max_flow` of 50. We have six tankers.

**Right.** 1,050 gpm. Five haul 1,000 gpm from the pond on trips of 600 s, and hold the dump for 450 s
of each 600. The sixth brings a load from the creek every 2,400 s, and its 90 s at the dump fit in the
gap. A two-day drill, first come first served, delivers 1,050 with no waiting at the dump, with room for
one load or two at each site, and wherever the sixth starts in the order. The program itself gives 1,050
if the creek is moved *farther off*, to 180 s or 480 s.

**What it did.** It gives 1,000 gpm, and tells the sixth tanker that it would add no flow, even if it's
pinned to the creek. The bottleneck is the flow of the creek, which nobody uses. If the sixth is a
neighbor's, arriving at 600 s:

- The plan names no neighbor, against rule 5 of NOTES.md. It should name this one, for 50 gpm more.
- For a need of 1,050, the response calls nobody and is 50 short. It should call this one and meet the
  need at 600 s, as it does with the creek at 180 s. It's the same if source 1 is a cistern, with a
  `max_flow` of 1,000 and 6,000 gallons.

With the creek at 210 s and 100 gpm, and four places at the pond, all six work. But the plan lists a
60 s wait at the dump for the five, and gives 1,009 gpm. In the drill they never wait, and it delivers
1,100. Of 12,000 drawn properties with a pond, a small creek and one dumping place, 54 were stated more
than 5% below the drill.

### For the owner to decide

These follow from the rules or gaps that README.md and NOTES.md give, but could hurt.

1. **The flow can be too high, too.** Of those 12,000, 64 delivered under 95% of it. Five tankers are
   stated at 495 gpm and deliver 450, with the pond at 510 s, a creek of 150 gpm at 60 s, and a dump of
   750 gpm at its place and 60 s of handling. The pond's four are listed with no wait, and wait 210 s.
2. **A flow can rest on a lucky rhythm,** so a better site can get less. Put the pond at 60 s with a
   `max_flow` of 1,500, and give the dump two places, and both 45 s of handling. Tankers of 3,000, 3,000
   and 1,000 gallons dump at 1,000 gpm, and a fourth of 3,000 fills at 500. With three filling places
   the flow is 1,086, and with four it's 1,000.
3. **A bridge on the way in is never named.** With three tankers behind a 30,000 lb bridge, nobody
   arrives, and the bottleneck is the number of tankers.
4. **Nobody may be sent at all.** If ours can't get there and the only source holds 1,500 gallons,
   three neighbors who could bring 6,000 gallons in a minute aren't called, and the tankers are blamed.
5. **Nobody is called if ours meet the need, however late.** For 400 gpm, with ours arriving at 60 s and
   3,600 s, it's met after an hour, and a neighbor at 120 s isn't called.
6. **Gallons are averaged, but tankers only carry full loads.** A source of 5,900 gallons meets 190 gpm
   for 1,800 s with one tanker of 3,000, though it can fill that tanker only once.
7. **A pin can hide water.** If our only tanker is pinned to a source with no road, the bottleneck is
   "no source", which the sheet prints as "no source that can be reached", though the pond can be.
8. **The order of the sources can decide a verdict,** since trips are chosen without regard to the need.
   One tanker has two ponds that are alike, but one holds 24,000 gallons. A need of 201 is met if that
   one is listed second, and is 1 short if it's first.

### What's called proved

README.md called it proved that the need is met if calling everyone who can get there would meet it.
That claim takes its list of who can get there from the code. In a copy that always left neighbor 0 off
that list, all 131 claims were still proved. The claims on calls also go by the plans that the search
finds, so they hold in the bug above.

## 2027-01-08, second review, of 2989988

One more bug was found, and it's of speed. This looked where the first review didn't, again from C
against the released library.

- Responses with 6 to 40 neighbors that all differ, and up to 20 sources. Plans with up to 69 sources
  took under a second.
- 27,000 plans with pins where no site stores water, against a separate two-day drill. All but ten were
  within 5%. Those were at 50 gpm or less, and the three that were drilled for longer then agreed.
- 3,800 responses' bottlenecks, with bridges, pins and gallons, by lifting each limit and adding each
  twin. None was found to break the rules in NOTES.md.
- 11,000 responses with and without a useless seventh neighbor, which turns the search on. No need was
  missed or met later. Five called one tanker more, and one had a goal 2.5% lower.
- 1,800 responses with nine tankers of ours, for stages that keep earlier trips. The worst lost 3%.
- Eight threads making 80,000 calls, some refused: the same answers, and no growth in memory. A source
  at the dump, roads of 0 s, and the least and greatest junction numbers.

Unless a case says otherwise, the sites and tankers are those of the first review.

### Bug: with a county's list of neighbors, a response takes minutes, even if the nearest three will do

**Input.** The dump has three places of 2,000 gpm and a `max_flow` of 2,000. There are eight sources,
and none stores water. Source *i*, from 0, is 300 + 60*i* s away by a road of its own, and has one place
of 1,000 gpm and a `max_flow` of 250 + 50*i*. We have four tankers. There are 30 neighbors. Neighbor *i*
holds 1,000 + 100 × (7*i* mod 26) gallons, and arrives at 300 + 60*i* s. The need is 600 gpm.

**Right.** Call 0, 1 and 2, and meet the need at 420 s with 623 gpm, after a few seconds' work. The
other 27 all arrive after that, so they can't meet it any sooner. The dispatcher calls nobody until the
answer comes. README.md sets no limit on the neighbors, and gives a response's times only for twelve.

**What it did.** It gave that answer, but the time grows with the neighbors that it has no use for:

| Neighbors listed | The first 6 | The first 12 | The first 20 | All 30 |
|-|-|-|-|-|
| Seconds | 2 | 3 | 37 | 126 |

With the first 20 and a need of 2,500, which can't be met, it took **nine minutes**. The first neighbor
that it calls would have been there in six. On four drawn properties with eight sources, 30 neighbors
and a need of 750, it took 64 to 175 s to call three or fewer. With the four sources and twelve
neighbors that README.md names, the slowest of about 40 took 28 s, with no storage anywhere.

### For the owner to decide

These too follow from today's rules or known gaps, but could hurt. The numbers go on from the first review.

9. **Cisterns that hold just enough between them are called short,** since each is rounded down alone.
   For 250 gpm, two of 15,000 gallons at 180 s meet the need. Two of 10,000 and 20,000 are 2 short, and
   with a pond at 900 s, a neighbor is called to join our two tankers.
10. **A tanker never moves on when a cistern is empty.** With two cisterns of 12,000 gallons at 180 s,
    one tanker could haul 200 gpm from each for an hour. It's given 100 gpm, so a need of 200 is 100
    short, or a neighbor is called.
11. **A bridge that makes every neighbor useless isn't named.** The pond is behind a 30,000 lb bridge,
    which only our tanker of 1,000 gallons can cross full. Three neighbors can get to the fire. For 500
    gpm, nobody is called, we're 383 short, and the number of tankers is blamed. If the same three are
    ours, the bridge is.
12. **A refused call frees earlier answers.** README.md's example gives the plan and the response one
    heap, and exits on a refusal. A caller that goes on to print the plan instead reads freed memory,
    as AddressSanitizer confirms. README.md doesn't warn of it.
13. **Listing sources that nobody would use can lower the flow,** by making the plan too large to try
    in full. With two ponds an hour away, 17 of 12,000 drawn fleets of five to seven lost over 4%, and
    the worst went from 618 gpm to 575. Reversing the lists of sources and roads changed 13 of 1,121
    flows, by up to 3%.
