# Notes

## Open questions
- **Does the bridge rule cover the drive from the station?** The spec gives no stations, so only the
  shuttle's own legs are planned. A tanker that arrives full needs its way in checked by hand.
- **Should the flow allow for spillage, or for tankers that bunch up?** The spec names no allowance,
  so none is taken. Every load arrives whole, and tankers wait only where a site is overloaded.
- **Can a source run dry?** The spec asks for a steady flow, so a source has a flow that it can keep
  up and no volume. For a cistern, pass its usable gallons over the minutes that it has to last.

## Rules that must always hold
1. No tanker is sent over a bridge that can't carry what it weighs on that leg, empty or full.
2. The stated flow is never more than the sources, the tankers or the dumping places can each handle.
3. Every round trip equals the sum of its listed steps, in whole seconds.
4. A tanker's directions can be driven: they join up, from the fire to its source and back, and never
   go the wrong way on a one-way road.
5. A neighbor is only recommended if its tanker raises the flow, and no other would raise it more.
