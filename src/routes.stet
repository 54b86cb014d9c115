// Finds the quickest way between two junctions for a vehicle of a given weight.

import ./property { Junction, Road, Seconds }
import ./rules { is_safe_drive }

// One step of a leg, along the road at this position in the property's list.
pub data Drive { road: Size, from: Junction, to: Junction, seconds: Seconds }

// The way from one junction to another at one weight: out to a source, back from it, or in from a
// station. It has no drives if it starts where it ends.
pub data Leg { weight: Int, drives: List<Drive> }

pub fn Leg.seconds(self) -> Int { @drives.sum(drive => drive.seconds) }

// Returns none if every way is closed to this weight, or if there's no way at all.
pub fn quickest_leg(roads: [Road], start: Junction, end: Junction, weight: Int) -> Leg? {
  claim if result is some(leg) { rules.is_safe_leg(roads, leg, start, end, weight) }
  claim if result is none { not rules.has_way(roads, start, end, weight) }

  if start == end { return Leg { weight, drives: [] } }

  open = open_drives(roads, weight)
  next_drive = try search_back(open, start, end)
  var drives = List<Drive>(), at = start
  while at != end {
    invariant at == rules.position(drives, start, drives.size)

    drive = open[next_drive.get(at) else panic("the search reached each junction from the end")]
    drives.push(drive)
    at = drive.to
  }

  Leg { weight, drives }
}

// Lists each direction of each road that's open to this weight.
fn open_drives(roads: [Road], weight: Int) -> List<Drive> {
  claim every drive in result { is_safe_drive(roads, drive, weight) }
  claim every drive: Drive {
    if is_safe_drive(roads, drive, weight) { result.has(drive) }
  }

  var open = List<Drive>()
  open.reserve(2 * roads.size)
  for index, road in roads {
    if not road.carries(weight) { continue }
    drive = Drive { road: index, from: road.from, to: road.to, seconds: road.seconds }
    open.push(drive)
    if not road.is_one_way { open.push(Drive { ..drive, from: road.to, to: road.from }) }
  }

  open
}

// A drive's position among the open ones, and the time from its start to the end of the leg.
data Lead { drive: Size, seconds: Int }

fn is_quicker(a: Lead, b: Lead) -> Bool { a.seconds < b.seconds }

// Dijkstra's search, from the end back to the start. Returns the position of the drive to take next
// from each junction that it reached, or none if it never reached the start.
fn search_back(open: [Drive], start: Junction, end: Junction) -> Map<Junction, Size>? {
  claim if result is some(next_drive) { leaves_each_junction(open, next_drive) }
  claim if result is none {
    every leg: Leg { not is_way(open, leg.drives, start, end) }
  }

  arriving = by_destination(open)
  var next_drive = Map<Junction, Size>(), leads = Heap<Lead>()
  var at = end, seconds = 0
  while at != start {
    invariant at == start or not is_reached(next_drive, end, start)
    invariant every index, drive in open {
      drive.to == at or is_followed(drive, next_drive, end) or has_lead(leads.items(), index)
    }

    if arriving.get(at) is some(drives) {
      spec before = leads.items()
      for done, drive in drives {
        invariant every lead in before { has_lead(leads.items(), lead.drive) }
        invariant every index in drives[..done] { has_lead(leads.items(), index) }

        leads.push(Lead { drive, seconds: seconds + open[drive].seconds }, is_quicker)
      }
    }

    lead = pop_new_lead(edit leads, open, next_drive, end) else {
      prove every leg: Leg { not is_way(open, leg.drives, start, end) } by {
        if is_way(open, leg.drives, start, end) {
          way_is_reached(open, next_drive, leg.drives, start, end, 0)
        }
      }

      return none
    }

    (at, seconds) = (open[lead.drive].from, lead.seconds)
    next_drive[at] = lead.drive
  }

  next_drive
}

// The positions of the drives that end at each junction.
fn by_destination(open: [Drive]) -> Map<Junction, List<Size>> {
  claim every index, drive in open { result.get(drive.to) is some(drives) and drives.has(index) }

  var arriving = Map<Junction, List<Size>>()
  for index, drive in open { arriving.get_or_insert(drive.to, []).push(index) }
  arriving
}

// Returns the quickest lead from a junction that hasn't been reached, and drops any quicker ones.
fn pop_new_lead(
  edit leads: Heap<Lead>,
  open: [Drive],
  next_drive: Map<Junction, Size>,
  end: Junction,
) -> Lead? {
  claim every lead in (old leads).items() {
    result == lead
      or (result is not none and leads.items().has(lead))
      or (lead.drive < open.size and is_reached(next_drive, end, open[lead.drive].from))
  }

  loop {
    invariant every lead in (old leads).items() {
      leads.items().has(lead)
        or (lead.drive < open.size and is_reached(next_drive, end, open[lead.drive].from))
    }

    lead = try leads.pop(is_quicker)
    from = open[lead.drive].from
    if from != end and not next_drive.has(from) { return lead }
  }
}

spec fn leaves_each_junction(open: [Drive], next_drive: Map<Junction, Size>) -> Bool {
  every junction, index in next_drive { index < open.size and open[index].from == junction }
}

// The drives are all open, and join up from `start` to `end`.
spec fn is_way(open: [Drive], drives: [Drive], start: Junction, end: Junction) -> Bool {
  (every i, drive in drives {
    open.has(drive) and drive.from == rules.position(drives, start, i)
  }) and rules.position(drives, start, drives.size) == end
}

spec fn is_reached(next_drive: Map<Junction, Size>, end: Junction, junction: Junction) -> Bool {
  junction == end or next_drive.has(junction)
}

// If the search has reached where this drive ends, it has also reached where it starts.
spec fn is_followed(drive: Drive, next_drive: Map<Junction, Size>, end: Junction) -> Bool {
  not is_reached(next_drive, end, drive.to) or is_reached(next_drive, end, drive.from)
}

spec fn has_lead(leads: [Lead], drive: Int) -> Bool {
  any lead in leads { lead.drive == drive }
}

// A search that has followed every drive has reached each junction on any way to the end.
proof fn way_is_reached(
  open: [Drive],
  next_drive: Map<Junction, Size>,
  drives: [Drive],
  start: Junction,
  end: Junction,
  count: Int,
) {
  require is_way(open, drives, start, end), 0 <= count <= drives.size
  require every drive in open { is_followed(drive, next_drive, end) }
  claim is_reached(next_drive, end, rules.position(drives, start, count))
  decreases drives.size - count

  if count < drives.size {
    way_is_reached(open, next_drive, drives, start, end, count + 1)
  }
}
