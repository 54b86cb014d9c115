// Finds the quickest way between two junctions for a vehicle of a given weight.

import ./property { Junction, Road, Seconds }
import ./rules { is_safe_drive }

// One step of a leg, along the road at this position in the property's list.
pub data Drive { road: Size, from: Junction, to: Junction, seconds: Seconds }

// One direction of a round trip. It has no drives if it starts where it ends.
pub data Leg { weight: Int, drives: List<Drive> }

pub fn Leg.seconds(self) -> Int { @drives.sum(drive => drive.seconds) }

// Returns none if every way is closed to this weight, or if there's no way at all.
pub fn quickest_leg(roads: [Road], start: Junction, end: Junction, weight: Int) -> Leg? {
  claim if result is some(leg) { rules.is_safe_leg(roads, leg, start, end, weight) }

  open = open_drives(roads, weight)
  next_drive = try search_back(open, start, end)
  var drives = List<Drive>(), at = start
  while at != end {
    invariant at == rules.position(drives, start, drives.size)

    drive = open[next_drive.get(at) else panic("the search reached each junction from the end")]
    drives.push(drive)
    at = drive.to
  }

  Leg { weight, drives }
}

// Lists each direction of each road that's open to this weight.
fn open_drives(roads: [Road], weight: Int) -> List<Drive> {
  claim every drive in result { is_safe_drive(roads, drive, weight) }

  var open = List<Drive>()
  for index, road in roads {
    if not road.carries(weight) { continue }
    drive = Drive { road: index, from: road.from, to: road.to, seconds: road.seconds }
    open.push(drive)
    if not road.is_one_way { open.push(Drive { ..drive, from: road.to, to: road.from }) }
  }

  open
}

// A drive's position among the open ones, and the time from its start to the end of the leg.
data Lead { drive: Size, seconds: Int }

fn is_quicker(a: Lead, b: Lead) -> Bool { a.seconds < b.seconds }

// Dijkstra's search, from the end back to the start. Returns the position of the drive to take next
// from each junction that it reached, or none if it never reached the start.
fn search_back(open: [Drive], start: Junction, end: Junction) -> Map<Junction, Size>? {
  claim if result is some(next_drive) { leaves_each_junction(open, next_drive) }

  var arriving = Map<Junction, List<Size>>()
  for index, drive in open { arriving.get_or_insert(drive.to, []).push(index) }

  var next_drive = Map<Junction, Size>(), leads = Heap<Lead>()
  var at = end, seconds = 0
  while at != start {
    if arriving.get(at) is some(drives) {
      for drive in drives {
        leads.push(Lead { drive, seconds: seconds + open[drive].seconds }, is_quicker)
      }
    }

    var lead = try leads.pop(is_quicker)
    while open[lead.drive].from == end or next_drive.has(open[lead.drive].from) {
      lead = try leads.pop(is_quicker)
    }

    (at, seconds) = (open[lead.drive].from, lead.seconds)
    next_drive[at] = lead.drive
  }

  next_drive
}

spec fn leaves_each_junction(open: [Drive], next_drive: Map<Junction, Size>) -> Bool {
  every junction, index in next_drive { index < open.size and open[index].from == junction }
}
