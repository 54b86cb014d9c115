// The rules of NOTES.md, in the terms that claims use. They call none of the planner's code, so
// that one slip can't change both.

import ./property { Junction, Road }
import ./routes { Drive, Leg }

// The drive follows a real road in a direction that's allowed, takes that road's time, and crosses
// no bridge that's too weak.
pub spec fn is_safe_drive(roads: [Road], drive: Drive, weight: Int) -> Bool {
  road = roads.get(drive.road) else return false
  is_forward = drive.from == road.from and drive.to == road.to
  is_backward = drive.from == road.to and drive.to == road.from
  is_too_heavy = road.bridge_limit is some(limit) and weight > limit
  (is_forward or (is_backward and not road.is_one_way))
    and drive.seconds == road.seconds
    and not is_too_heavy
}

// The drives join up from `start` to `end`, and each is safe at this weight.
pub spec fn is_safe_leg(
  roads: [Road],
  leg: Leg,
  start: Junction,
  end: Junction,
  weight: Int,
) -> Bool {
  leg.weight == weight
    and every drive in leg.drives { is_safe_drive(roads, drive, weight) }
    and every i, drive in leg.drives { drive.from == position(leg.drives, start, i) }
    and position(leg.drives, start, leg.drives.size) == end
}

// Where a tanker is after the first `count` drives.
pub spec fn position(drives: [Drive], start: Junction, count: Int) -> Junction {
  if 1 <= count <= drives.size { drives[count - 1].to } else { start }
}
