// Finds the bridge to mend, if weight limits cost as much flow as an average tanker brings.

import ./arrivals { Responder, arrival_of }
import ./planning { best_shuttle }
import ./property { Property, Tanker }
import ./rules
import ./scene { Scene }
import ./schedule { Shuttle }
import ./search { Choices }
import ./survey { Survey }

// Judges the limits by the tankers of this shuttle, which are at the fire already.
pub fn bridge_for_shuttle(scene: Scene, tankers: [Tanker], shuttle: Shuttle) -> Size? {
  claim if result is some(road) { rules.is_on_property(scene.property, :bridge(road)) }

  if bridged_roads(scene.property).is_empty() { return none }

  there =
    tankers.map(tanker => Responder { tanker, station: scene.property.dump.junction, turnout: 0 })
  Inquiry { scene, responders: there, flow: shuttle.flow, shuttle }.costliest_bridge()
}

// Judges them by every tanker that's listed, and counts those on the way in too. The average tanker
// is that of the last stage.
pub fn bridge_for_everyone(scene: Scene, responders: [Responder], last: Shuttle) -> Size? {
  claim if result is some(road) { rules.is_on_property(scene.property, :bridge(road)) }

  if bridged_roads(scene.property).is_empty() { return none }

  flow = best_shuttle(scene, able_tankers(scene.property, responders)).flow
  Inquiry { scene, responders, flow, shuttle: last }.costliest_bridge()
}

type Inquiry {
  scene: Scene,
  responders: List<Responder>,
  // What they bring with the limits as they are.
  flow: Int,
  // Repairs are enough if they'd add as much as its average working tanker brings.
  shuttle: Shuttle,
}

// Returns none if all repairs together wouldn't be enough. Otherwise it's a road that's enough if
// it alone is mended, or else one of several that have to be mended together. It prefers a road on
// the ways that would be best with no limits, and of those the one whose limit would cost the most
// if it were the only one.
fn Inquiry.costliest_bridge(self) -> Size? {
  claim if result is some(road) { rules.is_on_property(@scene.property, :bridge(road)) }

  bridged = bridged_roads(@scene.property)
  unlimited = @shuttle_if_mended(bridged)
  if not @shuttle.is_worth_a_tanker(unlimited.flow - @flow) { return none }

  alone = @overloaded_roads(unlimited).map(road => {
    (@shuttle_if_mended(bridged.filter(other => other != road)).flow, road)
  })

  suspects = alone.sorted().map(((_, road)) => road)

  // Of two weak bridges side by side, neither costs much as the only limit, but mending one is
  // enough.
  if suspects.first_where(road => @is_enough_to_mend([road])) is some(road) { return road }

  // One bridge on a slower way may do what none of those can alone.
  others = bridged.filter(road => not suspects.has(road))
  useful = @useful_repairs(@fleet_if_mended([]), others)
  gains = useful.map(road => (road, @gain_by_mending([road])))
  if gains.max_by(((_, gain)) => gain) is some((road, gain)) and @shuttle.is_worth_a_tanker(gain) {
    return road
  }

  // Leave out each one that the others can do without, starting with the least costly.
  var needed = copy suspects
  for road in suspects.reversed() {
    invariant every kept in needed { rules.is_on_property(@scene.property, :bridge(kept)) }

    rest = needed.filter(other => other != road)
    if @is_enough_to_mend(rest) { needed = rest }
  }

  needed.first()
}

fn Inquiry.is_enough_to_mend(self, roads: [Size]) -> Bool {
  @shuttle.is_worth_a_tanker(@gain_by_mending(roads))
}

fn Inquiry.gain_by_mending(self, roads: [Size]) -> Int { @shuttle_if_mended(roads).flow - @flow }

// The result isn't safe to give to the caller.
fn Inquiry.shuttle_if_mended(self, roads: [Size]) -> Shuttle {
  imagined = mended(copy @scene, roads)
  best_shuttle(imagined, able_tankers(imagined.property, @responders))
}

fn Inquiry.fleet_if_mended(self, roads: [Size]) -> List<Choices> {
  imagined = mended(copy @scene, roads)
  Survey(imagined, able_tankers(imagined.property, @responders)).fleet
}

// Keeps the roads whose mending alone would let another tanker in, or give one a new run or a
// quicker one. No other could change the plan, and a county has too many bridges to plan for each.
fn Inquiry.useful_repairs(self, fleet: [Choices], roads: [Size]) -> List<Size> {
  claim every road in result { roads.has(road) }
  decreases roads.size

  // Mending never closes or slows a way, so if all of them together change nothing, none does
  // alone.
  if roads.is_empty() or @fleet_if_mended(roads) == fleet { return [] }
  if roads.size == 1 { return roads }

  half = roads.size / 2
  @useful_repairs(fleet, roads[..half]) + @useful_repairs(fleet, roads[half..])
}

// The bridges that would be overloaded by a shuttle that ignores the limits, or on the way in by a
// tanker that they keep out. One that can get there anyway is at most delayed.
fn Inquiry.overloaded_roads(self, unlimited: Shuttle) -> List<Size> {
  claim every road in result { rules.is_on_property(@scene.property, :bridge(road)) }

  imagined = mended(copy @scene, bridged_roads(@scene.property))
  kept_out = @responders.filter(responder => not can_arrive(@scene.property, responder))
  ways_in = kept_out.filter_map(responder => arrival_of(imagined.property, responder)?.leg)
  var roads = Set<Size>()
  for leg in unlimited.trips.flat_map(trip => [trip.out, trip.back]) + ways_in {
    for drive in leg.drives {
      if not @scene.property.roads[drive.road].carries(leg.weight) { roads.add(drive.road) }
    }
  }

  roads.keys().sorted()
}

fn can_arrive(property: Property, responder: Responder) -> Bool {
  responder.station == property.dump.junction or arrival_of(property, responder) is not none
}

fn able_tankers(property: Property, responders: [Responder]) -> List<Tanker> {
  responders.filter(responder => can_arrive(property, responder)).map(responder => responder.tanker)
}

fn mended(take scene: Scene, roads: [Size]) -> Scene {
  for road in roads { scene.property.roads[road].bridge_limit = none }
  scene
}

fn bridged_roads(property: Property) -> List<Size> {
  roads = List<Size>.filled_by(property.roads.size, road => road)
  roads.filter(road => property.roads[road].bridge_limit is not none)
}
