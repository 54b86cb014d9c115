// Finds the bridge to mend, if weight limits cost as much flow as an average tanker brings.

import ./arrivals { way_in }
import ./planning { best_shuttle }
import ./property { Junction, Property, Tanker }
import ./routes { Leg }
import ./rules
import ./scene { Scene }
import ./schedule { Shuttle }
import ./search { Choices }
import ./survey { Survey }

// Judges the limits by the tankers of this shuttle, which are at the fire already.
pub fn bridge_for_shuttle(survey: Survey, shuttle: Shuttle) -> Size? {
  claim if result is some(road) { rules.is_on_property(survey.scene.property, :bridge(road)) }

  scene = survey.scene
  if bridged_roads(scene.property).is_empty() { return none }

  trucks = survey.tankers.map(tanker => Truck { tanker, station: none })
  inquiry = Inquiry { scene, trucks, flow_as_is: shuttle.flow, enough: shuttle.tankers_share() }
  inquiry.bridge_to_mend()
}

// Judges them by tankers that are still at these stations, so bridges on the way in count too.
// Repairs have to add `enough` gallons a minute.
pub fn bridge_for_everyone(survey: Survey, stations: [Junction], enough: Int) -> Size? {
  claim if result is some(road) { rules.is_on_property(survey.scene.property, :bridge(road)) }

  scene = survey.scene
  if bridged_roads(scene.property).is_empty() { return none }

  trucks =
    List.filled_by(stations.size, i => Truck { tanker: survey.tankers[i], station: stations[i] })
  flow_as_is = best_shuttle(scene, able_tankers(scene.property, trucks)).flow
  Inquiry { scene, trucks, flow_as_is, enough }.bridge_to_mend()
}

// A tanker, and where it has to come in from. It has no station if it's at the fire already.
data Truck { tanker: Tanker, station: Junction? }

fn Truck.is_kept_out(self, property: Property) -> Bool {
  @station is some(station) and way_in(property, @tanker, station) is none
}

fn able_tankers(property: Property, trucks: [Truck]) -> List<Tanker> {
  trucks.filter(truck => not truck.is_kept_out(property)).map(truck => truck.tanker)
}

type Inquiry {
  scene: read Scene,
  trucks: List<Truck>,
  // What those bring with the limits as they are.
  flow_as_is: Int,
  // Repairs are enough if they'd add this many gallons a minute.
  enough: Int,
}

// Returns none if all repairs together wouldn't be enough. Otherwise it makes the three choices of
// "Naming a bridge" in NOTES.md, in turn.
fn Inquiry.bridge_to_mend(self) -> Size? {
  claim if result is some(road) { rules.is_on_property(@scene.property, :bridge(road)) }

  unlimited = @shuttle_if_mended(bridged_roads(@scene.property))
  if unlimited.flow - @flow_as_is < @enough { return none }

  suspects = @costliest_first(@overloaded_roads(unlimited))
  @first_enough_alone(suspects) else @best_other_than(suspects) else @one_of_several(suspects)
}

// Orders roads by the flow that each would cost if it had the only limit.
fn Inquiry.costliest_first(self, roads: [Size]) -> List<Size> {
  bridged = bridged_roads(@scene.property)
  flows = roads.map(road => (@shuttle_if_mended(bridged.filter(other => other != road)).flow, road))
  flows.sorted().map(((_, road)) => road)
}

// This needn't be the costliest. Of two weak bridges side by side, neither costs much as the only
// limit, but mending one is enough.
fn Inquiry.first_enough_alone(self, suspects: [Size]) -> Size? {
  suspects.first_where(road => @is_enough_to_mend([road]))
}

// One bridge on a slower way may be enough alone, where no suspect is. Returns the one that would
// add the most.
fn Inquiry.best_other_than(self, suspects: [Size]) -> Size? {
  others = bridged_roads(@scene.property).filter(road => not suspects.has(road))
  useful = @useful_repairs(@fleet_if_mended([]), others)
  gains = useful.map(road => (road, @gain_by_mending([road])))
  (best, most) = try gains.max_by(((_, gain)) => gain)
  if most >= @enough { best } else { none }
}

// The costliest of some suspects that have to be mended together. It leaves out each one that the
// others can do without, starting with the least costly.
fn Inquiry.one_of_several(self, suspects: [Size]) -> Size? {
  claim if result is some(road) { suspects.has(road) }

  var needed = copy suspects
  for road in suspects.reversed() {
    rest = needed.filter(other => other != road)
    if @is_enough_to_mend(rest) { needed = rest }
  }

  needed.first()
}

fn Inquiry.is_enough_to_mend(self, roads: [Size]) -> Bool { @gain_by_mending(roads) >= @enough }

fn Inquiry.gain_by_mending(self, roads: [Size]) -> Int {
  @shuttle_if_mended(roads).flow - @flow_as_is
}

// The result isn't safe to give to the caller.
fn Inquiry.shuttle_if_mended(self, roads: [Size]) -> Shuttle {
  imagined = mended(copy @scene, roads)
  best_shuttle(imagined, able_tankers(imagined.property, @trucks))
}

fn Inquiry.fleet_if_mended(self, roads: [Size]) -> List<Choices> {
  imagined = mended(copy @scene, roads)
  Survey(imagined, able_tankers(imagined.property, @trucks)).fleet
}

// Keeps the roads whose mending alone would let another tanker in, or give one a new run or a
// quicker one. No other could change the plan, and a county has too many bridges to plan for each.
fn Inquiry.useful_repairs(self, fleet: [Choices], roads: [Size]) -> List<Size> {
  claim every road in result { roads.has(road) }
  decreases roads.size

  // Mending never closes or slows a way, so if all of them together change nothing, none does
  // alone.
  if roads.is_empty() or @fleet_if_mended(roads) == fleet { return [] }
  if roads.size == 1 { return roads }

  half = roads.size / 2
  @useful_repairs(fleet, roads[..half]) + @useful_repairs(fleet, roads[half..])
}

// The bridges that would be overloaded by a shuttle that ignores the limits, or on the way in by a
// tanker that they keep out.
fn Inquiry.overloaded_roads(self, unlimited: Shuttle) -> List<Size> {
  claim every road in result { rules.is_on_property(@scene.property, :bridge(road)) }

  var roads = Set<Size>()
  for leg in unlimited.trips.flat_map(trip => [trip.out, trip.back]) + @closed_ways_in() {
    for drive in leg.drives {
      if not @scene.property.roads[drive.road].carries(leg.weight) { roads.add(drive.road) }
    }
  }

  roads.keys().sorted()
}

// The quickest way in, if there were no limits, of each tanker that they keep out. One that can get
// there anyway is at most delayed.
fn Inquiry.closed_ways_in(self) -> List<Leg> {
  imagined = mended(copy @scene, bridged_roads(@scene.property))
  kept_out = @trucks.filter(truck => truck.is_kept_out(@scene.property))
  kept_out.filter_map(truck => way_in(imagined.property, truck.tanker, try truck.station))
}

fn mended(take scene: Scene, roads: [Size]) -> Scene {
  for road in roads { scene.property.roads[road].bridge_limit = none }
  scene
}

fn bridged_roads(property: Property) -> List<Size> {
  roads = List<Size>.filled_by(property.roads.size, road => road)
  roads.filter(road => property.roads[road].bridge_limit is not none)
}
