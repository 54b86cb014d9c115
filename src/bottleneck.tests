import ./planning { plan_for }
import ./property { Gallons, Property, Road, Site, Tanker }
import ./reserves { Reserves }
import ./samples { advance_shuttle, farm, roomy_site, small_farm, tanker }

// Any gallons have to last for two hours.
fn limit_of(property: Property, tankers: [Tanker], gallons: [Gallons?] = []) -> Bottleneck {
  scene = Scene { property, reserves: Reserves { gallons, seconds: 7200 } }
  draft = plan_for(Survey(scene, tankers)).draft
  bottleneck(draft, draft.shuttle)
}

test "with room at every site, the tankers are the limit" {
  expect limit_of(farm(), [tanker; 3]) == :tankers
  expect limit_of(farm(), []) == :tankers
}

test "a source that no road reaches is no source" {
  expect limit_of(Property { ..farm(), sources: [] }, [tanker]) == :no_source
  expect limit_of(Property { ..farm(), sources: [roomy_site(9)] }, [tanker]) == :no_source
}

test "a filling place is the limit from when it's just full" {
  var property = farm()
  property.sources = [roomy_site(9), Site { ..roomy_site(1), places: 1 }]
  expect limit_of(property, [tanker; 3]) == :tankers
  expect limit_of(property, List.filled(each(4, 5), tanker)) == :filling_places(1)
}

test "a site is full if another tanker would add little, and the dump comes first" {
  // Three tankers bring 600 gallons a minute, so a fourth has to add 50. Rounding could add 2.
  var property = farm()
  (property.sources[0].max_flow, property.dump.max_flow) = (654, 660)
  expect limit_of(property, [tanker; 3]) == :tankers
  (property.sources[0].max_flow, property.dump.max_flow) = (604, 610)
  expect limit_of(property, [tanker; 3]) == :source_flow(0)
  property.sources[0].max_flow = 602
  expect limit_of(property, [tanker; 3]) == :source_flow(0)
  property.dump.max_flow = 602
  expect limit_of(property, [tanker; 3]) == :dump_flow
}

test "a dumping place is the limit from when it's just full" {
  var property = farm()
  property.dump = Site { ..property.dump, places: 1, handling: 60 }
  property.roads[0].seconds = 165
  expect limit_of(property, [tanker; 4]) == :tankers
  expect limit_of(property, [tanker; 5]) == :dumping_places
}

test "a weak creek is the limit" {
  var property = farm()
  property.sources[0].max_flow = 300
  expect limit_of(property, [tanker; 2]) == :source_flow(0)
}

test "the dump is the limit, by its places or by its flow" {
  var property = farm()
  property.dump.places = 1
  expect limit_of(property, [tanker; 7]) == :dumping_places
  property.dump.max_flow = 500
  expect limit_of(property, [tanker; 7]) == :dump_flow
}

test "the dump is the limit if it's why a slow dumper stays out" {
  var property = farm()
  property.dump.places = 1
  slow = Tanker { ..tanker, capacity: 500, dump_rate: 75 }
  expect limit_of(property, List.filled(6, tanker)) == :tankers
  expect limit_of(property, List.filled(6, tanker) + [slow]) == :dumping_places
}

test "of two full sources, the limit is the one that could add more" {
  var property = farm()
  property.roads.push(Road { from: 0, to: 2, seconds: 480 })
  property.sources = [
    Site { ..roomy_site(2), max_flow: 50 },
    Site { ..roomy_site(1), max_flow: 300 },
  ]
  expect limit_of(property, [tanker; 3]) == :source_flow(1)
}

test "a bridge that keeps every tanker from the water is the limit" {
  var property = farm()
  property.roads[0].bridge_limit = 30_000
  expect limit_of(property, [tanker]) == :bridge(0)
}

test "a bridge is the limit only if its detour costs as much as a tanker brings" {
  var property = farm()
  property.roads[0].bridge_limit = 30_000
  property.roads.push(Road { from: 1, to: 0, seconds: 380 })
  expect limit_of(property, [tanker; 2]) == :tankers
  expect limit_of(property, [tanker; 3]) == :bridge(0)
}

test "the bridge that's named is the costly one, and not the weakest" {
  roads = [
    Road { from: 0, to: 2, seconds: 50, bridge_limit: 10_000 },
    Road { from: 0, to: 2, seconds: 60 },
    Road { from: 2, to: 1, seconds: 100, bridge_limit: 30_000 },
  ]

  expect limit_of(Property { ..farm(), roads }, [tanker]) == :bridge(2)
}

test "of weak bridges in a row, the one that stops more tankers is named" {
  roads = [
    Road { from: 0, to: 2, seconds: 90, bridge_limit: 30_000 },
    Road { from: 2, to: 3, seconds: 45, bridge_limit: 25_000 },
    Road { from: 3, to: 1, seconds: 45, bridge_limit: 25_000 },
  ]

  light = Tanker { ..tanker, capacity: 1000 }
  expect limit_of(Property { ..farm(), roads }, [tanker, light]) == :bridge(1)
}

test "a culvert with an easy detour isn't blamed when two bridges each close the way" {
  roads = [
    Road { from: 0, to: 2, seconds: 50, bridge_limit: 10_000 },
    Road { from: 0, to: 2, seconds: 60 },
    Road { from: 2, to: 1, seconds: 100, bridge_limit: 30_000 },
    Road { from: 2, to: 1, seconds: 105, bridge_limit: 30_000 },
  ]

  expect limit_of(Property { ..farm(), roads }, [tanker]) == :bridge(2)
}

test "a culvert with an easy detour isn't blamed when each way has two weak bridges in a row" {
  roads = [
    Road { from: 0, to: 2, seconds: 50, bridge_limit: 10_000 },
    Road { from: 0, to: 2, seconds: 60 },
    Road { from: 2, to: 3, seconds: 50, bridge_limit: 30_000 },
    Road { from: 3, to: 1, seconds: 50, bridge_limit: 30_000 },
    Road { from: 2, to: 4, seconds: 50, bridge_limit: 30_000 },
    Road { from: 4, to: 1, seconds: 55, bridge_limit: 30_000 },
  ]

  expect limit_of(Property { ..farm(), roads }, [tanker]) == :bridge(2)
}

test "a place that's never full is the limit if a slow filler would hold the rest up there" {
  var property = farm()
  property.roads[0].seconds = 30
  property.sources[0].places = 1
  slow = Tanker { ..tanker, capacity: 100, fill_rate: 40, dump_rate: 10 }
  expect limit_of(property, [tanker, slow]) == :filling_places(0)
}

test "a creek isn't the limit if the line for its place keeps the flow below its yield" {
  var property = farm()
  property.roads[0].seconds = 30
  property.sources[0] = Site { ..roomy_site(1), places: 1, max_flow: 430 }
  slow = Tanker { ..tanker, capacity: 1000, fill_rate: 200 }
  expect limit_of(property, [tanker, slow]) == :filling_places(0)
}

test "a creek that's all but full is the limit, since another tanker would add nothing" {
  var property = farm()
  property.sources[0].max_flow = 201
  expect limit_of(property, [tanker]) == :source_flow(0)
}

test "a creek that's just full isn't the limit if another tanker could use the pond" {
  var property = farm()
  property.sources = [Site { ..roomy_site(1), max_flow: 200 }, roomy_site(2)]
  property.roads.push(Road { from: 0, to: 2, seconds: 200 })
  expect limit_of(property, [tanker]) == :tankers
}

test "an empty site isn't blamed for a tanker that's too small to add more than rounding" {
  expect limit_of(farm(), [Tanker { ..tanker, capacity: each(1, 10) }]) == :tankers
}

test "slow places are the limit, even if there's one for each tanker" {
  var property = farm()
  property.roads[0].seconds = 30
  property.sources[0] = Site { ..roomy_site(1), places: 2, place_rate: 250 }
  expect limit_of(property, [tanker; 2]) == :filling_places(0)
  property.dump = Site { ..roomy_site(0), places: 2, place_rate: 100 }
  expect limit_of(property, [tanker; 2]) == :dumping_places
}

test "a quiet dump isn't blamed because a faster one would get the last of a creek's flow" {
  var property = farm()
  property.dump.place_rate = 1000

  // The tanker brings 181 gallons a minute, or 200 with a faster dump.
  property.sources[0].max_flow = each(182..=240)
  has_room = advance_shuttle(property, [tanker; 2]).flow >= 181 + 46  // That's a quarter more.
  expect limit_of(property, [tanker]) == if has_room { :tankers } else { :source_flow(0) }
}

test "one bridge on a slower way is named before either of two on the quickest" {
  var property = small_farm()
  property.sources[0].junction = 2
  property.roads = [
    Road { from: 0, to: 1, seconds: 60, bridge_limit: 30_000 },
    Road { from: 1, to: 2, seconds: 60, bridge_limit: 30_000 },
    Road { from: 0, to: 2, seconds: 180, bridge_limit: 30_000 },
  ]

  expect advance_shuttle(property, [tanker]).flow == 0
  expect limit_of(property, [tanker]) == :bridge(2)
  property.roads[2].bridge_limit = none
  expect advance_shuttle(property, [tanker]).flow == 222
}

test "a nearly full dump is the limit, unless a tanker would add a quarter of what one brings" {
  // Two tankers bring 400 gallons a minute, so a third has to add 50.
  var property = small_farm()
  (max_flow, gain, limit) = each(
    (404, 3, Bottleneck.dump_flow),
    (440, 39, Bottleneck.dump_flow),
    (449, 48, Bottleneck.dump_flow),
    (450, 50, Bottleneck.tankers),
    (460, 59, Bottleneck.tankers),
  )

  property.dump.max_flow = max_flow
  expect advance_shuttle(property, [tanker; 2]).flow == 400
  expect advance_shuttle(property, [tanker; 3]).flow == 400 + gain
  expect limit_of(property, [tanker; 2]) == limit
}

test "a source's gallons are the limit if they slow a tanker, keep it out, or leave no more room" {
  expect limit_of(small_farm(), [tanker], [each(100, 1999, 12_000, 24_000)]) == :source_gallons(0)
  expect limit_of(small_farm(), [tanker], [48_000]) == :tankers
}

test "of a source's gallons and its max_flow, the tighter is named, and max_flow if they tie" {
  var property = small_farm()
  property.sources[0].max_flow = 150
  expect limit_of(property, [tanker], [149 * 120]) == :source_gallons(0)
  expect limit_of(property, [tanker], [each(150, 151) * 120]) == :source_flow(0)
}

test "a bridge isn't blamed for keeping tankers from a cistern that has little to give" {
  var property = farm()
  property.roads[0].bridge_limit = 30_000
  property.sources.push(roomy_site(2))
  property.roads.push(Road { from: 0, to: 2, seconds: 480 })
  expect limit_of(property, [tanker; 2]) == :bridge(0)
  expect limit_of(property, [tanker; 2], [12_000]) == :tankers
}
