// Lifelike properties and fleets, drawn from a seed.

import random
import /src/property { Property, Road, Site, Tanker }

pub data Case { property: Property, tankers: List<Tanker>, neighbors: List<Tanker> }

// Each source has a road to the fire that may have a weak bridge, and most have a longer one too.
pub fn drawn_case(seed: Int, tankers: Size, sources: Size) -> Case {
  var rng = random.new(seed)
  var roads = List<Road>()
  for junction in 1..=sources {
    road = Road { from: 0, to: junction, seconds: 60 + rng.below(400) }
    roads.push(Road { ..road, bridge_limit: 20_000 + rng.below(60_000) })
    if rng.below(4) > 0 {
      roads.push(Road { ..road, seconds: road.seconds + rng.below(300) })
    }
  }

  dump = drawn_site(edit rng, 0)
  Case {
    property: Property {
      dump,
      sources: List.filled_by(sources, i => drawn_site(edit rng, i + 1)),
      roads,
    },
    tankers: List.filled_by(tankers, _ => drawn_tanker(edit rng)),
    neighbors: List.filled_by(3, _ => drawn_tanker(edit rng)),
  }
}

fn drawn_site(edit rng: random.Rng, junction: Int) -> Site {
  Site {
    junction,
    places: 1 + rng.below(2),
    place_rate: 500 + rng.below(2000),
    max_flow: 150 + rng.below(1500),
    handling: 20 + rng.below(60),
  }
}

fn drawn_tanker(edit rng: random.Rng) -> Tanker {
  Tanker {
    capacity: 1000 + 250 * rng.below(11),
    empty_weight: 15_000 + rng.below(15_000),
    fill_rate: 500 + rng.below(700),
    dump_rate: 500 + rng.below(2000),
  }
}
