// What every search and drill is about: a property, and the water that its sources hold.

import ./property { Property }
import ./reserves { Reserves }

pub data Scene { property: Property, reserves: Reserves }

// An advance plan has no duration, and takes it that no source runs dry.
pub fn Scene.never_dry(take property: Property) -> Scene {
  Scene { property, reserves: Reserves { gallons: [], seconds: 1 } }
}

// The most that this source can average, by its `max_flow` and its gallons.
pub fn Scene.most_from(self, source: Size) -> Int {
  max_flow = @property.sources[source].max_flow
  min(max_flow, @reserves.ration(source) else max_flow)
}
