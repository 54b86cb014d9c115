// All that a response is asked about, as one value that a test can vary.

import /shuttle { respond }
import /src/arrivals { Responder }
import /src/property { Gallons, Gpm, PositiveSeconds, Property }
import /src/reserves { Reserves }
import /src/response { Need, Response }
import /src/samples { arriving, small_farm }
import /src/scene { Scene }
import /src/stages { Stage }

pub data Fire {
  property: Property = small_farm(),
  need: Gpm,
  seconds: PositiveSeconds = 7200,
  ours: List<Responder> = [arriving(60)],
  neighbors: List<Responder> = [],
  gallons: List<Gallons?> = [],
}

pub fn Fire.response(self) -> Response {
  respond(@property, Need { flow: @need, seconds: @seconds }, @ours, @neighbors, @gallons)
}

pub fn Fire.scene(self) -> Scene {
  Scene { property: @property, reserves: Reserves { gallons: @gallons, seconds: @seconds } }
}

pub fn Fire.every_neighbor(self) -> List<Size> {
  List<Size>.filled_by(@neighbors.size, neighbor => neighbor)
}

// The second and the flow of each stage.
pub fn flows(stages: [Stage]) -> List<(Int, Int)> {
  stages.map(stage => (stage.at, stage.shuttle.flow))
}
