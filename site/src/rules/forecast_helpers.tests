// The forecast of a map that a test gives as a list of corridors. It's kept out of model.tests,
// which mustn't depend on the code that it checks.
import ./corridors { Corridor, RoomId }
import ./forecast { Forecast }
import ./level { Layout }
import ./model
import ./sightlines { Sightline, SightlineId }

// The attackers start in room 0.
pub fn forecast_of(
  list: [Corridor],
  objectives: List<RoomId> = [],
  sightlines: List<(RoomId, RoomId)> = [],
  defenders: RoomId? = 1,
) -> Forecast {
  var lines = Map<SightlineId, Sightline>()
  for id, (from, to) in sightlines { lines[id] = Sightline { from, to } }
  Forecast(Layout {
    corridors: model.numbered(list),
    attackers: 0,
    defenders,
    objectives,
    sightlines: lines,
  })
}
