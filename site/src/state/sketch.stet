// The map that's open, and all that follows from it.
import ../board/drawing { Drawing }
import ../rules/examples
import ../rules/forecast { Forecast }
import ../rules/territory

pub live map = examples.foundry
pub live shapes = Drawing(@map)

// Moving or renaming a room leaves the layout as it was, so the forecast isn't worked out again.
live layout = @map.layout()
pub live outlook = Forecast(@layout)
pub live chokepoints = @outlook.chokepoints()
pub live advances = territory.advances(@outlook.race)
