// Which figure of the report the board is explaining.
import ../rules/corridors { Step }
import ../rules/cover { Exposure }
import ../rules/trails { Topic, Trail }
import ./sketch

pub var pinned: Topic? = none
var hovered: Topic? = none

pub live topic: Topic? = if @hovered is none { @pinned } else { @hovered }
pub live traced: List<Trail> = @topic.map(it => trails.behind(sketch.outlook, it)) else []
pub live gates: List<Step> = @topic.map(it => trails.gates(sketch.outlook, it)) else []

pub live exposure: Exposure? = if @topic is some(it) {
  trails.exposure(sketch.outlook, it)
} else {
  none
}

pub fn hover(over: Topic?) { @hovered = over }

pub fn toggle(chosen: Topic) {
  @pinned = if @pinned == chosen { none } else { chosen }
  @hovered = none
}

pub fn clear() { (@pinned, @hovered) = (none, none) }
