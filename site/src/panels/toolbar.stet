// The row of drawing tools above the board.
import icons { Icon }
import ../state/commands
import ../state/tools { Tool }

pub view Toolbar() {
  <div class="toolbar" role="group" aria-label="Tools">
    for tool in Tool.all {
      if tool is :room | :attackers | :sightline { <span class="divider"></span> }
      <button
        class="ghost tool tool-{tool.name}"
        aria-label="{tool.label} tool"
        aria-pressed={tools.tool == tool}
        data-tip={instructions(tool)}
        data-tip-keys={commands.key_for(tool)}
        on.click={commands.run(:pick(tool))}
      >
        <ToolIcon tool={tool}/>
        <span>{tool.label}</span>
      </button>
    }
  </div>
}

view ToolIcon(tool: Tool) {
  <Icon
    name={match tool {
      :select => icons.mouse_pointer_2
      :room => icons.square_plus
      :corridor => icons.move_horizontal
      :drop => icons.chevrons_down
      :ladder => icons.waves_ladder
      :attackers => icons.swords
      :defenders => icons.shield
      :objective => icons.flag
      :sightline => icons.eye
    }}
  />
}

pub table instructions(tool: Tool) -> Str {
  :select    => "Click a corridor to change its time, or a room to name it. Drag to move things."
  :room      => "Click bare ground to add a room."
  :corridor  => "Drag from one room to another, or click each in turn."
  :drop      => "Drag from the upper room to the lower one. Nobody can climb back."
  :ladder    => "Drag from the lower room to the upper one."
  :attackers => "Click the room where the attackers start."
  :defenders => "Click the room where the defenders start."
  :objective => "Click a room to make it an objective, or again to clear it."
  :sightline => "Drag between two rooms that can see each other, or click each in turn."
}
