// The report's list of likely mistakes.
import icons { Icon }
import ../names
import ../rules/warnings { warnings_for }
import ../state/editor
import ../state/sketch
import ../wording

live rooms = sketch.map.rooms.keys()
pub live found = warnings_for(@rooms, sketch.outlook)

pub view WarningList() {
  if sketch.map.attackers is none or sketch.map.defenders is none {
    <p class="note">"The map is checked once both teams have a starting room."</p>
  } else if @found.is_empty() {
    <p class="note">
      "None. The page looks for traps, rooms that are out of reach, and objectives that the "
      "attackers reach first or by just one approach."
      if not sketch.map.sightlines.is_empty() {
        " It also looks for starts that see each other, and for defenders with no covered route."
      }
    </p>
  }
  <ul class="rows warnings">
    for index, warning in @found key index {
      <li>
        <button class="plain finding" on.click={editor.select(:room(warning.room))}>
          <span class="warning"><Icon name={icons.triangle_alert}/></span>
          <span class="grows">
            <strong>{names.room(sketch.map, warning.room)}</strong>
            " {wording.problem(warning.problem)}"
          </span>
        </button>
      </li>
    }
  </ul>
}
