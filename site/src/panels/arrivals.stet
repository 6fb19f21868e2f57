// A table of both teams' arrival times in every room.
import fields
import extra/data_table
import ../names
import ../rules/corridors { Hundredths, RoomId }
import ../state/editor
import ../state/sketch
import ../wording

pub data Row {
  id: RoomId,
  room: Text,
  attackers: Hundredths?,
  defenders: Hundredths?,
  gap: Hundredths?,
}

pub Row is fields.Fields

fn row_for(id: RoomId) -> Row {
  attackers = sketch.outlook.race.time_to(:attackers, id)
  defenders = sketch.outlook.race.time_to(:defenders, id)
  gap: Hundredths? = if attackers is some(a) and defenders is some(d) {
    (a - d).abs()
  } else {
    none
  }

  Row { id, room: sketch.map.room_name(id), attackers, defenders, gap }
}

fn time_or_dash(time: Hundredths?) -> Text { time.map(it => wording.seconds(it)) else "–" }

pub view Arrivals() {
  live columns = [
    data_table.column("room", "Room", width: 112, cell_class: "wrap"),
    data_table.column("attackers", "Attack", width: 78),
    data_table.column("defenders", "Defense", width: 88),
    data_table.column("gap", "Gap", width: 68),
  ]
  live rows = sketch.map.rooms.map((id, _) => row_for(id))
  live table =
    data_table.table(@rows, row => "{row.id}", @columns, default_sort: "gap", is_paged: false)

  <p class="note">"The smaller the gap between the teams, the more contested the room."</p>
  <data_table.Table
    class="arrivals"
    table={@table}
    label="Arrival times"
    empty="There are no rooms yet."
    cards={false}
  >
    view cell(row, field) {
      match field {
        "room" => <button class="link" on.click={editor.select(:room(row.id))}>
          {names.isolated(row.room)}
        </button>
        "attackers" => <span class="attackers">{time_or_dash(row.attackers)}</span>
        "defenders" => <span class="defenders">{time_or_dash(row.defenders)}</span>
        else => "{time_or_dash(row.gap)}"
      }
    }
  </data_table.Table>
}
