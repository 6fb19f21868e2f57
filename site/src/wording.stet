// How the page words its figures.
import ./rules/corridors { Corridor, Hundredths }
import ./rules/level { Level }

// A time in seconds, with no more decimals than it needs.
pub fn figure(time: Hundredths) -> Text {
  (whole, hundredths) = (time / 100, time % 100)
  if hundredths == 0 { return "{whole}" }
  if hundredths % 10 == 0 {
    "{whole}.{hundredths / 10}"
  } else {
    "{whole}.{hundredths.zero_pad(2)}"
  }
}

pub fn seconds(time: Hundredths) -> Text { "{figure(time)} s" }

expect [0, 5, 450, 1125, 2000].map(time => seconds(time))
  == ["0 s", "0.05 s", "4.5 s", "11.25 s", "20 s"]

pub fn corridor_name(map: Level, corridor: Corridor) -> Text {
  "{corridor.kind.label} from {map.room_name(corridor.from)} to {map.room_name(corridor.to)}"
}

pub fn corridor_times(corridor: Corridor) -> Text {
  if corridor.kind != :ladder { return seconds(corridor.time.units) }
  "↑{figure(corridor.time.units)} ↓{seconds(corridor.time_down.units)}"
}
