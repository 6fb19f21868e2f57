// Small maps for the tests, and a slow model that finds its answers by trying every path.
import ./corridors { Corridor, CorridorId, Kind, RoomId, TravelTime }

pub fn hall(from: RoomId, to: RoomId, time: TravelTime = 1) -> Corridor {
  Corridor { from, to, time }
}

pub fn drop(top: RoomId, bottom: RoomId, time: TravelTime = 1) -> Corridor {
  Corridor { from: top, to: bottom, kind: :drop, time }
}

pub fn ladder(bottom: RoomId, top: RoomId, up: TravelTime, down: TravelTime) -> Corridor {
  Corridor { from: bottom, to: top, kind: :ladder, time: up, time_down: down }
}

// Numbers the corridors from 0.
pub fn numbered(list: [Corridor]) -> Map<CorridorId, Corridor> {
  var by_id = Map<CorridorId, Corridor>()
  for id, corridor in list { by_id[id] = corridor }
  by_id
}

// With few rooms and few times, generated maps are full of ties and parallel corridors.
pub const room_count = 6
pub type SmallRoom = Int where 0 <= it < room_count
pub type SmallTime = Int where 1 <= it <= 4

pub data Sample {
  from: SmallRoom,
  to: SmallRoom,
  kind: Kind,
  time: SmallTime,
  time_down: SmallTime,
}

// The model's work grows very fast with the number of corridors, so only the first 12 are used.
pub fn sampled(samples: [Sample]) -> List<Corridor> {
  var list = samples.filter(it => it.from != it.to).map(it => Corridor {
    from: it.from,
    to: it.to,
    kind: it.kind,
    time: corridors.Seconds.units(it.time * 100),
    time_down: corridors.Seconds.units(it.time_down * 100),
  })

  list.truncate(12)
  list
}

pub data Walk { rooms: List<RoomId>, used: List<CorridorId> = [], time: Int = 0 }

// Every way from `start` to `end` that visits no room twice.
pub fn every_walk(list: [Corridor], start: RoomId, end: RoomId) -> List<Walk> {
  walks_after(list, Walk { rooms: [start] }, start, end)
}

fn walks_after(list: [Corridor], walk: Walk, here: RoomId, end: RoomId) -> List<Walk> {
  if here == end { return [walk] }
  var walks = List<Walk>()
  for id, corridor in list {
    is_forward = corridor.from == here
    if not is_forward and (corridor.to != here or corridor.kind == :drop) { continue }
    next = if is_forward { corridor.to } else { corridor.from }
    if walk.rooms.has(next) { continue }
    time = if corridor.kind == :ladder and not is_forward {
      corridor.time_down
    } else {
      corridor.time
    }

    longer = Walk {
      rooms: walk.rooms + [next],
      used: walk.used + [id],
      time: walk.time + time.units,
    }

    walks += walks_after(list, longer, next, end)
  }

  walks
}

pub fn least_time(list: [Corridor], start: RoomId, end: RoomId) -> Int? {
  every_walk(list, start, end).map(walk => walk.time).min()
}
