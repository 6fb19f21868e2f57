// Small maps for the tests, and a slow model that finds its answers by trying every path.
import ./corridors { Corridor, CorridorId, Kind, RoomId, Seconds, TravelTime }
import ./level { Layout }
import ./sightlines { Sightline, SightlineId }

pub fn hall(from: RoomId, to: RoomId, time: TravelTime = 1) -> Corridor {
  Corridor { from, to, time }
}

pub fn drop(top: RoomId, bottom: RoomId, time: TravelTime = 1) -> Corridor {
  Corridor { from: top, to: bottom, kind: :drop, time }
}

pub fn ladder(bottom: RoomId, top: RoomId, up: TravelTime, down: TravelTime) -> Corridor {
  Corridor { from: bottom, to: top, kind: :ladder, time: up, time_down: down }
}

// Numbers the corridors from 0.
pub fn numbered(list: [Corridor]) -> Map<CorridorId, Corridor> {
  var by_id = Map<CorridorId, Corridor>()
  for id, corridor in list { by_id[id] = corridor }
  by_id
}

// With few rooms and few times, generated maps are full of ties and parallel corridors.
pub const room_count = 6
pub type SmallRoom = Int where 0 <= it < room_count
pub type SmallTime = Int where 1 <= it <= 4

pub data Sample {
  from: SmallRoom,
  to: SmallRoom,
  kind: Kind,
  time: SmallTime,
  time_down: SmallTime,
}

// The model's work grows very fast with the number of corridors, so only the first 12 are used.
pub fn sampled(samples: [Sample]) -> List<Corridor> {
  var list = samples.filter(it => it.from != it.to).map(it => Corridor {
    from: it.from,
    to: it.to,
    kind: it.kind,
    time: Seconds.units(it.time * 100),
    time_down: Seconds.units(it.time_down * 100),
  })

  list.truncate(12)
  list
}

pub type SmallIndex = Int where 0 <= it < 12
pub type Twist = closed | odd_time(TravelTime) | odd_time_down(TravelTime) | hundredth_longer

// A whole map, whose teams may start together or nowhere. The twists close some of its corridors,
// and give others times that aren't whole seconds.
pub data Sketch {
  samples: List<Sample>,
  twists: List<(SmallIndex, Twist)>,
  attackers: SmallRoom?,
  defenders: SmallRoom?,
  objectives: List<SmallRoom>,
  sightlines: List<SightSample>,
}

pub data SightSample { from: SmallRoom, to: SmallRoom, is_blocked: Bool }

// Leaves out the samples that a map would refuse.
fn drawable(samples: [SightSample]) -> Map<SightlineId, Sightline> {
  var lines = Map<SightlineId, Sightline>(), pairs = Set<(Int, Int)>()
  for id, it in samples {
    pair: (Int, Int) = (min(it.from, it.to), max(it.from, it.to))
    if it.from == it.to or pairs.has(pair) { continue }
    pairs.add(pair)
    lines[id] = Sightline { from: it.from, to: it.to, is_blocked: it.is_blocked }
  }

  lines
}

pub fn Sketch.list(self) -> List<Corridor> {
  var list = sampled(@samples)
  for (at, twist) in @twists[..min(@twists.size, 4)] {
    if at >= list.size { continue }
    edit corridor = list[at]
    match twist {
      :closed => corridor.is_closed = true
      :odd_time(time) => corridor.time = time
      :odd_time_down(time) => corridor.time_down = time
      :hundredth_longer => corridor.time = TravelTime.of(corridor.time + 0.01) else 600
    }
  }

  list
}

pub fn Sketch.layout(self) -> Layout {
  var objectives = List<RoomId>()
  for room in @objectives {
    if not objectives.has(room) { objectives.push(room) }
  }

  Layout {
    corridors: numbered(@list()),
    attackers: @attackers.map(room => Int(room)),
    defenders: @defenders.map(room => Int(room)),
    objectives,
    sightlines: drawable(@sightlines),
  }
}

// Each room's arrival time.
pub fn times_from(list: [Corridor], start: RoomId?) -> List<Int?> {
  from = start else return List.filled_by(room_count, _ => none)
  List.filled_by(room_count, room => least_time(list, from, room))
}

// Nothing changes between arrivals, so this looks along the sightline at each of those.
pub fn sight_time(line: Sightline, attack: [Int?], defense: [Int?]) -> Int? {
  if line.is_blocked { return none }
  for now in (attack + defense).filter_map(time => time).sorted() {
    for (ours, theirs) in [(line.from, line.to), (line.to, line.from)] {
      if attack[ours] is some(a) and defense[theirs] is some(d) and a <= now and d <= now {
        return now
      }
    }
  }

  none
}

// `times` has the moment at which each of the rooms is entered.
pub data Walk {
  rooms: List<RoomId>,
  times: List<Int> = [0],
  used: List<CorridorId> = [],
  time: Int = 0,
}

// Each time that a walk is seen between its two ends, with the room and the one it's seen from.
pub fn exposures(walk: Walk, layout: Layout, enemy: [Int?]) -> List<(Int, RoomId, RoomId)> {
  var found = List<(Int, RoomId, RoomId)>()
  for at in 1..walk.rooms.size - 1 {
    for _, line in layout.sightlines {
      for (room, watcher) in [(line.from, line.to), (line.to, line.from)] {
        if line.is_blocked or room != walk.rooms[at] { continue }
        if enemy[watcher] is some(time) and time <= walk.times[at] {
          found.push((walk.times[at], room, watcher))
        }
      }
    }
  }

  found
}

// Every way from `start` to `end` that visits no room twice.
pub fn every_walk(list: [Corridor], start: RoomId, end: RoomId) -> List<Walk> {
  walks_after(list, Walk { rooms: [start] }, start, end)
}

fn walks_after(list: [Corridor], walk: Walk, here: RoomId, end: RoomId) -> List<Walk> {
  if here == end { return [walk] }
  var walks = List<Walk>()
  for id, corridor in list {
    if corridor.is_closed { continue }
    is_forward = corridor.from == here
    if not is_forward and (corridor.to != here or corridor.kind == :drop) { continue }
    next = if is_forward { corridor.to } else { corridor.from }
    if walk.rooms.has(next) { continue }
    time = if corridor.kind == :ladder and not is_forward {
      corridor.time_down
    } else {
      corridor.time
    }

    longer = Walk {
      rooms: walk.rooms + [next],
      times: walk.times + [walk.time + time.units],
      used: walk.used + [id],
      time: walk.time + time.units,
    }

    walks += walks_after(list, longer, next, end)
  }

  walks
}

pub fn least_time(list: [Corridor], start: RoomId, end: RoomId) -> Int? {
  every_walk(list, start, end).map(walk => walk.time).min()
}

// The time home after going out by the corridors `used`. That's back along each of them, or by the
// best of all walks if one of them is a drop.
pub fn time_home(list: [Corridor], used: [CorridorId], start: RoomId, goal: RoomId) -> Int? {
  if used.any(id => list[id].kind == :drop) { return least_time(list, goal, start) }
  every_walk(list, goal, start).first_where(walk => walk.used == used.reversed())?.time
}

// The least time home after going out by any of the fastest walks.
pub fn least_time_home(list: [Corridor], start: RoomId, goal: RoomId) -> Int? {
  out = least_time(list, start, goal)
  tied = every_walk(list, start, goal).filter(walk => walk.time == out)
  tied.filter_map(walk => time_home(list, walk.used, start, goal)).min()
}
