import ./corridors { Corridor }
import ./examples
import ./forecast_helpers { forecast_of }
import ./model { Sketch, drop, hall }

test "each objective says who's ahead, and by how much" {
  list = [
    drop(0, 2, 3), drop(1, 2, 5), drop(0, 3, 4.5), drop(1, 3, 4), drop(0, 4), drop(1, 4),
    drop(0, 5), drop(1, 6),
  ]
  outlook = forecast_of(list, objectives: [2, 3, 4, 5, 6, 7])
  expect outlook.objectives.map(it => outlook.race.head_start(it.room)) == [
    :ahead(:attackers, 200), :ahead(:defenders, 50), :tied, :only(:attackers), :only(:defenders),
    :nobody,
  ]
}

test "a rotation can take longer one way than the other" {
  rotations = forecast_of([drop(2, 3, 1), hall(2, 3, 9)], objectives: [2, 3]).rotations
  expect rotations.map(it => (it.from, it.to, it.route?.time))
    == [(2, 3, some(100)), (3, 2, some(900))]
}

test "a team that starts on an objective is there at once, and needs no approach" {
  outlook = forecast_of([hall(0, 1, 5)], objectives: [1])
  expect outlook.race.route_to(:defenders, 1) == Route { steps: [], time: 0 }
  expect outlook.objectives[0].defenders == Access {}
  expect outlook.race.head_start(1) == :ahead(:defenders, 500)
}

test "a chokepoint names just the teams and the objectives that it cuts off" {
  list = [hall(0, 2), hall(2, 3), hall(1, 3), hall(1, 4), hall(2, 4), hall(3, 5)]
  expect forecast_of(list, objectives: [4, 5]).chokepoints().map((room, cuts) => (room, cuts)) == [
    (2, [CutOff { team: :attackers, objective: 4 }, CutOff { team: :attackers, objective: 5 }]),
    (3, [CutOff { team: :attackers, objective: 5 }, CutOff { team: :defenders, objective: 5 }]),
  ]
}

test "the foundry's vault has two approaches, which both go through the cistern" {
  map = examples.foundry
  found = Forecast(map.layout())
  expect found.objectives.map(it => it.attackers.approaches.routes.size) == [3, 2]
  expect found.chokepoints().map((room, cuts) => (map.room_name(room), cuts.size))
    == [("Cistern", 2)]
}

test "the times, the rotations and the chokepoints match the model, each listed once" (
  sketch: Sketch,
) {
  (list, layout) = (sketch.list(), sketch.layout())
  found = Forecast(layout)
  var cuts = List<(RoomId, CutOff)>()
  for (team, start) in [(Team.attackers, layout.attackers), (Team.defenders, layout.defenders)] {
    expect List.filled_by(model.room_count, room => found.race.time_to(team, room))
      == model.times_from(list, start)
    from = start else continue
    for objective in layout.objectives {
      if model.least_time(list, from, objective) is none { continue }
      for room in 0..model.room_count {
        rest = list.filter(it => it.from != room and it.to != room)
        if room != from and room != objective and model.least_time(rest, from, objective) is none {
          cuts.push((room, CutOff { team, objective }))
        }
      }
    }
  }

  listed = found.chokepoints().map((room, its) => its.map(cut => (room, cut))).flat_map(it => it)
  expect listed.size == cuts.size and cuts.all(it => listed.has(it))
  expect found.rotations.map(it => (it.from, it.to, it.route?.time)) == layout.objectives.flat_map(
    from => layout.objectives
      .filter(to => to != from)
      .map(to => (from, to, model.least_time(list, from, to)))
  )
}

// The model's front line has the time and the site of each meeting.
fn front_line(list: [Corridor], attackers: [Int?], defenders: [Int?]) -> List<(Int, Text)> {
  var front = Set<(Int, Text)>()
  for room in 0..model.room_count {
    if attackers[room] == 0 and defenders[room] == 0 { front.add((0, "room {room}")) }
  }

  for id, way in list {
    if way.is_closed { continue }
    (up, down) =
      (way.time.units, (if way.kind == :ladder { way.time_down } else { way.time }).units)
    var trips = [(way.from, way.to, up, down)].list()
    if way.kind != :drop { trips.push((way.to, way.from, down, up)) }
    for (from, to, there, back) in trips {
      for (ours, theirs) in [(attackers, defenders), (defenders, attackers)] {
        (leave, enter) = (ours[from] else continue, theirs[to] else continue)
        if theirs[from] is some(time) and time <= leave { continue }
        if ours[to] == enter {
          if leave + there == enter { front.add((enter, "room {to}")) }
        } else if ours[to] is some(time) and enter < time {
          head_on = (leave * back + enter * there + there * back) / (there + back)
          front.add((if way.kind == :drop { leave + there } else { head_on }, "corridor {id}"))
        }
      }
    }
  }

  front.keys().sorted()
}

test "the front line matches the model, with one meeting at each site" (sketch: Sketch) {
  (list, layout) = (sketch.list(), sketch.layout())
  found = Forecast(layout).meetings.map(it => match it.place {
    :room(room) => (it.time, "room {room}")
    :head_on(step, _) | :landing(step, _) => (it.time, "corridor {step.corridor}")
  })

  expect found.sorted() == front_line(
    list,
    model.times_from(list, layout.attackers),
    model.times_from(list, layout.defenders),
  )
}

test "each barred corridor is a different one, and is needed" (sketch: Sketch) {
  start = sketch.attackers else return
  for objective in Forecast(sketch.layout()).objectives {
    gates = objective.attackers.approaches.gates
    for left_open in 0..gates.size {
      var list = sketch.list()
      for at, gate in gates { list[gate.corridor].is_closed = at != left_open }
      expect model.least_time(list, start, objective.room) is not none
    }

    expect Set.of(gates.map(gate => gate.corridor)).size == gates.size
  }
}
