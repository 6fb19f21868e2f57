import ./corridors { Corridor }
import ./examples
import ./model { drop, hall }

// The attackers start in room 0, and the defenders in room 1.
fn forecast_of(list: [Corridor], objectives: List<RoomId>) -> Forecast {
  Forecast(Layout { corridors: model.numbered(list), attackers: 0, defenders: 1, objectives })
}

test "each objective says who's ahead, and by how much" {
  list = [
    drop(0, 2, 3), drop(1, 2, 5), drop(0, 3, 4.5), drop(1, 3, 4), drop(0, 4), drop(1, 4),
    drop(0, 5), drop(1, 6),
  ]
  expect forecast_of(list, [2, 3, 4, 5, 6, 7]).objectives.map(it => it.head_start()) == [
    :ahead(:attackers, 200), :ahead(:defenders, 50), :tied, :only(:attackers), :only(:defenders),
    :nobody,
  ]
}

test "a rotation can take longer one way than the other" {
  rotations = forecast_of([drop(2, 3, 1), hall(2, 3, 9)], [2, 3]).rotations
  expect rotations.map(it => (it.from, it.to, it.route?.time))
    == [(2, 3, some(100)), (3, 2, some(900))]
}

test "a team that starts on an objective is there at once, and needs no approach" {
  objective = forecast_of([hall(0, 1, 5)], [1]).objectives[0]
  expect objective.defenders == Access { route: Route { steps: [], time: 0 } }
  expect objective.head_start() == :ahead(:defenders, 500)
}

test "a chokepoint names just the teams and the objectives that it cuts off" {
  list = [hall(0, 2), hall(2, 3), hall(1, 3), hall(1, 4), hall(2, 4), hall(3, 5)]
  expect forecast_of(list, [4, 5]).chokepoints().map((room, cuts) => (room, cuts)) == [
    (2, [CutOff { team: :attackers, objective: 4 }, CutOff { team: :attackers, objective: 5 }]),
    (3, [CutOff { team: :attackers, objective: 5 }, CutOff { team: :defenders, objective: 5 }]),
  ]
}

test "the foundry's vault has two approaches, which both go through the cistern" {
  map = examples.foundry
  found = Forecast(map.layout())
  expect found.objectives.map(it => it.attackers.approaches.routes.size) == [3, 2]
  expect found.chokepoints().map((room, cuts) => (map.room_name(room), cuts.size))
    == [("Cistern", 2)]
}
