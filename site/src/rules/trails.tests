import ./model { Sketch }

// The trail leaves `start` and has no gaps. Returns the room that its last step leads to.
fn follow(trail: Trail, start: RoomId?) -> RoomId? {
  var here = start
  for step in trail.steps {
    expect here == step.from
    here = step.to
  }

  here
}

fn time_taken(trail: Trail) -> F64 {
  last = trail.steps[trail.steps.size - 1]
  F64(trail.steps.sum(step => step.time)) - F64(last.time) * (1.0 - trail.last_share)
}

fn start_of(sketch: Sketch, team: Team) -> RoomId? {
  if team == :attackers { sketch.layout().attackers } else { sketch.layout().defenders }
}

test "each team's trail to a meeting runs from its start to that spot" (sketch: Sketch) {
  outlook = Forecast(sketch.layout())
  for index, meeting in outlook.meetings {
    traced = behind(outlook, :meeting(index))
    for team in Team.all {
      (end, is_waiting) = match meeting.place {
        :room(room) => (room, false)
        :head_on(step, _) => (if team == :attackers { step.to } else { step.from }, false)
        :landing(step, jumper) => (step.to, team != jumper)
      }

      own = traced.filter(it => it.team == team)
      if start_of(sketch, team) == end and meeting.place is not :head_on(_, _) {
        expect own.is_empty()
        continue
      }

      expect own.size == 1 and follow(own[0], start_of(sketch, team)) == end
      expect -1e-6 < time_taken(own[0]) - F64(own[0].time) < 1.0
      expect if is_waiting { own[0].time < meeting.time } else { own[0].time == meeting.time }
    }
  }

  expect behind(outlook, :meeting(outlook.meetings.size)).is_empty()
}

test "an objective's trails are its own team's, and take the times that are reported" (
  sketch: Sketch,
) {
  outlook = Forecast(sketch.layout())
  for objective in outlook.objectives {
    for team in Team.all {
      access = objective.access(team)
      quickest = behind(outlook, :fastest(team, objective.room))
      separate = behind(outlook, :approaches(team, objective.room))
      expect quickest.sum(it => it.time) == (outlook.race.time_to(team, objective.room) else 0)
      expect separate.map(it => it.time) == access.approaches.routes.map(it => it.time)
      expect gates(outlook, :approaches(team, objective.room)) == access.approaches.gates
      for trail in quickest + separate {
        expect trail.team == team and follow(trail, start_of(sketch, team)) == objective.room
      }
    }
  }

  // A figure may still be pinned when its room stops being an objective.
  for room in 0..model.room_count {
    if outlook.layout.objectives.has(room) { continue }
    for team in Team.all {
      for topic in [
        Topic.fastest(team, room),
        :approaches(team, room),
        :cover(team, room),
        :round_trip(team, room),
      ] {
        expect behind(outlook, topic).is_empty()
      }
    }
  }

  for rotation in outlook.rotations {
    traced = behind(outlook, :rotation(rotation.from, rotation.to))
    expect traced.map(it => (it.team, follow(it, rotation.from), it.time))
      == (rotation.route.map(it => [(Team.defenders, some(rotation.to), it.time)].list()) else [])
  }
}

test "a chokepoint has a trail through it for each team and objective that it cuts off" (
  sketch: Sketch,
) {
  outlook = Forecast(sketch.layout())
  for room, cuts in outlook.chokepoints() {
    traced = behind(outlook, :chokepoint(room))
    expect traced.map(it => (it.team, follow(it, start_of(sketch, it.team))))
      == cuts.map(cut => (cut.team, some(cut.objective)))
    expect traced.all(trail => trail.steps.any(step => step.to == room))
  }
}

test "each team's trail to a sightline runs from its start to its own end" (sketch: Sketch) {
  outlook = Forecast(sketch.layout())
  for id, _ in outlook.layout.sightlines {
    traced = behind(outlook, :sighting(id))
    sighting = outlook.sightings.first_where(it => it.sightline == id) else {
      expect traced.is_empty()
      continue
    }

    for team in Team.all {
      (post, start) = (sighting.post(team), start_of(sketch, team))
      ends = traced.filter(it => it.team == team).map(it => (follow(it, start), it.time))
      expect if start == post.room {
        ends.is_empty()
      } else {
        ends == [(some(post.room), post.time)]
      }
    }
  }
}
