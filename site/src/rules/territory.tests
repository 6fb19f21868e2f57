import ./model { Sample, Sketch, hall }

test "a team sets out when it gets to a corridor, and stops at the other team" {
  both = Race(model.numbered([hall(0, 2, 2), hall(2, 1, 8)]), 0, 1)
  [attack, defense] = advances(both)[1] else panic("both teams enter this corridor")
  expect [100, 400, 900].map(now => attack.share_at(now)) == [0.0, 0.25, 0.375]
  expect [100, 400, 900].map(now => defense.share_at(now)) == [0.125, 0.5, 0.625]
}

test "the colors fill each corridor, and change just where a meeting is" (samples: List<Sample>) {
  both = Race(model.numbered(model.sampled(samples)), 0, 1)
  found = meetings.meetings(both)
  for id, list in advances(both) {
    expect (list[0].limit + (list.get(1)?.limit else 0.0) - 1.0).abs() < 1e-9
    marked = found.filter_map(it => match it.place {
      :head_on(step, share) if step.corridor == id => some(F64(share.part) / F64(share.whole))
      else => none
    })

    is_defended = list.any(it => it.arrival.team == :defenders)
    expect marked
      == list.filter(it => is_defended and it.arrival.team == :attackers).map(it => it.limit)
  }
}

// The board shows only what has happened by the timeline's moment, which is never past its end.
test "the timeline is long enough to show every meeting, sighting and arrival" (sketch: Sketch) {
  outlook = Forecast(sketch.layout())
  end = end_of_spread(outlook)
  expect outlook.meetings.all(it => it.time <= end)
  expect outlook.sightings.all(it => it.time() <= end)
  for room in 0..model.room_count {
    expect (outlook.race.first_arrival(room)?.time else 0) <= end
  }

  for room in outlook.layout.objectives {
    expect Team.all.all(team => (outlook.race.time_to(team, room) else 0) <= end)
  }
}
