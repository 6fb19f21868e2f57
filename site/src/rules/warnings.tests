import ./model { Sketch }

test "the warnings match the model" (sketch: Sketch) {
  (list, layout) = (sketch.list(), sketch.layout())
  rooms = List.filled_by(model.room_count, room => room)
  found = warnings_for(rooms, Forecast(layout))
  (some(attack_from), some(defend_from)) = (layout.attackers, layout.defenders) else {
    expect found.is_empty()
    return
  }

  goals = layout.objectives + [attack_from, defend_from]
  for room in rooms {
    attack = model.least_time(list, attack_from, room)
    defense = model.least_time(list, defend_from, room)
    var expected = List<Problem>()
    sees_the_defenders = layout.sightlines.any(
      (_, line) => not line.is_blocked
        and Set.of([line.from, line.to]) == Set.of([room, defend_from])
    )
    if room == attack_from and sees_the_defenders { expected.push(:starts_in_sight) }
    if layout.objectives.has(room) {
      if attack is none and defense is not none { expected.push(:out_of_reach(:attackers)) }
      if defense is none and attack is not none { expected.push(:out_of_reach(:defenders)) }
      if attack is some(a) and defense is some(d) and a < d { expected.push(:attackers_first) }
      walks = model.every_walk(list, attack_from, room)
      all_overlap = walks.all(one => walks.all(other => one.used.any(id => other.used.has(id))))
      if not walks.is_empty() and all_overlap { expected.push(:one_approach) }
      enemy = model.times_from(list, attack_from)
      is_always_seen = model.every_walk(list, defend_from, room)
        .all(walk => not model.exposures(walk, layout, enemy).is_empty())
      if defense is not none and is_always_seen { expected.push(:defenders_exposed) }
    }

    if attack is none and defense is none {
      expected.push(:unused)
    } else if goals.all(goal => model.least_time(list, room, goal) is none) {
      expected.push(:pit)
    }

    expect found.filter(it => it.room == room).map(it => it.problem) == expected
  }
}
