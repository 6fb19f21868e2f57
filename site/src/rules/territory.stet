// How much of each corridor a team has covered at any moment.
import ./corridors { CorridorId, Hundredths, Step }
import ./forecast { Forecast }
import ./meetings { is_reverse }
import ./race { Arrival, Race, Team }
import ./routes { Route }

// Whoever gets to a room first goes on along each step out of it. `limit` is the share of the step
// that they cover before they come to ground that was covered from the other end.
pub data Advance { step: Step, arrival: Arrival, limit: F64 }

pub fn advances(both: Race) -> Map<CorridorId, List<Advance>> {
  var found = Map<CorridorId, List<Advance>>()
  for step in both.steps {
    arrival = both.first_arrival(step.from) else continue
    limit = limit_of(both, step, arrival.time)
    if limit > 0.0 {
      found.get_or_insert(step.corridor, []).push(Advance { step, arrival, limit })
    }
  }

  found
}

fn limit_of(both: Race, step: Step, entered: Hundredths) -> F64 {
  back = both.steps.first_where(other => is_reverse(other, step)) else return 1.0
  oncoming = both.first_arrival(step.to) else panic("the step itself reaches this room")
  F64(oncoming.time + back.time - entered) / F64(step.time + back.time)
}

pub fn Advance.share_at(self, now: Hundredths) -> F64 {
  (F64(now - @arrival.time) / F64(@step.time)).clamp(0.0, @limit)
}

fn Advance.end_time(self) -> Hundredths {
  @arrival.time + (@limit * F64(@step.time)).round().to_int_clamped(0, @step.time)
}

// The moment when the last ground is covered, the last team gets to the last objective, and the
// last sightline lights up.
pub fn end_of_spread(outlook: Forecast) -> Hundredths {
  var ends = advances(outlook.race).values().flat_map(list => list.map(it => it.end_time()))
  for objective in outlook.objectives {
    ends += Team.all.filter_map(team => outlook.race.time_to(team, objective.room))
  }

  ends += outlook.sightings.map(it => it.time())
  ends.max() else 0
}

// The step that someone on this route is taking, and the share of it that's behind them. It's none
// once they've arrived.
pub fn progress_along(route: Route, now: Hundredths) -> (Step, F64)? {
  var left = now
  for step in route.steps {
    if left < step.time { return (step, F64(left) / F64(step.time)) }
    left -= step.time
  }

  none
}
