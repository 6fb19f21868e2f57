// How much of each corridor a team has covered at any moment.
import ./corridors { CorridorId, Hundredths, Step }
import ./meetings { is_reverse }
import ./race { Arrival, Race }

// Whoever gets to a room first goes on along each step out of it. `limit` is the share of the step
// that they cover before they come to ground that was covered from the other end.
pub data Advance { step: Step, arrival: Arrival, limit: F64 }

pub fn advances(both: Race) -> Map<CorridorId, List<Advance>> {
  var found = Map<CorridorId, List<Advance>>()
  for step in both.steps {
    arrival = both.first_arrival(step.from) else continue
    limit = limit_of(both, step, arrival.time)
    if limit > 0.0 {
      found.get_or_insert(step.corridor, []).push(Advance { step, arrival, limit })
    }
  }

  found
}

fn limit_of(both: Race, step: Step, entered: Hundredths) -> F64 {
  back = both.steps.first_where(other => is_reverse(other, step)) else return 1.0
  oncoming = both.first_arrival(step.to) else panic("the step itself reaches this room")
  F64(oncoming.time + back.time - entered) / F64(step.time + back.time)
}

pub fn Advance.share_at(self, now: Hundredths) -> F64 {
  (F64(now - @arrival.time) / F64(@step.time)).clamp(0.0, @limit)
}
