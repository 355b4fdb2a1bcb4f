// How far someone can kick.
//
// A goal from 20 m says nothing about 45 m. So each distance is judged only by the kicks that were
// taken from at least that far, and is in range if half of the latest ten carried it.
import ./ground { in_metres }
import ./kick { Kick }

pub const trials_remembered = 10

// What a kick was asked to carry, and how much of that it did, in metres.
data Trial { asked: Int, carried: Int }

fn trial_of(kick: Kick) -> Trial {
  claim result.carried <= result.asked <= in_metres(kick.from.distance())
  claim result.carried <= in_metres(kick.flight())
  claim (result.carried < result.asked) == (kick.outcome() == :short)

  distance = in_metres(kick.from.distance())
  flight = in_metres(kick.flight())
  if kick.outcome() == :short {
    return Trial { asked: distance, carried: min(flight, distance - 1) }
  }

  // A kick that was sliced out of bounds only shows that the ball got as far as the line.
  Trial { asked: min(flight, distance), carried: min(flight, distance) }
}

fn is_in_range(trials: [Trial], metres: Int) -> Bool {
  mostly_carried(trials.filter(trial => trial.asked >= metres), metres)
}

fn mostly_carried(trials: [Trial], metres: Int) -> Bool {
  latest = trials[max(trials.size - trials_remembered, 0)..]
  not latest.is_empty() and 2 * latest.count(trial => trial.carried >= metres) >= latest.size
}

// If `is_limit` is false, nothing has been tried from farther out, so the true range may be longer.
pub data Range { metres: Int, is_limit: Bool }

pub fn Range.learn(kicks: [Kick]) -> Range {
  claim result.metres >= 0
  claim every metres in 1..=result.metres { is_in_range(kicks.map(trial_of), metres) }
  claim not is_in_range(kicks.map(trial_of), result.metres + 1)

  // Nobody is credited with a distance that they've never kicked.
  claim result.metres == 0 or any kick in kicks { in_metres(kick.flight()) >= result.metres }

  trials = kicks.map(trial_of)
  var metres = 0
  while is_in_range(trials, metres + 1) { metres += 1 }
  Range { metres, is_limit: trials.any(trial => trial.asked > metres) }
}

// No kick from inside a kicker's range can lengthen it, however well it's struck.
pub proof fn close_kicks_add_no_range(kicks: [Kick], kick: Kick) {
  require kicks.size < Size.max_items()
  require in_metres(kick.from.distance()) <= Range.learn(kicks).metres
  claim Range.learn(kicks + [kick]).metres <= Range.learn(kicks).metres
}
