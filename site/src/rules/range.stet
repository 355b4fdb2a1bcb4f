// How far someone can kick.
//
// A goal from 20 m says nothing about 45 m. So each distance is judged only by the kicks that were
// taken from at least that far, and is in range if half of the latest ten carried it.
import ./ground { in_metres }
import ./kick { Kick }

part proofs/range

const trials_remembered = 10

const thousand = 1000

// What one kick shows about the leg, in metres: how far out it was taken from, how much of that it
// was asked to carry, and how much it did. The first two differ only for a miss on an angle that
// crossed the line early, which might or might not have had the legs for the rest.
data Trial { taken_from: Int, asked: Int, carried: Int }

// A crooked ball can fly as far as the goal and still land in play. The leg wasn't to blame.
fn drops_short(kick: Kick) -> Bool {
  kick.outcome() == :short and kick.flight() < kick.from.distance()
}

fn trial_of(kick: Kick) -> Trial {
  claim result.taken_from == in_metres(kick.from.distance())
  claim result.carried <= result.asked <= in_metres(kick.from.distance())
  claim if kick.outcome() == :goal {
    result.carried == in_metres(kick.from.distance())
  } else {
    result.carried <= in_metres(kick.flight())
  }

  // A kick that fails counts for all that it flew, up to a metre short of the goal.
  spec has_failed = kick.outcome() == :short and kick.flight() < kick.from.distance()
  claim (result.carried < result.asked) == has_failed
  claim if has_failed {
    result.asked == in_metres(kick.from.distance())
      and result.carried == min(in_metres(kick.flight()), result.asked - 1)
  }

  taken_from = in_metres(kick.from.distance())
  flight = in_metres(kick.flight())

  if drops_short(kick) {
    return Trial { taken_from, asked: taken_from, carried: min(flight, taken_from - 1) }
  }

  // On an angle, a goal can cross the line a little before it has flown as far as the middle. But a
  // kick that was sliced out of bounds only shows that the ball got as far as the line.
  carried = if kick.outcome() == :goal { taken_from } else { min(flight, taken_from) }
  Trial { taken_from, asked: carried, carried }
}

// How the last ten trials from some distance went, or as many as there have been.
data Record { tries: Int, successes: Int }

fn Record.of(tried: [Trial], succeeded: fn(Trial) -> Bool) -> Record {
  latest = tried.last_items(trials_remembered)
  Record { tries: latest.size, successes: latest.count(succeeded) }
}

// At least half of them succeeded.
fn Record.is_good(self) -> Bool { @tries > 0 and 2 * @successes >= @tries }

fn record_of_carrying(trials: [Trial], metres: Int) -> Record {
  Record.of(trials.filter(trial => trial.asked >= metres), trial => trial.carried >= metres)
}

fn is_in_range(trials: [Trial], metres: Int) -> Bool {
  record_of_carrying(trials, metres).is_good()
}

// What the kicks that were taken from beyond the range show. `farthest` is how many metres out the
// farthest of them was from.
pub type Beyond =
  // There have been none.
  | untried
  // All were misses on an angle that crossed the line early, so none has tested the leg.
  | crossed_early(farthest: Int)
  // Some have dropped short, though no more than half of the last ten.
  | sometimes_short(farthest: Int)
  // Over half of the last ten have dropped short.
  | mostly_short

pub data Range { metres: Int, beyond: Beyond }

// Until a kick from farther out has dropped short, the true range may be longer.
pub fn Range.is_limit(self) -> Bool { @beyond is :sometimes_short(_) | :mostly_short }

pub fn Range.learn(kicks: [Kick]) -> Range {
  claim result.metres >= 0
  claim every metres in 1..=result.metres { is_in_range(kicks.map(trial_of), metres) }
  claim not is_in_range(kicks.map(trial_of), result.metres + 1)
  claim result.is_limit() == any kick in kicks { trial_of(kick).asked > result.metres }

  // Nobody is credited with a distance that they've never kicked, or kicked a goal from.
  claim result.metres == 0 or any kick in kicks {
    in_metres(kick.flight()) >= result.metres
      or (kick.outcome() == :goal and in_metres(kick.from.distance()) >= result.metres)
  }

  // What's said about the kicks from beyond the range is true of them.
  spec taken = kicks.filter(kick => in_metres(kick.from.distance()) > result.metres)
  spec last_ten = taken[max(taken.size - 10, 0)..]
  claim (result.beyond == :untried)
    == every kick in kicks { in_metres(kick.from.distance()) <= result.metres }

  claim if result.beyond is :crossed_early(farthest) | :sometimes_short(farthest) {
    every kick in kicks { in_metres(kick.from.distance()) <= farthest }
  }

  claim if result.beyond == :mostly_short {
    2 * last_ten.count(kick => kick.outcome() == :short) > last_ten.size
  }

  trials = kicks.map(trial_of)
  var metres = 0
  while is_in_range(trials, metres + 1) { metres += 1 }
  proof failures_are_short_kicks(kicks, metres)
  Range { metres, beyond: Beyond.of(trials, metres) }
}

fn Beyond.of(trials: [Trial], metres: Int) -> Beyond {
  farther = trials.filter(trial => trial.taken_from > metres)
  farthest = farther.map(trial => trial.taken_from).max() else return :untried
  if farther.all(trial => trial.asked <= metres) { return :crossed_early(farthest) }
  record = Record.of(farther, trial => trial.carried == trial.asked)
  if record.is_good() { :sometimes_short(farthest) } else { :mostly_short }
}

// The range alone says too little about a distance. It can be in range while half of the kicks from
// there drop short, or at the very end of the range while none do. So this has the worst and best
// odds of carrying each whole metre that the diary bears out, in thousandths.
pub data Carry { worst: List<Int>, best: List<Int> } where not best.is_empty()

pub fn Carry.learn(kicks: [Kick]) -> Carry {
  trials = kicks.map(trial_of)
  var worst: List<Int> = [0], best: List<Int> = [thousand]
  for metres in 1..=(trials.map(trial => trial.asked).max() else 0) {
    record = record_of_carrying(trials, metres)

    // One more kick is counted, as short for the worst odds and as carried for the best, so that a
    // lone kick isn't the whole story.
    worst.push((thousand * record.successes).ceil_div(record.tries + 1))
    best.push(thousand * (record.successes + 1) / (record.tries + 1))
  }

  // Nobody is likelier to carry a distance than a shorter one.
  for metres in 1..best.size { best[metres] = min(best[metres], best[metres - 1]) }
  for metres in reverse 1..worst.size { worst[metres - 1] = max(worst[metres - 1], worst[metres]) }
  Carry { worst, best }
}

// Nothing is promised beyond the longest distance that has been tried.
pub fn Carry.worst_chance(self, metres: Int) -> F64 {
  if metres < @worst.size { F64(@worst[metres]) / F64(thousand) } else { 0.0 }
}

pub fn Carry.best_chance(self, metres: Int) -> F64 {
  F64(@best[min(metres, @best.size - 1)]) / F64(thousand)
}

// No kick from inside a kicker's range can lengthen it, however well it's struck.
pub proof fn close_kicks_add_no_range(kicks: [Kick], kick: Kick) {
  require kicks.size < Size.max_items()
  require in_metres(kick.from.distance()) <= Range.learn(kicks).metres
  claim Range.learn(kicks + [kick]).metres <= Range.learn(kicks).metres
}

// Nor can a short kick that flew no farther than the range.
pub proof fn short_kicks_add_no_range(kicks: [Kick], kick: Kick) {
  require kicks.size < Size.max_items()
  require kick.outcome() == :short, in_metres(kick.flight()) <= Range.learn(kicks).metres
  claim Range.learn(kicks + [kick]).metres <= Range.learn(kicks).metres

  (trials, trial, next) = (kicks.map(trial_of), trial_of(kick), Range.learn(kicks).metres + 1)
  a_failure_brings_nothing_into_range(trials, trial, next)
}

// A goal never shortens the range, and nor does a kick that flew as far, wherever it came down.
pub proof fn full_kicks_cost_no_range(kicks: [Kick], kick: Kick) {
  require kicks.size < Size.max_items()
  require kick.outcome() == :goal or kick.flight() >= kick.from.distance()
  claim Range.learn(kicks + [kick]).metres >= Range.learn(kicks).metres

  (trials, trial) = (kicks.map(trial_of), trial_of(kick))
  next = Range.learn(kicks + [kick]).metres + 1
  if next <= Range.learn(kicks).metres { a_success_takes_nothing_out_of_range(trials, trial, next) }
}

// Whatever went before, six short kicks in a row from at least some distance, none of which flew
// that far, bring the range below it. It's then shown as a limit.
pub proof fn short_kicks_lower_range(kicks: [Kick], lately: [Kick], metres: Int) {
  require lately.size >= 6, kicks.size + lately.size < Size.max_items()
  require every kick in lately {
    kick.outcome() == :short
      and in_metres(kick.flight()) < metres <= in_metres(kick.from.distance())
  }

  claim Range.learn(kicks + lately).metres < metres
  claim Range.learn(kicks + lately).is_limit()

  the_latest_trials_decide(kicks.map(trial_of), lately.map(trial_of), metres)
}

// And five in a row that carry a distance, from at least that far out, bring it into range.
pub proof fn long_kicks_raise_range(kicks: [Kick], lately: [Kick], metres: Int) {
  require lately.size >= 5, kicks.size + lately.size < Size.max_items()
  require every kick in lately {
    metres <= in_metres(kick.flight())
      and metres <= in_metres(kick.from.distance())
      and kick.outcome() != :short
  }

  claim Range.learn(kicks + lately).metres >= metres

  next = Range.learn(kicks + lately).metres + 1
  if next <= metres {
    the_latest_trials_decide(kicks.map(trial_of), lately.map(trial_of), next)
  }
}

// A goal carries the whole distance that it was kicked from, wherever it crossed the line.
pub proof fn goals_raise_range(kicks: [Kick], lately: [Kick], metres: Int) {
  require lately.size >= 5, kicks.size + lately.size < Size.max_items()
  require every kick in lately {
    kick.outcome() == :goal and metres <= in_metres(kick.from.distance())
  }

  claim Range.learn(kicks + lately).metres >= metres

  next = Range.learn(kicks + lately).metres + 1
  if next <= metres {
    the_latest_trials_decide(kicks.map(trial_of), lately.map(trial_of), next)
  }
}
