// How new trials change whether a distance is in range, and what those from beyond it show.
part of range

proof fn a_failure_brings_nothing_into_range(trials: [Trial], trial: Trial, metres: Int) {
  require trials.size < Size.max_items(), trial.carried < metres, not is_in_range(trials, metres)
  claim not is_in_range(trials + [trial], metres)

  tried = trials.filter(it => it.asked >= metres)
  if trial.asked >= metres {
    start = max(tried.size + 1 - trials_remembered, 0)
    if start > 0 {
      prove tried[start - 1..] == [tried[start - 1]] + tried[start..]
    }

    prove not Record.of(tried + [trial], it => it.carried >= metres).is_good()
  }
}

proof fn a_success_takes_nothing_out_of_range(trials: [Trial], trial: Trial, metres: Int) {
  require trials.size < Size.max_items(), trial.carried >= trial.asked, is_in_range(trials, metres)
  claim is_in_range(trials + [trial], metres)

  tried = trials.filter(it => it.asked >= metres)
  if trial.asked >= metres {
    start = max(tried.size + 1 - trials_remembered, 0)
    if start > 0 {
      prove tried[start - 1..] == [tried[start - 1]] + tried[start..]
    }

    prove Record.of(tried + [trial], it => it.carried >= metres).is_good()
  }
}

proof fn the_latest_trials_decide(trials: [Trial], lately: [Trial], metres: Int) {
  require trials.size + lately.size < Size.max_items()
  require every trial in lately { trial.asked >= metres }
  claim if lately.size >= 6 and every trial in lately { trial.carried < metres } {
    not is_in_range(trials + lately, metres)
  }

  claim if lately.size >= 5 and every trial in lately { trial.carried >= metres } {
    is_in_range(trials + lately, metres)
  }

  tried = trials.filter(it => it.asked >= metres)
  prove (trials + lately).filter(it => it.asked >= metres) == tried + lately
  start = max(tried.size + lately.size - trials_remembered, 0)
  if start <= tried.size {
    prove (tried + lately)[start..] == tried[start..] + lately
  } else {
    prove (tried + lately)[start..] == lately[start - tried.size..]
  }
}

proof fn failures_are_short_kicks(kicks: [Kick], metres: Int) {
  spec taken = kicks.filter(kick => in_metres(kick.from.distance()) > metres)
  spec last_ten = taken[max(taken.size - 10, 0)..]
  claim if Beyond.of(kicks.map(trial_of), metres) == :mostly_short {
    2 * last_ten.count(kick => kick.outcome() == :short) > last_ten.size
  }

  farther = kicks.map(trial_of).filter(it => it.taken_from > metres)
  prove identical(farther, taken.map(trial_of))
  prove identical(farther.last_items(trials_remembered), last_ten.map(trial_of))
  prove last_ten.map(trial_of).count(it => it.carried == it.asked)
      + last_ten.count(kick => kick.outcome() == :short)
    >= last_ten.size
}
