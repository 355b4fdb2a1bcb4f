// How new trials change whether a distance is in range.
part of range

proof fn a_failure_brings_nothing_into_range(trials: [Trial], trial: Trial, metres: Int) {
  require trials.size < Size.max_items(), trial.carried < metres, not is_in_range(trials, metres)
  claim not is_in_range(trials + [trial], metres)

  tried = trials.filter(it => it.asked >= metres)
  if trial.asked >= metres {
    start = max(tried.size + 1 - trials_remembered, 0)
    if start > 0 {
      prove tried[start - 1..] == [tried[start - 1]] + tried[start..]
    }

    prove not mostly_carried(tried + [trial], metres)
  }
}

proof fn a_success_takes_nothing_out_of_range(trials: [Trial], trial: Trial, metres: Int) {
  require trials.size < Size.max_items(), trial.carried >= trial.asked, is_in_range(trials, metres)
  claim is_in_range(trials + [trial], metres)

  tried = trials.filter(it => it.asked >= metres)
  if trial.asked >= metres {
    start = max(tried.size + 1 - trials_remembered, 0)
    if start > 0 {
      prove tried[start - 1..] == [tried[start - 1]] + tried[start..]
    }

    prove mostly_carried(tried + [trial], metres)
  }
}

proof fn the_latest_trials_decide(trials: [Trial], lately: [Trial], metres: Int) {
  require trials.size + lately.size < Size.max_items()
  require every trial in lately { trial.asked >= metres }
  claim if lately.size >= 6 and every trial in lately { trial.carried < metres } {
    not is_in_range(trials + lately, metres)
  }

  claim if lately.size >= 5 and every trial in lately { trial.carried >= metres } {
    is_in_range(trials + lately, metres)
  }

  tried = trials.filter(it => it.asked >= metres)
  prove (trials + lately).filter(it => it.asked >= metres) == tried + lately
  start = max(tried.size + lately.size - trials_remembered, 0)
  if start <= tried.size {
    prove (tried + lately)[start..] == tried[start..] + lately
  } else {
    prove (tried + lately)[start..] == lately[start - tried.size..]
  }
}
