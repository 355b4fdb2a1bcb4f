// What the proofs about the ladder need: a kind's sessions can be worked out a piece at a time.
part of ladder

proof fn sessions_join(earlier: [Session], middle: [Session], later: [Session], kind: Kind) {
  require earlier.size + middle.size + later.size <= Size.max_items()
  claim identical(
    without_short_kicks(narrowed_to(earlier + middle + later, kind)),
    without_short_kicks(narrowed_to(earlier, kind))
      + without_short_kicks(narrowed_to(middle, kind))
      + without_short_kicks(narrowed_to(later, kind)),
  )

  prove identical(
    narrowed_to(earlier + middle + later, kind),
    narrowed_to(earlier, kind) + narrowed_to(middle, kind) + narrowed_to(later, kind),
  )
}

spec fn full_kicks(entries: [Entry], kind: Kind) -> [Kick] {
  entries
    .filter(entry => entry.kick.kind == kind)
    .map(entry => entry.kick)
    .filter(kick => kick.outcome() != :short)
}

proof fn full_kicks_join(before: [Entry], middle: [Entry], after: [Entry], kind: Kind) {
  claim identical(
    full_kicks(before + middle + after, kind),
    full_kicks(before, kind) + full_kicks(middle, kind) + full_kicks(after, kind),
  )
}

proof fn one_session(session: Session, kind: Kind) {
  spec counted = without_short_kicks(narrowed_to([session], kind))
  spec full = full_kicks(session.entries, kind)
  claim if full.is_empty() {
    counted.is_empty()
  } else {
    counted.size == 1 and identical(counted[0], full)
  }

  (own, narrowed) =
    (session.entries.filter(entry => entry.kick.kind == kind), narrowed_to([session], kind))
  if own.is_empty() {
    prove narrowed.is_empty()
  } else {
    prove narrowed.size == 1
    prove identical(narrowed[0].entries, own)
    prove identical(narrowed[0].kicks().filter(kick => kick.outcome() != :short), full)
  }
}
