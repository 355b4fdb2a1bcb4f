// Earlier and later kicks that are like for like, with the marks that each got.
//
// Each kind is matched by itself. pairing.stet picks the spots, and this adds how the kicks went.
import ./ground { Spot }
import ./kick { Kick, of_kind }
import ./kind { Kind }
import ./luck { Gains }
import ./marks { Marks, mark_of, no_marks, rounded }
import ./pairing { Pair, are_like_for_like, kicks_from, pair_up }

// A pair of kicks, with the marks of all the kicks of their kind from each one's spot. A matched
// kick counts as their average, so it doesn't matter which of them it was.
pub type Match { pub readonly pair: Pair, pub readonly before: Marks, pub readonly after: Marks }
  claim @before.count > 0 and @after.count > 0

// The later spot's accuracy less the earlier one's.
pub spec fn Match.gain(self) -> Int { rounded(@after) - rounded(@before) }

pub fn match_up(before: [Kick], after: [Kick]) -> List<Match> {
  claim result
    == Kind.all.flat_map(kind => match_one_kind(of_kind(before, kind), of_kind(after, kind)))
  claim every kind: Kind {
    every spot: Spot {
      result.size
        >= min(count_from(of_kind(before, kind), spot), count_from(of_kind(after, kind), spot))
    }
  }

  claim if is_unchanged_in_every_kind(before, after) {
    every found in result { found.gain() == 0 }
  }

  claim every found in result {
    (if found.gain() > 0 { is_straighter_in_some_kind(after, before) })
      and (if found.gain() < 0 { is_straighter_in_some_kind(before, after) })
  }

  Kind.all.flat_map(kind => match_one_kind(of_kind(before, kind), of_kind(after, kind)))
}

// A diary of one kind is matched as if there were no kinds.
pub proof fn one_kind_is_matched_as_a_whole(before: [Kick], after: [Kick], kind: Kind) {
  require every kick in before { kick.kind == kind }, every kick in after { kick.kind == kind }
  claim if match_up(before, after) returns by_kind {
    if match_one_kind(before, after) returns as_a_whole { by_kind == as_a_whole }
  }

  prove identical(of_kind(before, kind), before) and identical(of_kind(after, kind), after)
  prove every other: Kind {
    other == kind or match_one_kind(of_kind(before, other), of_kind(after, other)).is_empty()
  }

  prove match_one_kind(of_kind(before, kind), of_kind(after, kind)) == match_one_kind(before, after)

  filter_flat_map(
    Kind.all,
    it => it == kind,
    it => match_one_kind(of_kind(before, it), of_kind(after, it)),
  )
  prove identical(Kind.all.filter(it => it == kind), [kind]) by { cases kind }
}

fn match_one_kind(before: [Kick], after: [Kick]) -> List<Match> {
  claim if before.is_empty() { result.is_empty() }
  claim result.map(found => found.pair) == pair_up(marked_spots(before), marked_spots(after))
  claim every found in result {
    are_from(found.before, before, found.pair.earlier)
      and are_from(found.after, after, found.pair.later)
  }

  claim every spot: Spot {
    result.size >= min(count_from(before, spot), count_from(after, spot))
  }

  claim if is_unchanged_at_every_spot(before, after) {
    every found in result { found.gain() == 0 }
  }

  claim every found in result {
    (if found.gain() > 0 { is_straighter_like_for_like(after, before) })
      and (if found.gain() < 0 { is_straighter_like_for_like(before, after) })
  }

  (earlier, later) = (marks_by_spot(before), marks_by_spot(after))
  matches = pair_up(marked_spots(before), marked_spots(after))
    .map(pair => Match { pair, before: earlier[pair.earlier], after: later[pair.later] })

  prove every found in matches { count_from(before, found.pair.earlier) > 0 }
  prove matches.is_empty() or count_from(before, matches[0].pair.earlier) > 0

  // Whichever way a pair differs, its own two spots bear that out.
  prove every found in matches {
    (if found.gain() > 0 { is_straighter_like_for_like(after, before) })
      and (if found.gain() < 0 { is_straighter_like_for_like(before, after) })
  } by {
    prove accuracy_from(before, found.pair.earlier) == rounded(found.before)
    prove accuracy_from(after, found.pair.later) == rounded(found.after)
    prove are_like_for_like(found.pair.earlier, found.pair.later)
      and are_like_for_like(found.pair.later, found.pair.earlier)
  }

  matches
}

fn marked_spots(kicks: [Kick]) -> List<Spot> {
  claim every spot: Spot { result.has(spot) == (count_from(kicks, spot) > 0) }
  claim every spot: Spot { kicks_from(result, spot) == count_from(kicks, spot) }

  kicks.filter(kick => mark_of(kick) is not none).map(kick => kick.from)
}

fn marks_by_spot(kicks: [Kick]) -> Map<Spot, Marks> {
  claim every spot, marks in result { marks.accuracy() == accuracy_from(kicks, spot) }
  claim every spot, marks in result { marks.count > 0 and are_from(marks, kicks, spot) }

  var by_spot = Map<Spot, Marks>()
  for at, kick in kicks {
    invariant every spot: Spot {
      marks = by_spot.get(spot) else no_marks
      marks.count == count_from(kicks[..at], spot) and marks.total == total_from(kicks[..at], spot)
    }

    mark = mark_of(kick) else continue
    by_spot[kick.from] = (by_spot.get(kick.from) else no_marks).plus(mark)
  }

  by_spot
}

fn Match.fine_gain(self) -> Int {
  claim (result - 100 * @gain()).abs() <= 100

  @after.fine_average() - @before.fine_average()
}

// Averaging hides how much the kicks from one spot differ, so their variance is added back.
fn Match.fine_square(self) -> Int {
  @fine_gain() * @fine_gain() + @before.fine_variance() + @after.fine_variance()
}

pub fn gains_in(matches: [Match]) -> Gains {
  claim result.count == matches.size
  claim (result.total - 100 * matches.sum(it => it.gain())).abs() <= 100 * matches.size

  var total = 0, squares = 0
  for found in matches {
    total += found.fine_gain()
    squares += found.fine_square()
  }

  Gains { count: matches.size, total, squares }
}

pub spec fn is_straighter_in_some_kind(these: [Kick], those: [Kick]) -> Bool {
  any kind: Kind {
    is_straighter_like_for_like(of_kind(these, kind), of_kind(those, kind))
  }
}

pub spec fn is_unchanged_in_every_kind(before: [Kick], after: [Kick]) -> Bool {
  every kind: Kind {
    is_unchanged_at_every_spot(of_kind(before, kind), of_kind(after, kind))
  }
}

spec fn is_straighter_like_for_like(these: [Kick], those: [Kick]) -> Bool {
  any here: Spot {
    any there: Spot {
      are_like_for_like(here, there)
        and accuracy_from(these, here) is some(better)
        and accuracy_from(those, there) is some(worse)
        and better > worse
    }
  }
}

spec fn is_unchanged_at_every_spot(before: [Kick], after: [Kick]) -> Bool {
  every spot: Spot { accuracy_from(before, spot) == accuracy_from(after, spot) }
}

spec fn are_from(marks: Marks, kicks: [Kick], spot: Spot) -> Bool {
  marks.count == count_from(kicks, spot) and marks.total == total_from(kicks, spot)
}

spec fn accuracy_from(kicks: [Kick], spot: Spot) -> Int? {
  (count, total) = (count_from(kicks, spot), total_from(kicks, spot))
  if count == 0 { none } else { (2 * total + count) / (2 * count) }
}

pub spec fn count_from(kicks: [Kick], spot: Spot) -> Int {
  kicks.count(kick => kick.from == spot and mark_of(kick) is not none)
}

spec fn total_from(kicks: [Kick], spot: Spot) -> Int {
  kicks.sum(kick => if kick.from == spot { mark_of(kick) else 0 } else { 0 })
}
