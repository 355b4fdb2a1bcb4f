// Whether someone is kicking better than they were.
//
// Goals can't tell, since anyone kicks more of them from closer in. Two things keep this fair. A
// kick is marked on its angle alone, and it's compared only with a kick of the same kind and
// difficulty from about the same distance.
import fields
import ./difficulty { Difficulty }
import ./ground { Spot }
import ./kick { Kick, of_kind }
import ./kind { Kind }
import ./luck { Gains, beats_any_luck, squares_keep_order }
import ./marks { Marks, mark_of, no_marks, rounded }
import ./pairing { Pair, are_like_for_like, kicks_from, pair_up }

part proofs/progress

// With fewer like-for-like kicks than this on each side, there's no verdict.
pub const fewest_for_a_verdict = 10

// A typical kicker's marks have a standard deviation of about 20. So over n kicks a side, a change
// is two standard errors from nothing when n times its square reaches 2² × 2 × 20². A few kicks can
// bunch by chance, so nobody is allowed less luck than this.
const typical_luck = 3200

// The earlier and later kicks of one difficulty that were matched with each other.
pub data Comparison { difficulty: Difficulty, before: Marks, after: Marks }
pub Comparison is fields.Fields

// A pair of kicks, with the marks of all the kicks of their kind from each one's spot. A matched
// kick counts as their average, so it doesn't matter which of them it was.
type Match { pair: Pair, before: Marks, after: Marks }
  claim @before.count > 0 and @after.count > 0

// The later spot's accuracy less the earlier one's.
spec fn Match.gain(self) -> Int { rounded(@after) - rounded(@before) }

spec fn are_from(marks: Marks, kicks: [Kick], spot: Spot) -> Bool {
  marks.count == count_from(kicks, spot) and marks.total == total_from(kicks, spot)
}

fn match_up(before: [Kick], after: [Kick]) -> List<Match> {
  claim result
    == Kind.all.flat_map(kind => match_one_kind(of_kind(before, kind), of_kind(after, kind)))
  claim every kind: Kind {
    every spot: Spot {
      result.size
        >= min(count_from(of_kind(before, kind), spot), count_from(of_kind(after, kind), spot))
    }
  }

  claim if is_unchanged_in_every_kind(before, after) {
    every found in result { found.gain() == 0 }
  }

  claim every found in result {
    (if found.gain() > 0 { is_straighter_in_some_kind(after, before) })
      and (if found.gain() < 0 { is_straighter_in_some_kind(before, after) })
  }

  Kind.all.flat_map(kind => match_one_kind(of_kind(before, kind), of_kind(after, kind)))
}

// A diary of one kind is matched as if there were no kinds.
pub proof fn one_kind_is_matched_as_a_whole(before: [Kick], after: [Kick], kind: Kind) {
  require every kick in before { kick.kind == kind }, every kick in after { kick.kind == kind }
  claim if match_up(before, after) returns by_kind {
    if match_one_kind(before, after) returns as_a_whole { by_kind == as_a_whole }
  }

  prove identical(of_kind(before, kind), before) and identical(of_kind(after, kind), after)
  prove every other: Kind {
    other == kind or match_one_kind(of_kind(before, other), of_kind(after, other)).is_empty()
  }

  prove match_one_kind(of_kind(before, kind), of_kind(after, kind)) == match_one_kind(before, after)

  filter_flat_map(
    Kind.all,
    it => it == kind,
    it => match_one_kind(of_kind(before, it), of_kind(after, it)),
  )
  prove identical(Kind.all.filter(it => it == kind), [kind]) by { cases kind }
}

fn match_one_kind(before: [Kick], after: [Kick]) -> List<Match> {
  claim if before.is_empty() { result.is_empty() }
  claim result.map(found => found.pair) == pair_up(marked_spots(before), marked_spots(after))
  claim every found in result {
    are_from(found.before, before, found.pair.earlier)
      and are_from(found.after, after, found.pair.later)
  }

  claim every spot: Spot {
    result.size >= min(count_from(before, spot), count_from(after, spot))
  }

  claim if is_unchanged_at_every_spot(before, after) {
    every found in result { found.gain() == 0 }
  }

  claim every found in result {
    (if found.gain() > 0 { is_straighter_like_for_like(after, before) })
      and (if found.gain() < 0 { is_straighter_like_for_like(before, after) })
  }

  (earlier, later) = (marks_by_spot(before), marks_by_spot(after))
  matches = pair_up(marked_spots(before), marked_spots(after))
    .map(pair => Match { pair, before: earlier[pair.earlier], after: later[pair.later] })

  prove every found in matches { count_from(before, found.pair.earlier) > 0 }
  prove matches.is_empty() or count_from(before, matches[0].pair.earlier) > 0

  // Whichever way a pair differs, its own two spots bear that out.
  prove every found in matches {
    (if found.gain() > 0 { is_straighter_like_for_like(after, before) })
      and (if found.gain() < 0 { is_straighter_like_for_like(before, after) })
  } by {
    prove accuracy_from(before, found.pair.earlier) == rounded(found.before)
    prove accuracy_from(after, found.pair.later) == rounded(found.after)
    prove are_like_for_like(found.pair.earlier, found.pair.later)
      and are_like_for_like(found.pair.later, found.pair.earlier)
  }

  matches
}

pub fn comparisons(before: [Kick], after: [Kick]) -> List<Comparison> {
  // The table has the same kicks as the verdict.
  spec all = match_up(before, after)
  claim result.sum(row => row.before.count) == all.size
  claim result.sum(row => row.after.total - row.before.total) == all.sum(it => it.gain())

  claim every row in result {
    (if row.after.total > row.before.total { is_straighter_in_some_kind(after, before) })
      and (if row.after.total < row.before.total { is_straighter_in_some_kind(before, after) })
      and (if is_unchanged_in_every_kind(before, after) { row.after.total == row.before.total })
      and row.after.count == row.before.count
  }

  by_difficulty(match_up(before, after))
}

fn by_difficulty(matches: [Match]) -> List<Comparison> {
  claim result.size == 4
  claim every i, row in result { Int(row.difficulty) == i and adds_up(row, matches) }
  claim result.sum(row => row.before.count) == matches.size
  claim result.sum(row => row.after.total - row.before.total) == matches.sum(it => it.gain())

  var rows =
    Difficulty.all.map(difficulty => Comparison { difficulty, before: no_marks, after: no_marks })
  for at, found in matches {
    invariant every i, row in rows { Int(row.difficulty) == i and adds_up(row, matches[..at]) }

    was = found.before.accuracy() else panic("an unmarked kick was paired")
    now = found.after.accuracy() else panic("an unmarked kick was paired")
    prove now - was == found.gain()
    edit row = rows[Int(Difficulty.of(found.pair.earlier))]
    row.before = row.before.plus(was)
    row.after = row.after.plus(now)
  }

  rows
}

fn Match.fine_gain(self) -> Int {
  claim (result - 100 * @gain()).abs() <= 100

  @after.fine_average() - @before.fine_average()
}

// Averaging hides how much the kicks from one spot differ, so their variance is added back.
fn Match.fine_square(self) -> Int {
  @fine_gain() * @fine_gain() + @before.fine_variance() + @after.fine_variance()
}

fn gains_in(matches: [Match]) -> Gains {
  claim result.count == matches.size
  claim (result.total - 100 * matches.sum(it => it.gain())).abs() <= 100 * matches.size

  var total = 0, squares = 0
  for found in matches {
    total += found.fine_gain()
    squares += found.fine_square()
  }

  Gains { count: matches.size, total, squares }
}

pub fn Comparison.change(self) -> Int? {
  claim (result is none) == (@before.count == 0 or @after.count == 0)
  claim if result is some(gain) and @after.count == @before.count {
    (gain * @before.count - (@after.total - @before.total)).abs() < @before.count
  }

  claim if result is some(gain) and @after.count == @before.count {
    (if gain > 0 { @after.total > @before.total })
      and (if gain < 0 { @after.total < @before.total })
  }

  (try @after.accuracy()) - (try @before.accuracy())
}

fn marked_spots(kicks: [Kick]) -> List<Spot> {
  claim every spot: Spot { result.has(spot) == (count_from(kicks, spot) > 0) }
  claim every spot: Spot { kicks_from(result, spot) == count_from(kicks, spot) }

  kicks.filter(kick => mark_of(kick) is not none).map(kick => kick.from)
}

fn marks_by_spot(kicks: [Kick]) -> Map<Spot, Marks> {
  claim every spot, marks in result { marks.accuracy() == accuracy_from(kicks, spot) }
  claim every spot, marks in result { marks.count > 0 and are_from(marks, kicks, spot) }

  var by_spot = Map<Spot, Marks>()
  for at, kick in kicks {
    invariant every spot: Spot {
      marks = by_spot.get(spot) else no_marks
      marks.count == count_from(kicks[..at], spot) and marks.total == total_from(kicks[..at], spot)
    }

    mark = mark_of(kick) else continue
    by_spot[kick.from] = (by_spot.get(kick.from) else no_marks).plus(mark)
  }

  by_spot
}

pub type Verdict = unknown | slipping | steady | improving

// `change` is in marks, and `compared` is how many kicks on each side it rests on.
pub data Progress { verdict: Verdict, change: Int, compared: Int }

pub fn Progress.between(before: [Kick], after: [Kick]) -> Progress {
  spec all = match_up(before, after)
  spec whole_gain = all.sum(it => it.gain())

  // "Can't tell yet" means just that fewer than ten kicks were matched.
  claim result.compared == all.size
  claim (result.verdict == :unknown) == (all.size < 10)
  claim every kind: Kind {
    every spot: Spot {
      if count_from(of_kind(before, kind), spot) >= 10
          and count_from(of_kind(after, kind), spot) >= 10 {
        result.verdict != :unknown
      }
    }
  }

  // The change is the average over all of the matched kicks, but for rounding.
  claim all.size == 0 or (result.change * all.size - whole_gain).abs() < 2 * all.size

  // A verdict goes the way that they do, taken together, and by more than luck.
  claim if result.verdict == :improving {
    whole_gain > 0 and result.change > 0 and gains_in(all).total > 0
  }

  claim if result.verdict == :slipping {
    whole_gain < 0 and result.change < 0 and gains_in(all).total < 0
  }

  claim if result.verdict is :improving | :slipping {
    result.change * result.change * all.size >= 3200 and gains_in(all).is_beyond_luck()
  }

  // A clear change is never missed: 45 marks over 10 kicks, for instance, or 16 over 100.
  claim every marks in 3..=100 {
    if is_clear(marks, all.size) {
      (if whole_gain >= marks * all.size { result.verdict == :improving })
        and (if whole_gain <= -marks * all.size { result.verdict == :slipping })
    }
  }

  // However the mix of shots has changed, nobody improves without being straighter from some spot
  // than they were with that kind from one like it. Nor does anyone slip just by taking on longer
  // or harder shots, or their other foot.
  claim if result.verdict == :improving { is_straighter_in_some_kind(after, before) }
  claim if result.verdict == :slipping { is_straighter_in_some_kind(before, after) }

  // Someone who's just as straight as before with each kind from each spot hasn't changed at all.
  claim if is_unchanged_in_every_kind(before, after) {
    result.change == 0 and result.verdict is :steady | :unknown
  }

  matches = match_up(before, after)
  change = average_change(by_difficulty(matches))
  gains = gains_in(matches)
  verdict = verdict_on(change, gains)
  prove every marks in 3..=100 {
    if is_clear(marks, all.size) {
      (if whole_gain >= marks * all.size { verdict == :improving })
        and (if whole_gain <= -marks * all.size { verdict == :slipping })
    }
  } by {
    clear_changes_get_a_verdict(marks, whole_gain, change, gains)
  }

  Progress { verdict, change, compared: matches.size }
}

// The average of the rows' changes, with each counted once for each of its pairs.
fn average_change(rows: [Comparison]) -> Int {
  proved require every row in rows {
    row.after.count == row.before.count
      and (if row.before.count == 0 { row.after.total == row.before.total })
  }

  spec pairs = rows.sum(row => row.before.count)
  spec whole_gain = rows.sum(row => row.after.total - row.before.total)
  claim if pairs > 0 { (result * pairs - whole_gain).abs() < 2 * pairs } else { result == 0 }
  claim (if result > 0 { whole_gain > 0 }) and (if result < 0 { whole_gain < 0 })

  var compared = 0, gained = 0
  for at, row in rows {
    invariant compared == rows[..at].sum(it => it.before.count) and compared >= 0
    invariant (gained - rows[..at].sum(it => it.after.total - it.before.total)).abs()
      < max(compared, 1)

    gain = row.change() else continue
    compared += row.before.count
    gained += gain * row.before.count
  }

  if compared == 0 { 0 } else { gained / compared }
}

// Whether an average change of this many marks is more than even the wildest kicker's luck, with
// two marks to spare for rounding.
spec fn is_clear(marks: Int, pairs: Int) -> Bool {
  pairs >= 10 and beats_any_luck(marks - 2, pairs)
}

spec fn is_straighter_in_some_kind(these: [Kick], those: [Kick]) -> Bool {
  any kind: Kind {
    is_straighter_like_for_like(of_kind(these, kind), of_kind(those, kind))
  }
}

spec fn is_unchanged_in_every_kind(before: [Kick], after: [Kick]) -> Bool {
  every kind: Kind {
    is_unchanged_at_every_spot(of_kind(before, kind), of_kind(after, kind))
  }
}

spec fn is_straighter_like_for_like(these: [Kick], those: [Kick]) -> Bool {
  any here: Spot {
    any there: Spot {
      are_like_for_like(here, there)
        and accuracy_from(these, here) is some(better)
        and accuracy_from(those, there) is some(worse)
        and better > worse
    }
  }
}

spec fn is_unchanged_at_every_spot(before: [Kick], after: [Kick]) -> Bool {
  every spot: Spot { accuracy_from(before, spot) == accuracy_from(after, spot) }
}

spec fn accuracy_from(kicks: [Kick], spot: Spot) -> Int? {
  (count, total) = (count_from(kicks, spot), total_from(kicks, spot))
  if count == 0 { none } else { (2 * total + count) / (2 * count) }
}

spec fn count_from(kicks: [Kick], spot: Spot) -> Int {
  kicks.count(kick => kick.from == spot and mark_of(kick) is not none)
}

spec fn total_from(kicks: [Kick], spot: Spot) -> Int {
  kicks.sum(kick => if kick.from == spot { mark_of(kick) else 0 } else { 0 })
}

// `change` is from the rounded figures that the page shows, and `gains` has to bear it out.
fn verdict_on(change: Int, gains: Gains) -> Verdict {
  if gains.count < fewest_for_a_verdict { return :unknown }
  if change * change * gains.count < typical_luck or not gains.is_beyond_luck() { return :steady }
  if change > 0 and gains.total > 0 { return :improving }
  if change < 0 and gains.total < 0 { :slipping } else { :steady }
}
