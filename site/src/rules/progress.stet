// Whether someone is kicking better than they were.
//
// Goals can't tell, since anyone kicks more of them from closer in. Two things keep this fair. A
// kick is marked on its angle alone, and it's compared only with a kick of the same difficulty from
// about the same distance.
import fields
import ./aim { miss_of }
import ./ground { Spot, in_metres }
import ./kick { Kick }
import ./luck { Gains, hundredths }
import ./pairing { Pair, are_like_for_like, pair_up }

// With fewer like-for-like kicks than this on each side, there's no verdict.
pub const fewest_compared = 10

// A typical kicker's marks have a standard deviation of about 20. So over n kicks a side, a change
// is two standard errors from nothing when n times its square reaches 2² × 2 × 20². A few kicks can
// bunch by chance, so nobody is allowed less luck than this.
const typical_luck = 3200

pub table Difficulty | label: Str   | plays_like: Str {
  simple             | "Simple"     | "under 20 m"
  regulation         | "Regulation" | "20 to 29 m"
  testing            | "Testing"    | "30 to 44 m"
  tough              | "Tough"      | "45 m or more"
}

// The distance in front, in metres, from which the goals look as narrow as they do from here.
pub fn plays_like(from: Spot) -> Int {
  in_metres((from.across * from.across + from.out * from.out) / from.out)
}

pub fn Difficulty.of(from: Spot) -> Difficulty {
  match plays_like(from) {
    0..=19 => :simple
    20..=29 => :regulation
    30..=44 => :testing
    else => :tough
  }
}

// A dead straight kick gets 100, and it loses one for each 10 cm by which its replay misses.
fn mark_of(kick: Kick) -> Int? {
  miss = try miss_of(kick)
  max(100 - miss.abs(), 0)
}

pub data Marks { count: Int, total: Int, squares: Int } where count >= 0 and total >= 0

const no_marks = Marks { count: 0, total: 0, squares: 0 }

pub fn Marks.of(kicks: [Kick]) -> Marks {
  marks = kicks.filter_map(mark_of)
  Marks { count: marks.size, total: marks.sum(), squares: marks.sum(mark => mark * mark) }
}

fn Marks.plus(self, mark: Int) -> Marks {
  Marks { count: @count + 1, total: @total + mark, squares: @squares + mark * mark }
}

// The average mark, to the nearest whole one.
pub fn Marks.accuracy(self) -> Int? {
  if @count == 0 { return none }
  (2 * @total + @count) / (2 * @count)
}

// The average again, in hundredths of a mark.
fn Marks.fine_average(self) -> Int { hundredths * @total / @count }

fn Marks.fine_variance(self) -> Int {
  hundredths * hundredths * @squares / @count - @fine_average() * @fine_average()
}

// A short kick costs no marks, however crooked it was.
pub proof fn short_kicks_leave_marks_alone(earlier: [Kick], kick: Kick, later: [Kick]) {
  require kick.outcome() == :short, earlier.size + later.size < Size.max_items()
  claim Marks.of(earlier + [kick] + later) == Marks.of(earlier + later)
}

// The earlier and later kicks of one difficulty that were matched with each other.
pub data Comparison { difficulty: Difficulty, before: Marks, after: Marks }
pub Comparison is fields.Fields

// A pair of kicks, with the marks of all the kicks from each one's spot. A matched kick counts as
// the average from its spot, so it doesn't matter which of them it was.
data Match { pair: Pair, before: Marks, after: Marks }

fn match_up(before: [Kick], after: [Kick]) -> List<Match> {
  (earlier, later) = (marks_by_spot(before), marks_by_spot(after))
  pair_up(marked_spots(before), marked_spots(after))
    .map(pair => Match { pair, before: earlier[pair.earlier], after: later[pair.later] })
}

pub fn comparisons(before: [Kick], after: [Kick]) -> List<Comparison> {
  claim every row in result {
    (if row.after.total > row.before.total { is_straighter_like_for_like(after, before) })
      and (if row.after.total < row.before.total { is_straighter_like_for_like(before, after) })
      and (if is_unchanged_at_every_spot(before, after) { row.after.total == row.before.total })
      and row.after.count == row.before.count
  }

  by_difficulty(match_up(before, after))
}

fn by_difficulty(matches: [Match]) -> List<Comparison> {
  var rows =
    Difficulty.all.map(difficulty => Comparison { difficulty, before: no_marks, after: no_marks })
  for found in matches {
    was = found.before.accuracy() else panic("an unmarked kick was paired")
    now = found.after.accuracy() else panic("an unmarked kick was paired")
    edit row = rows[Int(Difficulty.of(found.pair.earlier))]
    row.before = row.before.plus(was)
    row.after = row.after.plus(now)
  }

  rows
}

fn Match.fine_gain(self) -> Int { @after.fine_average() - @before.fine_average() }

// Averaging hides how much the kicks from one spot differ, so their variance is added back.
fn Match.fine_square(self) -> Int {
  @fine_gain() * @fine_gain() + @before.fine_variance() + @after.fine_variance()
}

fn gains_in(matches: [Match]) -> Gains {
  Gains {
    count: matches.size,
    total: matches.sum(Match.fine_gain),
    squares: matches.sum(Match.fine_square),
  }
}

pub fn Comparison.change(self) -> Int? {
  claim if result is some(gain) and @after.count == @before.count {
    (if gain > 0 { @after.total > @before.total })
      and (if gain < 0 { @after.total < @before.total })
  }

  (try @after.accuracy()) - (try @before.accuracy())
}

fn marked_spots(kicks: [Kick]) -> List<Spot> {
  claim every spot: Spot { result.has(spot) == (count_from(kicks, spot) > 0) }

  kicks.filter(kick => mark_of(kick) is not none).map(kick => kick.from)
}

fn marks_by_spot(kicks: [Kick]) -> Map<Spot, Marks> {
  claim every spot, marks in result { marks.accuracy() == accuracy_from(kicks, spot) }

  var by_spot = Map<Spot, Marks>()
  for at, kick in kicks {
    invariant every spot: Spot {
      marks = by_spot.get(spot) else no_marks
      marks.count == count_from(kicks[..at], spot) and marks.total == total_from(kicks[..at], spot)
    }

    mark = mark_of(kick) else continue
    by_spot[kick.from] = (by_spot.get(kick.from) else no_marks).plus(mark)
  }

  by_spot
}

pub type Verdict = unknown | slipping | steady | improving

// `change` is in marks, and `compared` is how many kicks on each side it rests on.
pub data Progress { verdict: Verdict, change: Int, compared: Int }

pub fn Progress.between(before: [Kick], after: [Kick]) -> Progress {
  // However the mix of shots has changed, nobody improves without being straighter from some spot
  // than they were from one like it. Nor does anyone slip just by taking on longer or harder shots.
  claim if result.verdict == :improving { is_straighter_like_for_like(after, before) }
  claim if result.verdict == :slipping { is_straighter_like_for_like(before, after) }

  // Someone who's just as straight as before from each of their spots hasn't changed at all.
  claim if is_unchanged_at_every_spot(before, after) {
    result.change == 0 and result.verdict is :steady | :unknown
  }

  matches = match_up(before, after)
  var compared = 0, gained = 0
  for row in by_difficulty(matches) {
    invariant if gained > 0 { is_straighter_like_for_like(after, before) }
    invariant if gained < 0 { is_straighter_like_for_like(before, after) }

    gain = row.change() else continue
    compared += row.before.count
    gained += gain * row.before.count
  }

  change = if compared == 0 { 0 } else { gained / compared }
  Progress { verdict: verdict_on(change, gains_in(matches)), change, compared }
}

spec fn is_straighter_like_for_like(these: [Kick], those: [Kick]) -> Bool {
  any here: Spot {
    any there: Spot {
      are_like_for_like(here, there)
        and accuracy_from(these, here) is some(better)
        and accuracy_from(those, there) is some(worse)
        and better > worse
    }
  }
}

spec fn is_unchanged_at_every_spot(before: [Kick], after: [Kick]) -> Bool {
  every spot: Spot { accuracy_from(before, spot) == accuracy_from(after, spot) }
}

spec fn accuracy_from(kicks: [Kick], spot: Spot) -> Int? {
  (count, total) = (count_from(kicks, spot), total_from(kicks, spot))
  if count == 0 { none } else { (2 * total + count) / (2 * count) }
}

spec fn count_from(kicks: [Kick], spot: Spot) -> Int {
  kicks.count(kick => kick.from == spot and mark_of(kick) is not none)
}

spec fn total_from(kicks: [Kick], spot: Spot) -> Int {
  kicks.sum(kick => if kick.from == spot { mark_of(kick) else 0 } else { 0 })
}

// `change` is from the rounded figures that the page shows, and `gains` has to bear it out.
fn verdict_on(change: Int, gains: Gains) -> Verdict {
  if gains.count < fewest_compared { return :unknown }
  if change * change * gains.count < typical_luck or not gains.is_beyond_luck() { return :steady }
  if change > 0 and gains.total > 0 { return :improving }
  if change < 0 and gains.total < 0 { :slipping } else { :steady }
}
