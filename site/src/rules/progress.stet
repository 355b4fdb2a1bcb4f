// Whether someone is kicking better than they were.
//
// Goals can't tell, since anyone kicks more of them from closer in. Two things keep this fair. A
// kick is marked on its angle alone, and it's compared only with a kick of the same difficulty from
// about the same distance.
import fields
import ./aim { miss_of }
import ./ground { Spot, in_metres }
import ./kick { Kick }
import ./pairing { pair_up }

// With fewer like-for-like kicks than this on each side, there's no verdict.
pub const fewest_compared = 10

// Marks have a standard deviation of about 20. So over n kicks a side, a change is two standard
// errors from nothing when n times its square reaches 2² × 2 × 20².
const beyond_luck = 3200

pub table Difficulty | label: Str   | plays_like: Str {
  simple             | "Simple"     | "under 20 m"
  regulation         | "Regulation" | "20 to 29 m"
  testing            | "Testing"    | "30 to 44 m"
  tough              | "Tough"      | "45 m or more"
}

// The distance in front, in metres, from which the goals look as narrow as they do from here.
pub fn plays_like(from: Spot) -> Int {
  in_metres((from.across * from.across + from.out * from.out) / from.out)
}

pub fn Difficulty.of(from: Spot) -> Difficulty {
  match plays_like(from) {
    0..=19 => :simple
    20..=29 => :regulation
    30..=44 => :testing
    else => :tough
  }
}

// A dead straight kick gets 100, and it loses one for each 10 cm by which its replay misses.
fn mark_of(kick: Kick) -> Int? {
  miss = try miss_of(kick)
  max(100 - miss.abs(), 0)
}

pub data Marks { count: Int, total: Int } where count >= 0 and total >= 0

pub fn Marks.of(kicks: [Kick]) -> Marks {
  marks = kicks.filter_map(mark_of)
  Marks { count: marks.size, total: marks.sum() }
}

// The average mark, to the nearest whole one.
pub fn Marks.accuracy(self) -> Int? {
  if @count == 0 { return none }
  (2 * @total + @count) / (2 * @count)
}

// A short kick costs no marks, however crooked it was.
pub proof fn short_kicks_leave_marks_alone(earlier: [Kick], kick: Kick, later: [Kick]) {
  require kick.outcome() == :short, earlier.size + later.size < Size.max_items()
  claim Marks.of(earlier + [kick] + later) == Marks.of(earlier + later)
}

// The earlier and later kicks of one difficulty that were matched with each other.
pub data Comparison { difficulty: Difficulty, before: Marks, after: Marks }
pub Comparison is fields.Fields

// A matched kick counts as the average from its spot, so it doesn't matter which of them it was.
pub fn comparisons(before: [Kick], after: [Kick]) -> List<Comparison> {
  (was, now) = (accuracy_by_spot(before), accuracy_by_spot(after))
  pairs = pair_up(marked_spots(before), marked_spots(after))
  Difficulty.all.map(difficulty => {
    graded = pairs.filter(pair => Difficulty.of(pair.earlier) == difficulty)
    Comparison {
      difficulty,
      before: Marks { count: graded.size, total: graded.sum(pair => was[pair.earlier]) },
      after: Marks { count: graded.size, total: graded.sum(pair => now[pair.later]) },
    }
  })
}

pub fn Comparison.change(self) -> Int? { (try @after.accuracy()) - (try @before.accuracy()) }

fn marked_spots(kicks: [Kick]) -> List<Spot> {
  kicks.filter(kick => mark_of(kick) is not none).map(kick => kick.from)
}

fn accuracy_by_spot(kicks: [Kick]) -> Map<Spot, Int> {
  var by_spot = Map<Spot, List<Kick>>()
  for kick in kicks { by_spot.get_or_insert(kick.from, []).push(kick) }
  var accuracies = Map<Spot, Int>()
  for spot, taken in by_spot {
    if Marks.of(taken).accuracy() is some(accuracy) { accuracies[spot] = accuracy }
  }

  accuracies
}

pub type Verdict = unknown | slipping | steady | improving

// `change` is in marks, and `compared` is how many kicks on each side it rests on.
pub data Progress { verdict: Verdict, change: Int, compared: Int }

pub fn Progress.between(before: [Kick], after: [Kick]) -> Progress {
  // However the mix of shots has changed, nobody improves without being straighter from some spot
  // than they were from one like it. Nor does anyone slip just by taking on longer or harder shots.
  claim if result.verdict == :improving { is_straighter_like_for_like(after, before) }
  claim if result.verdict == :slipping { is_straighter_like_for_like(before, after) }

  var compared = 0, gained = 0
  for comparison in comparisons(before, after) {
    (earlier, later) = (comparison.before, comparison.after)
    compared += min(earlier.count, later.count)
    gained += weighted_gain(earlier, later)
  }

  change = if compared == 0 { 0 } else { gained / compared }
  Progress { verdict: verdict_on(change, compared), change, compared }
}

spec fn is_straighter_like_for_like(these: [Kick], those: [Kick]) -> Bool {
  any this in these {
    any that in those {
      are_like_for_like(this.from, that.from)
        and is_straighter(marks_from(these, this.from), marks_from(those, that.from))
    }
  }
}

// This has its own number for the 3 m, so that it checks the code's.
spec fn are_like_for_like(one: Spot, other: Spot) -> Bool {
  Difficulty.of(one) == Difficulty.of(other) and (one.distance() - other.distance()).abs() <= 30
}

spec fn marks_from(kicks: [Kick], spot: Spot) -> Marks {
  Marks.of(kicks.filter(kick => kick.from == spot))
}

spec fn is_straighter(these: Marks, those: Marks) -> Bool {
  these.count > 0 and those.count > 0 and these.total * those.count > those.total * these.count
}

// The change in accuracy, once for each kick that has a counterpart on the other side.
fn weighted_gain(earlier: Marks, later: Marks) -> Int {
  claim if result > 0 { is_straighter(later, earlier) }
  claim if result < 0 { is_straighter(earlier, later) }

  was = earlier.accuracy() else return 0
  now = later.accuracy() else return 0
  (now - was) * min(earlier.count, later.count)
}

fn verdict_on(change: Int, compared: Int) -> Verdict {
  if compared < fewest_compared { return :unknown }
  if change * change * compared < beyond_luck { return :steady }
  if change > 0 { :improving } else { :slipping }
}
