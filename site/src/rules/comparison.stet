// The matched kicks' accuracy before and after, by grade, as the table under a verdict has it.
import fields
import ./difficulty { Difficulty }
import ./kick { Kick }
import ./marks { Marks, no_marks }
import ./matching { Match, is_straighter_in_some_kind, is_unchanged_in_every_kind, match_up }

// The earlier and later kicks of one difficulty that were matched with each other.
pub data Comparison { difficulty: Difficulty, before: Marks, after: Marks }
pub Comparison is fields.Fields

pub fn Comparison.change(self) -> Int? {
  claim (result is none) == (@before.count == 0 or @after.count == 0)
  claim if result is some(gain) and @after.count == @before.count {
    (gain * @before.count - (@after.total - @before.total)).abs() < @before.count
  }

  claim if result is some(gain) and @after.count == @before.count {
    (if gain > 0 { @after.total > @before.total })
      and (if gain < 0 { @after.total < @before.total })
  }

  (try @after.accuracy()) - (try @before.accuracy())
}

pub fn comparisons(before: [Kick], after: [Kick]) -> List<Comparison> {
  // The table has the same kicks as the verdict.
  spec all = match_up(before, after)
  claim result.sum(row => row.before.count) == all.size
  claim result.sum(row => row.after.total - row.before.total) == all.sum(it => it.gain())

  claim every row in result {
    (if row.after.total > row.before.total { is_straighter_in_some_kind(after, before) })
      and (if row.after.total < row.before.total { is_straighter_in_some_kind(before, after) })
      and (if is_unchanged_in_every_kind(before, after) { row.after.total == row.before.total })
      and row.after.count == row.before.count
  }

  by_difficulty(match_up(before, after))
}

pub fn by_difficulty(matches: [Match]) -> List<Comparison> {
  claim result.size == 4
  claim every i, row in result { Int(row.difficulty) == i and adds_up(row, matches) }
  claim result.sum(row => row.before.count) == matches.size
  claim result.sum(row => row.after.total - row.before.total) == matches.sum(it => it.gain())

  var rows =
    Difficulty.all.map(difficulty => Comparison { difficulty, before: no_marks, after: no_marks })
  for at, found in matches {
    invariant every i, row in rows { Int(row.difficulty) == i and adds_up(row, matches[..at]) }

    was = found.before.accuracy() else panic("an unmarked kick was paired")
    now = found.after.accuracy() else panic("an unmarked kick was paired")
    prove now - was == found.gain()
    edit row = rows[Int(Difficulty.of(found.pair.earlier))]
    row.before = row.before.plus(was)
    row.after = row.after.plus(now)
  }

  rows
}

// Whether a row has all the matches of its difficulty, and no others.
spec fn adds_up(row: Comparison, matches: [Match]) -> Bool {
  row.before.count == count_in(matches, row.difficulty)
    and row.after.count == row.before.count
    and row.after.total - row.before.total == gain_in(matches, row.difficulty)
}

spec fn count_in(matches: [Match], difficulty: Difficulty) -> Int {
  matches.count(it => Difficulty.of(it.pair.earlier) == difficulty)
}

spec fn gain_in(matches: [Match], difficulty: Difficulty) -> Int {
  matches.sum(it => if Difficulty.of(it.pair.earlier) == difficulty { it.gain() } else { 0 })
}
