// A kick's mark out of 100, which goes by its angle alone. Accuracy is the average mark.
import ./aim { miss_of }
import ./kick { Kick }
import ./luck { hundredths }

// A dead straight kick gets 100, and it loses one for each 10 cm by which its replay misses.
pub fn mark_of(kick: Kick) -> Int? {
  claim (result is none) == (miss_of(kick) is none)
  claim if result is some(mark) and miss_of(kick) is some(miss) {
    mark + min(miss.abs(), 100) == 100
  }

  miss = try miss_of(kick)
  max(100 - miss.abs(), 0)
}

// The marks of some kicks: how many were marked, their total, and the total of their squares.
pub data Marks { count: Int, total: Int, squares: Int } where count >= 0 and total >= 0

pub const no_marks = Marks { count: 0, total: 0, squares: 0 }

pub fn Marks.of(kicks: [Kick]) -> Marks {
  marks = kicks.filter_map(mark_of)
  Marks { count: marks.size, total: marks.sum(), squares: marks.sum(mark => mark * mark) }
}

pub fn Marks.plus(self, mark: Int) -> Marks {
  Marks { count: @count + 1, total: @total + mark, squares: @squares + mark * mark }
}

// The average mark, to the nearest whole one.
pub fn Marks.accuracy(self) -> Int? {
  if @count == 0 { return none }
  (2 * @total + @count) / (2 * @count)
}

pub spec fn rounded(marks: Marks) -> Int {
  if marks.count == 0 { 0 } else { (2 * marks.total + marks.count) / (2 * marks.count) }
}

// The average again, in hundredths of a mark.
pub fn Marks.fine_average(self) -> Int {
  claim (result - 100 * rounded(self)).abs() <= 50

  hundredths * @total / @count
}

pub fn Marks.fine_variance(self) -> Int {
  hundredths * hundredths * @squares / @count - @fine_average() * @fine_average()
}

// A short kick costs no marks, however crooked it was.
pub proof fn short_kicks_leave_marks_alone(earlier: [Kick], kick: Kick, later: [Kick]) {
  require kick.outcome() == :short, earlier.size + later.size < Size.max_items()
  claim Marks.of(earlier + [kick] + later) == Marks.of(earlier + later)
}
