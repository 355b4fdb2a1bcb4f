// Whether a change in someone's marks is more than their own scatter would give them by luck.
//
// The sums here are in hundredths of a mark. Over a long diary, luck moves an average by less than
// rounding it to a whole mark would.

pub const hundredths = 100

// Marks run from 0 to 100, so nobody's can have a standard deviation of more than 50. The
// difference between two marks has twice the variance of one.
const widest_variance = 2 * (50 * hundredths) * (50 * hundredths)

// What the later kicks of some matched pairs gained on the earlier ones, and the squares of that.
pub data Gains { count: Int, total: Int, squares: Int } where count >= 0

// Whether the average gain is 1.9 standard errors or more from nothing. Luck gives that in each
// direction about 1 time in 35, and up to 1 in 23 if every mark is either 0 or 100.
pub fn Gains.is_beyond_luck(self) -> Bool {
  // The more the gains are scattered, the more it takes.
  claim if result {
    @count > 0 and 100 * @total * @total >= 361 * @count * min(@squares / @count, 50_000_000)
  }

  claim every marks in 1..=100 {
    if @total.abs() >= 100 * marks * @count and beats_any_luck(marks, @count) { result }
  }

  if @count == 0 { return false }
  average = @total / @count
  prove every marks in 1..=100 {
    if @total.abs() >= 100 * marks * @count {
      average != 0 and average * average * @count >= 10_000 * (marks * marks * @count)
    }
  } by {
    squares_keep_order(100 * marks, average, @count)
  }

  proof squares_keep_order((average * @count).abs(), @total, 1)

  // If nothing has changed, the gains are scattered around nothing.
  variance = min(@squares / @count, widest_variance)
  average != 0 and 100 * average * average * @count >= 19 * 19 * variance
}

// However wild the kicker, an average gain of 43 marks is enough over 10 pairs, and 14 over 100.
pub spec fn beats_any_luck(marks: Int, pairs: Int) -> Bool { marks * marks * pairs >= 18_050 }

pub proof fn squares_keep_order(small: Int, large: Int, count: Int) {
  require 0 <= small <= large.abs(), count >= 0
  claim small * small * count <= large * large * count
}
