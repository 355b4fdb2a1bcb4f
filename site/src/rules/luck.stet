// Whether a change in someone's marks is more than their own scatter would give them by luck.
//
// The sums here are in hundredths of a mark. Over a long diary, luck moves an average by less than
// rounding it to a whole mark would.

pub const hundredths = 100

// Marks run from 0 to 100, so nobody's can have a standard deviation of more than 50. The
// difference between two marks has twice the variance of one.
const widest_variance = 2 * (50 * hundredths) * (50 * hundredths)

// What the later kicks of some matched pairs gained on the earlier ones, and the squares of that.
pub data Gains { count: Int, total: Int, squares: Int }

// Whether the average gain is 1.9 standard errors or more from nothing. Luck gives that in each
// direction about 1 time in 35, and up to 1 in 23 if every mark is either 0 or 100.
pub fn Gains.is_beyond_luck(self) -> Bool {
  if @count == 0 { return false }
  average = @total / @count

  // If nothing has changed, the gains are scattered around nothing.
  variance = min(@squares / @count, widest_variance)
  average != 0 and 100 * average * average * @count >= 19 * 19 * variance
}
