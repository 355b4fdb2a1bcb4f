// How straight someone kicks.
//
// A metre off line is a bad kick from close in and a fine one from the arc. So each kick is
// replayed from a common spot, 30 m out in front, at the same angle to its target. Its "miss" is
// how far right of the middle that replay crosses the line, in decimetres.
import ./ground { Across, Spot, metre }
import ./kick { Ending, Kick }

pub const replay_distance = 30 * metre

// Any closer, and a slip of the finger on the screen outweighs the kick.
pub const point_blank = 10 * metre

// One wild kick shouldn't undo a session's work, so none counts as missing by more than this.
const worst_miss = 15 * metre

// However tightly someone's usual kicks are bunched, a shank is more than this far from them, and
// from the middle of the goal.
const least_shank = 5 * metre

// A kicker is known by this many of their latest kicks, so that old habits fade.
pub const kicks_remembered = 60

// Until there's more to go on, a kicker is taken to be partly a typical one.
pub const typical_spread = 34
const weight_of_typical = 4

pub type Miss = Int where -worst_miss <= it <= worst_miss

// This is none for a kick that says nothing about aim.
pub fn miss_of(kick: Kick) -> Miss? {
  claim (result is none) == (kick.outcome() == :short or kick.from.distance() < 100)

  if kick.outcome() == :short or kick.from.distance() < point_blank { return none }
  replay(heading(kick.from, kick.ending))
}

// The ball's flight, split into its parts to the right of the line to goal and along it. Both are
// multiplied by the distance to goal, which keeps them whole and doesn't change their ratio.
data Heading { right: Int, forward: Int }

fn heading(from: Spot, ending: Ending) -> Heading {
  (across, out) = match ending {
    :crossed(crossing) => (crossing - from.across, -from.out)
    :fell(landing) => (landing.across - from.across, landing.out - from.out)
  }

  Heading {
    right: from.out * across - from.across * out,
    forward: -from.across * across - from.out * out,
  }
}

fn replay(flight: Heading) -> Miss {
  (right, forward) = (flight.right, flight.forward)
  if forward <= 0 {
    return if right < 0 { -worst_miss } else { worst_miss }
  }

  (replay_distance * right / forward).clamp(-worst_miss, worst_miss)
}

// `drift` is the usual miss, and `spread` is the standard deviation around it. Both leave out the
// shanks, which are among the kicks judged.
pub data Aim { drift: Int, spread: Int, kicks_judged: Int, shanks: List<Miss> = [] }

pub fn Aim.learn(kicks: [Kick]) -> Aim { Aim.fit(latest_misses(kicks)) }

pub fn latest_misses(kicks: [Kick]) -> List<Miss> {
  kicks.filter_map(miss_of).last_items(kicks_remembered)
}

fn Aim.fit(misses: [Miss]) -> Aim {
  shanks = shanks_among(misses)
  usual = misses.filter(miss => not shanks.has(miss))
  weight = usual.size + weight_of_typical
  drift = usual.sum(miss => Int(miss)) / weight
  scatter = usual.sum(miss => (miss - drift) * (miss - drift))
  variance = (scatter + weight_of_typical * typical_spread * typical_spread) / weight
  Aim { drift, spread: variance.isqrt(), kicks_judged: misses.size, shanks }
}

// The goal line from one miss to another.
data Band { left: Miss, right: Miss }

fn Band.width(self) -> Int { Int(@right) - @left }

// On a bell curve this is about 3.4 spreads from the middle, so a wild kicker's spray is within it.
fn Band.is_far_from(self, miss: Miss) -> Bool {
  max(Int(@left) - miss, Int(miss) - @right) > max(@width() * 5 / 4, least_shank)
}

// A shank is far from the narrowest band that holds two in three of the misses. If several bands
// tie, it's far from them all, so that neither side is favoured.
fn shanks_among(misses: [Miss]) -> List<Miss> {
  // A straight kick is never a shank, even for someone who seldom hits one.
  claim every shank in result { misses.has(shank) and shank.abs() > 50 }

  if misses.is_empty() { return [] }
  (sorted, held) = (misses.sorted(), (2 * misses.size).ceil_div(3))
  bands = List.filled_by(misses.size - held + 1, first => Band {
    left: sorted[first],
    right: sorted[first + held - 1],
  })

  least_width = bands.map(band => band.width()).min()
  narrowest = bands.filter(band => band.width() == least_width)
  misses.filter(miss => miss.abs() > least_shank and narrowest.all(band => band.is_far_from(miss)))
}

// The share of someone's kicks that each shank stands for.
pub fn Aim.share_of_a_kick(self) -> F64 { 1.0 / F64(@kicks_judged + weight_of_typical) }

// How far the drift carries a ball sideways over this distance.
pub fn Aim.drift_at(self, distance: Int) -> Int { @drift * distance / replay_distance }

// Whether the drift is more than two standard errors from straight, and so more than luck.
pub fn Aim.has_a_lean(self) -> Bool {
  @drift * @drift * (@kicks_judged - @shanks.size) > 4 * @spread * @spread
}

// Wherever a short kick comes in the diary, and however crooked it was, the aim is the same.
pub proof fn short_kicks_leave_aim_alone(earlier: [Kick], kick: Kick, later: [Kick]) {
  require kick.outcome() == :short, earlier.size + later.size < Size.max_items()
  claim Aim.learn(earlier + [kick] + later) == Aim.learn(earlier + later)
}

// Walk in toward the goal and kick at the same angle. The ball crosses nearer the middle, in
// proportion, and may now be a goal. But its miss is just what it was.
pub proof fn walking_in_changes_no_miss(
  far: Spot,
  far_crossing: Across,
  near: Spot,
  near_crossing: Across,
) {
  require near.across * far.out == far.across * near.out
  require near_crossing * far.out == far_crossing * near.out
  claim if miss_of(Kick { from: far, ending: :crossed(far_crossing) }) is some(far_miss)
      and miss_of(Kick { from: near, ending: :crossed(near_crossing) }) is some(near_miss) {
    near_miss == far_miss
  }

  // Both parts of the heading grow with the square of the distance, so their ratio stays put.
  far_flight = heading(far, :crossed(far_crossing))
  near_flight = heading(near, :crossed(near_crossing))
  (far_square, near_square) = (far.out * far.out, near.out * near.out)
  same_ratio_same_replay(near_flight, far_square, far_flight, near_square)
}

proof fn same_ratio_same_replay(one: Heading, one_scale: Int, other: Heading, other_scale: Int) {
  require one_scale > 0, other_scale > 0
  require one.right.abs() < 10_000_000, other.right.abs() < 10_000_000
  require one.right * one_scale == other.right * other_scale
  require one.forward * one_scale == other.forward * other_scale
  claim replay(one) == replay(other)

  if one.forward > 0 {
    scaling_keeps_quotient(replay_distance * one.right, one.forward, one_scale)
    scaling_keeps_quotient(replay_distance * other.right, other.forward, other_scale)
  }
}

proof fn scaling_keeps_quotient(top: Int, bottom: Int, scale: Int) {
  require bottom > 0, scale > 0
  claim top * scale / (bottom * scale) == top / bottom
}
