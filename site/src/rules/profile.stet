// What the diary has learned about a kicker, and what that predicts from any spot.
import ./aim { Aim, replay_distance, typical_spread }
import ./ground { Spot, behind_post, goal_post, in_metres, metre, whole }
import ./kick { Kick, post_reach }
import ./range { Carry, Range }

// The standard deviation of how far a full-blooded kick carries, in metres.
const carry_spread = 4.0

// Someone who hasn't yet found their limit is taken to have this many metres in hand.
const metres_in_hand = 6

pub data Profile { aim: Aim, range: Range, carry: Carry = Carry.learn([]) }

// Par is what this kicker would average.
pub const typical = Profile {
  aim: Aim { drift: 0, spread: typical_spread, kicks_judged: 0 },
  range: Range { metres: 45, beyond: :mostly_short },
}

pub fn Profile.learn(kicks: [Kick]) -> Profile {
  Profile { aim: Aim.learn(kicks), range: Range.learn(kicks), carry: Carry.learn(kicks) }
}

pub fn Profile.chance_of_goal(self, from: Spot) -> F64 {
  @chance_to_carry(from) * @chance_between(from, goal_post - post_reach)
}

pub fn Profile.expected_points(self, from: Spot) -> F64 {
  chance_of_score = @chance_to_carry(from) * @chance_between(from, behind_post - post_reach)

  // Every score is worth one point, and a goal is worth five more.
  chance_of_score + 5.0 * @chance_of_goal(from)
}

// Whether a spot is so far beyond anything tried that its chances would be a guess.
pub fn Profile.is_untried(self, from: Spot) -> Bool {
  is_well_beyond = from.distance() > (@range.metres + metres_in_hand / 2) * metre
  match @range.beyond {
    :untried => is_well_beyond
    :crossed_early(farthest) => is_well_beyond and in_metres(from.distance()) > farthest
    :sometimes_short(_) | :mostly_short => false
  }
}

// However a kick went, no spot that's as close to goal is untried.
pub proof fn kicks_leave_nothing_closer_untried(kicks: [Kick], kick: Kick, from: Spot) {
  require kicks.has(kick), in_metres(from.distance()) <= in_metres(kick.from.distance())
  claim not Profile.learn(kicks).is_untried(from)
}

// The chance of a goal as the page shows it, which is none if the spot is untried.
pub fn Profile.percent_from(self, from: Spot) -> Int? {
  if @is_untried(from) { none } else { whole(100.0 * @chance_of_goal(from)) }
}

// The chance that a usual kick heads left of this point on the goal line.
pub fn Profile.chance_left_of(self, from: Spot, across: Int) -> F64 {
  normal_below((miss_toward(from, across) - F64(@aim.drift)) / F64(@aim.spread))
}

// The miss of a kick that heads for this point on the goal line.
fn miss_toward(from: Spot, across: Int) -> F64 {
  // Beyond a right angle the tangent changes sign, and no kick is expected to go that way.
  F64(replay_distance) * from.angle_to(across).clamp(-1.5, 1.5).tan()
}

// Each shank counts as one kick at its own angle, which from close enough in is still a goal.
fn Profile.chance_between(self, from: Spot, half_width: Int) -> F64 {
  usual = @chance_left_of(from, half_width) - @chance_left_of(from, -half_width)
  if @aim.shanks.is_empty() { return usual }

  (left, right) = (miss_toward(from, -half_width), miss_toward(from, half_width))
  between = @aim.shanks.count(shank => left < F64(shank) < right)
  share = @aim.share_of_a_kick()
  (1.0 - F64(@aim.shanks.size) * share) * usual + F64(between) * share
}

fn Profile.chance_to_carry(self, from: Spot) -> F64 {
  usual_carry = @range.metres + (if @range.is_limit() { 0 } else { metres_in_hand })
  to_spare = F64(usual_carry * metre - from.distance()) / F64(metre)
  by_range = normal_below(to_spare / carry_spread)

  // The kicker's record outranks what their range suggests. If its bounds clash, the upper wins.
  metres = in_metres(from.distance())
  min(max(by_range, @carry.worst_chance(metres)), @carry.best_chance(metres))
}

fn normal_below(deviations: F64) -> F64 { 0.5 * (-deviations / 2.0.sqrt()).erfc() }

pub fn par(from: Spot) -> F64 { typical.expected_points(from) }

// The points that these kicks scored over par. A hard goal earns much, and an easy one little.
pub fn credit(kicks: [Kick]) -> F64 {
  kicks.sum(kick => F64(kick.outcome().points) - par(kick.from))
}
