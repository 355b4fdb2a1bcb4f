// One shot at goal, and what the posts make of it.
import json { Json }
import ./ground { Across, Spot, behind_post, goal_post, is_length_of }
import ./kind { Kind }

// A ball whose middle passes within 10 cm of a post's has hit it.
pub const post_reach = 1

// The ball either crossed the goal line, between the posts or not, or came down in front of it.
pub type Ending = crossed(Across) | fell(Spot)
pub Ending is Json

pub data Kick { from: Spot, ending: Ending, kind: Kind = :unrecorded }
pub Kick is Json

pub fn of_kind(kicks: [Kick], kind: Kind) -> List<Kick> { kicks.filter(kick => kick.kind == kind) }

pub table Outcome | label: Str | points: Int {
  goal            | "Goal"     | 6
  behind          | "Behind"   | 1
  poster          | "Poster"   | 1
  wide            | "Wide"     | 0
  short           | "Short"    | 0
}

pub fn Kick.outcome(self) -> Outcome {
  // These spell out the laws of the game in their own numbers, so that they check the constants.
  claim (result.points == 6) == (@ending is :crossed(across) and -30 <= across <= 30)
  claim (result.points == 1) == (@ending is :crossed(across) and 31 <= across.abs() <= 94)
  claim if result == :short { @ending is :fell(_) }

  // A ball that comes down in play is short, unless it has outflown both goal posts.
  claim if @ending is :fell(landing) {
    flown = @from.distance_to(landing)
    (result == :short)
      == (flown <= @from.distance_to_line(-32) or flown <= @from.distance_to_line(32))
  }

  match @ending {
    :crossed(across) => outcome_at(across)
    :fell(landing) => if has_the_legs(@from, landing) { :wide } else { :short }
  }
}

// How far the ball is known to have flown. One that crossed the line may have gone on much farther.
pub fn Kick.flight(self) -> Int {
  claim match @ending {
    :crossed(across) => is_length_of(result, across - @from.across, @from.out)
    :fell(landing) => is_length_of(result, landing.across - @from.across, landing.out - @from.out)
  }

  match @ending {
    :crossed(across) => @from.distance_to_line(across)
    :fell(landing) => @from.distance_to(landing)
  }
}

// Hitting a goal post scores a point, and hitting a behind post scores nothing.
pub fn outcome_at(across: Across) -> Outcome {
  gap = across.abs()
  if gap < goal_post - post_reach { return :goal }
  if gap <= goal_post + post_reach { return :poster }
  if gap < behind_post - post_reach { :behind } else { :wide }
}

// A ball that flew beyond the far goal post, and never crossed the line, went across the face of
// goal. It was its direction that let it down.
fn has_the_legs(from: Spot, landing: Spot) -> Bool {
  far_post = if from.across > 0 { -goal_post } else { goal_post }
  from.distance_to(landing) > from.distance_to_line(far_post)
}

// Nobody is marked down for their aim when the ball never had the legs. However crooked it was,
// it's short if it flew no farther than the middle of the goal is, or dropped in front of the
// goal posts.
pub proof fn kicks_that_drop_early_are_short(from: Spot, landing: Spot) {
  spec is_short = Kick { from, ending: :fell(landing) }.outcome() == :short
  claim if from.distance_to(landing) <= from.distance() { is_short }
  claim if landing.across.abs() <= 32 and landing.out <= from.out { is_short }
}
