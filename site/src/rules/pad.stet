// Turns taps into kicks. The first tap is where the kick was from, and the second is where it went.
import ./ground { Spot, metre }
import ./kick { Ending, Kick }

// A second tap that's not this much nearer the goals is taken as a correction of the first.
const least_ground_gained = 3 * metre

// What's at a point of the drawing. Anything on or behind the goal line stands for crossing it.
pub fn target_at(across: Int, out: Int) -> Ending {
  nearest = Spot.nearest(across, out)
  if out <= 0 { :crossed(nearest.across) } else { :fell(nearest) }
}

// The other way round: where a target is drawn.
pub fn point_of(target: Ending) -> (Int, Int) {
  match target {
    :crossed(across) => (across, 0)
    :fell(spot) => (spot.across, spot.out)
  }
}

// After a kick the spot is kept, since people take several shots from one place.
pub type Pad = empty | lined_up(Spot) | kicked(Spot)

pub type Tap = logs(Kick) | lines_up(Spot) | needs_a_spot | over_the_fence

pub fn Pad.spot(self) -> Spot? {
  match self {
    :empty => none
    :lined_up(spot) | :kicked(spot) => spot
  }
}

// What a tap would do, which the page also shows before the tap is made.
pub fn Pad.meaning_of(self, target: Ending) -> Tap {
  claim if result is :logs(kick) { @spot() == kick.from and kick.ending == target }
  claim if target is :crossed(_) { (result is :logs(_)) == (@spot() is not none) }
  claim if result is :lines_up(spot) { target == :fell(spot) and spot.is_inside_fence() }

  :fell(tapped) = target else {
    from = @spot() else return :needs_a_spot
    return :logs(Kick { from, ending: target })
  }

  if self is :lined_up(from) and gains_ground(from, tapped) {
    return :logs(Kick { from, ending: target })
  }

  if tapped.is_inside_fence() { :lines_up(tapped) } else { :over_the_fence }
}

fn gains_ground(from: Spot, landing: Spot) -> Bool {
  along = from.across * (from.across - landing.across) + from.out * (from.out - landing.out)
  along >= least_ground_gained * from.distance()
}
