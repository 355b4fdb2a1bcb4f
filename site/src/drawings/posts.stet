// The four posts, close up, as the kicker sees them. One unit across is one decimetre of goal line.
import ../rules/ground { Across, Spot, behind_post, goal_post, whole }
import ../rules/kick { Outcome }
import ../rules/profile { Profile }
import ./overlays { OutcomeSymbol }

const half_view = 160
const turf = 54
const height = 64

// How far along the goal line a pointer is.
pub fn line_point(event: PointerEvent) -> Across {
  (whole(event.x * F64(2 * half_view) / event.width) - half_view).clamp(-half_view, half_view)
}

pub view Posts(children: view(), ...svg) {
  <svg viewBox="{-half_view} 0 {2 * half_view} {height}" ...>
    <linearGradient id="dusk" x2="0" y2="1">
      <stop stop-color="#27496b"/>
      <stop offset="0.55" stop-color="#7d7f95"/>
      <stop offset="0.85" stop-color="#e9a871"/>
    </linearGradient>
    <rect fill="url(#dusk)" x={-half_view} width="100%" height="100%"/>
    <path class="hills" d="M -160 47 Q -120 36 -70 46 T 30 46 T 160 42 V {turf} H -160 Z"/>
    <path
      class="silos"
      d="M 116 50 V 33 q 4 -5 8 0 V 50 h 1 V 33 q 4 -5 8 0 V 50 h 1 V 33 q 4 -5 8 0 V 50 Z"
    />
    <rect class="turf" x={-half_view} y={turf} width="100%" height={height - turf}/>
    <rect class="mouth" x={-goal_post} width={2 * goal_post} height={turf}/>
    for (across, top) in [(-behind_post, 22), (-goal_post, 3), (goal_post, 3), (behind_post, 22)]
        key across {
      <path class="post" d="M {across} {top} V {turf}"/>
      <path class="padding" d="M {across} {turf - 10} V {turf}"/>
    }
    for (across, worth) in [
      (-128, "WIDE"), (-64, "BEHIND"), (0, "GOAL"), (64, "BEHIND"), (128, "WIDE"),
    ]
        key across {
      <text x={across} y={height - 3}>{worth}</text>
    }
    children()
  </svg>
}

// The bell curve of where a kicker's usual shots from this spot cross the line.
pub view Scatter(profile: Profile, from: Spot) {
  <polygon class="scatter" points={bell(profile, from)}/>
}

fn bell(profile: Profile, from: Spot) -> Text {
  places = List.filled_by(half_view + 1, i => 2 * i - half_view)
  shares =
    places.map(at => profile.chance_left_of(from, at + 1) - profile.chance_left_of(from, at - 1))

  // From a hopeless spot next to nothing crosses in view, and that shouldn't be drawn tall.
  tallest = max(shares.max() else 0.0, 0.01)
  var corners = ["{-half_view},{turf}"].list()
  for i, across in places {
    corners.push("{across},{(F64(turf) - 44.0 * shares[i] / tallest).to_fixed(1)}")
  }

  corners.push("{half_view},{turf}")
  corners.join(" ")
}

// A ball crossing the line. Its height means nothing, and only keeps it clear of its neighbours.
pub view Crossing(across: Int, outcome: Outcome, number: Int) {
  <OutcomeSymbol
    outcome={outcome}
    x={across.clamp(4 - half_view, half_view - 4)}
    y={turf - 6 - number * 13 % 36}
    scale={0.3}
  />
}

// The goal umpire waves two flags for a goal, and one for a behind.
pub view Umpire(outcome: Outcome) {
  live flags = match outcome.points {
    6 => 2
    1 => 1
    else => 0
  }

  <g class="umpire" transform="translate(0 {turf})">
    <path class="legs" d="M -1.2 0 V -6 M 1.2 0 V -6"/>
    <path
      class="coat"
      d="M -3 -5 L -2.4 -13 H 2.4 L 3 -5 Z M -3.4 -16.4 H 3.4 L 1.6 -18.4 H -1.6 Z"
    />
    <circle class="face" cy="-14.8" r="1.7"/>
    for side in [-1, 1][..@flags] {
      <g transform="translate({2 * side} -12) scale({side} 1)">
        <path class="flag" d="M 0 0 L 8 -10 L 13 -6 L 9.6 -1.8 L 4.6 -5.8"/>
      </g>
    }
  </g>
}

// Shows where a tap would put the ball.
pub view Sight(across: Int) {
  <path class="sight" d="M {across} 0 V {turf}"/>
}
