// What's drawn on the ground: kicks, and the territory that's learned from them.
import ../rules/ground { Spot, goal_post }
import ../rules/kick { Kick, Outcome }
import ../rules/pad { point_of }
import ../rules/profile { Profile }
import ../rules/territory { Zone, outline }

// Each outcome has a shape as well as a colour, for those who can't tell the colours apart.
table shape(outcome: Outcome) -> Str {
  :goal              => "M -8 0 a 8 8 0 0 0 16 0 a 8 8 0 0 0 -16 0"
  :behind or :poster => "M 0 -8 L 8 0 L 0 8 L -8 0 Z"
  :wide              => "M 0 -3 l 5 -5 l 3 3 l -5 5 l 5 5 l -3 3 l -5 -5 l -5 5 l -3 -3 l 5 -5 l -5 -5 l 3 -3 Z"
  :short             => "M -8 -6 H 8 L 0 8 Z"
}

pub view OutcomeSymbol(outcome: Outcome, x: Int = 0, y: Int = 0, scale: F64 = 1.0) {
  <g class="symbol" data-outcome={outcome.name} transform="translate({x} {y}) scale({scale})">
    <path d={shape(outcome)}/>
  </g>
}

pub view OutcomeIcon(outcome: Outcome) {
  <svg class="icon" viewBox="-10 -10 20 20" aria-hidden="true">
    <OutcomeSymbol outcome={outcome}/>
  </svg>
}

pub view OutcomeLegend() {
  <ul class="legend">
    for outcome in [Outcome.goal, :behind, :wide, :short] {
      <li><OutcomeIcon outcome={outcome}/>{outcome.label}</li>
    }
  </ul>
}

pub view Flight(kick: Kick, ...line) {
  live end = point_of(kick.ending)

  <line class="flight" x1={kick.from.across} y1={kick.from.out} x2={@end.0} y2={@end.1} .../>
}

pub view Ball(at: Spot) {
  <g class="ball" transform="translate({at.across} {at.out})">
    <circle r="24"/>
    <g transform="rotate({-at.degrees()})">
      <ellipse rx="9" ry="14"/>
      <path d="M 0 -7 V 7 M -3 -4 h 6 M -3 0 h 6 M -3 4 h 6"/>
    </g>
  </g>
}

// The slice of the goals that can be seen from a spot.
pub view GoalFace(from: Spot) {
  <polygon class="goal-face" points="{from.across},{from.out} {-goal_post},0 {goal_post},0"/>
}

pub fn points(spots: [Spot]) -> Text { spots.map(spot => "{spot.across},{spot.out}").join(" ") }

pub view ZoneShape(profile: Profile, zone: Zone) {
  <polygon class="zone" data-zone={zone.name} points={points(outline(profile, zone))}/>
}

pub view ZoneLegend() {
  <ul class="legend">
    for zone in Zone.all.reversed() {
      <li>
        <svg class="swatch" viewBox="0 0 20 20" aria-hidden="true">
          for under in Zone.all[..=Int(zone)] {
            <rect class="zone" data-zone={under.name} width="20" height="20"/>
          }
        </svg>
        "{zone.label}, {zone.odds}"
      </li>
    }
  </ul>
}
