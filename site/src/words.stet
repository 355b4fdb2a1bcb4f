// How the page puts measurements into words.
import ./rules/aim { Aim }
import ./rules/ground { Spot, in_metres, whole }
import ./rules/kick { Kick }
import ./rules/profile { Profile }
import ./rules/progress { Verdict }
import ./rules/range { Range }

// A length to a tenth of a metre, without its sign.
pub fn metres(decimetres: Int) -> Text { "{decimetres.abs() / 10}.{decimetres.abs() % 10} m" }

pub fn side(across: Int) -> Str {
  if across < 0 { "left" } else { "right" }
}

pub fn chance(profile: Profile, from: Spot) -> Text {
  if profile.percent_from(from) is some(percent) { "{percent}%" } else { "Untried" }
}

pub fn range(known: Range) -> Text {
  if known.is_limit() { "{known.metres} m" } else { "{known.metres}+ m" }
}

pub fn spread(aim: Aim) -> Text {
  if aim.kicks_judged == 0 { "–" } else { "±{metres(aim.spread)}" }
}

pub fn drift(aim: Aim) -> Text {
  if aim.kicks_judged == 0 { return "–" }
  if aim.drift == 0 { "None" } else { "{metres(aim.drift)} {side(aim.drift)}" }
}

pub fn accuracy(mark: Int?) -> Text {
  if mark is some(known) { "{known}" } else { "–" }
}

pub fn change(marks: Int?) -> Text {
  if marks is some(known) { "{sign(known)}{known.abs()}" } else { "–" }
}

pub table verdict(form: Verdict) -> Str {
  :unknown   => "Can't tell yet"
  :slipping  => "Slipping"
  :steady    => "Steady"
  :improving => "Improving"
}

// The class that colours a verdict.
pub table tone(form: Verdict) -> Literal {
  :improving => "success"
  :slipping  => "warning"
  else       => "plain-verdict"
}

// Points over or under par, such as "+2.4".
pub fn credit(points: F64) -> Text {
  tenths = whole(10.0 * points)
  "{sign(tenths)}{tenths.abs() / 10}.{tenths.abs() % 10}"
}

fn sign(number: Int) -> Str {
  if number > 0 { "+" } else if number < 0 { "−" } else { "" }
}

pub fn spot(from: Spot) -> Text {
  degrees = from.degrees()
  angle = if degrees.abs() < 3 { "in front" } else { "{degrees.abs()}° {side(degrees)}" }
  "{in_metres(from.distance())} m, {angle}"
}

pub fn ending(kick: Kick) -> Text {
  match kick.ending {
    :crossed(0) => "dead centre"
    :crossed(across) => "{metres(across)} {side(across)}"
    :fell(_) if kick.outcome() == :short => "carried {in_metres(kick.flight())} m"
    :fell(_) => "across the face"
  }
}

expect [2.44, -0.25, -0.04].map(credit) == ["+2.4", "−0.3", "0.0"]
expect spot(Spot { across: -300, out: 400 }) == "50 m, 37° left"
expect metres(-7) == "0.7 m" and metres(120) == "12.0 m"
expect drift(Aim { drift: -18, spread: 30, kicks_judged: 9 }) == "1.8 m left"
expect range(Range { metres: 35, beyond: :untried }) == "35+ m"
