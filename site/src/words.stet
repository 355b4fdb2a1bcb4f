// How the page puts measurements into words.
import ./rules/aim { Aim }
import ./rules/ground { whole }
import ./rules/range { Range }

// A length to a tenth of a metre, without its sign.
pub fn metres(decimetres: Int) -> Text { "{decimetres.abs() / 10}.{decimetres.abs() % 10} m" }

pub fn side(across: Int) -> Str {
  if across < 0 { "left" } else { "right" }
}

pub fn percent(chance: F64) -> Text { "{whole(100.0 * chance)}%" }

pub fn range(known: Range) -> Text {
  if known.is_limit { "{known.metres} m" } else { "{known.metres}+ m" }
}

pub fn drift(aim: Aim) -> Text {
  if aim.drift == 0 { "None" } else { "{metres(aim.drift)} {side(aim.drift)}" }
}

expect metres(-7) == "0.7 m" and metres(120) == "12.0 m"
expect drift(Aim { drift: -18, spread: 30, kicks_judged: 9 }) == "1.8 m left"
expect range(Range { metres: 35, is_limit: false }) == "35+ m"
