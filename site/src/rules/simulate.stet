// Made-up kicks, for the sample club and for testing that a known kicker is learned.
import random { Rng }
import ./ground { Spot, metre, whole, widest }
import ./kick { Kick }

// `drift` and `spread` are metres sideways for every 30 m forward, and `carry` is in metres.
pub data Boot { drift: F64, spread: F64, carry: F64 }

pub fn Boot.kick(self, from: Spot, edit rng: Rng) -> Kick {
  error = ((@drift + @spread * rng.normal()) / 30.0).atan()
  bearing = F64(-from.across).atan2(F64(from.out)) + error
  flight = (@carry + 4.0 * rng.normal()) * F64(metre)
  out = F64(from.out) - flight * bearing.cos()
  if out > 0.0 {
    landing = Spot.nearest(from.across + whole(flight * bearing.sin()), whole(out))
    return Kick { from, ending: :fell(landing) }
  }

  crossing = from.across + whole(F64(from.out) * bearing.tan())
  Kick { from, ending: :crossed(crossing.clamp(-widest, widest)) }
}
