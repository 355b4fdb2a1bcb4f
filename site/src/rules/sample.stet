// A made-up club, which fills the page until someone starts their own.
import random { Rng }
import time { Date }
import ./club { Club, Entry, Kicker, Name }
import ./ground { Spot, metre, whole }
import ./kick { Kick }
import ./kind { Kind }
import ./simulate { Boot }

const seed = 16
const weeks = 8
const kicks_a_session = 18

// How someone kicks in one session, and how many metres back they're willing to go.
data Form { boot: Boot, farthest: F64 }

// A second kind of kick, and how many metres it adds to someone's usual drift, spread and carry.
data Sideline { kind: Kind, drift: F64 = 0.0, spread: F64 = 0.0, carry: F64 = 0.0 }

// Their form changes evenly from the first week to the last. Every third kick is their sideline.
data Character { name: Name, first: Form, last: Form, usual: Kind, sideline: Sideline }

fn form(drift: F64, spread: F64, carry: F64, farthest: F64) -> Form {
  Form { boot: Boot { drift, spread, carry }, farthest }
}

const characters: List<Character> = [
  // Tash is straightening out a hook.
  Character {
    name: "Tash Kelly",
    first: form(-3.0, 5.2, 36.0, 44.0),
    last: form(-1.1, 1.9, 43.0, 48.0),
    usual: :right_set_shot,
    sideline: Sideline { kind: :right_snap, drift: 1.0, spread: -0.4, carry: -7.0 },
  },
  // Davo kicks more goals every week, by walking in.
  Character {
    name: "Davo Pike",
    first: form(0.3, 3.8, 44.0, 50.0),
    last: form(0.3, 3.8, 44.0, 18.0),
    usual: :right_set_shot,
    sideline: Sideline { kind: :right_on_the_run, spread: 0.8, carry: 4.0 },
  },
  // Mick's feet drift opposite ways.
  Character {
    name: "Mick Russo",
    first: form(-1.5, 4.2, 53.0, 58.0),
    last: form(-1.5, 4.0, 53.0, 58.0),
    usual: :right_set_shot,
    sideline: Sideline { kind: :left_set_shot, drift: 4.0, carry: -8.0 },
  },
  Character {
    name: "Priya Nair",
    first: form(0.2, 2.0, 29.0, 36.0),
    last: form(0.0, 1.8, 31.0, 36.0),
    usual: :left_set_shot,
    sideline: Sideline { kind: :left_snap, spread: 0.8, carry: -3.0 },
  },
  Character {
    name: "Col Bourke",
    first: form(0.4, 2.2, 42.0, 44.0),
    last: form(3.2, 4.0, 39.0, 44.0),
    usual: :left_on_the_run,
    sideline: Sideline { kind: :left_set_shot, carry: -3.0 },
  },
]

// The same club every time, whose last session is `today`.
pub fn sample_club(today: Date) -> Club {
  var club = Club { kickers: [], entries: [] }
  for number, character in characters {
    kicker_id = "sample-{number}"
    club.kickers.push(Kicker { id: kicker_id, name: character.name })
    var rng = random.stream(seed, number)
    for week in 0..weeks {
      day = today.plus_days(7 * (week + 1 - weeks)) else continue
      for _ in 0..kicks_a_session {
        turn = club.entries.size
        kick = character.kick(week, turn % 3 == 0, edit rng)
        club.entries.push(Entry { id: "sample-kick-{turn}", kicker_id, day, turn, kick })
      }
    }
  }

  club
}

fn Character.kick(self, week: Int, is_sideline: Bool, edit rng: Rng) -> Kick {
  taken = if is_sideline { @sideline } else { Sideline { kind: @usual } }
  var this_week = @form_in(week)
  this_week.boot.drift += taken.drift
  this_week.boot.spread += taken.spread
  this_week.boot.carry += taken.carry
  Kick { ..this_week.kick(edit rng), kind: taken.kind }
}

fn Character.form_in(self, week: Int) -> Form {
  share = F64(week) / F64(weeks - 1)
  form(
    blend(@first.boot.drift, @last.boot.drift, share),
    blend(@first.boot.spread, @last.boot.spread, share),
    blend(@first.boot.carry, @last.boot.carry, share),
    blend(@first.farthest, @last.farthest, share),
  )
}

fn blend(from: F64, to: F64, share: F64) -> F64 { from + (to - from) * share }

fn Form.kick(self, edit rng: Rng) -> Kick {
  farthest = whole(@farthest) * metre
  from = Spot.at(rng.between(-50, 50), rng.between(max(farthest * 2 / 5, 11 * metre), farthest))
  @boot.kick(from, edit rng)
}
