// The kinds of kick that someone uses, and how they compare.
import fields
import ./aim { kicks_remembered, miss_of }
import ./ground { Spot }
import ./kick { Kick, of_kind }
import ./kind { Kind }
import ./profile { Profile }
import ./progress { fewest_compared }
import ./score { Score }
import ./territory { area }

pub fn main_kind(kicks: [Kick]) -> Kind {
  marked = kicks.filter(kick => miss_of(kick) is not none)
  lately = marked[max(marked.size - kicks_remembered, 0)..]
  commonest(lately) else kicks.last()?.kind else :unrecorded
}

// A tie goes to the kind that came last.
fn commonest(kicks: [Kick]) -> Kind? {
  var best: Kind? = none, most = 0
  for kick in kicks {
    count = kicks.count(it => it.kind == kick.kind)
    if count >= most { (best, most) = (some(kick.kind), count) }
  }

  best
}

// What one kind's kicks come to.
pub data Skill {
  key kind: Kind,
  kicks: Int,
  points: Int,
  score: Text,
  profile: Profile,
  territory: Int,
}

pub Skill is fields.Fields

pub fn Skill.of(kicks: [Kick], kind: Kind) -> Skill {
  own = of_kind(kicks, kind)
  (profile, score) = (Profile.learn(own), Score.of(own))
  Skill {
    kind,
    kicks: own.size,
    points: score.total,
    score: score.written(),
    profile,
    territory: area(profile, :dependable),
  }
}

pub fn kinds_used(kicks: [Kick]) -> List<Kind> {
  Kind.all.filter(kind => kicks.any(kick => kick.kind == kind))
}

// The kinds that share the best chance of a goal, which is in whole percent.
pub data Best { kinds: List<Kind>, percent: Int }

pub fn best_from(skills: [Skill], from: Spot) -> Best? {
  known =
    skills.filter(it => it.kind != :unrecorded and it.profile.aim.kicks_judged >= fewest_compared)
  if known.size < 2 { return none }
  chances = known.filter_map(it => it.profile.percent_from(from).map(percent => (it.kind, percent)))
  percent = try chances.map(it => it.1).max()
  Best { kinds: chances.filter(it => it.1 == percent).map(it => it.0), percent }
}
