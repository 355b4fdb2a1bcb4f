// The kinds of kick that someone uses, and how they compare.
import fields
import ./aim { kicks_remembered, miss_of }
import ./ground { Spot }
import ./kick { Kick, of_kind }
import ./kind { Kind }
import ./profile { Profile }
import ./score { Score }
import ./territory { area }

pub fn main_kind(kicks: [Kick]) -> Kind {
  spec all_marked = kicks.filter(kick => miss_of(kick) is not none)
  claim if all_marked.is_empty() {
    result == if kicks.is_empty() { :unrecorded } else { kicks[kicks.size - 1].kind }
  } else {
    is_commonest(result, all_marked[max(all_marked.size - 60, 0)..])
  }

  // So there's always something to show for it.
  claim kicks.is_empty() or any kick in kicks { kick.kind == result }

  marked = kicks.filter(kick => miss_of(kick) is not none)
  commonest(marked.last_items(kicks_remembered)) else kicks.last()?.kind else :unrecorded
}

// No kind has more kicks than this one, and none that has as many comes after its last.
spec fn is_commonest(kind: Kind, kicks: [Kick]) -> Bool {
  is_commonest_of_first(kicks.size, kind, kicks)
}

spec fn is_commonest_of_first(size: Int, kind: Kind, kicks: [Kick]) -> Bool {
  any last in 0..size {
    kicks[last].kind == kind and every i in 0..size {
      other = kicks[i]
      if i > last {
        count_of(kicks, other.kind) < count_of(kicks, kind)
      } else {
        count_of(kicks, other.kind) <= count_of(kicks, kind)
      }
    }
  }
}

spec fn count_of(kicks: [Kick], kind: Kind) -> Int { kicks.count(it => it.kind == kind) }

fn commonest(kicks: [Kick]) -> Kind? {
  claim if result is some(kind) { is_commonest(kind, kicks) } else { kicks.is_empty() }

  var best: Kind? = none, most = 0
  for at, kick in kicks {
    invariant if best is some(kind) {
      most == count_of(kicks, kind) and is_commonest_of_first(at, kind, kicks)
    } else {
      at == 0 and most == 0
    }

    count = kicks.count(it => it.kind == kick.kind)
    if count >= most { (best, most) = (some(kick.kind), count) }
  }

  best
}

// A short kick can't swap the ladder's figures for those of another kind.
pub proof fn short_kicks_leave_the_main_kind_alone(earlier: [Kick], short: Kick, later: [Kick]) {
  require short.outcome() == :short, earlier.size + later.size < Size.max_items()
  require any kick in earlier + later { miss_of(kick) is not none }
  claim main_kind(earlier + [short] + later) == main_kind(earlier + later)
}

// What one kind's kicks come to.
pub data Skill { key kind: Kind, kicks: Int, score: Score, profile: Profile, territory: Int }
pub Skill is fields.Fields

pub fn Skill.of(kicks: [Kick], kind: Kind) -> Skill {
  claim result.kind == kind and result.kicks == count_of(kicks, kind)
  claim result.score.total == kicks.sum(it => if it.kind == kind { it.outcome().points } else { 0 })
  claim result.profile == Profile.learn(kicks.filter(it => it.kind == kind))

  own = of_kind(kicks, kind)
  profile = Profile.learn(own)
  Skill {
    kind,
    kicks: own.size,
    score: Score.of(own),
    profile,
    territory: area(profile, :dependable),
  }
}

// Wherever a kick comes in the diary, and however it went, every other kind's figures are the same.
pub proof fn other_kinds_leave_a_skill_alone(
  earlier: [Kick],
  other: Kick,
  later: [Kick],
  kind: Kind,
) {
  require other.kind != kind, earlier.size + later.size < Size.max_items()
  claim if Skill.of(earlier + [other] + later, kind) returns with_it {
    if Skill.of(earlier + later, kind) returns without_it { with_it == without_it }
  }

  prove identical(of_kind(earlier + [other] + later, kind), of_kind(earlier + later, kind))
}

// Whatever kind a kick is given, it scores and is marked the same.
pub proof fn kinds_change_no_outcome(kick: Kick, kind: Kind) {
  spec corrected = Kick { ..kick, kind }
  claim corrected.outcome() == kick.outcome() and miss_of(corrected) == miss_of(kick)
}

pub proof fn one_kind_is_the_whole_diary(kicks: [Kick], kind: Kind) {
  require not kicks.is_empty(), every kick in kicks { kick.kind == kind }
  claim main_kind(kicks) == kind and of_kind(kicks, kind) == kicks
}

// There's one for each kind that has been used.
pub fn skills_in(kicks: [Kick]) -> List<Skill> {
  Kind.all.filter(kind => kicks.any(kick => kick.kind == kind)).map(kind => Skill.of(kicks, kind))
}

// It takes this many marked kicks for a kind to be a rival for the best.
const fewest_to_compete = 10

// The kinds that share the best chance of a goal, which is in whole percent.
pub data Best { kinds: List<Kind>, percent: Int }

pub fn best_from(skills: [Skill], from: Spot) -> Best? {
  spec rivals = skills.filter(it => it.kind != :unrecorded and it.profile.aim.kicks_judged >= 10)
  claim (result is none)
    == (rivals.size < 2 or every rival in rivals { rival.profile.is_untried(from) })

  // None of them beats the chance that's given, and just those that have it are named.
  claim if result is some(best) {
    not best.kinds.is_empty() and every rival in rivals {
      if rival.profile.percent_from(from) is some(percent) { percent <= best.percent }
    }
  }

  claim if result is some(best) {
    every kind: Kind {
      best.kinds.has(kind) == any rival in rivals {
        rival.kind == kind and rival.profile.percent_from(from) == best.percent
      }
    }
  }

  known =
    skills.filter(it => it.kind != :unrecorded and it.profile.aim.kicks_judged >= fewest_to_compete)
  if known.size < 2 { return none }
  chances = known.filter_map(it => it.profile.percent_from(from).map(percent => (it.kind, percent)))
  percent = try chances.map(it => it.1).max()
  Best { kinds: chances.filter(it => it.1 == percent).map(it => it.0), percent }
}
