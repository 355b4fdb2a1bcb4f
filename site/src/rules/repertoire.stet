// The kinds of kick that someone uses, and how they compare.
import ./aim { kicks_remembered, miss_of }
import ./kick { Kick }
import ./kind { Kind }

pub fn main_kind(kicks: [Kick]) -> Kind {
  marked = kicks.filter(kick => miss_of(kick) is not none)
  lately = marked[max(marked.size - kicks_remembered, 0)..]
  commonest(lately) else kicks.last()?.kind else :unrecorded
}

// A tie goes to the kind that came last.
fn commonest(kicks: [Kick]) -> Kind? {
  var best: Kind? = none, most = 0
  for kick in kicks {
    count = kicks.count(it => it.kind == kick.kind)
    if count >= most { (best, most) = (some(kick.kind), count) }
  }

  best
}
