// A score, as it goes up on the board: goals, behinds and the total.
import fields
import ./kick { Kick }

pub type Score { pub readonly goals: Int, pub readonly behinds: Int, pub readonly total: Int }
  claim @total == 6 * @goals + @behinds

pub Score is fields.Fields

pub fn Score.of(kicks: [Kick]) -> Score {
  claim result.goals == kicks.count(kick => kick.outcome().points == 6)
  claim result.behinds == kicks.count(kick => kick.outcome().points == 1)

  // No point is lost or invented between the kicks and the board.
  claim result.total == kicks.sum(kick => kick.outcome().points)

  var goals = 0, behinds = 0
  for kick in kicks {
    match kick.outcome() {
      :goal => goals += 1
      :behind | :poster => behinds += 1
      :wide | :short => {}
    }
  }

  Score { goals, behinds, total: 6 * goals + behinds }
}

// As a newspaper prints it, such as "7.4 (46)".
pub fn Score.written(self) -> Text { "{@goals}.{@behinds} ({@total})" }
