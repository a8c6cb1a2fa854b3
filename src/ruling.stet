// Decides what a position's own reports come to. Both a dispute's graph and the work that's wanted
// go by this.
import ./evidence { Finding, Testimony, Turnout, denies, is_in_order, lists_exactly }
import ./game { Side }
import ./state { State }
import ./voting { has_turnout, is_contested, is_unknown, upheld_answer }

// A position whose reports disagree `is_contested`, even if they still settle it. Its `finding` is
// contested only if they leave it open.
pub data Ruling { finding: Finding, is_contested: Bool, turnout: Turnout }

// It takes the rows that `standing` and `winner` came from just so that its claims can refer to
// them.
pub fn rule_on(state: State, id: Str, at: Size, standing: [Testimony], winner: Side) -> Ruling {
  proved require state.are_standing(id, at, standing) and state.disputes.row(id)?.winner == winner
  claim result.is_contested == is_contested(state, id, at)
  claim has_turnout(state, id, at, result.turnout)
  claim (result.finding is :unanswered) == not state.is_answered(id, at)
  claim (result.finding is :unanswered | :contested) == is_unknown(state, id, at)
  claim if result.finding is :judged(verdict) {
    every each in standing {
      each.answer is :verdict(said) and (said.winner() == winner) == (verdict.winner() == winner)
    }
  }

  claim if result.finding is :listed(reached) {
    is_in_order(result.finding) and every worker: Text {
      if upheld_answer(state, id, at, worker) is some(answer) { lists_exactly(answer, reached) }
    }
  }

  proof voting.counts_reporters(state, id, at, standing)
  proof voting.agreement_outvotes_nobody(state, id, at)
  finding = evidence.weigh(standing)
  turnout = Turnout { reports: standing.size }
  if finding is not :contested { return Ruling { finding, is_contested: false, turnout } }

  if evidence.all_deny(standing, winner) {
    // A draw against a loss is at best a draw.
    return Ruling { finding: :judged(:draw), is_contested: true, turnout }
  }

  found = evidence.majority(standing)
  proof voting.vote_matches_rows(state, id, at, standing, found)
  majority = found else return Ruling { finding: :contested, is_contested: true, turnout }
  Ruling {
    finding: :listed(majority.reached),
    is_contested: true,
    turnout: Turnout { ..turnout, outvoted: majority.outvoted },
  }
}
