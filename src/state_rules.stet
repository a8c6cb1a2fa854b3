// The rules that every change to the stored data has to pass, whichever route makes it.
part of state

pub State is saved_state.Stored {
  // A key may be revoked while a request that used it is under way.
  fn check_caller(self, user: saved_state.AppUser, _now: Moment) {
    hash = user.key_hash else return
    if @workers.find(it => it.key, hash) is none { fail error.new(401, code: "key_revoked") }
  }

  fn rules(before: State, after: State, edit tx: Tx) {
    // A new table won't compile until it's listed here.
    State {
      disputes,
      workers,
      positions,
      reports,
      claims,
      standards,
      given_back_answered,
      given_back_unanswered,
    } = after

    is_analyst = tx.role >= analyst_role

    only_opened = disputes.all_changes(before.disputes, (_, was, _) => was is none and is_analyst)
    disputes_kept =
      tx.keeps_rule("a dispute is opened by an analyst, and never changes", only_opened)
    proved require disputes_kept

    only_set =
      standards.all_changes(before.standards, (_, _, now) => now is not none and is_analyst)
    standards_kept = tx.keeps_rule("only analysts set a dispute's witnesses", only_set)
    proved require standards_kept

    managed = workers.all_changes(before.workers, (_, _, now) => now is not none and is_analyst)
    workers_kept = tx.keeps_rule("only analysts change workers, and none is forgotten", managed)
    proved require workers_kept

    is_final = workers.all_old_rows(before.workers, worker => worker.withdrawal is none)
    withdrawals_kept = tx.keeps_rule("a withdrawal is final", is_final)
    proved require withdrawals_kept

    same_positions = positions.all_old_rows(before.positions, _ => false)
    positions_kept = tx.keeps_rule("a position keeps its number", same_positions)
    proved require positions_kept

    same_reports = reports.all_old_rows(before.reports, _ => false)
    reports_kept = tx.keeps_rule("a report is never changed or removed", same_reports)
    proved require reports_kept

    own_work = reports.all_changes(before.reports, (key, _, _) => {
      worker_id(key.2) == tx.user_id and before.claims.has(key)
    })

    credit_kept =
      tx.keeps_rule("a report is credited to its sender, who had claimed the position", own_work)
    proved require credit_kept

    own_answered = given_back_answered.all_changes(before.given_back_answered, (key, was, _) => {
      was is none and worker_id(key.2) == tx.user_id and before.claims.has(key)
    })

    answered_kept = tx.keeps_rule("a worker gives back only its own check, for good", own_answered)
    proved require answered_kept

    own_unanswered = given_back_unanswered.all_changes(
      before.given_back_unanswered,
      (key, _, now) => {
        now is not none and worker_id(key.2) == tx.user_id and before.claims.has(key)
      },
    )

    unanswered_kept =
      tx.keeps_rule("a worker gives back only its own unanswered position", own_unanswered)
    proved require unanswered_kept

    given_up = claims.all_changes(before.claims, ((_, _, worker), _, now) => {
      now is not none or worker_id(worker) == tx.user_id or is_analyst
    })

    tx.guard_rule("a claim is removed only by its worker or an analyst", given_up)

    held_alone = claims.all_changes(before.claims, ((id, at, worker), was, now) => {
      now is none
        or (now == lapsed and was is some(held) and held.expires_at <= tx.now)
        or (worker_id(worker) == tx.user_id and after.holders(id, at, lapsed.expires_at).size <= 1)
    })

    tx.guard_rule("a worker claims for themselves, and only what nobody else holds", held_alone)
  }
}
