// What work a dispute has for its workers, and in what order. A job is a first answer for a
// position, or a check of the answers that it has.
//
// A dispute has checks only if it needs more than one witness. While it's open, they're third
// opinions, and go ahead of the first answers. Once it's settled, they're the unchecked steps of
// its proof, until it's confirmed.
import ./assessment { Assessment, assess_survey }
import ./confirmation
import ./graph { root }
import ./outcomes
import ./ranking
import ./ruling { rule_on }
import ./state { State, WorkKey }
import ./survey { Survey, survey_of }
import ./voting { has_split_lists, is_unknown, lead, reporters }

// How long a worker who gives back an unanswered position isn't handed it for a first answer.
const pause_after_giving_back = 30m

// What one more report on a position would be for. Any but a first answer is a check. A third
// opinion is any that follows a disagreement: of two verdicts, or of however many lists.
pub type Purpose = first_answer | witness | third_opinion

pub spec fn wants(state: State, id: Text, at: Size, purpose: Purpose) -> Bool {
  needed = state.standards.row(id)?.witnesses else 1
  match purpose {
    :first_answer => not state.is_answered(id, at)
    :witness => not is_unknown(state, id, at) and lead(state, id, at) < needed
    :third_opinion => is_unknown(state, id, at)
      and (reporters(state, id, at).size == 2 or has_split_lists(state, id, at))
  }
}

// Goes by the position's own reports. `shortlist` says whether its dispute has any use for it.
pub fn report_wanted(state: State, id: Str, at: Size) -> Purpose? {
  claim every purpose: Purpose { (result == purpose) == wants(state, id, at, purpose) }

  // Lists are never a dead end. Until they have a majority, another counts as a check.
  claim if has_split_lists(state, id, at) {
    result is some(purpose) and purpose is not :first_answer
  }

  standing = state.standing_testimonies(id, at)
  if standing.is_empty() { return :first_answer }
  dispute = state.disputes.get(id) else panic("a report is in a dispute")
  ruling = rule_on(state, id, at, standing, dispute.winner)
  if ruling.finding is :contested {
    has_only_lists = standing.all(each => each.answer is :moves(_))
    return if has_only_lists or standing.size == 2 { :third_opinion } else { none }
  }

  if ruling.turnout.lead() < state.standard(id).witnesses { :witness } else { none }
}

fn has_checks(state: State, id: Str) -> Bool { state.standard(id).witnesses > 1 }

pub data Job { at: Size, purpose: Purpose, proof_number: Int? = none }

spec fn is_waiting(state: State, id: Text, job: Job, now: Moment) -> Bool {
  wants(state, id, job.at, job.purpose)
    and (job.purpose is :first_answer or (state.standards.row(id)?.witnesses else 1) > 1)
    and every worker: Text { not state.holds((id, job.at, worker), now) }
}

pub spec fn is_on_offer(state: State, id: Text, job: Job, worker: Text, now: Moment) -> Bool {
  key = (id, job.at, worker)
  is_waiting(state, id, job, now)
    and if job.purpose is :first_answer {
      not just_gave_back(state, key, now)
    } else {
      state.reports.row(key) is none and state.given_back_answered.row(key) is none
    }
}

pub spec fn just_gave_back(state: State, key: WorkKey, now: Moment) -> Bool {
  state.given_back_unanswered.row(key) is some(latest)
    and now - latest.given_back_at < pause_after_giving_back
}

// Whether a job still needs doing, and can go to this worker. The queue is for no worker. Anything
// may have changed since the job was ranked, even whether its dispute has checks.
pub fn is_free(state: State, id: Str, job: Job, worker: Str?, now: Moment) -> Bool {
  claim result
    == if worker is some(name) {
      is_on_offer(state, id, job, name, now)
    } else {
      is_waiting(state, id, job, now)
    }

  is_check = job.purpose is not :first_answer
  if is_check and not has_checks(state, id) { return false }
  if worker is some(name) {
    key: WorkKey = (id, job.at, name)
    is_for_others = if is_check {
      state.reports.has(key) or state.given_back_answered.has(key)
    } else {
      state.given_back_unanswered.get(key) is some(latest)
        and now - latest.given_back_at < pause_after_giving_back
    }

    if is_for_others { return false }
  }

  state.holders(id, job.at, now).is_empty() and report_wanted(state, id, job.at) == job.purpose
}

// The first `size` jobs that are free, in the order that they're handed out.
pub fn shortlist(state: State, id: Str, size: Size, worker: Str?, now: Moment) -> List<Job> {
  survey = survey_of(state, id)
  var checks = List<Job>()
  if has_checks(state, id) {
    if outcomes.solve(survey.graph).statuses[root] is not :open {
      steps = steps_to_check(state, id, assess_survey(state, id, survey))
      return first_free(state, id, steps, size, worker, now)
    }

    checks = first_free(state, id, third_opinions(survey), size, worker, now)
  }

  best = ranking.most_promising(survey.graph, size - checks.size, at => {
    is_free(state, id, Job { at, purpose: :first_answer }, worker, now)
  })

  checks + best.map(each => Job { at: each.at, purpose: :first_answer, proof_number: each.needs })
}

fn first_free(
  state: State,
  id: Str,
  jobs: [Job],
  size: Size,
  worker: Str?,
  now: Moment,
) -> List<Job> {
  var free = List<Job>()
  for job in jobs {
    if free.size == size { break }
    if is_free(state, id, job, worker, now) { free.push(job) }
  }

  free
}

// All of a settled dispute's checks, in order.
fn steps_to_check(state: State, id: Str, assessment: Assessment) -> List<Job> {
  proved require assessment.matches_rows(state, id)

  needed = state.standard(id).witnesses
  if confirmation.is_confirmed(state, id, assessment, needed) { return [] }
  confirmation.unchecked_steps(assessment, needed)
    .sorted_by(at => (assessment.turnouts[at].witnesses(), at))
    .map(at => Job { at, purpose: :witness })
}

// The positions that an open dispute may want checked, in order. `is_free` says which are due.
fn third_opinions(survey: Survey) -> List<Job> {
  survey.contested
    .filter(at => survey.graph.nodes[at].kind is :unknown)
    .map(at => Job { at, purpose: :third_opinion })
}
