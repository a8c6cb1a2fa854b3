// The stored data, and the ways to look things up in it.
part state_rules

import error
import server/saved_state { Tx }
import server/store
import ./evidence { Answer, Form, Testimony }
import ./game { Position, Side }

pub const analyst_role = 1

pub type Title = Text where 1 <= it.char_count() <= 200

// The question of whether `winner` can force a win from the position whose number is 0.
pub data Dispute { title: Title, winner: Side, opened_by: Text, opened_at: Moment }

pub type Witnesses = Int where 1 <= it <= 5

// How many witnesses each step of a dispute's result needs, and how often that has been changed.
pub data Standard { witnesses: Witnesses, changes: Size }

pub type WorkerName = Text where is_worker_name(it), "must be 1 to 40 of a-z, 0-9, - and _"

fn is_worker_name(text: Str) -> Bool {
  1 <= text.size <= 40 and text.bytes.all(byte => byte is 'a'..='z' | '0'..='9' | '-' | '_')
}

// The id that a worker signs in with, which keeps them apart from an analyst of the same name.
pub fn worker_id(name: Str) -> Text { "worker:{name}" }

pub type Reason = Text where 1 <= it.char_count() <= 1_000

pub data Withdrawal { reason: Reason, by: Text, at: Moment }

// A member's program. It has no key once it has been shut out. Its reports are kept after it's
// withdrawn, for analysts to see, but count for nothing.
pub data Worker {
  key_hash: Text?,
  enrolled_by: Text,
  enrolled_at: Moment,
  withdrawal: Withdrawal? = none,
} where withdrawal is none or key_hash is none

pub data WorkerIndexes { key: store.Index<Text>, withdrawn: store.Index<Moment> }

WorkerIndexes is store.Indexes<Text, Worker> {
  fn add_keys(edit self, _name: Text, worker: Worker) {
    if worker.key_hash is some(hash) { @key.add_unique(hash) }
    if worker.withdrawal is some(withdrawal) { @withdrawn.add(withdrawal.at) }
  }
}

pub data PositionIndexes { identity: store.Index<(Text, Text, Text)> }

PositionIndexes is store.Indexes<(Text, Size), Position> {
  fn add_keys(edit self, key: (Text, Size), position: Position) {
    @identity.add_unique((key.0, position.to_move.name, position.board))
  }
}

// A dispute's id, a position's number and a worker's name.
pub type WorkKey = (Text, Size, Text)

pub data Report { answer: Answer, reported_at: Moment }

// These total the moves that are listed in a dispute, and by each worker in it.
pub data ReportIndexes { moves: store.Index<Text>, moves_by_worker: store.Index<(Text, Text)> }

ReportIndexes is store.Indexes<WorkKey, Report> {
  fn add_keys(edit self, key: WorkKey, report: Report) {
    :moves(moves) = report.answer else return
    @moves.add_amount(key.0, moves.size)
    @moves_by_worker.add_amount((key.0, key.2), moves.size)
  }
}

// A worker's hold on a position. Once it expires others may claim the position too, but the row
// stays, so that a long search isn't wasted by coming in late.
pub data Claim { expires_at: Moment }

// What's left of a claim that was taken over. It stays expired even if the clock is set back.
pub const lapsed = Claim { expires_at: Moment.epoch() }

pub data ClaimIndexes { expiry: store.Index<(Text, Moment)> }

ClaimIndexes is store.Indexes<WorkKey, Claim> {
  fn add_keys(edit self, key: WorkKey, held: Claim) { @expiry.add((key.2, held.expires_at)) }
}

// That a worker gave a position back. What follows depends on which of two tables it's in.
pub data GivenBack { given_back_at: Moment }

pub type State {
  pub disputes: store.Table<Text, Dispute> = store.Table(),                               // by id
  pub workers: store.Table<Text, Worker, store.InMemory, WorkerIndexes> = store.Table(),  // by name
  // By dispute and number. A dispute's positions are numbered from 0, with no gaps.
  pub positions: store.Table<(Text, Size), Position, store.InMemory, PositionIndexes> =
    store.Table(),
  pub reports: store.Table<WorkKey, Report, store.InMemory, ReportIndexes> = store.Table(),
  pub claims: store.Table<WorkKey, Claim, store.InMemory, ClaimIndexes> = store.Table(),
  // By dispute, for those whose standard has been changed.
  pub standards: store.Table<Text, Standard> = store.Table(),
  // Positions that had an answer, which the worker perhaps couldn't check. A row never changes.
  pub given_back_answered: store.Table<WorkKey, GivenBack> = store.Table(),
  // Positions that had none, and were perhaps too hard for it. A row has the latest time.
  pub given_back_unanswered: store.Table<WorkKey, GivenBack> = store.Table(),
}

pub State is store.Tables {
  given_back_answered as "refusals"
  given_back_unanswered as "passes"
}

// Returns the number that a position already has in a dispute, or else adds it under the next one.
pub fn State.number_for(edit self, id: Str, take position: Position) -> Size {
  claim identical(self, State { ..old self, positions: @positions })
  claim @positions.row((id, result)) == old position
  claim @positions.differs_only_at(old @positions, (id, result))
  claim (old @positions).row((id, result)) is none or identical(@positions, old @positions)

  // A position that's met again is never added again.
  claim every at: Size {
    if (old @positions).row((id, at)) == old position { result == at }
  }

  known = @positions.find(it => it.identity, (id, position.to_move.name, position.board))
  if known is some(((_, number), _)) { return number }
  number = @positions.count_under(id)
  @positions.insert((id, number), position)
  number
}

// Takes a number that came from the store, and not from a request.
pub fn State.position(self, id: Str, at: Size) -> Position {
  @positions.get((id, at)) else panic("a stored number is a position's")
}

pub fn State.standard(self, id: Str) -> Standard {
  claim result.witnesses == (@standards.row(id)?.witnesses else 1)

  @standards.get(id) else Standard { witnesses: 1, changes: 0 }
}

pub spec fn State.is_withdrawn(self, name: Text) -> Bool {
  @workers.row(name) is some(worker) and worker.withdrawal is not none
}

pub spec fn State.are_the_withdrawn(self, names: Set<Text>) -> Bool {
  every name: Text { names.has(name) == @is_withdrawn(name) }
}

pub fn State.withdrawn(self) -> Set<Text> {
  claim @are_the_withdrawn(result)

  Set.of(@workers.all_by(it => it.withdrawn).keys())
}

// A withdrawn worker's moves aren't counted, so one that fills a dispute can't close it for good.
pub fn State.moves_in_use(self, id: Str) -> Int {
  withdrawn = @withdrawn().keys().sum(name => @reports.sum_by(it => it.moves_by_worker, (id, name)))
  @reports.sum_by(it => it.moves, id) - withdrawn
}

// What a worker has said of a position, if it still counts.
pub spec fn State.standing_answer(self, id: Text, at: Size, worker: Text) -> Answer? {
  if @is_withdrawn(worker) { none } else { @reports.row((id, at, worker))?.answer }
}

pub spec fn State.is_answered(self, id: Text, at: Size) -> Bool {
  any worker: Text { @standing_answer(id, at, worker) is not none }
}

// Whether these are all of a position's reports, once each, and no others.
pub spec fn State.has_testimonies(self, id: Text, at: Size, testimonies: [Testimony]) -> Bool {
  testimonies.all_distinct(each => each.worker)
    and (every each in testimonies { @reports.row((id, at, each.worker))?.answer == each.answer })
    and every worker: Text {
      if @reports.row((id, at, worker)) is not none {
        any each in testimonies { each.worker == worker }
      }
    }
}

// All that has been said of a position, even by workers who have since been withdrawn.
pub fn State.testimonies(self, id: Str, at: Size) -> List<Testimony> {
  claim @has_testimonies(id, at, result)

  var testimonies = List<Testimony>()
  for row in @reports.all().under((id, at)) {
    invariant testimonies.all_distinct(each => each.worker)
    invariant every each in testimonies {
      @reports.row((id, at, each.worker))?.answer == each.answer
        and not _rest.rows_left().has((id, at, each.worker))
    }

    invariant every worker: Text {
      if @reports.row((id, at, worker)) is not none {
        _rest.rows_left().has((id, at, worker)) or any each in testimonies { each.worker == worker }
      }
    }

    testimonies.push(Testimony { worker: row.key().2, answer: row.value().answer })
  }

  testimonies
}

// Whether these are all of a position's reports that count, once each, and no others.
pub spec fn State.are_standing(self, id: Text, at: Size, standing: [Testimony]) -> Bool {
  standing.all_distinct(each => each.worker)
    and (every each in standing { @standing_answer(id, at, each.worker) == each.answer })
    and every worker: Text {
      if @standing_answer(id, at, worker) is not none {
        any each in standing { each.worker == worker }
      }
    }
}

// For one position. To go over many, it's quicker to get the `withdrawn` workers once.
pub fn State.standing_testimonies(self, id: Str, at: Size) -> List<Testimony> {
  claim @are_standing(id, at, result)

  var standing = @testimonies(id, at)
  standing.retain(each => @workers.get(each.worker)?.withdrawal is none)
  standing
}

// The form of a position's answers that still count, or none if it has no such answer.
pub fn State.form_wanted(self, id: Str, at: Size) -> Form? {
  claim (result is none) == not @is_answered(id, at)
  claim if result is some(form) {
    any worker: Text { @standing_answer(id, at, worker)?.form() == form }
  }

  @standing_testimonies(id, at).first()?.answer.form()
}

pub spec fn State.holds(self, key: WorkKey, now: Moment) -> Bool {
  @claims.row(key) is some(held) and now < held.expires_at
}

// The workers whose claims on a position haven't expired. The rules allow only one.
pub fn State.holders(self, id: Str, at: Size, now: Moment) -> List<Text> {
  claim every worker: Text { result.has(worker) == @holds((id, at, worker), now) }

  var workers = List<Text>()
  for row in @claims.all().under((id, at)) {
    invariant every worker: Text {
      workers.has(worker)
        == (@holds((id, at, worker), now) and not _rest.rows_left().has((id, at, worker)))
    }

    if now < row.value().expires_at { workers.push(row.key().2) }
  }

  workers
}

pub const database = saved_state.Database<State>.new()
