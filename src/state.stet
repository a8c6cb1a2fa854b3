// The stored data, and the rules that every change to it has to pass.
import error
import server/saved_state { Tx }
import server/store
import ./game { Position, Side }

pub const analyst_role = 1

pub type Title = Text where 1 <= it.char_count() <= 200

// The question of whether `winner` can force a win from `root`.
pub data Dispute { title: Title, root: Position, winner: Side, opened_by: Text, opened_at: Moment }

pub type WorkerName = Text where is_worker_name(it), "must be 1 to 40 of a-z, 0-9, - and _"

fn is_worker_name(text: Str) -> Bool {
  1 <= text.size <= 40 and text.bytes.all(byte => byte is 'a'..='z' | '0'..='9' | '-' | '_')
}

// The id that a worker signs in with, which keeps them apart from an analyst of the same name.
pub fn worker_id(name: Str) -> Text { "worker:{name}" }

// A member's program. It has no key once it has been shut out.
pub data Worker { key_hash: Text?, enrolled_by: Text, enrolled_at: Moment }

pub data WorkerIndexes { key: store.Index<Text> }

WorkerIndexes is store.Indexes<Text, Worker> {
  fn add_keys(edit self, _name: Text, worker: Worker) {
    if worker.key_hash is some(hash) { @key.add_unique(hash) }
  }
}

pub type State {
  pub disputes: store.Table<Text, Dispute> = store.Table(),                               // by id
  pub workers: store.Table<Text, Worker, store.InMemory, WorkerIndexes> = store.Table(),  // by name
}

pub State is store.Tables

pub const database = saved_state.Database<State>.new()

pub State is saved_state.Stored {
  // A key may be revoked while a request that used it is under way.
  fn check_caller(self, user: saved_state.AppUser, _now: Moment) {
    hash = user.key_hash else return
    if @workers.find(it => it.key, hash) is none { fail error.new(401, code: "key_revoked") }
  }

  fn rules(before: State, after: State, edit tx: Tx) {
    // A new table won't compile until it's listed here.
    State { disputes, workers } = after
    is_analyst = tx.role >= analyst_role

    only_opened = disputes.all_changes(before.disputes, (_, was, _) => was is none and is_analyst)
    tx.guard_rule("a dispute is opened by an analyst, and never changes", only_opened)

    managed = workers.all_changes(before.workers, (_, _, now) => now is not none and is_analyst)
    tx.guard_rule("only analysts change workers, and none is forgotten", managed)
  }
}
