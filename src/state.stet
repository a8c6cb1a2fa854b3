// The stored data, and the rules that every change to it has to pass.
import server/saved_state { Tx }
import server/store
import ./game { Position, Side }

pub const analyst_role = 1

pub type Title = Text where 1 <= it.char_count() <= 200

// The question of whether `winner` can force a win from `root`.
pub data Dispute { title: Title, root: Position, winner: Side, opened_by: Text, opened_at: Moment }

pub type State {
  pub disputes: store.Table<Text, Dispute> = store.Table(),  // by id
}

pub State is store.Tables

pub const database = saved_state.Database<State>.new()

pub State is saved_state.Stored {
  fn rules(before: State, after: State, edit tx: Tx) {
    // A new table won't compile until it's listed here.
    State { disputes } = after
    is_analyst = tx.role >= analyst_role

    only_opened = disputes.all_changes(before.disputes, (_, was, _) => was is none and is_analyst)
    tx.guard_rule("a dispute is opened by an analyst, and never changes", only_opened)
  }
}
