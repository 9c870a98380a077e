// The stored data, and the rules that every change to it has to pass.
import server/private_rows { Private }
import server/saved_state { Tx }
import server/store
import ./season { Season }

// A season's rows are owned by its id, and not by a member, since all of its players share them.
pub type State { pub seasons: store.Table<Text, Private<Season>> = store.Table() }
pub State is store.Tables

pub const database = saved_state.Database<State>.new()

// The library calls this as the member who was removed.
pub fn State.remove_member(edit self, edit _tx: Tx, _member_id: Str) {
  State { seasons: _ } = self  // A new table won't compile until it's listed here.
}

pub State is saved_state.Stored {
  keeps_members = true

  fn rules(before: State, after: State, edit tx: Tx) {
    State { seasons } = after  // A new table won't compile until it's listed here.

    own_rows = seasons.all_changes(before.seasons, (id, _, row) => row is none or row?.owner == id)
    tx.guard_rule("a season's rows belong to it", own_rows)
  }
}
