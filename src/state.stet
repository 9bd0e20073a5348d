// The stored data, and the rules that every change to it has to pass.
import server/private_rows { Private }
import server/saved_state { Tx }
import server/store
import ./school { School }

pub type State { pub schools: store.Table<Text, Private<School>> = store.Table() }
pub State is store.Tables

pub const database = saved_state.Database<State>.new()

pub State is saved_state.Stored {
  keeps_members = true

  fn rules(before: State, after: State, edit tx: Tx) {
    // A new table won't compile until it's listed here.
    State { schools } = after

    tx.guard_rule("a school never changes", schools.all_old_rows(before.schools, _ => false))
  }
}
