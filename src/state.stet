// The stored data, and the rules that every change to it follows.
import server/private_rows { Private }
import server/saved_state { Tx }
import server/store
import ./pit { Pit }

// The account role of the county's officers. Everyone else has 0.
pub const officer_role = 1

// Each row's owner is the id of its pit, so it can only be read through access.stet.
pub type State { pub pits: store.Table<Text, Private<Pit>> = store.Table() }
pub State is store.Tables

pub const database = saved_state.Database<State>.new()

pub State is saved_state.Stored {
  keeps_members = true

  fn rules(before: State, after: State, edit tx: Tx) {
    // A new table won't compile until it's listed here.
    State { pits } = after

    is_officer = tx.role >= officer_role
    added_by_county = pits.all_changes(before.pits, (id, old_row, new_row) => {
      new_row?.owner == id and (old_row is not none or is_officer)
    })

    tx.guard_rule("only the county adds a pit, and nobody removes one", added_by_county)
  }
}
