// Who may do what. Handlers look inside rows only through a Viewer, and don't test the caller
// themselves.
import error
import server/http { SignedIn }
import server/private_rows { Private, Reader }
import ./pit { Pit }
import ./state { State, officer_role }

// Someone who may see one pit, and all of its records.
pub check Viewer { reader: Reader }

// A stranger gets 404, as if the pit didn't exist.
pub fn viewer_for(state: State, caller: SignedIn<Text>, pit_id: Str) -> Viewer {
  claim if succeeds {
    result.reader.owner == pit_id and caller.role >= officer_role
  }

  if caller.role < officer_role or not state.pits.has(pit_id) { fail error.not_found() }
  Viewer { reader: private_rows.read_as(pit_id) }
}

pub fn Viewer.pit_id(self) -> Str { @reader.owner }

pub fn Viewer.open<T: Copy + Owned>(self, stored: Private<T>) -> read T {
  stored.read(@reader) else panic("a row is found by the key of the pit that owns it")
}

pub fn Viewer.pit(self, state: State) -> Pit {
  state.pits.read(@pit_id(), stored => copy @open(stored)) else panic("a Viewer's pit exists")
}
