// Who may do what. Handlers look inside rows only through a Viewer, and don't test the caller
// themselves.
import error
import server/http { SignedIn }
import server/private_rows { Private, Reader }
import server/saved_state { Tx }
import ./grid { Shape }
import ./pit { Pit }
import ./records { Signature }
import ./refusal { Refusal }
import ./state { Records, Role, State, chief_role, officer_role }

// Someone who may see one pit, and all of its records.
pub check Viewer { reader: Reader }

// A stranger gets 404, as if the pit didn't exist.
pub fn viewer_for(state: State, caller: SignedIn<Text>, pit_id: Str) -> Viewer {
  claim if succeeds { result.reader.owner == pit_id }
  claim succeeds
    == (state.pits.row(pit_id) is not none
      and state.role_at(pit_id, caller.id, caller.role) is not none)
  claim if fails refusal { identical(refusal, error.not_found()) }

  if not state.pits.has(pit_id) or state.role_at(pit_id, caller.id, caller.role) is none {
    fail error.not_found()
  }

  Viewer { reader: private_rows.read_as(pit_id) }
}

// Fails unless the change is made by someone who has this role at the pit.
pub fn writer_for(state: State, tx: Tx, pit_id: Str, role: Role) -> Viewer {
  claim if succeeds { result.reader.owner == pit_id }
  claim succeeds
    == (state.pits.row(pit_id) is not none and state.role_at(pit_id, tx.user_id, tx.role) == role)
  claim if state.pits.row(pit_id) is none or state.role_at(pit_id, tx.user_id, tx.role) is none {
    fails refusal and identical(refusal, error.not_found())
  }

  if not state.pits.has(pit_id) { fail error.not_found() }
  if error.found(state.role_at(pit_id, tx.user_id, tx.role)) != role {
    fail error.forbidden("only the {role} may do this", code: "wrong_role")
  }

  Viewer { reader: private_rows.read_as(pit_id) }
}

// Fails unless the change is made by the county. The pit needn't exist yet.
pub fn check_is_county(state: State, tx: Tx, pit_id: Str) {
  if state.role_at(pit_id, tx.user_id, tx.role) != :county {
    fail error.forbidden("only the county may do this", code: "wrong_role")
  }
}

pub fn check_is_chief(account_role: Int) {
  if account_role < chief_role {
    fail error.forbidden("only a chief officer may do this", code: "wrong_role")
  }
}

// The ids of the pits that the caller may see, oldest first.
pub fn visible_pits(state: State, caller: SignedIn<Text>) -> List<Text> {
  ids = if caller.role >= officer_role {
    state.pits.all().keys()
  } else {
    state.seats.all_with_key(it => it.member, caller.id).keys().map(key => key.0)
  }

  ids.filter(id => state.role_at(id, caller.id, caller.role) is not none)
}

pub fn Viewer.pit_id(self) -> Str { @reader.owner }

pub fn Viewer.open<T: Copy + Owned>(self, stored: Private<T>) -> read T {
  stored.read(@reader) else panic("a row is found by the key of the pit that owns it")
}

// Reads from the pit without copying its cells.
pub fn Viewer.read_pit<T: Owned>(self, state: State, look: fn(Pit) -> T) -> T {
  state.pits.read(@pit_id(), stored => look(@open(stored))) else panic("a Viewer's pit exists")
}

pub fn Viewer.shape(self, state: State) -> Shape { @read_pit(state, pit => pit.shape) }

// Takes a step with the pit, and fails with a 409 if the pit refuses it.
pub fn Viewer.change_pit<T: Owned>(
  self,
  edit state: State,
  step: fn(edit Pit) -> T fails Refusal,
) -> T {
  var pit = @read_pit(state, stored => copy stored)
  outcome = step(edit pit) catch refusal { fail refusal.to_error() }
  state.pits.put(@pit_id(), Private(@pit_id(), pit))
  outcome
}

pub fn Viewer.has_record<R: Copy + Owned>(self, records: Records<R>, number: Int) -> Bool {
  records.has((@pit_id(), number))
}

pub fn Viewer.record<R: Copy + Owned>(self, records: Records<R>, number: Int) -> R? {
  records.read((@pit_id(), number), stored => copy @open(stored))
}

// Returns the record's number. Each pit's records of one kind are numbered from 1.
pub fn Viewer.add_record<R: Copy + Owned>(self, edit records: Records<R>, take record: R) -> Int {
  number = records.count_under(@pit_id()) + 1
  @add_record_as(edit records, number, record)
  number
}

// For a record that takes the number of the one that it's about, as a review does.
pub fn Viewer.add_record_as<R: Copy + Owned>(
  self,
  edit records: Records<R>,
  number: Int,
  take record: R,
) {
  records.insert((@pit_id(), number), Private(@pit_id(), record))
}

pub fn signature(tx: Tx) -> Signature {
  member = tx.members.get(tx.user_id) else panic("a signed-in caller has an account")
  Signature { member_id: tx.user_id, name: member.name, at: tx.now }
}
