// Who may do what. Handlers don't test the caller themselves.
import error
import server/http
import server/saved_state { Tx }
import ./state { locksmith_role, manager_role, State }

// What someone is to a building. One person may be several of these.
type Part = locksmith | owner | signatory

pub type Action =
  | see
  | appoint
  | add_pattern
  | unregister
  | set_limit
  | order_replacement
  | retire
  | ask
  | approve
  | withdraw
  | issue
  | report_loss
  | write_off
  | take_back

table may(part: Part, action: Action) -> Bool {
  _          | :see or :ask or :withdraw or :report_loss => true
  :owner     | :appoint or :set_limit or :order_replacement or :write_off => true
  :signatory | :approve                                  => true
  :locksmith | :add_pattern or :unregister or :retire or :issue or :take_back => true
  _          | _                                         => false
}

pub fn permit_read(state: State, caller: http.SignedIn<Text>, building: Str) {
  permit(state, caller.id, caller.role, building, :see)
}

pub fn permit_change(state: State, tx: Tx, building: Str, action: Action) {
  permit(state, tx.user_id, tx.role, building, action)
}

// Someone who has no part in the building gets 404, as if it didn't exist.
fn permit(state: State, user_id: Str, role: Int, building: Str, action: Action) {
  claim if action is :see { succeeds == has_part(state, user_id, role, building) }
  claim if not has_part(state, user_id, role, building) {
    fails error.Error(refusal) and identical(refusal, error.not_found())
  }

  owner = error.found(state.buildings.get(building)).owner
  is_locksmith = role >= locksmith_role
  is_owner = owner.id == user_id
  is_signatory = state.signatories.has((building, user_id))
  if not (is_locksmith or is_owner or is_signatory) { fail error.not_found() }

  is_allowed = (is_locksmith and may(:locksmith, action))
    or (is_owner and may(:owner, action))
    or (is_signatory and may(:signatory, action))
  if not is_allowed { fail not_allowed() }
}

// For a change that's about no building yet.
pub fn permit_locksmith(tx: Tx) {
  if tx.role < locksmith_role { fail not_allowed() }
}

pub fn permit_manager(caller: http.Staff<Text>) {
  claim succeeds == (caller.role >= manager_role)

  if caller.role < manager_role { fail not_allowed() }
}

fn not_allowed() -> error.Error { error.forbidden("You may not do that.", code: "not_allowed") }

// ## For claims

pub spec fn owns(state: State, user_id: Str, building: Str) -> Bool {
  state.buildings.row(building)?.owner.id == user_id
}

pub spec fn has_part(state: State, user_id: Str, role: Int, building: Str) -> Bool {
  state.buildings.row(building) is some(row)
    and (role >= locksmith_role
      or row.owner.id == user_id
      or state.signatories.row((building, user_id)) is not none)
}
