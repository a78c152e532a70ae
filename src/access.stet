// Who may do what. Handlers don't test the caller themselves.
import error
import server/http
import server/saved_state { Tx }
import ./state { locksmith_role, manager_role }

// For a change that's about no building yet.
pub fn permit_locksmith(tx: Tx) {
  if tx.role < locksmith_role { fail error.forbidden(code: "not_allowed") }
}

pub fn permit_manager(caller: http.Staff<Text>) {
  if caller.role < manager_role { fail error.forbidden(code: "not_allowed") }
}
