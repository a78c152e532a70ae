// A locksmith issues a key for an approved request.
import error
import json { Json }
import unicode
import server/http { Created, Reply, Request, Response, SignedIn }
import server/saved_state { Tx }
import server/verbs { Verbs }
import ./accounts
import ./keys
import ./marking { Marking }
import ./names { NameAtIssue, strict_form }
import ./requests
import ./state { database, Key, locksmith_role, State }

pub fn add_routes(edit router: http.Router<Text>) {
  router.write("POST /requests/:id/issue", create)
}

data NewKey is Json { serial: Text, holder: NameAtIssue }

// The checks and the new key are in one change, and changes run one at a time. So nobody can take
// the last place, or remove the approver, in between.
fn create(caller: SignedIn<Text>, request: Request, id: Str, new: NewKey) -> Response {
  serial = marking.in_field("serial", new.serial)
  database.write(request, caller, (state, tx) => {
    key = issue(edit state, tx, id, serial, new.holder)
    Created(keys.response_for(state, serial, key)).respond()
  })
}

pub fn issue(edit state: State, tx: Tx, request_id: Str, serial: Marking, holder: Str) -> Key {
  // The rules say what's never issued. This adds that nothing else is refused, and that the key
  // they judge is the one that the locksmith described.
  claim if is_due(old state, tx, request_id, serial, holder) { succeeds }
  claim if succeeds {
    state.keys.row(serial) == result
      and result.request == request_id
      and unicode.nfc(result.holder) == unicode.nfc(holder)
      and result.issued.by.id == tx.user_id
      and state.keys.differs_only_at((old state).keys, serial)
  }

  var asked = requests.permit_on_open_request(state, tx, request_id, :issue)
  :approved(approval) = asked.stage
    else fail error.conflict("No signatory has approved this request.", code: "not_approved")
  if not requests.stands(state, asked.building, approval) {
    fail error.conflict("Its approver has since been removed.", code: "approval_lapsed")
  }

  if strict_form(holder) != strict_form(asked.holder) {
    fail error.conflict("It was approved for another holder.", code: "wrong_holder")
  }

  if state.keys.has(serial) {
    fail error.conflict("That serial number belongs to another key.", code: "serial_taken")
  }

  pattern = state.patterns.get(asked.pattern) else panic("a request keeps its pattern")
  if state.counted_keys(asked.pattern) >= pattern.limit {
    fail error.conflict(
      "This pattern has reached its copy limit. Its lost and written-off keys count.",
      code: "limit_reached",
    )
  }

  key = Key {
    building: asked.building,
    pattern: asked.pattern,
    holder: asked.holder,
    request: request_id,
    approved: approval.given,
    issued: accounts.stamp(tx),
  }

  asked.stage = :issued(serial)
  state.requests.put(request_id, asked)
  state.keys.insert(serial, key)
  key
}

spec fn is_due(state: State, tx: Tx, request_id: Str, serial: Marking, holder: Str) -> Bool {
  tx.role >= locksmith_role
    and state.requests.row(request_id) is some(asked)
    and state.buildings.row(asked.building) is not none
    and unicode.nfc(asked.holder) == unicode.nfc(holder)
    and asked.stage is :approved(approval)
    and state.signatories.row((asked.building, approval.given.by.id))?.id == approval.appointment
    and state.keys.row(serial) is none
    and state.patterns.row(asked.pattern) is some(pattern)
    and state.keys.rows_with(it => it.counted, asked.pattern).size() < pattern.limit
}
