// An owner appoints and removes the people who may approve a building's keys.
import error
import json { Json }
import server/http { Request, Response, SignedIn }
import server/saved_state { Tx }
import server/verbs { Verbs }
import ./access
import ./accounts
import ./paging { Page }
import ./state { Appointment, database, State }
import ./stopping

const max_per_building = 1_000

pub fn add_routes(edit router: http.Router<Text>) {
  router.read("GET /buildings/:id/signatories", list)
  router.write("PUT /buildings/:id/signatories/:name", appoint)
  router.write("DELETE /buildings/:id/signatories/:name", remove)
}

pub data SignatoryResponse is Json { id: Text, name: Text, since: Moment }

fn list(
  caller: SignedIn<Text>,
  request: Request,
  id: Str,
  query: paging.PlainQuery,
) -> Page<SignatoryResponse> {
  database.read(request, state => page(state, caller, id, query))
}

pub fn page(
  state: State,
  caller: SignedIn<Text>,
  building: Str,
  query: paging.PlainQuery,
) -> Page<SignatoryResponse> {
  claim if succeeds {
    every item in result.items { state.signatories.row((building, item.id)) is not none }
  }

  access.permit_read(state, caller, building)
  rows = state.signatories.all().under(building)
  paging.of(rows.page(query.from, query.limit, ((_, person_id), appointment) => {
    SignatoryResponse { id: person_id, name: appointment.name, since: appointment.since }
  }))
}

fn appoint(caller: SignedIn<Text>, request: Request, id: Str, name: Str) -> Response {
  database.write(request, caller, (state, tx) => {
    begin_appointment(edit state, edit tx, id, name)
    http.empty(204)
  })
}

// Appointing someone who's already a signatory changes nothing.
pub fn begin_appointment(edit state: State, edit tx: Tx, building: Str, name: Str) {
  spec named = (old tx).members.by_name(name)
  claim if access.owns(old state, (old tx).user_id, building)
      and named is not none
      and (old state).signatories.count_in(:under(building)) < 1_000 {
    succeeds
  }

  claim if succeeds {
    named is some(member)
      and state.signatories.row((building, member.id)) is not none
      and state.signatories.differs_only_at((old state).signatories, (building, member.id))
  }

  // The owner reads a signatory's name in the list, and removes them by it.
  claim if succeeds and named is some(member) {
    if (old state).signatories.row((building, member.id)) is some(earlier) {
      state.signatories.row((building, member.id)) == earlier
    } else {
      state.signatories.row((building, member.id))?.name == member.name
    }
  }

  access.permit_change(state, tx, building, :appoint)
  person = accounts.person_named(tx, name)
  if state.signatories.has((building, person.id)) { return }
  if state.signatories.count_under(building) >= max_per_building {
    fail error.conflict("This building has too many signatories.", code: "too_many_signatories")
  }

  appointment = Appointment { id: tx.new_id(), name: person.name, since: tx.now }
  if state.requests.count_by(it => it.approved, appointment.id) > 0 {
    panic("an id is never given out twice")  // The proofs can't know that.
  }

  state.signatories.insert((building, person.id), appointment)
}

fn remove(caller: SignedIn<Text>, request: Request, id: Str, name: Str) -> Response {
  stopping.write(request, caller, (state, tx) => end_appointment(edit state, edit tx, id, name))
}

// A name that isn't a signatory's is refused, so that a slip can't look like a removal.
pub fn end_appointment(edit state: State, edit tx: Tx, building: Str, name: Str) -> Response {
  spec named = (old tx).members.by_name(name)
  claim succeeds
    == (access.owns(old state, (old tx).user_id, building)
      and named is some(member)
      and (old state).signatories.row((building, member.id)) is not none)
  claim if succeeds {
    result.status == 204
      and named is some(member)
      and state.signatories.row((building, member.id)) is none
      and state.signatories.differs_only_at((old state).signatories, (building, member.id))
  }

  claim if succeeds { Tx.allow_when_full called }

  access.permit_change(state, tx, building, :appoint)
  person = accounts.person_named(tx, name)
  if not state.signatories.has((building, person.id)) {
    fail error.new(404, "They aren't a signatory of this building.", code: "not_a_signatory")
  }

  state.signatories.remove((building, person.id))
  tx.withhold_stored_responses(person.id)
  tx.allow_when_full()
  http.empty(204)
}
