// Buildings. A locksmith registers each one, since it's the shop that vouches for who owns it.
import error
import json { Json }
import server/http { Created, Reply, Request, Response, SignedIn, Staff }
import server/saved_state { Tx }
import server/verbs { Verbs }
import ./access
import ./accounts
import ./marking { Marking }
import ./names { NewName }
import ./paging { Page }
import ./state { Building, database, locksmith_role, Person, State }

pub fn add_routes(edit router: http.Router<Text>) {
  router.write("POST /buildings", register)
  router.read("GET /buildings", list_all)
  router.read("GET /buildings/:id", show)
  router.write("DELETE /buildings/:id", unregister)
  router.read("GET /me/owned", list_owned)
  router.read("GET /me/signed-for", list_signed_for)
}

pub data BuildingResponse is Json { id: Text, name: Text, owner: Person }

fn response_for(id: Str, building: Building) -> BuildingResponse {
  BuildingResponse { id, name: building.name, owner: building.owner }
}

data NewBuilding is Json { name: NewName, owner: Text }

fn register(caller: Staff<Text>, request: Request, new: NewBuilding) -> Response {
  database.write(request, caller, (state, tx) => {
    access.permit_locksmith(tx)
    building = Building { name: new.name, owner: accounts.person_named(tx, new.owner) }
    id = tx.new_id()
    state.buildings.insert(id, building)
    Created(response_for(id, building)).respond()
  })
}

// This doesn't ask for `Staff`, or an outsider would get 403 in place of 404.
fn unregister(caller: SignedIn<Text>, request: Request, id: Str) -> Response {
  database.write(request, caller, (state, tx) => {
    remove_building(edit state, edit tx, id)
    http.empty(204)
  })
}

// Takes back a mistaken registration. Without a pattern, it has no request or key either.
pub fn remove_building(edit state: State, edit tx: Tx, id: Str) {
  claim succeeds
    == ((old tx).role >= locksmith_role
      and (old state).buildings.row(id) is not none
      and is_unused(old state, id))
  claim if succeeds {
    state.buildings.row(id) is none and state.buildings.differs_only_at((old state).buildings, id)
  }

  owner = error.found(state.buildings.get(id)).owner
  access.permit_change(state, tx, id, :unregister)
  if state.patterns.count_by(it => it.building, id) > 0 or state.signatories.count_under(id) > 0 {
    fail error.conflict("This building has a pattern or a signatory.", code: "building_in_use")
  }

  state.buildings.remove(id)
  tx.withhold_stored_responses(owner.id)
}

spec fn is_unused(state: State, id: Str) -> Bool {
  (every code: Marking { state.patterns.row(code)?.building != id })
    and (every person: Text { state.signatories.row((id, person)) is none })
}

fn show(caller: SignedIn<Text>, request: Request, id: Str) -> BuildingResponse {
  database.read(request, state => view(state, caller, id))
}

pub fn view(state: State, caller: SignedIn<Text>, id: Str) -> BuildingResponse {
  access.permit_read(state, caller, id)
  response_for(id, error.found(state.buildings.get(id)))
}

fn list_all(_: Staff<Text>, request: Request, query: paging.PlainQuery) -> Page<BuildingResponse> {
  database.read(request, state => {
    rows = state.buildings.all()
    paging.of(rows.page(query.from, query.limit, (id, building) => response_for(id, building)))
  })
}

fn list_owned(
  caller: SignedIn<Text>,
  request: Request,
  query: paging.PlainQuery,
) -> Page<BuildingResponse> {
  database.read(request, state => {
    rows = state.buildings.all_with_key(it => it.owner, caller.id)
    paging.of(rows.page(query.from, query.limit, (id, building) => response_for(id, building)))
  })
}

fn list_signed_for(
  caller: SignedIn<Text>,
  request: Request,
  query: paging.PlainQuery,
) -> Page<BuildingResponse> {
  database.read(request, state => {
    rows = state.signatories.all_with_key(it => it.person, caller.id)
    paging.of(rows.page(query.from, query.limit, ((id, _), _) => {
      building = state.buildings.get(id) else panic("a building that has a signatory stays")
      response_for(id, building)
    }))
  })
}
