// Buildings. A locksmith registers each one, since it's the shop that vouches for who owns it.
import json { Json }
import server/http { Created, Reply, Request, Response, Staff }
import server/verbs { Verbs }
import ./access
import ./accounts
import ./state { Building, database, Name, Person }

pub fn add_routes(edit router: http.Router<Text>) { router.write("POST /buildings", register) }

data BuildingResponse is Json { id: Text, name: Text, owner: Person }

fn response_for(id: Str, building: Building) -> BuildingResponse {
  BuildingResponse { id, name: building.name, owner: building.owner }
}

data NewBuilding is Json { name: Name, owner: Text }

fn register(caller: Staff<Text>, request: Request, new: NewBuilding) -> Response {
  database.write(request, caller, (state, tx) => {
    access.permit_locksmith(tx)
    building = Building { name: new.name, owner: accounts.person_named(tx, new.owner) }
    id = tx.new_id()
    state.buildings.insert(id, building)
    Created(response_for(id, building)).respond()
  })
}
