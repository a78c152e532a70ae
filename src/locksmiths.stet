// The shop's manager says which accounts are its locksmiths.
import json { Json }
import server/http { Request, Response, Staff }
import server/members
import server/verbs { Verbs }
import ./access
import ./accounts
import ./paging { Page }
import ./state { database, locksmith_role, manager_role }
import ./stopping

pub fn add_routes(edit router: http.Router<Text>) {
  router.read("GET /accounts", list)
  router.write("PUT /locksmiths/:name", hire)
  router.write("DELETE /locksmiths/:name", dismiss)
}

type ShopRole = customer | locksmith | manager
data AccountResponse is Json { id: Text, name: Text, role: ShopRole }

fn shop_role(role: Int) -> ShopRole {
  if role >= manager_role { return :manager }
  if role >= locksmith_role { :locksmith } else { :customer }
}

fn list(caller: Staff<Text>, query: paging.PlainQuery) -> Page<AccountResponse> {
  access.permit_manager(caller)
  page = database.members().list(query.from, query.limit)
  items = page.items.map(member => {
    AccountResponse { id: member.id, name: member.name, role: shop_role(member.role) }
  })

  Page { items, next: page.next }
}

type BelowManager = Int where 0 <= it < manager_role

fn hire(caller: Staff<Text>, request: Request, name: Str) -> Response {
  set_role(caller, request, name, locksmith_role)
}

// The library also refuses any write of theirs that's under way.
fn dismiss(caller: Staff<Text>, request: Request, name: Str) -> Response {
  set_role(caller, request, name, 0)
}

fn set_role(caller: Staff<Text>, request: Request, name: Str, role: BelowManager) -> Response {
  access.permit_manager(caller)
  is_dismissal = role < locksmith_role
  stopping.write_maybe_stop(request, caller, is_stop: _ => is_dismissal, change: (_, tx) => {
    person = accounts.person_named(tx, name)
    members.set_role(edit tx, person.id, role, members.as_staff(caller), database)
    http.empty(204)
  })
}
