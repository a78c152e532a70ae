// What the scripts share. Each is run in an empty folder, with the built program's path in PROGRAM
// and a free address in PORT and URL.
import exec
import json { Json }
import settings
import tasks
import web

data Login is Json { name: Text, password: Text }
data Joined is Json { token: Text }
data Made is Json { id: Text }

const password = "a long password"

// `memory` is its STET_MEMORY, if it has a limit.
pub type Server { process: exec.Child, memory: Text? }

pub fn start(take memory: Text? = none) -> Server { Server { process: launch(memory), memory } }

pub fn Server.kill_and_restart(edit self) {
  _ = exec.stop(@process, :kill, 0s)
  @process = launch(@memory)
}

pub fn Server.stop(self) {
  ensure(exec.stop(@process, :term, 10s) is :exited(0), "the server didn't stop cleanly")
}

// Waits until the server says that it's ready.
fn launch(memory: Text?) -> exec.Child {
  program = settings.program("PROGRAM") else panic("PROGRAM isn't set")
  var env: List<exec.Variable> = [
    exec.Variable { name: "MANAGER_NAME", value: "manager" },
    exec.Variable { name: "MANAGER_PASSWORD", value: password },
  ]

  if memory is some(value) { env.push(exec.Variable { name: "STET_MEMORY", value }) }
  options = exec.Start { output: :pipe, env, overrides: exec.any_environment() }
  :started(process) = exec.start(program, options) else panic("the server didn't start")
  if Exec.stream(process, :output)?.next() is none { panic("the server didn't start") }
  process
}

pub fn sign_in(path: Url, name: Str) -> web.Client {
  url = settings.url("URL") else panic("URL isn't set")
  var api = web.Client { site: web.site(url) }
  token = api.post_json<Joined>(path, json.encode(Login { name, password })).token
  api.auth = web.bearer_from_secret(copy token, url)
  api
}

// An empty `idempotency_key` is left out.
pub fn status_of(
  api: web.Client,
  method: Str,
  path: Url,
  body: Str = "",
  idempotency_key: Str = "",
) -> Int {
  headers: List<(Str, Str)> = if idempotency_key.is_empty() {
    []
  } else {
    [("idempotency-key", idempotency_key)]
  }

  request = web.Request { method, headers, body: :bytes("application/json", body) }
  api.send(path, request).status() else panic("a request got no answer")
}

pub fn ensure(holds: Bool, problem: Literal) {
  if not holds { panic("{problem}") }
}

// ## Buildings

// Returns its id.
pub fn add_building(shop: web.Client, owner: Str, patterns: [Str], name: Str = "Mill") -> Text {
  new_building = json.object().put("name", name).put("owner", owner).finish()
  id = shop.post_json<Made>("/buildings", new_building).id
  for code in patterns {
    new_pattern = json.object().put("code", code).finish()
    ensure(status_of(shop, "POST", "/buildings/{id}/patterns", new_pattern) == 201, "no pattern")
  }

  id
}

// A building of Olga's that's ready for keys. `shop` is the manager.
pub data Site { id: Text, shop: web.Client, owner: web.Client }

// Each pattern gets that limit.
pub fn new_site(
  shop: web.Client,
  owner: web.Client,
  patterns: [Str],
  limit: Int,
  signatory: Str = "olga",
  name: Str = "Mill House",
) -> Site {
  id = add_building(shop, "olga", patterns, name)
  ensure(status_of(owner, "PUT", "/buildings/{id}/signatories/{signatory}") == 204, "no signatory")
  new_limit = json.object().put("limit", limit).finish()
  for code in patterns {
    ensure(status_of(owner, "PUT", "/patterns/{code}/limit", new_limit) == 200, "no limit")
  }

  Site { id, shop, owner }
}

pub fn new_request(pattern: Str, holder: Str) -> Text {
  json.object().put("pattern", pattern).put("holder", holder).finish()
}

// Returns the request's id.
pub fn Site.ask(self, pattern: Str, holder: Str) -> Text {
  @owner.post_json<Made>("/requests", new_request(pattern, holder)).id
}

pub fn approve(signatory: web.Client, request: Str) {
  ensure(status_of(signatory, "POST", "/requests/{request}/approve") == 200, "no approval")
}

pub fn Site.approve_together(self, ids: [Text]) {
  for batch in ids.chunks(200) {
    body = json.object().put("requests", copy batch).finish()
    ensure(status_of(@owner, "POST", "/buildings/{@id}/approve", body) == 204, "no approvals")
  }
}

// Returns the status.
pub fn Site.try_issue(self, request: Str, serial: Str, holder: Str) -> Int {
  key = json.object().put("serial", serial).put("holder", holder).finish()
  status_of(@shop, "POST", "/requests/{request}/issue", key)
}

pub fn Site.issue(self, request: Str, serial: Str, holder: Str) {
  ensure(@try_issue(request, serial, holder) == 201, "no key")
}

pub fn Site.order(self, pattern: Str, replacement: Str) {
  order = json.object().put("code", replacement).finish()
  ensure(status_of(@owner, "PUT", "/patterns/{pattern}/replacement", order) == 200, "no order")
}

data Retired is Json { new_requests: Int }
data Refusal is Json { error: Text }

// The number of new requests, or the refusal, as in "409 not_ordered".
pub fn Site.retire(self, pattern: Str, replacement: Str) -> Text {
  body = json.object().put("replacement", replacement).finish()
  request = web.Request { method: "POST", body: :bytes("application/json", body) }
  :response(reply) = @shop.send("/patterns/{pattern}/retire", request) else panic("no answer")
  if reply.status == 200 { return "{json.decode<Retired>(reply.body).new_requests}" }
  "{reply.status} {json.decode<Refusal>(reply.body).error}"
}

// A request has an `id`, and a key has a `serial`.
pub data Listed is Json { id: Text?, serial: Text?, holder: Text }
data Page is Json { items: List<Listed>, next: Text? }

// Every page of the building's "requests", "holdings" or "keys".
pub fn Site.list(self, name: Str, retired: Bool = false) -> List<Listed> {
  var items = List<Listed>(), from = ""
  loop {
    page = @owner.get_json<Page>("/buildings/{@id}/{name}?retired={retired}&limit=200&from={from}")
    items.extend(page.items)
    from = page.next else return items
  }
}

// The customer called `name` asks for keys until a hundred in a row are refused. One building's
// quota of open requests is too small for that.
pub fn fill_store(shop: web.Client, client: web.Client, name: Str) {
  patterns = List.filled_by(12, at => "FILLER-{at}")
  for pattern in patterns { _ = add_building(shop, name, [pattern]) }
  for pattern in patterns {
    request = new_request(pattern, "𠮷".repeat(200))
    for _ in 0..100 {
      statuses =
        tasks.map_index(100, max_tasks: 16, _ => status_of(client, "POST", "/requests", request))
      ensure(statuses.all(status => status is 201 | 507), "a request failed")
      if statuses.all(status => status == 507) { return }
    }
  }

  panic("the store never filled")
}
