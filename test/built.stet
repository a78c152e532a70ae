// What the scripts share. Each is run in an empty folder, with the built program's path in PROGRAM
// and a free address in PORT and URL.
import exec
import json { Json }
import settings
import tasks
import web

data Login is Json { name: Text, password: Text }
data Joined is Json { token: Text }
pub data Made is Json { id: Text }

const password = "a long password"

// Starts the server, and waits until it says that it's ready.
pub fn start(more_settings: List<exec.Variable> = []) -> exec.Child {
  program = settings.program("PROGRAM") else panic("PROGRAM isn't set")
  options = exec.Start {
    output: :pipe,
    env: [
      exec.Variable { name: "MANAGER_NAME", value: "manager" },
      exec.Variable { name: "MANAGER_PASSWORD", value: password },
    ] + more_settings,
    overrides: exec.any_environment(),
  }

  :started(server) = exec.start(program, options) else panic("the server didn't start")
  if Exec.stream(server, :output)?.next() is none { panic("the server didn't start") }
  server
}

pub fn sign_in(path: Url, name: Str) -> web.Client {
  url = settings.url("URL") else panic("URL isn't set")
  var api = web.Client { site: web.site(url) }
  token = api.post_json<Joined>(path, json.encode(Login { name, password })).token
  api.auth = web.bearer_from_secret(copy token, url)
  api
}

// An empty `idempotency_key` is left out.
pub fn status_of(
  api: web.Client,
  method: Str,
  path: Url,
  body: Str = "",
  idempotency_key: Str = "",
) -> Int {
  headers: List<(Str, Str)> = if idempotency_key.is_empty() {
    []
  } else {
    [("idempotency-key", idempotency_key)]
  }

  request = web.Request { method, headers, body: :bytes("application/json", body) }
  api.send(path, request).status() else panic("a request got no answer")
}

// Returns its id.
pub fn add_building(shop: web.Client, owner: Str, pattern: Str) -> Text {
  new_building = json.object().put("name", "Mill").put("owner", owner).finish()
  id = shop.post_json<Made>("/buildings", new_building).id
  new_pattern = json.object().put("code", pattern).finish()
  ensure(status_of(shop, "POST", "/buildings/{id}/patterns", new_pattern) == 201, "no pattern")
  id
}

// The customer called `name` asks for keys until a hundred in a row are refused. One building's
// quota is too small for that.
pub fn fill_store(shop: web.Client, client: web.Client, name: Str) {
  patterns = List.filled_by(12, at => "FILLER-{at}")
  for pattern in patterns { _ = add_building(shop, name, pattern) }
  for pattern in patterns {
    request = json.object().put("pattern", pattern).put("holder", "𠮷".repeat(200)).finish()
    for _ in 0..100 {
      statuses =
        tasks.map_index(100, max_tasks: 16, _ => status_of(client, "POST", "/requests", request))
      ensure(statuses.all(status => status is 201 | 507), "a request failed")
      if statuses.all(status => status == 507) { return }
    }
  }

  panic("the store never filled")
}

pub fn ensure(holds: Bool, problem: Literal) {
  if not holds { panic("{problem}") }
}
