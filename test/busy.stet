// An owner can still stop keys from being issued when there's no room to remember an
// Idempotency-Key. A scene has no memory limit, and would be too slow for a day's 100,000 changes.
import exec
import json { Json }
import tasks
import web
import ./built { add_building, ensure, fill_store, Made, sign_in, start, status_of }

data Pattern is Json { limit: Int, replacement: Text? }
data Patterns is Json { items: List<Pattern> }

// Why a repeat can't be remembered. The library keeps less room for an account that has sent 1,000.
table Shortage | memory: Str | earlier_changes: Int {
  full_store   | "128M"      | 1_000
  days_quota   | "512M"      | 100_000
}

// Olga owns it, and sam has approved a request for MH-A, which is to be replaced by MH-B.
fn new_mill(shop: web.Client, owner: web.Client, signatory: web.Client) -> Text {
  mill = add_building(shop, "olga", "MH-A")
  added = status_of(shop, "POST", "/buildings/{mill}/patterns", `{"code":"MH-B"}`)
  ensure(added == 201, "no pattern")
  ensure(status_of(owner, "PUT", "/patterns/MH-A/limit", `{"limit":9}`) == 200, "no limit")
  ensure(status_of(owner, "PUT", "/buildings/{mill}/signatories/sam") == 204, "no signatory")
  id = owner.post_json<Made>("/requests", `{"pattern":"MH-A","holder":"Hana"}`).id
  ensure(status_of(signatory, "POST", "/requests/{id}/approve") == 200, "no approval")
  ensure(
    status_of(owner, "PUT", "/patterns/MH-A/replacement", `{"code":"MH-B"}`) == 200,
    "no order",
  )
  mill
}

fn check_stops(shortage: Shortage) {
  settings = [
    exec.Variable { name: "STET_MEMORY", value: shortage.memory },
    exec.Variable { name: "DATA", value: shortage.name },
  ]

  var server = start(settings)
  (shop, owner) = (sign_in("/login", "manager"), sign_in("/join", "olga"))
  signatory = sign_in("/join", "sam")
  mill = new_mill(shop, owner, signatory)
  sam: Url = "/buildings/{mill}/signatories/sam"

  _ = tasks.map_index(shortage.earlier_changes, max_tasks: 64, at => {
    ensure(status_of(owner, "PUT", sam, idempotency_key: "{at}") == 204, "a change was refused")
  })

  if shortage is :full_store { fill_store(shop, sign_in("/join", "olaf"), "olaf") }

  lowered = status_of(owner, "PUT", "/patterns/MH-A/limit", `{"limit":0}`, idempotency_key: "lower")
  ensure(lowered == 200, "a limit wasn't lowered")
  cancelled = status_of(owner, "DELETE", "/patterns/MH-A/replacement", idempotency_key: "cancel")
  ensure(cancelled == 204, "an order wasn't cancelled")
  ensure(status_of(owner, "DELETE", sam, idempotency_key: "remove") == 204, "sam wasn't removed")

  for is_restarted in [false, true] {
    if is_restarted {
      _ = exec.stop(server, :kill, 0s)
      server = start(settings)
    }

    pattern = owner.get_json<Patterns>("/buildings/{mill}/patterns").items[0]
    ensure(pattern == Pattern { limit: 0, replacement: none }, "the limit or the order stands")
    ensure(status_of(signatory, "GET", "/buildings/{mill}") == 404, "sam is still a signatory")
  }

  ensure(exec.stop(server, :term, 10s) is :exited(0), "the server didn't stop cleanly")
}

fn main() {
  for shortage in Shortage.all { check_stops(shortage) }
}
