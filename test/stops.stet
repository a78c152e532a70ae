// Checks that each way to stop keys from being issued works when there's no room to remember an
// Idempotency-Key. Each shortage has a script of its own, so that none takes over a minute.
import exec
import json { Json }
import tasks
import web
import ./built {
  add_building, approve, ensure, fill_store, new_site, sign_in, start, status_of, stop,
}

data Pattern is Json { limit: Int, replacement: Text? }
data Patterns is Json { items: List<Pattern> }

const limit: Url = "/patterns/MH-A/limit"
const order: Url = "/patterns/MH-A/replacement"
const lou: Url = "/locksmiths/lou"

// Why a repeat can't be remembered.
pub type Shortage = busy_in_full_store | no_reserve | days_quota

// Olga owns it, and sam has approved a request for MH-A, which is to be replaced by MH-B.
fn new_mill(shop: web.Client, owner: web.Client, signatory: web.Client) -> Text {
  mill = new_site(shop, owner, ["MH-A", "MH-B"], limit: 9, signatory: "sam")
  approve(signatory, mill.ask("MH-A", "Hana"))
  mill.order("MH-A", "MH-B")
  mill.id
}

// Appoints someone again `times` times, each with a new key. Returns the statuses.
fn send_keys(
  client: web.Client,
  path: Url,
  times: Int,
  prefix: Str = "",
  at_once: Int = 64,
) -> Set<Int> {
  Set.of(tasks.map_index(times, max_tasks: at_once, at => {
    status_of(client, "PUT", path, idempotency_key: "{prefix}-{at}")
  }))
}

// The library keeps less room for a customer who has sent 1,000 keys.
fn bring_about(shortage: Shortage, shop: web.Client, owner: web.Client, sam: Url) {
  match shortage {
    :busy_in_full_store => {
      ensure(send_keys(owner, sam, 1_000) == Set.of([204]), "a change was refused")
      fill_store(shop, sign_in("/join", "olaf"), "olaf")
    }
    :no_reserve => {
      ensure(send_keys(owner, sam, 1_000) == Set.of([204]), "a change was refused")
      fill_store(shop, sign_in("/join", "olaf"), "olaf")
      for round in 0..1_000 {
        // 64 at once would take the last of the memory, and the runtime would stop some with 500.
        statuses = send_keys(shop, lou, 100, prefix: "{round}", at_once: 16)
        ensure(statuses.all(status => status is 204 | 507), "a change failed")
        if not statuses.has(204) { return }
      }

      panic("the shop never used up the reserve")
    }
    :days_quota => {
      // The owner has already sent one.
      ensure(send_keys(owner, sam, 99_999) == Set.of([204]), "a change was refused")
      ensure(send_keys(shop, lou, 100_000) == Set.of([204]), "a change was refused")
    }
  }
}

pub fn check(shortage: Shortage) {
  (memory, refused) = if shortage is :days_quota { ("512M", 429) } else { ("128M", 507) }
  settings = [
    exec.Variable { name: "STET_MEMORY", value: memory },
    exec.Variable { name: "DATA", value: shortage.name },
  ]

  var server = start(settings)
  (shop, owner) = (sign_in("/login", "manager"), sign_in("/join", "olga"))
  (signatory, locksmith) = (sign_in("/join", "sam"), sign_in("/join", "lou"))
  ensure(status_of(shop, "PUT", lou) == 204, "no locksmith")
  mill = new_mill(shop, owner, signatory)
  sam: Url = "/buildings/{mill}/signatories/sam"
  _ = add_building(shop, "manager", ["OTHER"])
  ensure(status_of(owner, "DELETE", sam, idempotency_key: "early") == 204, "no removal")
  ensure(status_of(owner, "PUT", sam) == 204, "no signatory")
  bring_about(shortage, shop, owner, sam)

  for (method, path, body, key, status) in [
    ("PUT", limit, `{"limit":5}`, "lower", 200),
    ("PUT", limit, `{"limit":0}`, "stop", 200),
    ("PUT", limit, `{"limit":0}`, "stop", 200),
    // It wasn't remembered, so this repeat would undo the stop.
    ("PUT", limit, `{"limit":5}`, "lower", refused),
    // An outsider isn't told whether theirs would have been a lower limit.
    ("PUT", "/patterns/OTHER/limit", `{"limit":0}`, "same", 404),
    ("PUT", "/patterns/OTHER/limit", `{"limit":1}`, "higher", 404),
    ("DELETE", order, "", "cancel", 204),
    // This one was remembered, so its repeat leaves sam to be removed.
    ("DELETE", sam, "", "early", 204),
    ("DELETE", sam, "", "remove", 204),
    ("PUT", sam, "", "appoint", refused),
  ] {
    got = status_of(owner, method, path, body, idempotency_key: key)
    if got != status { panic("{shortage.name}: {key} got {got}, and not {status}") }
  }

  // A full store may still remember a removal, since that frees a row.
  if shortage is :days_quota {
    ensure(status_of(owner, "DELETE", sam, idempotency_key: "remove") == 404, "a repeat isn't new")
  }

  ensure(status_of(shop, "DELETE", lou, idempotency_key: "dismiss") == 204, "lou wasn't dismissed")

  for is_restarted in [false, true] {
    if is_restarted {
      _ = exec.stop(server, :kill, 0s)
      server = start(copy settings)
    }

    pattern = owner.get_json<Patterns>("/buildings/{mill}/patterns").items[0]
    ensure(pattern == Pattern { limit: 0, replacement: none }, "the limit or the order stands")
    ensure(status_of(signatory, "GET", "/buildings/{mill}") == 404, "sam is still a signatory")
    ensure(status_of(locksmith, "GET", "/buildings/{mill}") == 404, "lou is still a locksmith")
  }

  stop(server)
}
