// What the stops_ scripts share. A stop is a change that stops keys from being issued. Each script
// brings about one shortage of room, which a scene can't, and checks that every stop still works.
// They're apart so that they can run side by side.
import json { Json }
import tasks
import web
import ./built { add_building, approve, ensure, fill_store, new_site, sign_in, Site, status_of }

data Pattern is Json { limit: Int, replacement: Text? }
data Patterns is Json { items: List<Pattern> }

pub const limit: Url = "/patterns/MH-A/limit"
pub const order: Url = "/patterns/MH-A/replacement"
pub const lou: Url = "/locksmiths/lou"

pub data Mill { site: Site, signatory: web.Client, locksmith: web.Client }

pub fn Mill.path(self) -> Url { "/buildings/{@site.id}" }
pub fn Mill.sam(self) -> Url { "/buildings/{@site.id}/signatories/sam" }

// Olga owns it, lou is a locksmith, and sam has approved a request for MH-A, which is to be
// replaced by MH-B. Olga has no part in the pattern OTHER. She has sent one Idempotency-Key,
// "early", with a removal of sam that she has since undone.
pub fn new_mill() -> Mill {
  (shop, owner) = (sign_in("/login", "manager"), sign_in("/join", "olga"))
  (signatory, locksmith) = (sign_in("/join", "sam"), sign_in("/join", "lou"))
  ensure(status_of(shop, "PUT", lou) == 204, "no locksmith")
  site = new_site(shop, owner, ["MH-A", "MH-B"], limit: 9, signatory: "sam")
  approve(signatory, site.ask("MH-A", "Hana"))
  site.order("MH-A", "MH-B")
  _ = add_building(shop, "manager", ["OTHER"])

  mill = Mill { site, signatory, locksmith }
  ensure(status_of(owner, "DELETE", mill.sam(), idempotency_key: "early") == 204, "no removal")
  ensure(status_of(owner, "PUT", mill.sam()) == 204, "no signatory")
  mill
}

// Appoints or hires someone again `times` times, each with a new Idempotency-Key. Returns the
// statuses.
pub fn reappoint(
  client: web.Client,
  path: Url,
  times: Int,
  prefix: Str = "",
  at_once: Int = 64,
) -> Set<Int> {
  Set.of(tasks.map_index(times, max_tasks: at_once, at => {
    status_of(client, "PUT", path, idempotency_key: "{prefix}-{at}")
  }))
}

// The library keeps less room for a customer who has sent an Idempotency-Key 1,000 times. Olga does
// that, and then another customer fills the store.
pub fn Mill.fill_store_after_busy_day(self) {
  ensure(reappoint(@site.owner, @sam(), 1_000) == Set.of([204]), "a change was refused")
  fill_store(@site.shop, sign_in("/join", "olaf"), "olaf")
}

// Sends every kind of stop, when there's no room to remember an Idempotency-Key. `refused` is the
// status that any other change then gets.
pub fn Mill.send_stops(self, refused: Int) {
  for (method, path, body, key, status) in [
    ("PUT", limit, `{"limit":5}`, "lower", 200),
    ("PUT", limit, `{"limit":0}`, "stop", 200),
    ("PUT", limit, `{"limit":0}`, "stop", 200),
    // It wasn't remembered, so this repeat would undo the stop.
    ("PUT", limit, `{"limit":5}`, "lower", refused),
    // An outsider isn't told whether theirs would have been a lower limit.
    ("PUT", "/patterns/OTHER/limit", `{"limit":0}`, "same", 404),
    ("PUT", "/patterns/OTHER/limit", `{"limit":1}`, "higher", 404),
    ("DELETE", order, "", "cancel", 204),
    // This one was remembered, so its repeat leaves sam to be removed.
    ("DELETE", @sam(), "", "early", 204),
    ("DELETE", @sam(), "", "remove", 204),
    ("PUT", @sam(), "", "appoint", refused),
  ] {
    got = status_of(@site.owner, method, path, body, idempotency_key: key)
    if got != status { panic("{key} got {got}, and not {status}") }
  }

  dismissed = status_of(@site.shop, "DELETE", lou, idempotency_key: "dismiss")
  ensure(dismissed == 204, "lou wasn't dismissed")
}

pub fn Mill.check_stopped(self) {
  pattern = @site.owner.get_json<Patterns>("/buildings/{@site.id}/patterns").items[0]
  ensure(pattern == Pattern { limit: 0, replacement: none }, "the limit or the order stands")
  ensure(status_of(@signatory, "GET", @path()) == 404, "sam is still a signatory")
  ensure(status_of(@locksmith, "GET", @path()) == 404, "lou is still a locksmith")
}

pub fn Mill.check_stops_outlast_kill(self, edit server: built.Server) {
  @check_stopped()
  server.kill_and_restart()
  @check_stopped()
}
