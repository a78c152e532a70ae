// An owner and the manager can still stop keys from being issued once the store is full. A scene
// can't show that: it has no memory limit, and its full disk refuses every write.
import exec
import ./built { ensure, fill_store, new_site, sign_in, start, status_of, stop }

fn main() {
  // With under 112M, the library keeps no memory for checking a password.
  server = start([exec.Variable { name: "STET_MEMORY", value: "128M" }])
  shop = sign_in("/login", "manager")
  var owner = sign_in("/join", "olga")
  (signatory, locksmith) = (sign_in("/join", "sam"), sign_in("/join", "lou"))
  ensure(status_of(shop, "PUT", "/locksmiths/lou") == 204, "no locksmith")
  mill = new_site(shop, owner, ["A", "Z"], limit: 2, signatory: "sam")
  mill.order("A", "Z")

  fill_store(shop, owner, "olga")
  owner = sign_in("/login", "olga")  // A token lasts 30 days, so hers may well have ended.

  // The idempotency key is stored, so even a change that adds no row needs room.
  lowered = status_of(owner, "PUT", "/patterns/A/limit", `{"limit":0}`, idempotency_key: "lower")
  ensure(lowered == 200, "a full store stopped a limit from being lowered")

  cancelled = status_of(owner, "DELETE", "/patterns/A/replacement", idempotency_key: "cancel")
  ensure(cancelled == 204, "a full store kept an order")

  removed =
    status_of(owner, "DELETE", "/buildings/{mill.id}/signatories/sam", idempotency_key: "remove")
  ensure(removed == 204, "a full store stopped a removal")
  ensure(status_of(signatory, "GET", "/buildings/{mill.id}") == 404, "the signatory is still there")

  dismissed = status_of(shop, "DELETE", "/locksmiths/lou", idempotency_key: "dismiss")
  ensure(dismissed == 204, "a full store stopped a dismissal")
  ensure(status_of(locksmith, "GET", "/buildings/{mill.id}") == 404, "the locksmith is still there")

  passwords = `{"old_password":"a long password","new_password":"a new password"}`
  ensure(status_of(owner, "POST", "/password", passwords) == 200, "a full store kept a password")
  ensure(status_of(owner, "GET", "/buildings/{mill.id}") == 401, "the earlier token still works")
  stop(server)
}
