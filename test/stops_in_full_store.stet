// Once the store is full, an owner can still log in, stop keys and change her password, and the
// manager can dismiss a locksmith. A scene can't show that: it has no memory limit, and its full
// disk refuses every write.
import ./built { ensure, fill_store, sign_in, start, status_of }
import ./stops { limit, lou, new_mill, order }

fn main() {
  // With under 112M, the library keeps no memory for checking a password.
  server = start(memory: "128M")
  mill = new_mill()
  fill_store(mill.site.shop, mill.site.owner, "olga")
  owner = sign_in("/login", "olga")  // A token lasts 30 days, so hers may well have ended.

  // The Idempotency-Key is stored, so even a change that adds no row needs room.
  lowered = status_of(owner, "PUT", limit, `{"limit":0}`, idempotency_key: "lower")
  ensure(lowered == 200, "a full store stopped a limit from being lowered")

  cancelled = status_of(owner, "DELETE", order, idempotency_key: "cancel")
  ensure(cancelled == 204, "a full store kept an order")

  removed = status_of(owner, "DELETE", mill.sam(), idempotency_key: "remove")
  ensure(removed == 204, "a full store stopped a removal")

  dismissed = status_of(mill.site.shop, "DELETE", lou, idempotency_key: "dismiss")
  ensure(dismissed == 204, "a full store stopped a dismissal")
  mill.check_stopped()

  passwords = `{"old_password":"a long password","new_password":"a new password"}`
  ensure(status_of(owner, "POST", "/password", passwords) == 200, "a full store kept a password")
  ensure(status_of(owner, "GET", mill.path()) == 401, "the earlier token still works")
  server.stop()
}
