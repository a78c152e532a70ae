// Keys can be stopped by an account that has reached its cap of 100,000 changes with an
// Idempotency-Key in a day.
import ./built { ensure, start, status_of }
import ./stops { lou, new_mill, reappoint }

fn main() {
  var server = start(memory: "512M")
  mill = new_mill()
  (shop, owner) = (mill.site.shop, mill.site.owner)

  // The owner has already sent one.
  ensure(reappoint(owner, mill.sam(), 99_999) == Set.of([204]), "a change was refused")
  ensure(reappoint(shop, lou, 100_000) == Set.of([204]), "a change was refused")
  mill.send_stops(refused: 429)

  // Only this script can check that, since a full store may remember a removal, which frees a row.
  repeat = status_of(owner, "DELETE", mill.sam(), idempotency_key: "remove")
  ensure(repeat == 404, "a repeat isn't new")

  mill.check_stops_outlast_kill(edit server)
  server.stop()
}
