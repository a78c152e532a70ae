// Keys can be stopped when the shop's own changes have used up a full store's reserve.
import web
import ./built { ensure, start }
import ./stops { lou, new_mill, reappoint }

fn use_up_reserve(shop: web.Client) {
  for round in 0..1_000 {
    // 64 at once would take the last of the memory, and the runtime would stop some with 500.
    statuses = reappoint(shop, lou, 100, prefix: "{round}", at_once: 16)
    ensure(statuses.all(status => status is 204 | 507), "a change failed")
    if not statuses.has(204) { return }
  }

  panic("the shop never used up the reserve")
}

fn main() {
  var server = start(memory: "128M")
  mill = new_mill()
  mill.fill_store_after_busy_day()
  use_up_reserve(mill.site.shop)
  mill.send_stops(refused: 507)
  mill.check_stops_outlast_kill(edit server)
  server.stop()
}
