// A busy owner can stop keys when another customer has filled the store.
import ./built { start }
import ./stops { new_mill }

fn main() {
  var server = start(memory: "128M")
  mill = new_mill()
  mill.fill_store_after_busy_day()
  mill.send_stops(refused: 507)
  mill.check_stops_outlast_kill(edit server)
  server.stop()
}
