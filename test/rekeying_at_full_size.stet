// Rekeying at the quota of open requests, which is too large for a scene.
import json { Json }
import tasks
import ./built { approve, ensure, Listed, new_site, sign_in, Site, start, status_of }

data Pattern { out: Int, written_off: Int }
Pattern is Json { out as "unreturned" }
data Patterns is Json { items: List<Pattern> }

fn check_quota(mill: Site) {
  for at, holder in ["Hana", "Hana", "Bo", "Cy", "Di"] {
    id = mill.ask("MH-A", holder)
    approve(mill.owner, id)
    mill.issue(id, "A-{at + 1}", holder)
  }

  ensure(status_of(mill.owner, "POST", "/keys/A-3/lost") == 200, "no loss")
  ensure(status_of(mill.shop, "POST", "/keys/A-4/returned") == 200, "no return")
  ids = tasks.map_index(9_998, max_tasks: 64, _ => mill.ask("MH-B", "Zed"))
  mill.order("MH-A", "MH-B")
  ensure(mill.retire("MH-A", "MH-B") == "409 too_many_requests", "a retirement has no quota")
  ensure(status_of(mill.owner, "DELETE", "/requests/{ids[0]}") == 204, "no withdrawal")
  ensure(mill.retire("MH-A", "MH-B") == "3", "a retirement that fills the quota was refused")

  mill.order("MH-B", "MH-C")
  ensure(mill.retire("MH-B", "MH-C") == "10000", "withdrawn requests count against the quota")
}

fn holders_in(items: [Listed]) -> List<Text> { items.map(item => copy item.holder).sorted() }

// 10,000 holders with the longest names go from A to B while they wait for keys, and from B to C
// once they have them.
fn check_largest(tower: Site) {
  holders = List.filled_by(10_000, at => "𠮷".repeat(196) + at.zero_pad(4))
  asked = tasks.map_index(holders.size, max_tasks: 64, at => tower.ask("A", holders[at]))
  tower.approve_together(asked)
  tower.order("A", "B")
  ensure(tower.retire("A", "B") == "10000", "the most requests weren't all replaced")

  waiting = tower.list("requests")
  ids = waiting.filter_map(request => copy request.id)
  tower.approve_together(ids)
  _ = tasks.map_index(ids.size, max_tasks: 64, at => {
    tower.issue(ids[at], at.zero_pad(64), waiting[at].holder)
  })

  ensure(holders_in(tower.list("holdings")) == holders, "a holder got no key")
  ensure(tower.list("holdings", retired: true).is_empty(), "a working key is listed as retired")

  tower.order("B", "C")
  ensure(tower.retire("B", "C") == "10000", "the most keys weren't all replaced")
  ensure(holders_in(tower.list("requests")) == holders, "a holder got no request")
  ensure(holders_in(tower.list("holdings", retired: true)) == holders, "a retired key isn't listed")
  ensure(tower.list("holdings").is_empty(), "a retired key is listed as working")
}

// None of those 10,000 keys is handed in, and the owner writes off each one twice.
fn check_write_offs(tower: Site) {
  serials = List.filled_by(10_000, at => at.zero_pad(64))
  _ = tasks.map_index(serials.size, max_tasks: 64, at => {
    ensure(status_of(tower.owner, "POST", "/keys/{serials[at]}/lost") == 200, "no loss")
  })

  statuses = tasks.map_index(2 * serials.size, max_tasks: 64, at => {
    status_of(tower.owner, "POST", "/keys/{serials[at / 2]}/written-off")
  })

  ensure(statuses.chunks(2).all(pair => pair.sorted() == [200, 409]), "not just one write-off each")
  ensure(tower.list("holdings", retired: true).is_empty(), "a written-off key is listed as out")
  ensure(tower.list("keys").size == serials.size, "a written-off key has left the history")
  patterns = tower.owner.get_json<Patterns>("/buildings/{tower.id}/patterns").items
  ensure(patterns.map(pattern => pattern.out) == [0, 0, 0], "a written-off key counts as out")
  ensure(patterns.map(pattern => pattern.written_off) == [0, 10_000, 0], "a write-off isn't shown")
}

fn main() {
  server = start()
  (shop, owner) = (sign_in("/login", "manager"), sign_in("/join", "olga"))
  check_quota(new_site(shop, owner, ["MH-A", "MH-B", "MH-C"], limit: 10_000))
  tower = new_site(shop, owner, ["A", "B", "C"], limit: 10_000)
  check_largest(tower)
  check_write_offs(tower)
  server.stop()
}
