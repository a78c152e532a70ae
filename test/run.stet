// What a simulation can't show: real sockets, cores and files, at the largest sizes allowed.
import exec
import json { Json }
import tasks
import web
import ./built { ensure, Made, sign_in, start, status_of }

data Listed is Json { serial: Text }
data Page is Json { items: List<Listed>, next: Text? }

const most_open_requests = 10_000
const copy_limit = 9_000

fn count_holdings(owner: web.Client, building: Str) -> Int {
  var serials = Set<Text>(), from = ""
  loop {
    page = owner.get_json<Page>("/buildings/{building}/holdings?limit=200&from={from}")
    for key in page.items { ensure(serials.add(key.serial), "a key is listed twice") }
    from = page.next else return serials.size
  }
}

fn main() {
  var server = start()
  (shop, owner) = (sign_in("/login", "manager"), sign_in("/join", "olga"))
  (name, pattern) = ("𠮷".repeat(200), "P".repeat(64))
  new_building = json.object().put("name", name).put("owner", "olga").finish()
  building = shop.post_json<Made>("/buildings", new_building).id
  new_pattern = json.object().put("code", pattern).finish()
  limit = json.object().put("limit", copy_limit).finish()
  ensure(
    status_of(shop, "POST", "/buildings/{building}/patterns", new_pattern) == 201,
    "no pattern",
  )
  ensure(status_of(owner, "PUT", "/patterns/{pattern}/limit", limit) == 200, "no limit")
  ensure(status_of(owner, "PUT", "/buildings/{building}/signatories/olga") == 204, "no signatory")

  new_request = json.object().put("pattern", pattern).put("holder", name).finish()
  ids = tasks.map_index(most_open_requests, max_tasks: 64, _ => {
    id = owner.post_json<Made>("/requests", new_request).id
    ensure(status_of(owner, "POST", "/requests/{id}/approve") == 200, "an approval was refused")
    id
  })

  ensure(status_of(owner, "POST", "/requests", new_request) == 409, "requests have no quota")

  // 64 at a time go for fewer places than there are requests.
  statuses = tasks.map_index(ids.size, max_tasks: 64, at => {
    key = json.object().put("serial", at.zero_pad(64)).put("holder", name).finish()
    status_of(shop, "POST", "/requests/{ids[at]}/issue", key)
  })

  ensure(statuses.count(status => status == 201) == copy_limit, "the limit wasn't met exactly")
  ensure(statuses.all(status => status is 201 | 409), "an issue failed")

  _ = exec.stop(server, :kill, 0s)
  server = start()
  ensure(count_holdings(owner, building) == copy_limit, "a kill lost keys")
  ensure(status_of(shop, "DELETE", "/patterns/{pattern}") == 409, "a used pattern was removed")
  ensure(status_of(shop, "DELETE", "/buildings/{building}") == 409, "a used building was removed")
  ensure(
    status_of(owner, "POST", "/requests", new_request) == 201,
    "issued requests fill the quota",
  )
  ensure(exec.stop(server, :term, 10s) is :exited(0), "the server didn't stop cleanly")
}
