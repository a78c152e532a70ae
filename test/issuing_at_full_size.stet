// Issues keys at the largest sizes allowed, and then kills the server. A simulation can't show real
// sockets, cores and files.
import tasks
import ./built { approve, ensure, new_request, new_site, sign_in, start, status_of }

const most_open_requests = 10_000
const copy_limit = 9_000

fn main() {
  var server = start()
  (shop, owner) = (sign_in("/login", "manager"), sign_in("/join", "olga"))
  (name, pattern) = ("𠮷".repeat(200), "P".repeat(64))
  site = new_site(shop, owner, [pattern], limit: copy_limit, name: name)
  ids = tasks.map_index(most_open_requests, max_tasks: 64, _ => {
    id = site.ask(pattern, name)
    approve(owner, id)
    id
  })

  one_more = new_request(pattern, name)
  ensure(status_of(owner, "POST", "/requests", one_more) == 409, "requests have no quota")

  // 64 at a time go for fewer places than there are requests.
  statuses =
    tasks.map_index(ids.size, max_tasks: 64, at => site.try_issue(ids[at], at.zero_pad(64), name))
  ensure(statuses.count(status => status == 201) == copy_limit, "the limit wasn't met exactly")
  ensure(statuses.all(status => status is 201 | 409), "an issue failed")

  server.kill_and_restart()
  serials = site.list("holdings").map(key => copy key.serial else panic("a key has no serial"))
  ensure(Set.of(serials).size == serials.size, "a key is listed twice")
  ensure(serials.size == copy_limit, "a kill lost keys")
  ensure(status_of(shop, "DELETE", "/patterns/{pattern}") == 409, "a used pattern was removed")
  ensure(status_of(shop, "DELETE", "/buildings/{site.id}") == 409, "a used building was removed")
  ensure(status_of(owner, "POST", "/requests", one_more) == 201, "issued requests fill the quota")
  server.stop()
}
