import server/scenarios
import ./scenes { log_in, new_locksmith, refusal, register_building, sign_up, with_server }

with scenarios

test "a locksmith works for the shop from being hired until being dismissed" {
  with_server(() => {
    (manager, lou) = (log_in("manager"), sign_up("lou"))
    expect register_building(lou, "Mill", "lou").status() == 403
    expect manager.put("/locksmiths/lou", "").status() == 204
    expect register_building(lou, "Mill", "lou").status() == 201
    expect manager.delete("/locksmiths/lou").status() == 204
    expect register_building(lou, "Mill", "lou").status() == 403
  })
}

test "only the manager hires and dismisses, and can't be dismissed" {
  with_server(() => {
    manager = log_in("manager")
    for client in [new_locksmith("lou"), sign_up("eve")] {
      expect client.put("/locksmiths/eve", "").status() == 403
      expect client.delete("/locksmiths/lou").status() == 403
      expect client.get("/accounts").status() == 403
    }

    expect refusal(manager.delete("/locksmiths/manager")) == "403 outranked"
    expect refusal(manager.put("/locksmiths/nobody", "")) == "404 no_such_account"
  })
}

test "the manager pages through the accounts and their roles" {
  with_server(() => {
    (manager, _, _) = (log_in("manager"), new_locksmith("lou"), sign_up("eve"))
    first = manager.get("/accounts?limit=2")
    rest = manager.get("/accounts?from={first.text_at("next")}")
    expect rest.int_at("items.size") == 1 and rest.json_at("next") == "null"

    listed = [(first, 0), (first, 1), (rest, 0)].map(((page, at)) => {
      "{page.text_at("items.{at}.name")} {page.text_at("items.{at}.role")}"
    })

    expect listed.sorted() == ["eve customer", "lou locksmith", "manager manager"]
  })
}
