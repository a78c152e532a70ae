import server/scenarios { kill, start, wait }
import ./scenes {
  ask, new_locksmith, new_site, refusal, send_approval, send_event, send_issue, with_server,
}

with scenarios

test "a lost key keeps its place until it's returned" {
  with_server(() => {
    mill = new_site("mill")
    _ = (mill.issue("S-1"), mill.issue("S-2"))
    expect send_event(mill.owner, "S-1", "lost").text_at("status") == "lost"
    expect refusal(mill.issue("S-3")) == "409 limit_reached"
    expect refusal(send_event(mill.locksmith, "S-1", "destroyed")) == "409 key_is_lost"
    expect refusal(mill.issue("S-3")) == "409 limit_reached"

    found = send_event(mill.locksmith, "S-1", "returned")
    expect found.text_at("lost.by.name") == "mill-owner"
    expect found.text_at("returned.by.name") == "mill-locksmith"
    expect mill.issue("S-3").status() == 201
  })
}

test "a key that's returned and then destroyed frees one place, and never its serial number" {
  with_server(() => {
    mill = new_site("mill")
    _ = (mill.issue("S-1"), mill.issue("S-2"))
    for event in ["returned", "destroyed"] {
      expect send_event(mill.locksmith, "s-1", event).text_at("status") == event
      expect refusal(send_event(mill.locksmith, "S-1", event)) == "409 key_is_{event}"
      expect refusal(send_event(mill.locksmith, "S-1", "lost")) == "409 key_is_{event}"
      kill()
      start([])
      expect refusal(mill.issue("S-1")) == "409 serial_taken"
    }

    expect mill.issue("S-3").status() == 201
    expect refusal(mill.issue("S-4")) == "409 limit_reached"
    expect send_event(mill.locksmith, "S-2", "destroyed").status() == 200
    expect mill.issue("S-4").status() == 201
  })
}

test "a building's people report a loss, but only a locksmith frees a place" {
  with_server(() => {
    (mill, barn) = (new_site("mill"), new_site("barn"))
    _ = mill.issue("S-1")
    for event in ["returned", "destroyed"] {
      for client in [mill.owner, mill.signatory] {
        expect send_event(client, "S-1", event).status() == 403
      }
    }

    expect send_event(barn.owner, "S-1", "lost").status() == 404
    expect send_event(mill.signatory, "S-1", "lost").status() == 200
  })
}

test "a key's record says who took each step, and when" {
  with_server(() => {
    (mill, lou, liz) = (new_site("mill"), new_locksmith("lou"), new_locksmith("liz"))
    id = ask(mill.owner, mill.pattern, "Hana").text_at("id")
    wait(1h)
    _ = send_approval(mill.signatory, id)
    wait(1h)
    _ = send_issue(mill.locksmith, id, "S-1", "Hana")
    for (client, event) in [(mill.owner, "lost"), (lou, "returned"), (liz, "destroyed")] {
      wait(1h)
      expect send_event(client, "S-1", event).is_time_near("{event}.at", 0s)
    }

    (request, key) = (mill.owner.get("/requests/{id}"), mill.owner.get("/keys/S-1"))
    for (record, step, name, hours_ago) in [
      (request, "requested", "mill-owner", 5),
      (key, "approved", "mill-signatory", 4),
      (key, "issued", "mill-locksmith", 3),
      (key, "lost", "mill-owner", 2),
      (key, "returned", "lou", 1),
      (key, "destroyed", "liz", 0),
    ] {
      expect record.text_at("{step}.by.name") == name
      expect record.is_time_near("{step}.at", 1h * -hours_ago)
    }

    expect mill.owner.get("{mill.path()}/signatories").is_time_near("items.0.since", 1h * -5)
  })
}
