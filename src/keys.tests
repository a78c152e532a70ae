import tasks
import server/scenarios { kill, Reply, start, wait }
import ./scenes {
  ask, new_locksmith, new_site, put_limit, refusal, send_approval, send_event, send_issue, sign_up,
  Site, with_server, with_two_patterns,
}

with scenarios

test "a lost key keeps its place until it's returned" {
  with_server(() => {
    mill = new_site("mill")
    _ = (mill.issue("S-1"), mill.issue("S-2"))
    expect send_event(mill.owner, "S-1", "lost").text_at("status") == "lost"
    expect refusal(mill.issue("S-3")) == "409 limit_reached"
    expect refusal(send_event(mill.locksmith, "S-1", "destroyed")) == "409 key_is_lost"
    expect refusal(mill.issue("S-3")) == "409 limit_reached"

    found = send_event(mill.locksmith, "S-1", "returned")
    expect found.text_at("lost.by.name") == "mill-owner"
    expect found.text_at("returned.by.name") == "mill-locksmith"
    expect mill.issue("S-3").status() == 201
  })
}

test "a key that's returned and then destroyed frees one place, and never its serial number" {
  with_server(() => {
    mill = new_site("mill")
    _ = (mill.issue("S-1"), mill.issue("S-2"))
    for event in ["returned", "destroyed"] {
      expect send_event(mill.locksmith, "s-1", event).text_at("status") == event
      expect refusal(send_event(mill.locksmith, "S-1", event)) == "409 key_is_{event}"
      expect refusal(send_event(mill.locksmith, "S-1", "lost")) == "409 key_is_{event}"
      kill()
      start([])
      expect refusal(mill.issue("S-1")) == "409 serial_taken"
    }

    expect mill.issue("S-3").status() == 201
    expect refusal(mill.issue("S-4")) == "409 limit_reached"
    expect send_event(mill.locksmith, "S-2", "destroyed").status() == 200
    expect mill.issue("S-4").status() == 201
  })
}

test "a building's people report a loss, but only a locksmith frees a place" {
  with_server(() => {
    (mill, barn) = (new_site("mill"), new_site("barn"))
    _ = mill.issue("S-1")
    for event in ["returned", "destroyed"] {
      for client in [mill.owner, mill.signatory] {
        expect send_event(client, "S-1", event).status() == 403
      }
    }

    expect send_event(barn.owner, "S-1", "lost").status() == 404
    expect send_event(mill.signatory, "S-1", "lost").status() == 200
  })
}

test "a key's record says who took each step, and when" {
  with_server(() => {
    (mill, lou, liz) = (new_site("mill"), new_locksmith("lou"), new_locksmith("liz"))
    id = ask(mill.owner, mill.pattern, "Hana").text_at("id")
    wait(1h)
    _ = send_approval(mill.signatory, id)
    wait(1h)
    _ = send_issue(mill.locksmith, id, "S-1", "Hana")
    for (client, event) in [(mill.owner, "lost"), (lou, "returned"), (liz, "destroyed")] {
      wait(1h)
      expect send_event(client, "S-1", event).is_time_near("{event}.at", 0s)
    }

    (request, key) = (mill.owner.get("/requests/{id}"), mill.owner.get("/keys/S-1"))
    for (record, step, name, hours_ago) in [
      (request, "requested", "mill-owner", 5),
      (key, "approved", "mill-signatory", 4),
      (key, "issued", "mill-locksmith", 3),
      (key, "lost", "mill-owner", 2),
      (key, "returned", "lou", 1),
      (key, "destroyed", "liz", 0),
    ] {
      expect record.text_at("{step}.by.name") == name
      expect record.is_time_near("{step}.at", 1h * -hours_ago)
    }

    expect mill.owner.get("{mill.path()}/signatories").is_time_near("items.0.since", 1h * -5)
  })
}

// ## Writing off a lost key

// Of MH-A, Hana holds A-1, Bo's A-2 and A-3 are lost, Cy's A-4 is returned, and Di's A-5 is
// destroyed. It has since been retired for MH-B, so Hana has a pending request.
fn after_rekeying() -> Site {
  mill = with_two_patterns()
  for at, holder in ["Hana", "Bo", "Bo", "Cy", "Di"] {
    expect mill.issue("A-{at + 1}", holder).status() == 201
  }

  for (serial, event) in [
    ("A-2", "lost"),
    ("A-3", "lost"),
    ("A-4", "returned"),
    ("A-5", "destroyed"),
  ] {
    expect send_event(mill.locksmith, serial, event).status() == 200
  }

  expect mill.rekey("MH-B").int_at("new_requests") == 1
  mill
}

fn Site.write_off(self, serial: Str) -> Reply { send_event(@owner, serial, "written-off") }
fn Site.keys_out(self) -> Int { @list("patterns").int_at("items.0.unreturned") }

test "a key that's written off is no longer out, and keeps its record" {
  with_server(() => {
    mill = after_rekeying()
    earlier = mill.owner.get("/keys/A-2")
    expect mill.keys_out() == 3 and not earlier.contains("written_off")

    wait(1h)
    key = mill.write_off("a-2")
    expect key.status() == 200 and key.text_at("status") == "written_off"
    expect key.text_at("written_off.by.name") == "olga" and key.is_time_near("written_off.at", 0s)
    for field in ["holder", "request", "approved", "issued", "lost", "retired"] {
      expect key.json_at(field) == earlier.json_at(field)
    }

    for _ in 0..2 {
      expect mill.owner.get("/keys/A-2").body == key.body
      expect mill.rows("holdings?retired=true", ["serial"]) == ["A-3", "A-1"]
      expect mill.rows("holdings?retired=true&holder=bo", ["serial"]) == ["A-3"]
      expect mill.rows("holdings", ["serial"]).is_empty() and mill.keys_out() == 2
      expect mill.rows("keys", ["serial"]) == ["A-1", "A-2", "A-3", "A-4", "A-5"]
      expect mill.list("keys").json_at("items.1") == key.body
      kill()
      start([])
    }
  })
}

test "only the owner writes off a key, and nobody else is told why it can't be" {
  with_server(() => {
    (mill, olaf) = (after_rekeying(), sign_up("olaf"))
    earlier = mill.list("keys").body
    for (client, status) in [(mill.signatory, 403), (mill.locksmith, 403), (olaf, 404)] {
      for serial in ["A-2", "A-1"] {
        expect send_event(client, serial, "written-off").status() == status
      }
    }

    expect mill.write_off("A-9").status() == 404
    expect mill.owner.get("/keys/A-2").text_at("status") == "lost"
    expect mill.list("keys").body == earlier
  })
}

test "only a key that's lost is written off, and its holder's request stays" {
  with_server(() => {
    mill = after_rekeying()
    (history, waiting) = (mill.list("keys").body, mill.list("requests"))
    for (serial, status) in [("A-1", "held"), ("A-4", "returned"), ("A-5", "destroyed")] {
      expect refusal(mill.write_off(serial)) == "409 key_is_{status}"
    }

    expect mill.list("keys").body == history
    expect send_event(mill.signatory, "A-1", "lost").status() == 200
    expect mill.write_off("A-1").status() == 200
    expect mill.list("requests").body == waiting.body
    expect waiting.text_at("items.0.status") == "pending"
  })
}

test "a key that's written off isn't lost, destroyed or written off again, and keeps its number" {
  with_server(() => {
    mill = after_rekeying()
    key = mill.write_off("A-2")
    for reply in [
      mill.write_off("A-2"),
      send_event(mill.owner, "A-2", "lost"),
      send_event(mill.locksmith, "A-2", "destroyed"),
    ] {
      expect refusal(reply) == "409 key_is_written_off"
    }

    id = mill.open_ids()[0]
    expect send_approval(mill.signatory, id).status() == 200
    expect refusal(send_issue(mill.locksmith, id, "A-2", "Hana")) == "409 serial_taken"
    expect mill.owner.get("/keys/A-2").body == key.body
  })
}

test "a key that turns up after its write-off is returned as usual, and keeps its stamps" {
  with_server(() => {
    mill = after_rekeying()
    key = mill.write_off("A-2")
    expect send_event(mill.owner, "A-2", "returned").status() == 403
    for event in ["returned", "destroyed"] {
      wait(1h)
      found = send_event(mill.locksmith, "A-2", event)
      expect found.status() == 200 and found.text_at("status") == event
      for stamp in ["lost", "written_off"] { expect found.json_at(stamp) == key.json_at(stamp) }
      expect mill.keys_out() == 2
      expect refusal(mill.write_off("A-2")) == "409 key_is_{event}"
    }
  })
}

test "write-offs leave nothing of a retired pattern to collect, but it still can't be removed" {
  with_server(() => {
    mill = after_rekeying()
    for serial in ["A-2", "A-3"] { expect mill.write_off(serial).status() == 200 }
    expect send_event(mill.locksmith, "A-1", "returned").status() == 200
    expect mill.rows("holdings?retired=true", ["serial"]).is_empty() and mill.keys_out() == 0
    expect refusal(mill.locksmith.delete("/patterns/MH-A")) == "409 pattern_in_use"
  })
}

test "a key that's written off keeps its place until it's returned, since it may open a door" {
  with_server(() => {
    mill = new_site("mill")
    _ = (mill.issue("S-1"), mill.issue("S-2"), send_event(mill.owner, "S-1", "lost"))
    expect mill.write_off("S-1").status() == 200
    for _ in 0..2 {
      expect mill.rows("holdings", ["serial"]) == ["S-2"] and mill.keys_out() == 1
      expect refusal(mill.issue("S-3")) == "409 limit_reached"
      kill()
      start([])
    }

    expect put_limit(mill.owner, mill.pattern, 3).int_at("unreturned") == 1
    expect mill.issue("S-3").status() == 201
    expect refusal(mill.issue("S-4")) == "409 limit_reached"
    expect send_event(mill.locksmith, "S-1", "returned").status() == 200
    expect mill.issue("S-4").status() == 201
  })
}

test "a write-off that arrives with the key's return comes first or not at all" {
  with_server(() => {
    mill = after_rekeying()
    (written_off, returned) = simulate(
      only: [],
      () => tasks.all(
        () => mill.write_off("A-2"),
        () => send_event(mill.locksmith, "A-2", "returned"),
      ),
    )

    key = mill.owner.get("/keys/A-2")
    expect key.body == returned.body and key.text_at("status") == "returned"
    expect mill.keys_out() == 2
    if key.contains("written_off") {
      expect key.json_at("written_off") == written_off.json_at("written_off")
    } else {
      expect refusal(written_off) == "409 key_is_returned"
    }
  })
}

test "whatever fails, a write-off is saved whole or not at all, and a retry finishes it" {
  with_server(() => {
    mill = after_rekeying()
    owner = mill.owner.with_header("idempotency-key", "once")
    reply = simulate(() => send_event(owner, "A-2", "written-off"))

    if mill.owner.get("/keys/A-2").text_at("status") == "written_off" {
      expect mill.keys_out() == 2
    } else {
      expect reply.end is not :status(200) and mill.keys_out() == 3
    }

    expect send_event(owner, "A-2", "written-off").text_at("written_off.by.name") == "olga"
    expect mill.rows("holdings?retired=true", ["serial"]) == ["A-3", "A-1"] and mill.keys_out() == 2
  })
}
