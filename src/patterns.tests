import tasks
import server/scenarios { anonymous }
import ./scenes {
  ask, mill_house, new_site, put_limit, refusal, send_event, send_issue, sign_up, with_server,
}

with scenarios

test "a pattern starts with a limit of 0, which only its owner can change" {
  with_server(() => {
    (mill, barn) = (new_site("mill"), new_site("barn"))
    expect mill.add_pattern("front").int_at("limit") == 0
    expect put_limit(mill.owner, "Front", 3).int_at("limit") == 3
    expect put_limit(mill.owner, "FRONT", -1).status() == 400
    expect put_limit(mill.owner, "BACK", 1).status() == 404
    for (client, status) in [(mill.signatory, 403), (mill.locksmith, 403), (barn.owner, 404)] {
      expect put_limit(client, "FRONT", 9).status() == status
    }

    listed = mill.signatory.get("{mill.path()}/patterns")
    expect listed.text_at("items.0.code") == "FRONT" and listed.int_at("items.0.limit") == 3
  })
}

test "only a locksmith registers a pattern, and it belongs to one building" {
  with_server(() => {
    (mill, barn) = (new_site("mill"), new_site("barn"))
    expect mill.owner.post("{mill.path()}/patterns", `{"code":"BACK"}`).status() == 403
    expect refusal(barn.add_pattern(" mill-a")) == "409 pattern_taken"
    expect barn.add_pattern("a b").text_at("field") == "code"
  })
}

// ## Removing a pattern

test "a removed pattern is as if it had never existed, and its code starts afresh anywhere" {
  with_server(() => {
    (mill, barn) = (mill_house(), new_site("barn"))
    _ = (mill.add_pattern("MH-B"), ask(mill.owner, "MH-B", "Hana"))
    expect mill.locksmith.delete("/patterns/mh-a").status() == 204

    listed = mill.owner.get("{mill.path()}/patterns")
    expect listed.int_at("items.size") == 1 and listed.text_at("items.0.code") == "MH-B"
    for code in ["MH-A", "NEVER"] {
      expect refusal(mill.locksmith.delete("/patterns/{code}")) == "404 not_found"
      expect refusal(put_limit(mill.owner, code, 1)) == "404 not_found"
      expect refusal(ask(mill.owner, code, "Hana")) == "404 not_found"
    }

    again = (if each(true, false) { mill } else { barn }).add_pattern("MH-A")
    expect again.status() == 201 and again.int_at("limit") == 0
  })
}

test "only a locksmith removes a pattern, and nobody else hears whether it's in use" {
  with_server(() => {
    (mill, olaf) = (mill_house(), sign_up("olaf"))
    is_in_use = each(true, false)
    if is_in_use { _ = ask(mill.owner, "MH-A", "Hana") }
    for (client, status) in [
      (mill.owner, 403),
      (mill.signatory, 403),
      (olaf, 404),
      (anonymous(), 401),
    ] {
      expect client.delete("/patterns/MH-A").status() == status
    }

    name = each("olga", "sam")
    _ = scenes.log_in("manager").put("/locksmiths/{name}", "")
    expect scenes.log_in(name).delete("/patterns/MH-A").status()
      == if is_in_use { 409 } else { 204 }
  })
}

test "a pattern can't be removed until its request is withdrawn, be it pending, approved or lapsed" {
  status = each("pending", "approved", "lapsed")
  with_server(() => {
    mill = mill_house()
    id = ask(mill.owner, "MH-A", "Hana").text_at("id")
    if status != "pending" { _ = scenes.send_approval(mill.signatory, id) }
    if status == "lapsed" { _ = mill.remove("sam") }

    expect refusal(mill.locksmith.delete("/patterns/MH-A")) == "409 pattern_in_use"
    expect mill.owner.get("/requests/{id}").text_at("status") == status
    expect mill.owner.delete("/requests/{id}").status() == 204
    expect mill.locksmith.delete("/patterns/MH-A").status() == 204
  })
}

test "a pattern that has ever had a key is never removed" {
  with_server(() => {
    mill = mill_house()
    expect mill.issue("MH-0001").status() == 201
    expect refusal(mill.locksmith.delete("/patterns/MH-A")) == "409 pattern_in_use"
    for event in ["returned", "destroyed"] {
      expect send_event(mill.locksmith, "MH-0001", event).status() == 200
      key = mill.owner.get("/keys/MH-0001").body
      expect refusal(mill.locksmith.delete("/patterns/MH-A")) == "409 pattern_in_use"
      expect mill.owner.get("/keys/MH-0001").body == key
    }
  })
}

test "of a removal and a request that arrive at once, just one succeeds" {
  with_server(() => {
    mill = mill_house()
    (removal, asked) = simulate(
      only: [],
      () => tasks.all(
        () => mill.locksmith.delete("/patterns/MH-A"),
        () => ask(mill.signatory, "MH-A", "Hana"),
      ),
    )

    left = if asked.status() == 201 {
      expect refusal(removal) == "409 pattern_in_use"
      1
    } else {
      expect removal.status() == 204 and asked.status() == 404
      0
    }

    for list in ["patterns", "requests"] {
      expect mill.owner.get("{mill.path()}/{list}").int_at("items.size") == left
    }
  })
}

// ## What counts against the limit

test "a pattern shows the written-off key that takes its last place" {
  counts = ["unreturned", "written_off"]
  with_server(() => {
    mill = mill_house()
    _ = (mill.add_pattern("MH-B"), put_limit(mill.owner, "MH-B", 9))
    limited = put_limit(mill.owner, "MH-A", 1)
    expect limited.int_at("unreturned") == 0 and limited.int_at("written_off") == 0

    _ = (mill.issue("A-1", "Bo"), send_event(mill.owner, "A-1", "lost"))
    expect mill.rows("patterns", counts) == ["1 0", "0 0"]
    _ = send_event(mill.owner, "A-1", "written-off")
    expect mill.rows("patterns", counts) == ["0 1", "0 0"]

    id = mill.approved_request("Cy")
    refused = send_issue(mill.locksmith, id, "A-2", "Cy")
    expect refusal(refused) == "409 limit_reached"
    expect refused.text_at("message").contains("lost and written-off keys")

    _ = send_event(mill.locksmith, "A-1", "returned")
    expect mill.rows("patterns", counts) == ["0 0", "0 0"]
    expect send_issue(mill.locksmith, id, "A-2", "Cy").status() == 201
    expect mill.rows("patterns", counts) == ["1 0", "0 0"]
  })
}
