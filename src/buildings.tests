import tasks
import server/scenarios { anonymous, kill, start }
import ./scenes {
  ask, log_in, mill_house, new_site, put_limit, refusal, register_building, sign_up, with_server,
}

with scenarios

test "the shop registers a building, and nobody else can" {
  with_server(() => {
    (manager, olga) = (log_in("manager"), sign_up("olga"))
    expect register_building(anonymous(), "Mill House", "olga").status() == 401
    expect register_building(olga, "Mill House", "olga").status() == 403
    expect refusal(register_building(manager, "Mill House", "nobody")) == "404 no_such_account"

    building = register_building(manager, "Mill House", "OLGA")
    expect building.status() == 201 and building.text_at("owner.name") == "olga"
  })
}

test "people find their own buildings, and the shop finds them all" {
  with_server(() => {
    (mill, barn) = (new_site("mill"), new_site("barn"))
    _ = barn.appoint("mill-owner")
    for (path, id) in [("/me/owned", mill.id), ("/me/signed-for", barn.id)] {
      listed = mill.owner.get(path)
      expect listed.int_at("items.size") == 1 and listed.text_at("items.0.id") == id
    }

    expect mill.signatory.get(mill.path()).text_at("name") == "mill House"
    expect mill.signatory.get(barn.path()).status() == 404
    expect mill.owner.get("/buildings").status() == 403

    first = mill.locksmith.get("/buildings?limit=1")
    second = mill.locksmith.get("/buildings?limit=1&from={first.text_at("next")}")
    expect first.text_at("items.0.id") == mill.id and second.text_at("items.0.id") == barn.id
  })
}

// ## Removing a building

test "a building and a pattern that were registered for the wrong owner can go to the right one" {
  with_server(() => {
    (shop, olga, olaf) = (scenes.new_locksmith("lou"), sign_up("olga"), sign_up("olaf"))
    slip = "/buildings/{register_building(shop, "Mill House", "olaf").text_at("id")}"
    expect shop.post("{slip}/patterns", `{"code":"MH-A"}`).status() == 201
    expect put_limit(olaf, "MH-A", 9).status() == 200

    expect refusal(shop.delete(slip)) == "409 building_in_use"
    for status in [204, 404] { expect shop.delete("/patterns/mh-a").status() == status }
    expect shop.delete(slip).status() == 204

    id = register_building(shop, "Mill House", "olga").text_at("id")
    again = shop.post("/buildings/{id}/patterns", `{"code":"MH-A"}`)
    expect again.status() == 201 and again.int_at("limit") == 0

    for _ in 0..2 {
      expect olaf.get("/me/owned").int_at("items.size") == 0
      expect put_limit(olaf, "MH-A", 9).status() == 404
      expect olga.get("/buildings/{id}/patterns").int_at("items.0.limit") == 0
      expect shop.get(slip).status() == 404
      listed = shop.get("/buildings")
      expect listed.int_at("items.size") == 1 and listed.text_at("items.0.id") == id
      kill()
      start([])
    }
  })
}

test "a building can't be removed until its patterns and its signatories are gone" {
  with_server(() => {
    (mill, _) = (mill_house(), new_site("barn"))
    request = ask(mill.owner, "MH-A", "Hana").text_at("id")
    expect refusal(mill.locksmith.delete("/patterns/MH-A")) == "409 pattern_in_use"
    expect mill.owner.delete("/requests/{request}").status() == 204
    expect mill.locksmith.delete("/patterns/MH-A").status() == 204

    expect refusal(mill.locksmith.delete(mill.path())) == "409 building_in_use"
    expect mill.remove("sam").status() == 204
    expect mill.locksmith.delete(mill.path()).status() == 204
  })
}

test "only a locksmith removes a building, and nobody else hears whether it's in use" {
  with_server(() => {
    (mill, olaf) = (mill_house(), sign_up("olaf"))
    for (client, status) in [
      (mill.owner, 403),
      (mill.signatory, 403),
      (olaf, 404),
      (anonymous(), 401),
    ] {
      expect client.delete(mill.path()).status() == status
    }

    _ = (mill.locksmith.delete("/patterns/MH-A"), mill.remove("sam"))
    for (client, status) in [(mill.owner, 403), (mill.signatory, 404), (olaf, 404)] {
      expect client.delete(mill.path()).status() == status
    }

    _ = log_in("manager").put("/locksmiths/olga", "")
    expect mill.owner.delete(mill.path()).status() == 204
  })
}

test "every route answers for a removed building as for one that never existed" {
  with_server(() => {
    mill = mill_house()
    _ = (mill.locksmith.delete("/patterns/MH-A"), mill.remove("sam"))
    expect mill.locksmith.delete(mill.path()).status() == 204

    client = each(mill.owner, mill.locksmith)
    for (method, rest, body) in [
      ("GET", "", ""),
      ("DELETE", "", ""),
      ("GET", "/signatories", ""),
      ("PUT", "/signatories/sam", ""),
      ("DELETE", "/signatories/sam", ""),
      ("GET", "/patterns", ""),
      ("POST", "/patterns", `{"code":"MH-A"}`),
      ("GET", "/requests", ""),
      ("GET", "/holdings", ""),
      ("GET", "/keys", ""),
    ] {
      reply = client.call(method, "{mill.path()}{rest}", body)
      expect reply.status() == 404
      expect reply.body == client.call(method, "/buildings/never{rest}", body).body
    }
  })
}

test "of a building's removal and a new pattern or signatory at once, just one succeeds" {
  list = each("patterns", "signatories")
  with_server(() => {
    (mill, manager) = (mill_house(), log_in("manager"))
    _ = (mill.locksmith.delete("/patterns/MH-A"), mill.remove("sam"))
    (removal, added) = simulate(
      only: [],
      () => tasks.all(
        () => manager.delete(mill.path()),
        () => if list == "patterns" { mill.add_pattern("MH-A") } else { mill.appoint("sam") },
      ),
    )

    if removal.status() == 204 {
      expect added.status() == 404 and put_limit(mill.owner, "MH-A", 1).status() == 404
      expect mill.signatory.get("/me/signed-for").int_at("items.size") == 0
    } else {
      expect refusal(removal) == "409 building_in_use"
      expect mill.owner.get("{mill.path()}/{list}").int_at("items.size") == 1
    }
  })
}
