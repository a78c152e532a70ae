import server/scenarios { anonymous }
import ./scenes { log_in, new_site, refusal, register_building, sign_up, with_server }

with scenarios

test "the shop registers a building, and nobody else can" {
  with_server(() => {
    (manager, olga) = (log_in("manager"), sign_up("olga"))
    expect register_building(anonymous(), "Mill House", "olga").status() == 401
    expect register_building(olga, "Mill House", "olga").status() == 403
    expect refusal(register_building(manager, "Mill House", "nobody")) == "404 no_such_account"

    building = register_building(manager, "Mill House", "OLGA")
    expect building.status() == 201 and building.text_at("owner.name") == "olga"
  })
}

test "a name is one line of up to 200 characters" {
  with_server(() => {
    manager = log_in("manager")
    for name in ["", " \u{a0}", "a\nb", "é".repeat(201)] {
      expect register_building(manager, name, "manager").status() == 400
    }

    expect register_building(manager, "é".repeat(200), "manager").status() == 201
  })
}

test "people find their own buildings, and the shop finds them all" {
  with_server(() => {
    (mill, barn) = (new_site("mill"), new_site("barn"))
    _ = barn.appoint("mill-owner")
    for (path, id) in [("/me/owned", mill.id), ("/me/signed-for", barn.id)] {
      listed = mill.owner.get(path)
      expect listed.int_at("items.size") == 1 and listed.text_at("items.0.id") == id
    }

    expect mill.signatory.get(mill.path()).text_at("name") == "mill House"
    expect mill.signatory.get(barn.path()).status() == 404
    expect mill.owner.get("/buildings").status() == 403

    first = mill.locksmith.get("/buildings?limit=1")
    second = mill.locksmith.get("/buildings?limit=1&from={first.text_at("next")}")
    expect first.text_at("items.0.id") == mill.id and second.text_at("items.0.id") == barn.id
  })
}
