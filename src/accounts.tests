import json
import server/scenarios { anonymous, as_user, kill, power_loss, start }
import ./scenes { new_site, put_limit, register_building, sign_up, with_server }

with scenarios

test "logging out ends that token for good, and leaves the account's others" {
  with_server(() => {
    mill = new_site("mill")
    other_device = scenes.log_in("mill-owner")
    expect mill.owner.post("/logout", "").status() == 204
    for _ in 0..2 {
      expect mill.owner.get(mill.path()).status() == 401
      expect put_limit(mill.owner, mill.pattern, 9).status() == 401
      expect mill.owner.post("/logout", "").status() == 401
      expect other_device.get("{mill.path()}/patterns").int_at("items.0.limit") == 2
      power_loss()
      start([])
    }
  })
}

test "only an account's own password gets its token" {
  with_server(() => {
    _ = (sign_up("olga"), sign_up("eve"))
    expect anonymous().post("/login", "name=olga&password=eve+password", :form).status() == 401
    for name in ["olga", "OLGA", "manager"] {
      expect anonymous().post("/join", "name={name}&password=eve+password", :form).status() == 409
    }

    expect scenes.log_in("olga").get("/me/owned").status() == 200
  })
}

test "an email address can't be an account's name, since nothing shows whose it is" {
  with_server(() => {
    form = "name=olga@example.com&password=olga+password"
    refused = anonymous().post("/join", form, :form)
    expect refused.status() == 400 and refused.text_at("field") == "name"
    expect anonymous().post("/login", form, :form).status() == 401
  })
}

// A name is matched by the library and sent in a path, and either could lose an odd one.
test "whoever can join can be given each part, and can lose it again" {
  set_time_limit(120s)
  (before, after) = each(("", "a"), ("a", "b"), ("a", ""), ("", ""))
  with_server(() => {
    (mill, manager) = (new_site("mill"), scenes.log_in("manager"))
    for char in ` !"#$%&'()*+,-./:;<=>?@[\]^_{|}~0Zéßİı𠮷＠`.chars {
      name = "{before}{char}{after}"
      login = json.object().put("name", name).put("password", "a long password").finish()
      reply = anonymous().post("/join", login)
      if reply.status() == 400 and char is ' ' | '/' | '.' | '@' { continue }

      (person, in_path) = (as_user(name).with_login(reply), name.percent_encode())
      expect register_building(manager, "Barn", name).status() == 201
      expect person.get("/me/owned").int_at("items.size") == 1
      expect mill.appoint(in_path).status() == 204 and person.get(mill.path()).status() == 200
      expect mill.remove(in_path).status() == 204 and person.get(mill.path()).status() == 404
      for (method, status) in [("PUT", 200), ("DELETE", 403)] {
        expect manager.call(method, "/locksmiths/{in_path}", "").status() == 204
        expect person.get("/buildings").status() == status
      }
    }
  })
}
