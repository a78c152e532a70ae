import json
import tasks
import server/scenarios { anonymous, as_user, kill, power_loss, start, wait }
import ./scenes {
  mill_house, new_site, put_limit, refusal, register_building, send_issue, send_login,
  send_password, sign_up, with_server,
}

with scenarios

test "logging out ends that token for good, and leaves the account's others" {
  with_server(() => {
    mill = new_site("mill")
    other_device = scenes.log_in("mill-owner")
    expect mill.owner.post("/logout", "").status() == 204
    for _ in 0..2 {
      expect mill.owner.get(mill.path()).status() == 401
      expect put_limit(mill.owner, mill.pattern, 9).status() == 401
      expect mill.owner.post("/logout", "").status() == 401
      expect other_device.get("{mill.path()}/patterns").int_at("items.0.limit") == 2
      power_loss()
      start([])
    }
  })
}

test "only an account's own password gets its token" {
  with_server(() => {
    _ = (sign_up("olga"), sign_up("eve"))
    expect anonymous().post("/login", "name=olga&password=eve+password", :form).status() == 401
    for name in ["olga", "OLGA", "manager"] {
      expect anonymous().post("/join", "name={name}&password=eve+password", :form).status() == 409
    }

    expect scenes.log_in("olga").get("/me/owned").status() == 200
  })
}

test "an email address can't be an account's name, since nothing shows whose it is" {
  with_server(() => {
    form = "name=olga@example.com&password=olga+password"
    refused = anonymous().post("/join", form, :form)
    expect refused.status() == 400 and refused.text_at("field") == "name"
    expect anonymous().post("/login", form, :form).status() == 401
  })
}

// A name is matched by the library and sent in a path, and either could lose an odd one.
test "whoever can join can be given each part, and can lose it again" {
  set_time_limit(120s)
  (before, after) = each(("", "a"), ("a", "b"), ("a", ""), ("", ""))
  with_server(() => {
    (mill, manager) = (new_site("mill"), scenes.log_in("manager"))
    for char in ` !"#$%&'()*+,-./:;<=>?@[\]^_{|}~0Zéßİı𠮷＠`.chars {
      name = "{before}{char}{after}"
      login = json.object().put("name", name).put("password", "a long password").finish()
      reply = anonymous().post("/join", login)
      if reply.status() == 400 and char is ' ' | '/' | '.' | '@' { continue }

      (person, in_path) = (as_user(name).with_login(reply), name.percent_encode())
      expect register_building(manager, "Barn", name).status() == 201
      expect person.get("/me/owned").int_at("items.size") == 1
      expect mill.appoint(in_path).status() == 204 and person.get(mill.path()).status() == 200
      expect mill.remove(in_path).status() == 204 and person.get(mill.path()).status() == 404
      for (method, status) in [("PUT", 200), ("DELETE", 403)] {
        expect manager.call(method, "/locksmiths/{in_path}", "").status() == 204
        expect person.get("/buildings").status() == status
      }
    }
  })
}

// ## Changing a password

test "a new password ends the old one and every earlier token, and keeps the account's parts" {
  with_server(() => {
    mill = mill_house()
    (first, second) = (mill.signatory, scenes.log_in("sam"))
    request = mill.approved_request("Hana")
    changed = send_password(first, "sam password", "a new password")
    expect changed.status() == 200

    for earlier in [first, second] { expect earlier.get("/me/signed-for").status() == 401 }
    expect as_user("sam").with_login(changed).get("/me/signed-for").text_at("items.0.name")
      == "Mill House"
    expect send_login("sam", "sam password").status() == 401
    expect send_login("sam", "a new password").status() == 200
    expect send_issue(mill.locksmith, request, "MH-0001", "Hana").status() == 201
    expect mill.owner.get(mill.path()).status() == 200
  })
}

test "a change of password that's refused changes nothing" {
  with_server(() => {
    olga = mill_house().owner
    for wrong in ["not her password", "sam password"] {
      expect refusal(send_password(olga, wrong, "a new password")) == "403 bad_password"
    }

    expect send_password(olga, "olga password", "short").status() == 400
    expect olga.post("/password", `{"new_password":"a new password"}`).status() == 400
    expect olga.post("/password", `{"old_password":"olga password"}`).status() == 400
    expect send_password(anonymous(), "olga password", "a new password").status() == 401

    expect olga.get("/me/owned").int_at("items.size") == 1
    expect send_login("olga", "olga password").status() == 200
    expect send_login("olga", "a new password").status() == 401
  })
}

test "a new password is refused just when joining would refuse it" {
  (password, is_allowed) = each(
    ("", false),
    ("é7#kq2z", false),
    ("é7#kq2zw", true),
    ("password", false),
    ("12345678", false),
    ("k2".repeat(2_047) + "zw", true),
    ("k2".repeat(2_048) + "z", false),
    ("é2".repeat(2_000), false),
  )

  with_server(() => {
    login = json.object().put("name", "olaf").put("password", password).finish()
    expect anonymous().post("/join", login).status() == if is_allowed { 200 } else { 400 }
    expect send_password(sign_up("olga"), "olga password", password).status()
      == if is_allowed { 200 } else { 400 }
  })
}

test "a restart with the old MANAGER_PASSWORD doesn't undo the manager's new one" {
  with_server(() => {
    (earlier, _) = (scenes.log_in("manager"), sign_up("lou"))
    expect send_password(earlier, "manager password", "a new password").status() == 200
    kill()
    start([])

    expect send_login("manager", "manager password").status() == 401
    expect earlier.get("/accounts").status() == 401
    manager = as_user("manager").with_login(send_login("manager", "a new password"))
    expect manager.put("/locksmiths/lou", "").status() == 204
  })
}

test "not even the manager can change another's password" {
  with_server(() => {
    (olga, manager) = (sign_up("olga"), scenes.log_in("manager"))
    for_olga = `{"name":"olga","old_password":"manager password","new_password":"a new password"}`
    expect manager.post("/password", for_olga).status() == 400
    expect refusal(send_password(manager, "olga password", "a new password")) == "403 bad_password"
    expect send_password(manager, "manager password", "a new password").status() == 200

    expect olga.get("/me/owned").status() == 200
    expect send_login("olga", "a new password").status() == 401
    expect send_login("olga", "olga password").status() == 200
  })
}

test "guesses at the old password are slowed as at login, and after ten to one every 30 s" {
  with_server(() => {
    olga = sign_up("olga")
    at_login = waits_for(guess => {
      expect refusal(send_login("olga", guess)) == "401 bad_password"
    })

    wait(24h)
    at_change = waits_for(guess => {
      expect refusal(send_password(olga, guess, "a new password")) == "403 bad_password"
    })

    expect at_change == at_login and at_login == [0, 0, 0, 0, 0, 1, 1, 1, 1, 1]
    for password in ["another guess", "olga password"] {
      expect refusal(send_password(olga, password, "a new password")) == "429 too_many"
    }

    expect send_login("olga", "olga password").status() == 200
    wait(30s)
    expect send_password(olga, "olga password", "a new password").status() == 200
  })
}

// How many whole seconds each of ten guesses takes.
fn waits_for(send_guess: fn(Str)) -> List<Int> {
  List.filled_by(10, at => {
    began = Clock.monotonic()
    send_guess("guess {at}")
    (Clock.monotonic() - began).seconds()
  })
}

test "of two who change one password at once, one wins and the other is shut out" {
  with_server(() => {
    clients = [sign_up("olga"), scenes.log_in("olga")]
    replies = simulate(only: [], () => {
      tasks.map_index(2, at => send_password(clients[at], "olga password", "new password {at}"))
    })

    expect replies.count(reply => reply.status() == 200) == 1
    for at, reply in replies {
      has_won = reply.status() == 200
      expect clients[at].get("/me/owned").status() == 401
      expect send_login("olga", "new password {at}").status() == if has_won { 200 } else { 401 }
      if has_won {
        expect as_user("olga").with_login(reply).get("/me/owned").status() == 200
      }
    }
  })
}

test "a login with the old password that's under way gets no token that outlasts the change" {
  delay = each(0ms, 1ms, 2ms, 3ms, 5ms)
  with_server(() => {
    olga = sign_up("olga")
    (changed, login) = simulate(
      only: [],
      () => tasks.all(
        () => send_password(olga, "olga password", "a new password"),
        () => {
          wait(delay)
          send_login("olga", "olga password")
        },
      ),
    )

    expect changed.status() == 200
    if login.status() == 200 {
      expect as_user("thief").with_login(login).get("/me/owned").status() == 401
    } else {
      expect refusal(login) == "401 bad_password"
    }
  })
}

test "once the owner hears that her password has changed, an earlier token appoints nobody" {
  with_server(() => {
    (mill, thief, _) = (mill_house(), scenes.log_in("olga"), sign_up("eve"))
    signatories = "{mill.path()}/signatories"
    (listed_at_change, _) = simulate(
      only: [],
      () => tasks.all(
        () => {
          expect send_password(mill.owner, "olga password", "a new password").status() == 200
          mill.locksmith.get(signatories).body
        },
        // It's signed in before the change, and its body arrives afterward.
        () => thief.with_slow_body(each(0s, 5s)).put("{signatories}/eve", "\{}"),
      ),
    )

    expect mill.locksmith.get(signatories).body == listed_at_change
  })
}

test "whatever fails, the password and the tokens change together, and for good once it's answered" {
  with_server(() => {
    olga = sign_up("olga")
    reply = simulate(() => send_password(olga, "olga password", "a new password"))
    if reply.end is :status(200) {
      power_loss()
      start([])
    }

    statuses = [
      olga.get("/me/owned").status(),
      send_login("olga", "olga password").status(),
      send_login("olga", "a new password").status(),
    ]

    has_changed = reply.end is :status(200) or statuses[2] == 200
    expect statuses == if has_changed { [401, 401, 200] } else { [200, 200, 401] }
  })
}

test "an Idempotency-Key neither gets the new token again nor skips a later change" {
  with_server(() => {
    olga = sign_up("olga").with_header("idempotency-key", "once")
    changed = send_password(olga, "olga password", "a new password")
    expect send_password(olga, "olga password", "a new password").status() == 401

    later = as_user("olga").with_login(changed).with_header("idempotency-key", "once")
    expect send_password(later, "a new password", "a third password").status() == 200
    expect send_login("olga", "a new password").status() == 401
  })
}
