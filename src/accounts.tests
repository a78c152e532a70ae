import server/scenarios { anonymous, kill, power_loss, start }
import ./scenes { new_site, put_limit, sign_up, with_server }

with scenarios

test "logging out ends that token for good, and leaves the account's others" {
  with_server(() => {
    mill = new_site("mill")
    other_device = scenes.log_in("mill-owner")
    expect mill.owner.post("/logout", "").status() == 204
    for _ in 0..2 {
      expect mill.owner.get(mill.path()).status() == 401
      expect put_limit(mill.owner, mill.pattern, 9).status() == 401
      expect mill.owner.post("/logout", "").status() == 401
      expect other_device.get("{mill.path()}/patterns").int_at("items.0.limit") == 2
      power_loss()
      start([])
    }
  })
}

test "only an account's own password gets its token" {
  with_server(() => {
    _ = (sign_up("olga"), sign_up("eve"))
    expect anonymous().post("/login", "name=olga&password=eve+password", :form).status() == 401
    for name in ["olga", "OLGA", "manager"] {
      expect anonymous().post("/join", "name={name}&password=eve+password", :form).status() == 409
    }

    expect scenes.log_in("olga").get("/me/owned").status() == 200
  })
}

test "an email address can't be an account's name, since nothing shows whose it is" {
  with_server(() => {
    form = "name=olga@example.com&password=olga+password"
    refused = anonymous().post("/join", form, :form)
    expect refused.status() == 400 and refused.text_at("field") == "name"
    expect anonymous().post("/login", form, :form).status() == 401
  })
}
