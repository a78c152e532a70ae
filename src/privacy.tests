// Nobody outside the shop learns about a building's keys, but its owner and its signatories.
import server/scenarios { anonymous, Reply, TestClient }
import server/two_worlds
import ./scenes {
  ask, log_in, new_locksmith, new_site, put_limit, refusal, send_approval, send_event, send_issue,
  sign_up, Site, with_server,
}

with scenarios

// The mill has the keys S-1 and S-2, a lost S-0, and a request that's pending. The barn has a key
// for the same holder. Two of the outsiders used to have a part in the mill, and took steps in
// those records.
data Setting { mill: Site, pending: Text, outsiders: List<TestClient> }

fn new_setting() -> Setting {
  (mill, barn) = (new_site("mill"), new_site("barn"))
  (removed, dismissed) = (sign_up("removed"), new_locksmith("dismissed"))
  _ = (mill.appoint("removed"), put_limit(mill.owner, mill.pattern, 4))
  first = ask(dismissed, mill.pattern, "Hana").text_at("id")
  expect send_approval(removed, first).status() == 200
  expect send_issue(dismissed, first, "S-1", "Hana").status() == 201
  expect mill.issue("S-2").status() == 201 and barn.issue("B-1").status() == 201
  expect mill.issue("S-0").status() == 201 and send_event(removed, "S-0", "lost").status() == 200
  pending = ask(removed, mill.pattern, "Hana").text_at("id")
  expect mill.remove("removed").status() == 204
  expect log_in("manager").delete("/locksmiths/dismissed").status() == 204
  Setting {
    mill,
    pending,
    outsiders: [barn.owner, barn.signatory, removed, dismissed, anonymous()],
  }
}

// The secret happens in only one of two worlds. Then the outsiders try every route in both.
fn expect_hidden(make_secret: fn(Setting) -> Reply) {
  two_worlds.run(with_server, worlds => {
    setting = new_setting()
    reply = worlds.secretly(
      owner: setting.mill.owner,
      outsiders: setting.outsiders,
      () => make_secret(setting),
    )

    expect reply.status() < 300
    for outsider in setting.outsiders {
      _ = outsider.delete("/requests/{setting.pending}")
      for at in 0..=3 { _ = send_event(outsider, "S-{at}", "written-off") }
    }
  })
}

test "outsiders can't tell that a key was issued" {
  set_time_limit(5m)
  expect_hidden(setting => setting.mill.issue("S-3"))
}

test "outsiders can't tell that keys were lost, written off, returned or destroyed" {
  set_time_limit(5m)
  expect_hidden(setting => {
    expect send_event(setting.mill.locksmith, "S-2", "returned").status() == 200
    expect send_event(setting.mill.locksmith, "S-2", "destroyed").status() == 200
    expect send_event(setting.mill.owner, "S-0", "written-off").status() == 200
    send_event(setting.mill.owner, "S-1", "lost")
  })
}

test "outsiders can't tell that keys were asked for or approved" {
  set_time_limit(5m)
  expect_hidden(setting => {
    expect send_approval(setting.mill.signatory, setting.pending).status() == 200
    ask(setting.mill.owner, setting.mill.pattern, "Hana")
  })
}

test "outsiders can't tell that a pattern was added, a limit set or a request withdrawn" {
  set_time_limit(5m)
  expect_hidden(setting => {
    expect setting.mill.owner.delete("/requests/{setting.pending}").status() == 204
    expect put_limit(setting.mill.owner, setting.mill.pattern, 2).status() == 200
    setting.mill.add_pattern("BACK")
  })
}

test "outsiders can't tell that a pattern was retired, or its replacements approved" {
  set_time_limit(5m)
  expect_hidden(setting => {
    mill = setting.mill
    expect mill.add_pattern("BACK").status() == 201 and mill.rekey("BACK").status() == 200
    mill.approve_together(mill.signatory, mill.open_ids())
  })
}

test "someone who has lost their part can't have an old reply sent again" {
  with_server(() => {
    mill = new_site("mill")
    _ = mill.issue("S-1", "Hana Ito")
    is_signatory = each(true, false)
    leaver = (if is_signatory { mill.signatory } else { mill.locksmith }).with_header(
      "idempotency-key",
      "once",
    )
    for _ in 0..2 {
      expect send_event(leaver, "S-1", "lost").contains("Hana Ito")
    }

    _ = if is_signatory {
      mill.remove(leaver.name)
    } else {
      log_in("manager").delete("/locksmiths/{leaver.name}")
    }

    repeat = send_event(leaver, "S-1", "lost")
    expect refusal(repeat) == if is_signatory { "409 already_done" } else { "409 role_lowered" }
    expect not repeat.contains("Hana Ito")
  })
}

test "the owner of a building that was removed can't have an old reply sent again" {
  with_server(() => {
    mill = new_site("mill")
    owner = mill.owner.with_header("idempotency-key", "once")
    expect put_limit(owner, mill.pattern, 9).contains(mill.id)
    _ = (mill.locksmith.delete("/patterns/{mill.pattern}"), mill.remove(mill.signatory.name))
    expect mill.locksmith.delete(mill.path()).status() == 204
    expect refusal(put_limit(owner, mill.pattern, 9)) == "409 already_done"
  })
}

// One building's cursor sorts before all of the other's rows, so this tries it both ways.
test "one building's cursor doesn't lead another's list to its rows" {
  with_server(() => {
    (mill, barn) = (new_site("mill"), new_site("barn"))
    (own, other) = if each(true, false) { (mill, barn) } else { (barn, mill) }
    _ = (other.appoint(other.owner.name), other.add_pattern("OTHER-B"))
    for serial in ["S-1", "S-2", "S-3", "S-4"] { _ = other.issue(serial, "Hidden Holder") }

    for list in ["holdings", "keys", "requests", "patterns", "signatories"] {
      cursor = other.owner.get("{other.path()}/{list}?limit=1").text_at("next")
      page = own.owner.get("{own.path()}/{list}?from={cursor}")
      expect page.status() == 200
      expect [other.id, other.owner.name, other.signatory.name].all(word => not page.contains(word))
    }
  })
}
