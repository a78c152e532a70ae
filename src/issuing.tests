import tasks
import server/scenarios
import ./scenes {
  ask, holder_spellings, log_in, new_locksmith, new_site, outcome, put_limit, refusal,
  send_approval, send_issue, Site, storable_spellings, with_server,
}

with scenarios

test "a locksmith issues one key for an approved request, to its holder" {
  with_server(() => {
    mill = new_site("mill")
    id = ask(mill.owner, mill.pattern, "Hana").text_at("id")
    expect refusal(send_issue(mill.locksmith, id, "s-1", "Hana")) == "409 not_approved"
    _ = send_approval(mill.signatory, id)
    expect send_issue(mill.owner, id, "s-1", "Hana").status() == 403
    expect send_issue(mill.signatory, id, "s-1", "Hana").status() == 403
    expect refusal(send_issue(mill.locksmith, id, "s-1", "Eve")) == "409 wrong_holder"
    expect send_issue(mill.locksmith, id, "s-1", "Hana").status() == 201

    key = mill.owner.get("/keys/s-1")
    expect key.text_at("serial") == "S-1" and key.text_at("holder") == "Hana"
    expect key.text_at("approved.by.name") == "mill-signatory"
    expect key.text_at("issued.by.name") == "mill-locksmith"
    expect mill.owner.get("/requests/{id}").text_at("serial") == "S-1"
    expect mill.owner.get("{mill.path()}/requests").int_at("items.size") == 0

    expect refusal(send_issue(mill.locksmith, id, "s-2", "Hana")) == "409 already_issued"
    expect refusal(send_approval(mill.signatory, id)) == "409 already_issued"
    expect refusal(mill.owner.delete("/requests/{id}")) == "409 already_issued"
  })
}

test "an issue that has several faults is refused for the first, in the order that README.md gives" {
  with_server(() => {
    mill = scenes.with_two_patterns()
    expect put_limit(mill.owner, "MH-A", 1).status() == 200
    expect mill.issue("A-1", "Hana").status() == 201
    id = ask(mill.owner, "MH-A", "Di").text_at("id")
    expect refusal(send_issue(mill.locksmith, id, "A-1", "Bo")) == "409 not_approved"

    expect send_approval(mill.signatory, id).status() == 200 and mill.remove("sam").status() == 204
    expect refusal(send_issue(mill.locksmith, id, "A-1", "Bo")) == "409 approval_lapsed"

    expect mill.appoint("sam").status() == 204 and send_approval(mill.signatory, id).status() == 200
    expect refusal(send_issue(mill.locksmith, id, "A-1", "Bo")) == "409 wrong_holder"
    expect refusal(send_issue(mill.locksmith, id, "A-1", "Di")) == "409 serial_taken"
    expect refusal(send_issue(mill.locksmith, id, "A-2", "Di")) == "409 limit_reached"

    expect put_limit(mill.owner, "MH-A", 2).status() == 200
    expect send_issue(mill.locksmith, id, "A-2", "Di").status() == 201
    expect refusal(send_issue(mill.locksmith, id, "A-1", "Bo")) == "409 already_issued"
  })
}

test "a key is issued however its holder's accent is typed, under the name that was approved" {
  with_server(() => {
    mill = new_site("mill")
    id = mill.approved_request("Jos\u{e9}")
    for other in ["Jose", "jos\u{e9}", "Jos\u{e9} "] {
      expect refusal(send_issue(mill.locksmith, id, "S-1", other)) == "409 wrong_holder"
    }

    issued = send_issue(mill.locksmith, id, "S-1", "Jose\u{301}")
    expect issued.status() == 201 and issued.text_at("holder") == "Jos\u{e9}"
    expect mill.owner.get("/keys/S-1").body == issued.body
  })
}

test "a key is issued for any spelling of the approved holder, and for nobody else" {
  set_time_limit(120s)
  with_server(() => {
    mill = new_site("mill")
    _ = put_limit(mill.owner, mill.pattern, 999)
    for at, (own_row, approved) in storable_spellings() {
      id = mill.approved_request(approved)
      for row, spellings in holder_spellings {
        if row == own_row { continue }
        for other in spellings {
          expect refusal(send_issue(mill.locksmith, id, "S-0", other)) == "409 wrong_holder"
        }
      }

      for number, typed in holder_spellings[own_row] {
        issued = send_issue(mill.locksmith, mill.approved_request(approved), "{at}-{number}", typed)
        expect issued.status() == 201 and issued.text_at("holder") == approved
      }
    }
  })
}

test "a removed signatory's approval gets no key" {
  with_server(() => {
    (mill, barn) = (new_site("mill"), new_site("barn"))
    id = mill.approved_request("Hana")
    _ = (mill.remove("mill-signatory"), barn.appoint("mill-signatory"))
    expect refusal(send_issue(mill.locksmith, id, "S-1", "Hana")) == "409 approval_lapsed"
    _ = mill.appoint("mill-signatory")
    expect refusal(send_issue(mill.locksmith, id, "S-1", "Hana")) == "409 approval_lapsed"
    _ = send_approval(mill.signatory, id)
    expect send_issue(mill.locksmith, id, "S-1", "Hana").status() == 201
  })
}

test "the limit applies at the moment of issue, to each pattern by itself" {
  with_server(() => {
    (mill, barn) = (new_site("mill"), new_site("barn"))
    id = mill.approved_request("Hana")
    expect mill.issue("S-1").status() == 201 and mill.issue("S-2").status() == 201
    expect refusal(send_issue(mill.locksmith, id, "S-3", "Hana")) == "409 limit_reached"
    expect barn.issue("B-1").status() == 201

    expect put_limit(mill.owner, mill.pattern, 1).int_at("unreturned") == 2
    expect refusal(send_issue(mill.locksmith, id, "S-3", "Hana")) == "409 limit_reached"
    _ = put_limit(mill.owner, mill.pattern, 3)
    expect send_issue(mill.locksmith, id, "S-3", "Hana").status() == 201
  })
}

test "a serial number is taken in every building, however it's typed" {
  with_server(() => {
    (mill, barn) = (new_site("mill"), new_site("barn"))
    _ = mill.issue("S-1")
    for serial in ["S-1", "s-1", " S-1 "] {
      expect refusal(barn.issue(serial)) == "409 serial_taken"
    }

    expect barn.issue("S\u{2011}1").text_at("field") == "serial"
    expect barn.owner.get("/keys/S-1").status() == 404
  })
}

// With `only: []` there are no faults, and `simulate` just tries other orders of the server's
// tasks.
test "of three locksmiths who go for the last place at once, one gets it" {
  with_server(() => {
    mill = new_site("mill")
    _ = mill.issue("S-FIRST")
    locksmiths = [mill.locksmith, new_locksmith("lou"), new_locksmith("liz")]
    ids = List.filled_by(3, _ => mill.approved_request("Hana"))
    replies = simulate(only: [], () => {
      tasks.map_index(3, at => send_issue(locksmiths[at], ids[at], "S-{at}", "Hana"))
    })

    expect replies.map(outcome).sorted() == ["201", "409 limit_reached", "409 limit_reached"]
    expect keys_out(mill) == 2
  })
}

test "two locksmiths at once can't share a serial number, or an approval" {
  with_server(() => {
    (mill, barn) = (new_site("mill"), new_site("barn"))
    (first, second) = (mill.approved_request("Hana"), barn.approved_request("Hana"))
    (other_id, other_serial, expected) = if each(true, false) {
      (second, "s-1", "409 serial_taken")
    } else {
      (first, "S-2", "409 already_issued")
    }

    (one, other) = simulate(
      only: [],
      () => tasks.all(
        () => send_issue(mill.locksmith, first, "S-1", "Hana"),
        () => send_issue(barn.locksmith, other_id, other_serial, "Hana"),
      ),
    )

    expect [one, other].map(outcome).sorted() == ["201", expected]
    expect keys_out(mill) + keys_out(barn) == 1
  })
}

test "once the owner hears that a signatory is removed, an issue that's under way adds no key" {
  with_server(() => {
    mill = new_site("mill")
    id = mill.approved_request("Hana")
    (out_at_removal, issued) = simulate(
      only: [],
      () => tasks.all(
        () => {
          expect mill.remove("mill-signatory").status() == 204
          keys_out(mill)
        },
        () => send_issue(mill.locksmith, id, "S-1", "Hana"),
      ),
    )

    expect keys_out(mill) == out_at_removal
    expect outcome(issued) == if out_at_removal == 1 { "201" } else { "409 approval_lapsed" }
  })
}

test "once a locksmith is dismissed or the limit is lowered, an issue that's under way adds no key" {
  with_server(() => {
    (mill, manager) = (new_site("mill"), log_in("manager"))
    id = mill.approved_request("Hana")
    dismisses = each(true, false)
    (out_when_stopped, issued) = simulate(
      only: [],
      () => tasks.all(
        () => {
          if dismisses {
            expect manager.delete("/locksmiths/mill-locksmith").status() == 204
          } else {
            expect put_limit(mill.owner, mill.pattern, 0).status() == 200
          }

          keys_out(mill)
        },
        () => send_issue(mill.locksmith, id, "S-1", "Hana"),
      ),
    )

    expect keys_out(mill) == out_when_stopped

    // A dismissal can come before the locksmith's request is signed in, or after.
    refusals: List<Text> = if dismisses {
      ["404 not_found", "403 right_ended"]
    } else {
      ["409 limit_reached"]
    }

    expect if out_when_stopped == 1 {
      issued.status() == 201
    } else {
      refusals.has(refusal(issued))
    }
  })
}

// Each run has a different fault: a crash, a power loss, a full disk or a failed sync.
test "whatever fails, an acknowledged key is kept and retries fill the limit exactly" {
  with_server(() => {
    mill = new_site("mill")
    ids = List.filled_by(3, _ => mill.approved_request("Hana"))
    replies = simulate(() => tasks.map_index(3, at => issue_with_key(mill, ids[at], at)))
    for at, reply in replies {
      if reply.end is :status(201) {
        expect mill.owner.get("/keys/S-{at}").text_at("request") == ids[at]
      }
    }

    retries = tasks.map_index(3, at => issue_with_key(mill, ids[at], at))
    expect retries.map(outcome).sorted() == ["201", "201", "409 limit_reached"]
    expect keys_out(mill) == 2
  })
}

fn issue_with_key(site: Site, id: Str, number: Int) -> scenarios.Reply {
  locksmith = site.locksmith.with_header("idempotency-key", "key-{number}")
  send_issue(locksmith, id, "S-{number}", "Hana")
}

fn keys_out(site: Site) -> Int {
  site.owner.get("{site.path()}/holdings").int_at("items.size")
}
