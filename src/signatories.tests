import server/scenarios { wait }
import ./scenes { mill_house, new_site, put_limit, refusal, sign_up, with_server }

with scenarios

test "a signatory sees the building from being appointed until being removed" {
  with_server(() => {
    (mill, tom) = (new_site("mill"), sign_up("tom"))
    signatories = "{mill.path()}/signatories"
    expect tom.get(signatories).status() == 404
    expect mill.appoint("tom").status() == 204
    expect tom.get(signatories).int_at("items.size") == 2
    expect mill.remove("tom").status() == 204
    expect tom.get(signatories).status() == 404
    expect mill.owner.get(signatories).text_at("items.0.name") == "mill-signatory"
    expect refusal(mill.remove("tom")) == "404 not_a_signatory"
    expect refusal(mill.appoint("nobody")) == "404 no_such_account"
  })
}

test "appointing a signatory again changes nothing" {
  with_server(() => {
    mill = new_site("mill")
    listed = mill.owner.get("{mill.path()}/signatories").body
    wait(1h)
    expect mill.appoint("mill-signatory").status() == 204
    expect mill.owner.get("{mill.path()}/signatories").body == listed
  })
}

test "only the building's own owner appoints and removes" {
  with_server(() => {
    (mill, barn) = (new_site("mill"), new_site("barn"))
    for (client, status) in [(mill.signatory, 403), (mill.locksmith, 403), (barn.owner, 404)] {
      expect client.put("{mill.path()}/signatories/barn-owner", "").status() == status
      expect client.delete("{mill.path()}/signatories/mill-signatory").status() == status
    }
  })
}

test "a building has up to 1,000 signatories" {
  set_time_limit(120s)
  with_server(() => {
    mill = new_site("mill")
    for count in 2..=1_000 {
      wait(10s)  // Sign-ups are rate limited.
      expect mill.appoint(sign_up("person-{count}").name).status() == 204
    }

    expect refusal(mill.appoint("mill-owner")) == "409 too_many_signatories"
  })
}

test "a repeated limit or removal gets its first reply, and doesn't undo what came after" {
  with_server(() => {
    mill = mill_house()
    _ = put_limit(mill.owner, "MH-A", 9)
    owner = List.filled_by(3, at => mill.owner.with_header("idempotency-key", "key-{at}"))
    first = put_limit(owner[0], "MH-A", 5)
    expect first.int_at("limit") == 5 and put_limit(owner[1], "MH-A", 0).status() == 200
    repeat = put_limit(owner[0], "MH-A", 5)
    expect repeat.status() == 200 and repeat.body == first.body
    expect mill.list("patterns").int_at("items.0.limit") == 0

    sam = "{mill.path()}/signatories/sam"
    expect owner[2].delete(sam).status() == 204 and mill.appoint("sam").status() == 204
    expect owner[2].delete(sam).status() == 204
    expect mill.list("signatories").text_at("items.0.name") == "sam"
  })
}

test "an Idempotency-Key that was used for another change is refused, even for a stop" {
  with_server(() => {
    mill = scenes.with_two_patterns()
    owner = mill.owner.with_header("idempotency-key", "once")
    expect put_limit(owner, "MH-A", 5).status() == 200
    expect refusal(put_limit(owner, "MH-A", 0)) == "409 key_reused"
    expect refusal(owner.delete("{mill.path()}/signatories/sam")) == "409 key_reused"
    expect mill.list("patterns").int_at("items.0.limit") == 5
    expect mill.list("signatories").text_at("items.0.name") == "sam"
  })
}

test "whatever fails, a removal that was acknowledged is kept, and a retry finishes any other" {
  with_server(() => {
    mill = mill_house()
    (owner, sam) =
      (mill.owner.with_header("idempotency-key", "once"), "{mill.path()}/signatories/sam")
    reply = simulate(() => owner.delete(sam))
    if reply.end is not :status(204) and mill.signatory.get(mill.path()).status() == 200 {
      expect owner.delete(sam).status() == 204
    }

    expect mill.signatory.get(mill.path()).status() == 404
  })
}
