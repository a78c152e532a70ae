import tasks
import server/scenarios { anonymous, kill, start }
import ./scenes {
  ask, before_rekeying, delete_order, new_site, put_limit, put_order, refusal, register_building,
  send_event, send_issue, send_retirement, sign_up, Site, with_server,
}

with scenarios

// ## The owner's order

test "an order names another of the building's patterns, in place of any earlier one" {
  with_server(() => {
    (mill, barn) = (before_rekeying(), new_site("barn"))
    shed = register_building(mill.locksmith, "Shed", "olga").text_at("id")
    expect Site { ..mill, id: shed }.add_pattern("SHED-A").status() == 201
    for code in ["MH-A", " mh-a", "not a code"] {
      expect put_order(mill.owner, "MH-A", code).status() == 400
    }

    for code in ["SHED-A", barn.pattern, "UNKNOWN"] {
      expect refusal(put_order(mill.owner, "MH-A", code)) == "404 not_found"
    }

    expect not mill.list("patterns").contains("replacement")

    ordered = put_order(mill.owner, "mh-a", "mh-b")
    expect ordered.status() == 200 and ordered.text_at("code") == "MH-A"
    expect ordered.text_at("replacement") == "MH-B" and ordered.int_at("limit") == 9

    _ = mill.add_pattern("MH-C")
    expect put_order(mill.owner, "MH-A", "MH-C").status() == 200
    expect mill.list("patterns").text_at("items.0.replacement") == "MH-C"
    for _ in 0..2 { expect delete_order(mill.owner, "MH-A").status() == 204 }
    expect not mill.list("patterns").contains("replacement")
  })
}

test "only the owner orders a replacement, or cancels it" {
  with_server(() => {
    (mill, olaf) = (before_rekeying(), sign_up("olaf"))
    for (client, status) in [
      (mill.signatory, 403),
      (mill.locksmith, 403),
      (olaf, 404),
      (anonymous(), 401),
    ] {
      for code in ["MH-B", "MH-A", "UNKNOWN"] {
        expect put_order(client, "MH-A", code).status() == status
      }

      expect delete_order(client, "MH-A").status() == status
    }
  })
}

test "both patterns work as usual while an order stands" {
  with_server(() => {
    mill = before_rekeying()
    _ = put_order(mill.owner, "MH-A", "MH-B")
    expect put_limit(mill.owner, "MH-A", 8).text_at("replacement") == "MH-B"
    expect put_limit(mill.owner, "MH-B", 1).status() == 200
    expect mill.issue("A-6").status() == 201
    expect Site { ..mill, pattern: "MH-B" }.issue("B-1").status() == 201
  })
}

test "a pattern can't be removed while another names it as its replacement" {
  with_server(() => {
    mill = before_rekeying()
    _ = mill.add_pattern("MH-C")
    for code in ["MH-A", "MH-C"] { _ = put_order(mill.owner, code, "MH-B") }
    expect refusal(mill.locksmith.delete("/patterns/MH-B")) == "409 pattern_in_use"
    expect mill.locksmith.delete("/patterns/MH-C").status() == 204
    expect refusal(mill.locksmith.delete("/patterns/MH-B")) == "409 pattern_in_use"
    expect delete_order(mill.owner, "MH-A").status() == 204
    expect mill.locksmith.delete("/patterns/MH-B").status() == 204
  })
}

test "of an order and its replacement's removal that arrive at once, just one succeeds" {
  with_server(() => {
    mill = before_rekeying()
    (ordered, removal) = simulate(
      only: [],
      () => tasks.all(
        () => put_order(mill.owner, "MH-A", "MH-B"),
        () => mill.locksmith.delete("/patterns/MH-B"),
      ),
    )

    expect (ordered.status(), removal.status()) is (200, 409) | (404, 204)
    expect mill.list("patterns").contains("MH-B") == (ordered.status() == 200)
  })
}

// ## Retiring a pattern

test "only a locksmith retires a pattern, and only for the owner's present order" {
  with_server(() => {
    (mill, olaf) = (before_rekeying(), sign_up("olaf"))
    _ = mill.add_pattern("MH-C")
    expect refusal(send_retirement(mill.locksmith, "MH-A", "MH-B")) == "409 not_ordered"

    _ = put_order(mill.owner, "MH-A", "MH-B")
    for code in ["MH-B", "MH-C"] {
      for (client, status) in [(mill.owner, 403), (mill.signatory, 403), (olaf, 404)] {
        expect send_retirement(client, "MH-A", code).status() == status
      }
    }

    for code in ["MH-C", "MH-A", "UNKNOWN"] {
      expect refusal(send_retirement(mill.locksmith, "MH-A", code)) == "409 not_ordered"
    }

    expect delete_order(mill.owner, "MH-A").status() == 204
    expect refusal(send_retirement(mill.locksmith, "MH-A", "MH-B")) == "409 not_ordered"
    expect not mill.list("patterns").contains("retired")

    retired = mill.rekey("mh-b")
    expect retired.status() == 200 and retired.text_at("replacement") == "MH-B"
    expect retired.text_at("retired.by.name") == "lou" and retired.is_time_near("retired.at", 0s)
  })
}

test "a retirement withdraws the pattern's open requests, and no other" {
  with_server(() => {
    mill = before_rekeying()
    lapsed = mill.approved_request("Eve")
    _ = (mill.remove("sam"), mill.appoint("sam"))
    (approved, pending) = (mill.approved_request("Eve"), ask(mill.owner, "MH-A", "Eve"))
    other = ask(mill.owner, "MH-B", "Eve")
    expect mill.rekey("MH-B").status() == 200

    for id in [lapsed, approved, pending.text_at("id")] {
      expect mill.owner.get("/requests/{id}").status() == 404
      expect send_issue(mill.locksmith, id, "A-6", "Eve").status() == 404
    }

    expect mill.owner.get("/requests/{other.text_at("id")}").body == other.body
    used = mill.owner.get("/keys/A-1").text_at("request")
    expect mill.owner.get("/requests/{used}").text_at("status") == "issued"
  })
}

test "a retired pattern is closed for good, which only those with the right are told" {
  with_server(() => {
    (mill, barn) = (before_rekeying(), new_site("barn"))
    _ = (mill.rekey("MH-B"), mill.add_pattern("MH-C"))
    listed = mill.list("patterns").body
    for reply in [
      ask(mill.owner, "MH-A", "Hana"),
      put_limit(mill.owner, "MH-A", 1),
      send_retirement(mill.locksmith, "MH-A", "MH-B"),
      put_order(mill.owner, "MH-A", "MH-B"),
      put_order(mill.owner, "MH-A", "MH-C"),
      delete_order(mill.owner, "MH-A"),
      put_order(mill.owner, "MH-B", "MH-A"),
    ] {
      expect refusal(reply) == "409 pattern_retired"
    }

    expect refusal(send_retirement(mill.locksmith, "MH-A", "MH-C")) == "409 not_ordered"
    for (client, status) in [(mill.signatory, 403), (barn.owner, 404)] {
      expect put_limit(client, "MH-A", 1).status() == status
      expect put_order(client, "MH-A", "MH-C").status() == status
      expect delete_order(client, "MH-A").status() == status
      expect send_retirement(client, "MH-A", "MH-B").status() == status
    }

    expect ask(barn.owner, "MH-A", "Hana").status() == 404
    expect refusal(put_order(barn.owner, barn.pattern, "MH-A")) == "404 not_found"
    expect mill.list("patterns").body == listed
  })
}

test "a retired pattern and its replacement stay, though neither ever had a key" {
  with_server(() => {
    mill = scenes.mill_house()
    _ = (mill.add_pattern("MH-B"), mill.rekey("MH-B"))
    for code in ["MH-A", "MH-B"] {
      expect refusal(mill.locksmith.delete("/patterns/{code}")) == "409 pattern_in_use"
    }
  })
}

test "an order can't be carried out once its replacement is retired, but can be changed" {
  with_server(() => {
    mill = before_rekeying()
    _ = (mill.add_pattern("MH-C"), put_order(mill.owner, "MH-A", "MH-B"))
    expect Site { ..mill, pattern: "MH-B" }.rekey(each("MH-A", "MH-C")).status() == 200
    expect refusal(send_retirement(mill.locksmith, "MH-A", "MH-B")) == "409 pattern_retired"
    expect mill.rekey("MH-C").status() == 200
  })
}

test "of a retirement and a change to its order that arrive at once, just one succeeds" {
  with_server(() => {
    mill = before_rekeying()
    _ = (mill.add_pattern("MH-C"), put_order(mill.owner, "MH-A", "MH-B"))
    cancels = each(true, false)
    (retired, changed) = simulate(
      only: [],
      () => tasks.all(
        () => send_retirement(mill.locksmith, "MH-A", "MH-B"),
        () => if cancels {
          delete_order(mill.owner, "MH-A")
        } else {
          put_order(mill.owner, "MH-A", "MH-C")
        },
      ),
    )

    if retired.status() == 200 {
      expect refusal(changed) == "409 pattern_retired"
    } else {
      expect refusal(retired) == "409 not_ordered" and changed.status() < 300
    }
  })
}

// ## Requests for the replacement

// The open requests, sorted, as in "Di MH-B pending".
fn waiting(site: Site) -> List<Text> {
  site.rows("requests", ["holder", "pattern", "status"]).sorted()
}

test "each held key gets a pending request for the replacement, and neither limit changes" {
  with_server(() => {
    mill = before_rekeying()
    retired = mill.rekey("mh-b")
    expect retired.int_at("new_requests") == 3 and retired.text_at("code") == "MH-A"
    for _ in 0..2 {
      expect waiting(mill) == ["Di MH-B pending", "Hana MH-B pending", "Hana MH-B pending"]
      for at in 0..3 {
        expect mill.list("requests").json_at("items.{at}.requested") == retired.json_at("retired")
      }

      listed = mill.list("patterns")
      expect listed.json_at("items.0.retired") == retired.json_at("retired")
      expect listed.int_at("items.0.limit") == 9 and listed.int_at("items.0.unreturned") == 4
      expect listed.int_at("items.1.limit") == 0 and listed.int_at("items.1.unreturned") == 0
      kill()
      start([])
    }
  })
}

test "a holder's keys and requests of the replacement are subtracted, and case counts" {
  with_server(() => {
    mill = before_rekeying()
    _ = put_limit(mill.owner, "MH-B", 9)
    expect Site { ..mill, pattern: "MH-B" }.issue("B-1", "Hana").status() == 201
    (own, approved) = (ask(mill.owner, "MH-B", "Di"), mill.approved_request("Bo"))
    expect mill.issue("A-6", "di").status() == 201

    expect mill.rekey("MH-B").int_at("new_requests") == 3
    expect waiting(mill) == ["Bo", "Di", "Hana", "di"].map(name => "{name} MH-B pending")
    expect mill.owner.get("/requests/{own.text_at("id")}").body == own.body
    expect mill.owner.get("/requests/{approved}").status() == 404
    expect send_issue(mill.locksmith, approved, "A-7", "Bo").status() == 404
  })
}

test "only held keys of the replacement are subtracted, and only from their own holder's" {
  with_server(() => {
    mill = before_rekeying()
    _ = put_limit(mill.owner, "MH-B", 9)
    for at, holder in ["Hana", "Di", "Di", "Di", "Zed"] {
      expect Site { ..mill, pattern: "MH-B" }.issue("B-{at}", holder).status() == 201
    }

    expect send_event(mill.locksmith, "B-0", each("lost", "returned", "destroyed")).status() == 200
    expect mill.rekey("MH-B").int_at("new_requests") == 2
    expect waiting(mill) == ["Hana MH-B pending", "Hana MH-B pending"]
  })
}

test "a written-off key counts on neither side of a retirement" {
  with_server(() => {
    mill = scenes.with_two_patterns()
    expect mill.issue("A-1", "Hana").status() == 201 and mill.issue("A-2", "Bo").status() == 201
    expect Site { ..mill, pattern: "MH-B" }.issue("B-1", "Hana").status() == 201
    for serial in ["B-1", "A-2"] {
      for event in ["lost", "written-off"] {
        expect send_event(mill.owner, serial, event).status() == 200
      }
    }

    retired = mill.rekey("MH-B")
    expect retired.int_at("new_requests") == 1
    expect retired.int_at("unreturned") == 1 and retired.int_at("written_off") == 1
    expect waiting(mill) == ["Hana MH-B pending"]

    listed = mill.list("patterns")
    expect listed.int_at("items.1.unreturned") == 0 and listed.int_at("items.1.written_off") == 1
  })
}

test "a replacement is replaced in turn, and no approval carries over" {
  with_server(() => {
    mill = before_rekeying()
    _ = (mill.rekey("MH-B"), mill.add_pattern("MH-C"), mill.appoint("lou"))
    first = mill.open_ids()[0]
    expect scenes.send_approval(mill.locksmith, first).status() == 200

    expect Site { ..mill, pattern: "MH-B" }.rekey("MH-C").int_at("new_requests") == 3
    expect waiting(mill) == ["Di MH-C pending", "Hana MH-C pending", "Hana MH-C pending"]
  })
}

test "an issue that arrives with a retirement comes first or not at all, and its holder gets one request" {
  with_server(() => {
    mill = before_rekeying()
    id = mill.approved_request("Eve")
    _ = put_order(mill.owner, "MH-A", "MH-B")
    (retired, issued) = simulate(
      only: [],
      () => tasks.all(
        () => send_retirement(mill.locksmith, "MH-A", "MH-B"),
        () => send_issue(mill.locksmith, id, "A-6", "Eve"),
      ),
    )

    expect (retired.int_at("unreturned"), issued.status()) is (5, 201) | (4, 404)
    expect mill.list("patterns").int_at("items.0.unreturned") == retired.int_at("unreturned")
    expect waiting(mill) == ["Di", "Eve", "Hana", "Hana"].map(name => "{name} MH-B pending")
  })
}

test "of two locksmiths who retire a pattern at once, one makes the requests" {
  with_server(() => {
    mill = before_rekeying()
    locksmiths = [mill.locksmith, scenes.new_locksmith("liz")]
    _ = put_order(mill.owner, "MH-A", "MH-B")
    replies = simulate(only: [], () => {
      tasks.map_index(2, at => send_retirement(locksmiths[at], "MH-A", "MH-B"))
    })

    expect replies.map(reply => reply.status()).sorted() == [200, 409]
    expect waiting(mill).size == 3
  })
}

test "whatever fails, a retirement is saved whole or not at all, and a retry finishes it" {
  with_server(() => {
    mill = before_rekeying()
    _ = (mill.approved_request("Eve"), put_order(mill.owner, "MH-A", "MH-B"))
    locksmith = mill.locksmith.with_header("idempotency-key", "once")
    reply = simulate(() => send_retirement(locksmith, "MH-A", "MH-B"))

    replaced = ["Di", "Eve", "Hana", "Hana"].map(name => "{name} MH-B pending")
    if mill.list("patterns").contains("retired") {
      expect waiting(mill) == replaced
    } else {
      expect reply.end is not :status(200) and waiting(mill) == ["Eve MH-A approved"]
    }

    expect send_retirement(locksmith, "MH-A", "MH-B").int_at("new_requests") == 4
    expect waiting(mill) == replaced
  })
}

test "each replacement key needs an approval, room under the limit and a new serial number" {
  with_server(() => {
    mill = before_rekeying()
    _ = mill.rekey("MH-B")
    ids = mill.open_ids()
    expect refusal(send_issue(mill.locksmith, ids[2], "B-3", "Di")) == "409 not_approved"
    expect mill.approve_together(mill.signatory, ids).status() == 204
    expect refusal(send_issue(mill.locksmith, ids[2], "B-3", "Di")) == "409 limit_reached"
    _ = put_limit(mill.owner, "MH-B", 3)
    expect refusal(send_issue(mill.locksmith, ids[2], "A-3", "Di")) == "409 serial_taken"
    for at, holder in ["Hana", "Hana", "Di"] {
      expect send_issue(mill.locksmith, ids[at], "B-{at + 1}", holder).status() == 201
    }

    expect mill.rows("holdings", ["serial"]) == ["B-3", "B-1", "B-2"]
    expect send_event(mill.locksmith, "A-3", "returned").status() == 200
    expect mill.rows("holdings?retired=true", ["serial"]) == ["A-5", "A-1", "A-2"]
    for at in 0..2 {
      expect mill.list("patterns").int_at("items.{at}.unreturned") == 3
    }
  })
}

test "a holder gets no second key because their accent was typed another way" {
  (on_replacement, requested) = each(("Jose\u{301}", 0), ("Jose", 1), ("jos\u{e9}", 1))
  with_server(() => {
    mill = scenes.mill_house()
    _ = (mill.add_pattern("MH-B"), put_limit(mill.owner, "MH-B", 9))
    expect mill.issue("A-1", "Jos\u{e9}").status() == 201
    expect Site { ..mill, pattern: "MH-B" }.issue("B-1", on_replacement).status() == 201
    expect mill.rekey("MH-B").int_at("new_requests") == requested
    expect waiting(mill) == List<Text>.filled(requested, "Jos\u{e9} MH-B pending")
  })
}

// `spelling` picks one of `storable_spellings`.
data Holding { spelling: Int, is_of_replacement: Bool, is_issued: Bool = false }

// Gives two new patterns of `mill` those keys and requests, and retires one for the other.
fn expect_replaced(mill: Site, prefix: Str, holdings: [Holding]) {
  (former, next) = (Site { ..mill, pattern: "{prefix}-A" }, Site { ..mill, pattern: "{prefix}-B" })
  for code in [former.pattern, next.pattern] {
    _ = (mill.add_pattern(code), put_limit(mill.owner, code, holdings.size))
  }

  spellings = scenes.storable_spellings()
  var lacking = List.filled(scenes.holder_spellings.size, 0), had = Set<Text>()
  for at, holding in holdings {
    (row, name) = spellings[holding.spelling]
    site = if holding.is_of_replacement { next } else { former }
    made = if holding.is_issued {
      site.issue("{prefix}-{at}", name)
    } else {
      ask(mill.owner, site.pattern, name)
    }

    expect made.status() == 201
    lacking[row] += if holding.is_of_replacement { -1 } else { 1 }
    if not holding.is_of_replacement { _ = had.add(name) }
  }

  (earlier, history) = (mill.open_ids(), mill.rows("keys", ["holder"]))
  expect former.rekey(next.pattern).status() == 200
  added = mill.open_ids().filter(id => not earlier.has(id))
  names = added.map(id => mill.owner.get("/requests/{id}").text_at("holder"))
  expect names.all(name => had.has(name)) and mill.rows("keys", ["holder"]) == history
  for row, own in scenes.holder_spellings {
    expect names.count(name => own.has(name)) == max(lacking[row], 0)
  }
}

test "a retirement takes two spellings for one holder just if Unicode does" {
  set_time_limit(120s)
  count = scenes.storable_spellings().size
  on_former = each(0..count)
  with_server(() => {
    mill = scenes.mill_house()
    for on_next in 0..count {
      expect_replaced(mill, "{on_next}", [
        Holding { spelling: on_former, is_of_replacement: false },
        Holding { spelling: on_next, is_of_replacement: true },
      ])
    }
  })
}

// These are the three Josés, the two josés and Jose, so that they often meet.
type FewSpellings = Int where 0 <= it < 6
type Drawn = List<(FewSpellings, Bool, Bool)> where it.size <= 30

test "a retirement asks for just what each holder lacks, in a spelling that they had" (
  drawn: Drawn,
) {
  set_time_limit(120s)
  holdings = drawn.map(((spelling, is_of_replacement, is_issued)) => {
    Holding { spelling, is_of_replacement, is_issued }
  })

  with_server(() => expect_replaced(scenes.mill_house(), "X", holdings))
}
