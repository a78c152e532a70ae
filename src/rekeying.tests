import tasks
import server/scenarios { anonymous }
import ./scenes {
  ask, before_rekeying, delete_order, new_site, put_limit, put_order, refusal, register_building,
  send_issue, send_retirement, sign_up, Site, with_server,
}

with scenarios

// ## The owner's order

test "an order names another of the building's patterns, in place of any earlier one" {
  with_server(() => {
    (mill, barn) = (before_rekeying(), new_site("barn"))
    shed = register_building(mill.locksmith, "Shed", "olga").text_at("id")
    expect Site { ..mill, id: shed }.add_pattern("SHED-A").status() == 201
    for code in ["MH-A", " mh-a", "not a code"] {
      expect put_order(mill.owner, "MH-A", code).status() == 400
    }

    for code in ["SHED-A", barn.pattern, "UNKNOWN"] {
      expect refusal(put_order(mill.owner, "MH-A", code)) == "404 not_found"
    }

    expect not mill.list("patterns").contains("replacement")

    ordered = put_order(mill.owner, "mh-a", "mh-b")
    expect ordered.status() == 200 and ordered.text_at("code") == "MH-A"
    expect ordered.text_at("replacement") == "MH-B" and ordered.int_at("limit") == 9

    _ = mill.add_pattern("MH-C")
    expect put_order(mill.owner, "MH-A", "MH-C").status() == 200
    expect mill.list("patterns").text_at("items.0.replacement") == "MH-C"
    for _ in 0..2 { expect delete_order(mill.owner, "MH-A").status() == 204 }
    expect not mill.list("patterns").contains("replacement")
  })
}

test "only the owner orders a replacement, or cancels it" {
  with_server(() => {
    (mill, olaf) = (before_rekeying(), sign_up("olaf"))
    for (client, status) in [
      (mill.signatory, 403),
      (mill.locksmith, 403),
      (olaf, 404),
      (anonymous(), 401),
    ] {
      for code in ["MH-B", "MH-A", "UNKNOWN"] {
        expect put_order(client, "MH-A", code).status() == status
      }

      expect delete_order(client, "MH-A").status() == status
    }
  })
}

test "both patterns work as usual while an order stands" {
  with_server(() => {
    mill = before_rekeying()
    _ = put_order(mill.owner, "MH-A", "MH-B")
    expect put_limit(mill.owner, "MH-A", 8).text_at("replacement") == "MH-B"
    expect put_limit(mill.owner, "MH-B", 1).status() == 200
    expect mill.issue("A-6").status() == 201
    expect Site { ..mill, pattern: "MH-B" }.issue("B-1").status() == 201
  })
}

test "a pattern can't be removed while another names it as its replacement" {
  with_server(() => {
    mill = before_rekeying()
    _ = mill.add_pattern("MH-C")
    for code in ["MH-A", "MH-C"] { _ = put_order(mill.owner, code, "MH-B") }
    expect refusal(mill.locksmith.delete("/patterns/MH-B")) == "409 pattern_in_use"
    expect mill.locksmith.delete("/patterns/MH-C").status() == 204
    expect refusal(mill.locksmith.delete("/patterns/MH-B")) == "409 pattern_in_use"
    expect delete_order(mill.owner, "MH-A").status() == 204
    expect mill.locksmith.delete("/patterns/MH-B").status() == 204
  })
}

test "of an order and its replacement's removal that arrive at once, just one succeeds" {
  with_server(() => {
    mill = before_rekeying()
    (ordered, removal) = simulate(
      only: [],
      () => tasks.all(
        () => put_order(mill.owner, "MH-A", "MH-B"),
        () => mill.locksmith.delete("/patterns/MH-B"),
      ),
    )

    expect (ordered.status(), removal.status()) is (200, 409) | (404, 204)
    expect mill.list("patterns").contains("MH-B") == (ordered.status() == 200)
  })
}

// ## Retiring a pattern

test "only a locksmith retires a pattern, and only for the owner's present order" {
  with_server(() => {
    (mill, olaf) = (before_rekeying(), sign_up("olaf"))
    _ = mill.add_pattern("MH-C")
    expect refusal(send_retirement(mill.locksmith, "MH-A", "MH-B")) == "409 not_ordered"

    _ = put_order(mill.owner, "MH-A", "MH-B")
    for code in ["MH-B", "MH-C"] {
      for (client, status) in [(mill.owner, 403), (mill.signatory, 403), (olaf, 404)] {
        expect send_retirement(client, "MH-A", code).status() == status
      }
    }

    for code in ["MH-C", "MH-A", "UNKNOWN"] {
      expect refusal(send_retirement(mill.locksmith, "MH-A", code)) == "409 not_ordered"
    }

    expect delete_order(mill.owner, "MH-A").status() == 204
    expect refusal(send_retirement(mill.locksmith, "MH-A", "MH-B")) == "409 not_ordered"
    expect not mill.list("patterns").contains("retired")

    retired = mill.rekey("mh-b")
    expect retired.status() == 200 and retired.text_at("replacement") == "MH-B"
    expect retired.text_at("retired.by.name") == "lou" and retired.is_time_near("retired.at", 0s)
  })
}

test "a retirement withdraws the pattern's open requests, and no other" {
  with_server(() => {
    mill = before_rekeying()
    lapsed = mill.approved_request("Eve")
    _ = (mill.remove("sam"), mill.appoint("sam"))
    (approved, pending) = (mill.approved_request("Eve"), ask(mill.owner, "MH-A", "Eve"))
    other = ask(mill.owner, "MH-B", "Eve")
    expect mill.rekey("MH-B").status() == 200

    for id in [lapsed, approved, pending.text_at("id")] {
      expect mill.owner.get("/requests/{id}").status() == 404
      expect send_issue(mill.locksmith, id, "A-6", "Eve").status() == 404
    }

    expect mill.owner.get("/requests/{other.text_at("id")}").body == other.body
    used = mill.owner.get("/keys/A-1").text_at("request")
    expect mill.owner.get("/requests/{used}").text_at("status") == "issued"
  })
}

test "a retired pattern is closed for good, which only those with the right are told" {
  with_server(() => {
    (mill, barn) = (before_rekeying(), new_site("barn"))
    _ = (mill.rekey("MH-B"), mill.add_pattern("MH-C"))
    listed = mill.list("patterns").body
    for reply in [
      ask(mill.owner, "MH-A", "Hana"),
      put_limit(mill.owner, "MH-A", 1),
      send_retirement(mill.locksmith, "MH-A", "MH-B"),
      put_order(mill.owner, "MH-A", "MH-B"),
      put_order(mill.owner, "MH-A", "MH-C"),
      delete_order(mill.owner, "MH-A"),
      put_order(mill.owner, "MH-B", "MH-A"),
    ] {
      expect refusal(reply) == "409 pattern_retired"
    }

    expect refusal(send_retirement(mill.locksmith, "MH-A", "MH-C")) == "409 not_ordered"
    for (client, status) in [(mill.signatory, 403), (barn.owner, 404)] {
      expect put_limit(client, "MH-A", 1).status() == status
      expect put_order(client, "MH-A", "MH-C").status() == status
      expect delete_order(client, "MH-A").status() == status
      expect send_retirement(client, "MH-A", "MH-B").status() == status
    }

    expect ask(barn.owner, "MH-A", "Hana").status() == 404
    expect refusal(put_order(barn.owner, barn.pattern, "MH-A")) == "404 not_found"
    expect mill.list("patterns").body == listed
  })
}

test "a retired pattern and its replacement stay, though neither ever had a key" {
  with_server(() => {
    mill = scenes.mill_house()
    _ = (mill.add_pattern("MH-B"), mill.rekey("MH-B"))
    for code in ["MH-A", "MH-B"] {
      expect refusal(mill.locksmith.delete("/patterns/{code}")) == "409 pattern_in_use"
    }
  })
}

test "an order can't be carried out once its replacement is retired, but can be changed" {
  with_server(() => {
    mill = before_rekeying()
    _ = (mill.add_pattern("MH-C"), put_order(mill.owner, "MH-A", "MH-B"))
    expect Site { ..mill, pattern: "MH-B" }.rekey(each("MH-A", "MH-C")).status() == 200
    expect refusal(send_retirement(mill.locksmith, "MH-A", "MH-B")) == "409 pattern_retired"
    expect mill.rekey("MH-C").status() == 200
  })
}

test "of a retirement and a change to its order that arrive at once, just one succeeds" {
  with_server(() => {
    mill = before_rekeying()
    _ = (mill.add_pattern("MH-C"), put_order(mill.owner, "MH-A", "MH-B"))
    cancels = each(true, false)
    (retired, changed) = simulate(
      only: [],
      () => tasks.all(
        () => send_retirement(mill.locksmith, "MH-A", "MH-B"),
        () => if cancels {
          delete_order(mill.owner, "MH-A")
        } else {
          put_order(mill.owner, "MH-A", "MH-C")
        },
      ),
    )

    if retired.status() == 200 {
      expect refusal(changed) == "409 pattern_retired"
    } else {
      expect refusal(retired) == "409 not_ordered" and changed.status() < 300
    }
  })
}
