import tasks
import server/scenarios { anonymous }
import ./scenes {
  before_rekeying, delete_order, new_site, put_order, refusal, register_building, sign_up, Site,
  with_server,
}

with scenarios

// ## The owner's order

test "an order names another of the building's patterns, in place of any earlier one" {
  with_server(() => {
    (mill, barn) = (before_rekeying(), new_site("barn"))
    shed = register_building(mill.locksmith, "Shed", "olga").text_at("id")
    expect Site { ..mill, id: shed }.add_pattern("SHED-A").status() == 201
    for code in ["MH-A", " mh-a", "not a code"] {
      expect put_order(mill.owner, "MH-A", code).status() == 400
    }

    for code in ["SHED-A", barn.pattern, "UNKNOWN"] {
      expect refusal(put_order(mill.owner, "MH-A", code)) == "404 not_found"
    }

    expect not mill.list("patterns").contains("replacement")

    ordered = put_order(mill.owner, "mh-a", "mh-b")
    expect ordered.status() == 200 and ordered.text_at("code") == "MH-A"
    expect ordered.text_at("replacement") == "MH-B" and ordered.int_at("limit") == 9

    _ = mill.add_pattern("MH-C")
    expect put_order(mill.owner, "MH-A", "MH-C").status() == 200
    expect mill.list("patterns").text_at("items.0.replacement") == "MH-C"
    for _ in 0..2 { expect delete_order(mill.owner, "MH-A").status() == 204 }
    expect not mill.list("patterns").contains("replacement")
  })
}

test "only the owner orders a replacement, or cancels it" {
  with_server(() => {
    (mill, olaf) = (before_rekeying(), sign_up("olaf"))
    for (client, status) in [
      (mill.signatory, 403),
      (mill.locksmith, 403),
      (olaf, 404),
      (anonymous(), 401),
    ] {
      for code in ["MH-B", "MH-A", "UNKNOWN"] {
        expect put_order(client, "MH-A", code).status() == status
      }

      expect delete_order(client, "MH-A").status() == status
    }
  })
}

test "both patterns work as usual while an order stands" {
  with_server(() => {
    mill = before_rekeying()
    _ = put_order(mill.owner, "MH-A", "MH-B")
    expect scenes.put_limit(mill.owner, "MH-A", 8).text_at("replacement") == "MH-B"
    expect scenes.put_limit(mill.owner, "MH-B", 1).status() == 200
    expect mill.issue("A-6").status() == 201
    expect Site { ..mill, pattern: "MH-B" }.issue("B-1").status() == 201
  })
}

test "a pattern can't be removed while another names it as its replacement" {
  with_server(() => {
    mill = before_rekeying()
    _ = mill.add_pattern("MH-C")
    for code in ["MH-A", "MH-C"] { _ = put_order(mill.owner, code, "MH-B") }
    expect refusal(mill.locksmith.delete("/patterns/MH-B")) == "409 pattern_in_use"
    expect mill.locksmith.delete("/patterns/MH-C").status() == 204
    expect refusal(mill.locksmith.delete("/patterns/MH-B")) == "409 pattern_in_use"
    expect delete_order(mill.owner, "MH-A").status() == 204
    expect mill.locksmith.delete("/patterns/MH-B").status() == 204
  })
}

test "of an order and its replacement's removal that arrive at once, just one succeeds" {
  with_server(() => {
    mill = before_rekeying()
    (ordered, removal) = simulate(
      only: [],
      () => tasks.all(
        () => put_order(mill.owner, "MH-A", "MH-B"),
        () => mill.locksmith.delete("/patterns/MH-B"),
      ),
    )

    expect (ordered.status(), removal.status()) is (200, 409) | (404, 204)
    expect mill.list("patterns").contains("MH-B") == (ordered.status() == 200)
  })
}
