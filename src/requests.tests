import tasks
import server/scenarios
import ./scenes {
  ask, before_rekeying, new_site, refusal, send_approval, sign_up, Site, with_server,
}

with scenarios

test "anyone with a part in the building asks, and only its signatory approves" {
  with_server(() => {
    (mill, barn) = (new_site("mill"), new_site("barn"))
    expect ask(barn.owner, mill.pattern, "Eve").status() == 404
    expect ask(mill.owner, "UNKNOWN", "Eve").status() == 404
    for client in [mill.owner, mill.signatory, mill.locksmith] {
      asked = ask(client, mill.pattern, "Hana")
      expect asked.text_at("status") == "pending"
        and asked.text_at("requested.by.name") == client.name

      id = asked.text_at("id")
      expect send_approval(mill.owner, id).status() == 403
      expect send_approval(mill.locksmith, id).status() == 403
      expect send_approval(barn.signatory, id).status() == 404
      expect send_approval(mill.signatory, id).text_at("approved.by.name") == "mill-signatory"
      expect refusal(send_approval(mill.signatory, id)) == "409 already_approved"
    }

    expect mill.signatory.get("{mill.path()}/requests").int_at("items.size") == 3
    expect barn.signatory.get("{barn.path()}/requests").int_at("items.size") == 0
  })
}

test "an approval lapses for good with its signatory, and the request can be approved again" {
  with_server(() => {
    (mill, tom) = (new_site("mill"), sign_up("tom"))
    id = mill.approved_request("Hana")
    expect mill.owner.get("/requests/{id}").text_at("status") == "approved"
    _ = mill.remove("mill-signatory")
    expect mill.owner.get("/requests/{id}").text_at("status") == "lapsed"
    _ = (mill.appoint("mill-signatory"), mill.appoint("tom"))
    expect mill.owner.get("/requests/{id}").text_at("status") == "lapsed"
    expect send_approval(tom, id).text_at("status") == "approved"
  })
}

test "a withdrawn request is gone" {
  with_server(() => {
    (mill, barn) = (new_site("mill"), new_site("barn"))
    for client in [mill.owner, mill.signatory, mill.locksmith] {
      id = mill.approved_request("Hana")
      expect barn.owner.delete("/requests/{id}").status() == 404
      expect client.delete("/requests/{id}").status() == 204
      expect send_approval(mill.signatory, id).status() == 404
    }
  })
}

// ## Approving together

fn statuses(site: Site, ids: [Text]) -> List<Text> {
  ids.map(id => site.owner.get("/requests/{id}").text_at("status"))
}

test "a signatory approves all of a list, or none of it" {
  with_server(() => {
    (mill, barn, olaf) = (before_rekeying(), new_site("barn"), sign_up("olaf"))
    _ = (mill.rekey("MH-B"), barn.appoint("sam"))
    ids = mill.open_ids()
    (hanas, dis, sam) = (copy ids[..2], ids[2], mill.signatory)
    elsewhere = ask(barn.owner, barn.pattern, "Eve").text_at("id")
    expect send_approval(sam, dis).text_at("holder") == "Di"

    expect refusal(mill.approve_together(sam, ids)) == "409 already_approved"
    expect refusal(mill.approve_together(sam, hanas + [elsewhere])) == "404 not_found"
    expect mill.approve_together(sam, []).status() == 400
    expect mill.approve_together(sam, hanas + [ids[0]]).status() == 400
    for (client, status) in [(mill.owner, 403), (mill.locksmith, 403), (olaf, 404)] {
      for wanted in [hanas, [dis], ["unknown"]] {
        expect mill.approve_together(client, wanted).status() == status
      }
    }

    expect statuses(mill, hanas) == ["pending", "pending"]
    expect statuses(barn, [elsewhere]) == ["pending"]

    expect mill.approve_together(sam, hanas).status() == 204
    expect statuses(mill, ids) == ["approved", "approved", "approved"]
    expect mill.list("requests").text_at("items.1.approved.by.name") == "sam"
    _ = mill.remove("sam")
    expect statuses(mill, ids) == ["lapsed", "lapsed", "lapsed"]
    _ = mill.appoint("sam")
    expect mill.approve_together(sam, ids).status() == 204
    expect statuses(mill, ids) == ["approved", "approved", "approved"]
  })
}

test "a list's refusal is that of its first id that can't be approved" {
  with_server(() => {
    (mill, barn) = (new_site("mill"), new_site("barn"))
    _ = barn.appoint(mill.signatory.name)
    pending = ask(mill.owner, mill.pattern, "Hana").text_at("id")
    refused = [
      (mill.approved_request("Hana"), "409 already_approved"),
      (mill.issue("S-1").text_at("request"), "409 already_issued"),
      (barn.approved_request("Hana"), "404 not_found"),
      ("unknown", "404 not_found"),
    ]

    for (first, expected) in refused {
      for (second, _) in refused {
        if second == first { continue }
        expect refusal(mill.approve_together(mill.signatory, [pending, first, second])) == expected
      }
    }
  })
}

test "200 requests are approved together, and 201 aren't" {
  with_server(() => {
    mill = new_site("mill")
    ids = List.filled_by(201, _ => ask(mill.owner, mill.pattern, "Hana").text_at("id"))
    expect mill.approve_together(mill.signatory, ids).status() == 400
    expect mill.approve_together(mill.signatory, copy ids[..200]).status() == 204
    expect statuses(mill, ids) == List<Text>.filled(200, "approved") + ["pending"]
  })
}

test "of two lists that share a request and arrive at once, one is approved and the other not at all" {
  with_server(() => {
    (mill, tom) = (new_site("mill"), sign_up("tom"))
    _ = mill.appoint("tom")
    ids = List.filled_by(3, _ => ask(mill.owner, mill.pattern, "Hana").text_at("id"))
    (first, second) = simulate(
      only: [],
      () => tasks.all(
        () => mill.approve_together(mill.signatory, [ids[0], ids[1]]),
        () => mill.approve_together(tom, [ids[2], ids[1]]),
      ),
    )

    expect (first.status(), second.status()) is (204, 409) | (409, 204)
    expect statuses(mill, ids)
      == if first.status() == 204 {
        ["approved", "approved", "pending"]
      } else {
        ["pending", "approved", "approved"]
      }
  })
}
