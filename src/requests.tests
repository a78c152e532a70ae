import server/scenarios
import ./scenes { ask, new_site, refusal, send_approval, sign_up, with_server }

with scenarios

test "anyone with a part in the building asks, and only its signatory approves" {
  with_server(() => {
    (mill, barn) = (new_site("mill"), new_site("barn"))
    expect ask(barn.owner, mill.pattern, "Eve").status() == 404
    expect ask(mill.owner, "UNKNOWN", "Eve").status() == 404
    for client in [mill.owner, mill.signatory, mill.locksmith] {
      asked = ask(client, mill.pattern, "Hana")
      expect asked.text_at("status") == "pending"
        and asked.text_at("requested.by.name") == client.name

      id = asked.text_at("id")
      expect send_approval(mill.owner, id).status() == 403
      expect send_approval(mill.locksmith, id).status() == 403
      expect send_approval(barn.signatory, id).status() == 404
      expect send_approval(mill.signatory, id).text_at("approved.by.name") == "mill-signatory"
      expect refusal(send_approval(mill.signatory, id)) == "409 already_approved"
    }

    expect mill.signatory.get("{mill.path()}/requests").int_at("items.size") == 3
    expect barn.signatory.get("{barn.path()}/requests").int_at("items.size") == 0
  })
}

test "an approval lapses for good with its signatory, and the request can be approved again" {
  with_server(() => {
    (mill, tom) = (new_site("mill"), sign_up("tom"))
    id = mill.approved_request("Hana")
    expect mill.owner.get("/requests/{id}").text_at("status") == "approved"
    _ = mill.remove("mill-signatory")
    expect mill.owner.get("/requests/{id}").text_at("status") == "lapsed"
    _ = (mill.appoint("mill-signatory"), mill.appoint("tom"))
    expect mill.owner.get("/requests/{id}").text_at("status") == "lapsed"
    expect send_approval(tom, id).text_at("status") == "approved"
  })
}

test "a withdrawn request is gone" {
  with_server(() => {
    (mill, barn) = (new_site("mill"), new_site("barn"))
    for client in [mill.owner, mill.signatory, mill.locksmith] {
      id = mill.approved_request("Hana")
      expect barn.owner.delete("/requests/{id}").status() == 404
      expect client.delete("/requests/{id}").status() == 204
      expect send_approval(mill.signatory, id).status() == 404
    }
  })
}
