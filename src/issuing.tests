import server/scenarios
import ./scenes { ask, new_site, put_limit, refusal, send_approval, send_issue, with_server }

with scenarios

test "a locksmith issues one key for an approved request, to its holder" {
  with_server(() => {
    mill = new_site("mill")
    id = ask(mill.owner, mill.pattern, "Hana").text_at("id")
    expect refusal(send_issue(mill.locksmith, id, "s-1", "Hana")) == "409 not_approved"
    _ = send_approval(mill.signatory, id)
    expect send_issue(mill.owner, id, "s-1", "Hana").status() == 403
    expect send_issue(mill.signatory, id, "s-1", "Hana").status() == 403
    expect refusal(send_issue(mill.locksmith, id, "s-1", "Eve")) == "409 wrong_holder"
    expect send_issue(mill.locksmith, id, "s-1", "Hana").status() == 201

    key = mill.owner.get("/keys/s-1")
    expect key.text_at("serial") == "S-1" and key.text_at("holder") == "Hana"
    expect key.text_at("approved.by.name") == "mill-signatory"
    expect key.text_at("issued.by.name") == "mill-locksmith"
    expect mill.owner.get("/requests/{id}").text_at("serial") == "S-1"
    expect mill.owner.get("{mill.path()}/requests").int_at("items.size") == 0

    expect refusal(send_issue(mill.locksmith, id, "s-2", "Hana")) == "409 already_issued"
    expect refusal(send_approval(mill.signatory, id)) == "409 already_issued"
    expect refusal(mill.owner.delete("/requests/{id}")) == "409 already_issued"
  })
}

test "a removed signatory's approval gets no key" {
  with_server(() => {
    (mill, barn) = (new_site("mill"), new_site("barn"))
    id = mill.approved_request("Hana")
    _ = (mill.remove("mill-signatory"), barn.appoint("mill-signatory"))
    expect refusal(send_issue(mill.locksmith, id, "S-1", "Hana")) == "409 approval_lapsed"
    _ = mill.appoint("mill-signatory")
    expect refusal(send_issue(mill.locksmith, id, "S-1", "Hana")) == "409 approval_lapsed"
    _ = send_approval(mill.signatory, id)
    expect send_issue(mill.locksmith, id, "S-1", "Hana").status() == 201
  })
}

test "the limit applies at the moment of issue, to each pattern by itself" {
  with_server(() => {
    (mill, barn) = (new_site("mill"), new_site("barn"))
    id = mill.approved_request("Hana")
    expect mill.issue("S-1").status() == 201 and mill.issue("S-2").status() == 201
    expect refusal(send_issue(mill.locksmith, id, "S-3", "Hana")) == "409 limit_reached"
    expect barn.issue("B-1").status() == 201

    expect put_limit(mill.owner, mill.pattern, 1).int_at("unreturned") == 2
    expect refusal(send_issue(mill.locksmith, id, "S-3", "Hana")) == "409 limit_reached"
    _ = put_limit(mill.owner, mill.pattern, 3)
    expect send_issue(mill.locksmith, id, "S-3", "Hana").status() == 201
  })
}

test "a serial number is taken in every building, however it's typed" {
  with_server(() => {
    (mill, barn) = (new_site("mill"), new_site("barn"))
    _ = mill.issue("S-1")
    for serial in ["S-1", "s-1", " S-1 "] {
      expect refusal(barn.issue(serial)) == "409 serial_taken"
    }

    expect barn.issue("S\u{2011}1").text_at("field") == "serial"
    expect barn.owner.get("/keys/S-1").status() == 404
  })
}
