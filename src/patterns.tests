import server/scenarios
import ./scenes { new_site, put_limit, refusal, with_server }

with scenarios

test "a pattern starts with a limit of 0, which only its owner can change" {
  with_server(() => {
    (mill, barn) = (new_site("mill"), new_site("barn"))
    expect mill.add_pattern("front").int_at("limit") == 0
    expect put_limit(mill.owner, "Front", 3).int_at("limit") == 3
    expect put_limit(mill.owner, "FRONT", -1).status() == 400
    expect put_limit(mill.owner, "BACK", 1).status() == 404
    for (client, status) in [(mill.signatory, 403), (mill.locksmith, 403), (barn.owner, 404)] {
      expect put_limit(client, "FRONT", 9).status() == status
    }

    listed = mill.signatory.get("{mill.path()}/patterns")
    expect listed.text_at("items.0.code") == "FRONT" and listed.int_at("items.0.limit") == 3
  })
}

test "only a locksmith registers a pattern, and it belongs to one building" {
  with_server(() => {
    (mill, barn) = (new_site("mill"), new_site("barn"))
    expect mill.owner.post("{mill.path()}/patterns", `{"code":"BACK"}`).status() == 403
    expect refusal(barn.add_pattern(" mill-a")) == "409 pattern_taken"
    expect barn.add_pattern("a b").text_at("field") == "code"
  })
}
