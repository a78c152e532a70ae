import server/scenarios
import ./scenes { ask, put_limit, with_server, with_two_patterns }

with scenarios

test "a page has 50 items unless it's asked for 1 to 200, with or without a holder" {
  with_server(() => {
    mill = with_two_patterns()
    expect put_limit(mill.owner, "MH-A", 51).status() == 200
    for number in 1..=51 {
      expect mill.issue("A-{number}", "Hana").status() == 201
      expect ask(mill.owner, "MH-B", "Hana").status() == 201
    }

    for list in ["keys", "holdings", "requests"] {
      for search in ["", "holder=hana&"] {
        first = mill.list("{list}?{search}")
        second = mill.list("{list}?{search}from={first.text_at("next")}")
        expect first.int_at("items.size") == 50
        expect second.int_at("items.size") == 1 and second.json_at("next") == "null"
        expect mill.list("{list}?{search}limit=200").int_at("items.size") == 51
        for limit in [0, 201] {
          expect mill.list("{list}?{search}limit={limit}").status() == 400
        }

        if list == "keys" {
          expect [0, 1, 2].map(at => first.text_at("items.{at}.serial")) == ["A-1", "A-10", "A-11"]
          expect second.text_at("items.0.serial") == "A-9"
        }
      }
    }
  })
}

test "an empty holder asks for everyone's rows, and a list ignores a filter that it doesn't have" {
  with_server(() => {
    mill = with_two_patterns()
    for at, holder in ["Hana", "Di"] {
      expect mill.issue("A-{at + 1}", holder).status() == 201
      expect ask(mill.owner, "MH-B", holder).status() == 201
    }

    for list in ["keys", "holdings", "requests"] {
      expect mill.list("{list}?holder=").int_at("items.size") == 2
      expect mill.list("{list}?holder=%20").status() == 400
    }

    for list in ["keys", "requests"] {
      for retired in ["true", "maybe"] {
        expect mill.list("{list}?retired={retired}").int_at("items.size") == 2
      }
    }

    expect mill.list("patterns?holder=%20").int_at("items.size") == 2
  })
}
