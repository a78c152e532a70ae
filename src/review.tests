import server/scenarios { kill, start }
import ./scenes {
  after_hana_left, ask, new_site, put_limit, searchable, send_event, Site, with_server,
}

with scenarios

fn site_with_keys() -> Site {
  (mill, barn) = (new_site("mill"), new_site("barn"))
  _ = (put_limit(mill.owner, mill.pattern, 9), barn.issue("B-1", "Ann"))
  for at, holder in ["Zoe", "ann ", "Anna", "Ann", "Ann", "Zoe"] {
    _ = mill.issue("S-{at}", holder)
  }

  for (serial, event) in [("S-3", "lost"), ("S-4", "returned"), ("S-5", "destroyed")] {
    _ = send_event(mill.locksmith, serial, event)
  }

  mill
}

test "the owner sees the keys that are out, by holder" {
  with_server(() => {
    mill = site_with_keys()
    expect mill.keys_in("holdings") == "S-1 held, S-3 lost, S-2 held, S-0 held"
    expect mill.keys_in("holdings?holder=ANN") == "S-1 held, S-3 lost"
    expect mill.keys_in("holdings?holder=Bo") == ""
  })
}

test "the history keeps the keys that were returned or destroyed" {
  with_server(() => {
    mill = site_with_keys()
    expect mill.keys_in("keys")
      == "S-0 held, S-1 held, S-2 held, S-3 lost, S-4 returned, S-5 destroyed"
  })
}

// ## After a rekeying

test "a retired pattern's keys move to the retired list, and are otherwise as they were" {
  with_server(() => {
    mill = scenes.before_rekeying()
    out = "A-3 lost, A-5 held, A-1 held, A-2 held"
    history = mill.keys_in("keys")
    expect mill.keys_in("holdings") == out
    expect mill.keys_in("holdings?retired=true") == ""
    expect not mill.owner.get("/keys/A-1").contains("retired")

    stamp = mill.rekey("MH-B").json_at("retired")
    for _ in 0..2 {
      for query in ["", "?retired=false", "?holder=hana"] {
        expect mill.keys_in("holdings{query}") == ""
      }

      expect mill.keys_in("holdings?retired=true") == out
      expect mill.keys_in("holdings?retired=true&holder=hana") == "A-1 held, A-2 held"
      expect mill.keys_in("keys") == history
      expect mill.owner.get("/keys/A-1").json_at("retired") == stamp
      expect mill.list("keys").json_at("items.3.retired") == stamp
      expect mill.list("holdings?retired=true").json_at("items.0.retired") == stamp
      kill()
      start([])
    }

    for event in ["lost", "returned", "destroyed"] {
      recorded = send_event(mill.locksmith, "A-1", event)
      expect recorded.text_at("status") == event and recorded.json_at("retired") == stamp
    }

    expect mill.keys_in("holdings?retired=true&holder=hana") == "A-2 held"
  })
}

test "each list's pages are full, though the other's keys lie between their own" {
  with_server(() => {
    mill = scenes.before_rekeying()
    _ = (mill.rekey("MH-B"), put_limit(mill.owner, "MH-B", 9))
    for at, holder in ["Al", "Cy", "Hana", "Zed"] {
      expect Site { ..mill, pattern: "MH-B" }.issue("B-{at}", holder).status() == 201
    }

    expect mill.keys_in("holdings") == "B-0 held, B-1 held, B-2 held, B-3 held"
    expect mill.keys_in("holdings?holder=hana") == "B-2 held"
    expect mill.keys_in("holdings?retired=true") == "A-3 lost, A-5 held, A-1 held, A-2 held"
    for retired in [true, false] {
      page = mill.list("holdings?limit=4&retired={retired}")
      expect page.int_at("items.size") == 4 and page.json_at("next") == "null"
    }

    expect mill.list("holdings?retired=maybe").status() == 400
  })
}

// ## Checking on a leaver

test "a search finds a leaver's written-off key and open request, which the holdings don't have" {
  with_server(() => {
    (mill, olaf) = (after_hana_left(), scenes.sign_up("olaf"))
    for retired in [false, true] {
      expect mill.keys_in("holdings?retired={retired}&holder=hana") == ""
    }

    expect mill.keys_in("keys?holder=hana") == "A-1 written_off, A-2 returned"
    for size in [1, 50] {
      expect mill.rows("keys?holder=hana", ["serial"], size) == ["A-1", "A-2"]
    }

    hers = mill.list("requests?holder=HANA")
    expect hers.int_at("items.size") == 1
    expect ["holder", "pattern", "status"].map(field => hers.text_at("items.0.{field}"))
      == ["Hana", "MH-B", "approved"]

    for (list, rows) in [("keys", 3), ("requests", 2)] {
      expect mill.list(list).int_at("items.size") == rows
      expect mill.list("{list}?holder=Nobody").int_at("items.size") == 0
      for holder in ["hana", "Nobody"] {
        expect olaf.get("{mill.path()}/{list}?holder={holder}").status() == 404
      }
    }

    expect mill.owner.delete("/requests/{hers.text_at("items.0.id")}").status() == 204
    expect mill.list("requests?holder=HANA").int_at("items.size") == 0
  })
}

// Each row is one person to a search, in each of the ways that their name is stored.
table Holder | spellings: [Str; 3] {
  hana       | ["Hana", " HANA", "Ha\u{200b}na"]
  hana_ito   | ["Hana Ito", "hana\u{a0}ito", "Hana  Ito "]
  jose       | ["Jos\u{e9} O'Neil", "Jose\u{301} O’Neil", "JOS\u{c9} OʼNEIL"]
  unaccented | ["Jose O'Neil", "jose o‘neil", "JOSE O'NEIL"]
}

type Spelling = Int where 0 <= it < 3
type Fate = pending | approved | withdrawn | held | lost | written_off | returned | destroyed
data Asked { holder: Holder, spelling: Spelling, fate: Fate, is_elsewhere: Bool }
type Register = List<Asked> where it.size <= 20
type SmallPage = Int where 1 <= it <= 3

fn bring_about(site: Site, serial: Str, holder: Str, fate: Fate) {
  id = ask(site.owner, site.pattern, holder).text_at("id")
  if fate is :pending { return }
  expect scenes.send_approval(site.signatory, id).status() == 200
  if fate is :withdrawn { expect site.owner.delete("/requests/{id}").status() == 204 }
  if fate is :approved | :withdrawn { return }

  expect scenes.send_issue(site.locksmith, id, serial, holder).status() == 201
  if fate is :lost | :written_off {
    expect send_event(site.owner, serial, "lost").status() == 200
  }

  if fate is :written_off {
    expect send_event(site.owner, serial, "written-off").status() == 200
  }

  if fate is :returned | :destroyed {
    expect send_event(site.locksmith, serial, fate.name).status() == 200
  }
}

test "a search of any list gives all of that holder's rows and nobody else's, in the list's order" (
  register: Register,
  is_rekeyed: Bool,
  typed: Spelling,
  size: SmallPage,
) {
  set_time_limit(120s)
  with_server(() => {
    (mill, barn) = (new_site("mill"), new_site("barn"))
    for site in [mill, barn] { _ = put_limit(site.owner, site.pattern, register.size) }
    for at, asked in register {
      site = if asked.is_elsewhere { barn } else { mill }
      bring_about(site, "S-{at}", asked.holder.spellings[asked.spelling], asked.fate)
    }

    if is_rekeyed { _ = (mill.add_pattern("NEXT"), mill.rekey("NEXT")) }

    for (list, field) in searchable {
      (ids, names) = (mill.rows(list, [field]), mill.rows(list, ["holder"]))
      for holder in Holder.all {
        var theirs = List<Text>()
        for at, name in names {
          if holder.spellings.has(name) { theirs.push(ids[at]) }
        }

        search = "{list}&holder={holder.spellings[typed].percent_encode()}"
        expect mill.rows(search, [field], size) == theirs
      }
    }
  })
}
