import unicode
import server/scenarios { kill, start }
import ./names { search_form }
import ./scenes { ask, new_site, put_limit, register_building, send_event, Site, with_server }

with scenarios

fn site_with_keys() -> Site {
  (mill, barn) = (new_site("mill"), new_site("barn"))
  _ = (put_limit(mill.owner, mill.pattern, 9), barn.issue("B-1", "Ann"))
  for at, holder in ["Zoe", "ann ", "Anna", "Ann", "Ann", "Zoe"] {
    _ = mill.issue("S-{at}", holder)
  }

  for (serial, event) in [("S-3", "lost"), ("S-4", "returned"), ("S-5", "destroyed")] {
    _ = send_event(mill.locksmith, serial, event)
  }

  mill
}

test "the owner sees the keys that are out, by holder" {
  with_server(() => {
    mill = site_with_keys()
    expect mill.keys_in("holdings") == "S-1 held, S-3 lost, S-2 held, S-0 held"
    expect mill.keys_in("holdings?holder=ANN") == "S-1 held, S-3 lost"
    expect mill.keys_in("holdings?holder=Bo") == ""
  })
}

test "the history keeps the keys that were returned or destroyed" {
  with_server(() => {
    mill = site_with_keys()
    expect mill.keys_in("keys")
      == "S-0 held, S-1 held, S-2 held, S-3 lost, S-4 returned, S-5 destroyed"
  })
}

test "a holder's keys are all found, though the name was pasted with characters that don't show" {
  with_server(() => {
    mill = new_site("mill")
    _ = put_limit(mill.owner, mill.pattern, 9)
    for at, holder in ["Hana Ito", "Hana\u{a0}Ito", "Hana Ito\u{200b}", "Hana  Ito", "Han aIto"] {
      expect mill.issue("S-{at}", holder).status() == 201
    }

    expect mill.keys_in("holdings?holder=Hana+Ito") == "S-0 held, S-1 held, S-2 held, S-3 held"
  })
}

test "no key is asked for in a name that looks blank" {
  with_server(() => {
    mill = new_site("mill")
    expect ask(mill.signatory, mill.pattern, "\u{200b}").status() == 400
  })
}

// The first and the last character in each of the property's ranges.
fn samples_of(property: Str) -> List<Char> {
  codes = unicode.property_ranges(property) else panic("Unicode has that property")
  codes.filter_map(code => Char.of(u32(code)))
}

test "no character that doesn't show can hide a holder's key, or pass for a name" {
  set_time_limit(120s)
  blank_braille = '\u{2800}'
  gaps = samples_of("White_Space") + [blank_braille]
  unseen = samples_of("Default_Ignorable_Code_Point")
  spellings = gaps.flat_map(gap => ["José{gap}Ito", "{gap}José {gap}Ito{gap}"])
    + unseen.flat_map(char => ["Jose{char}\u{301} Ito", "{char} José {char} Ito {char}"])

  with_server(() => {
    mill = new_site("mill")
    _ = put_limit(mill.owner, mill.pattern, spellings.size)
    for char in gaps + unseen {
      expect ask(mill.owner, mill.pattern, "{char} {char}").status() == 400
      expect register_building(mill.locksmith, "{char}", mill.owner.name).status() == 400
    }

    allowed = spellings.filter(holder => not holder.chars.any(char => char.is_unsafe_to_print()))
    for at, holder in allowed { expect mill.issue("S-{at}", holder).status() == 201 }
    for holder in spellings + ["José Ito"] {
      found = mill.owner.get("{mill.path()}/holdings?limit=200&holder={holder.percent_encode()}")
      expect found.int_at("items.size") == allowed.size
    }
  })
}

test "a Turkish holder's keys are all found, though the name was typed in capitals" {
  with_server(() => {
    mill = new_site("mill")
    for at, holder in ["Ali Yılmaz", "ALİ YILMAZ"] {
      expect mill.issue("S-{at}", holder).status() == 201
    }

    expect mill.keys_in("holdings?holder={"Ali Yılmaz".percent_encode()}") == "S-0 held, S-1 held"
  })
}

// By Unicode's default rules, and by those of Turkish and Azerbaijani. Accents are put in order
// first, or one after a Greek iota subscript would move to the capital that the subscript becomes.
fn in_each_case(name: Str) -> List<Text> {
  [
    unicode.upper(unicode.nfd(name)),
    unicode.lower(name),
    unicode.upper(unicode.nfd(name.replace("i", "İ"))),
    unicode.lower(name.replace("I", "ı").replace("İ", "i")),
  ]
}

test "a holder is the same one in either case, for every letter that has two" {
  for code in 0..=0x10ffff {
    char = Char.of(u32(code)) else continue
    if not (unicode.is_upper(char) or unicode.is_lower(char)) { continue }
    for name in ["{char}", "A{char}", "{char}\u{301}a"] {
      for spelling in in_each_case(name) { expect search_form(spelling) == search_form(name) }
    }
  }
}

test "holders whose names differ by an accent are kept apart" {
  names = ["Zita", "Żita", "Zíta", "Zïta", "Zitȧ"]
  expect Set.of(names.map(name => search_form(name))).size == names.size
}

test "a search finds O'Neil by any apostrophe, but an issue needs the approved one" {
  with_server(() => {
    mill = scenes.mill_house()
    for at, holder in ["Pat O'Neil", "Pat O’Neil", "Pat ONeil"] {
      expect mill.issue("S-{at}", holder).status() == 201
    }

    for typed in ["pat o'neil", "PAT O’NEIL", "Pat OʼNeil", "Pat O‘Neil"] {
      found = mill.list("holdings?holder={typed.percent_encode()}")
      expect found.int_at("items.size") == 2
      expect found.text_at("items.0.holder") == "Pat O'Neil"
      expect found.text_at("items.1.holder") == "Pat O’Neil"
    }

    expect mill.keys_in("holdings?holder=Pat+ONeil") == "S-2 held"

    _ = put_limit(mill.owner, "MH-A", 4)
    issued =
      scenes.send_issue(mill.locksmith, mill.approved_request("Pat O'Neil"), "S-3", "Pat O’Neil")
    expect scenes.refusal(issued) == "409 wrong_holder"
  })
}

test "a name is stored as it was typed, and a search tells one hyphen from another" {
  with_server(() => {
    mill = scenes.with_two_patterns()
    holders = [
      ("A-1", "Mary-Jo", "mary-jo"),
      ("A-2", "Mary\u{2011}Jo", "mary\u{2011}jo"),
      ("A-3", " Di  Ash ", "di ash"),
    ]

    for (serial, typed, _) in holders { expect mill.issue(serial, typed).status() == 201 }
    for (serial, typed, sought) in holders {
      expect mill.owner.get("/keys/{serial}").text_at("holder") == typed
      expect mill.rows("keys?holder={sought.percent_encode()}", ["serial"]) == [serial]
    }
  })
}

test "just three other characters are taken for an apostrophe, wherever they are in a name" {
  plain = search_form("'D'Arcy O'Neil'")
  var alike = List<Int>()
  for code in 0..=0xffff {
    char = Char.of(u32(code)) else continue
    if search_form("{char}D{char}Arcy O{char}Neil{char}") == plain { alike.push(code) }
  }

  expect alike == [0x27, 0x2bc, 0x2018, 0x2019]
}

// ## After a rekeying

test "a retired pattern's keys move to the retired list, and are otherwise as they were" {
  with_server(() => {
    mill = scenes.before_rekeying()
    out = "A-3 lost, A-5 held, A-1 held, A-2 held"
    history = mill.keys_in("keys")
    expect mill.keys_in("holdings") == out
    expect mill.keys_in("holdings?retired=true") == ""
    expect not mill.owner.get("/keys/A-1").contains("retired")

    stamp = mill.rekey("MH-B").json_at("retired")
    for _ in 0..2 {
      for query in ["", "?retired=false", "?holder=hana"] {
        expect mill.keys_in("holdings{query}") == ""
      }

      expect mill.keys_in("holdings?retired=true") == out
      expect mill.keys_in("holdings?retired=true&holder=hana") == "A-1 held, A-2 held"
      expect mill.keys_in("keys") == history
      expect mill.owner.get("/keys/A-1").json_at("retired") == stamp
      expect mill.list("keys").json_at("items.3.retired") == stamp
      expect mill.list("holdings?retired=true").json_at("items.0.retired") == stamp
      kill()
      start([])
    }

    for event in ["lost", "returned", "destroyed"] {
      recorded = send_event(mill.locksmith, "A-1", event)
      expect recorded.text_at("status") == event and recorded.json_at("retired") == stamp
    }

    expect mill.keys_in("holdings?retired=true&holder=hana") == "A-2 held"
  })
}

test "each list's pages are full, though the other's keys lie between their own" {
  with_server(() => {
    mill = scenes.before_rekeying()
    _ = (mill.rekey("MH-B"), put_limit(mill.owner, "MH-B", 9))
    for at, holder in ["Al", "Cy", "Hana", "Zed"] {
      expect Site { ..mill, pattern: "MH-B" }.issue("B-{at}", holder).status() == 201
    }

    expect mill.keys_in("holdings") == "B-0 held, B-1 held, B-2 held, B-3 held"
    expect mill.keys_in("holdings?holder=hana") == "B-2 held"
    expect mill.keys_in("holdings?retired=true") == "A-3 lost, A-5 held, A-1 held, A-2 held"
    for retired in [true, false] {
      page = mill.list("holdings?limit=4&retired={retired}")
      expect page.int_at("items.size") == 4 and page.json_at("next") == "null"
    }

    expect mill.list("holdings?retired=maybe").status() == 400
  })
}

// ## Checking on a leaver

// MH-A has been retired. Of its keys, Hana's A-1 is written off and her A-2 is returned, and Di
// holds A-3. Each has an approved request for MH-B. Olga's Shed has a key and a request for Hana.
fn after_hana_left() -> Site {
  mill = scenes.with_two_patterns()
  shed_id = register_building(mill.locksmith, "Shed", "olga").text_at("id")
  shed = Site { ..mill, id: shed_id, pattern: "SHED-A" }
  _ = (shed.add_pattern("SHED-A"), shed.appoint("sam"))
  expect put_limit(mill.owner, "SHED-A", 9).status() == 200
  expect shed.issue("S-1", "Hana").status() == 201
  _ = shed.approved_request("Hana")

  for at, holder in ["Hana", "Hana", "Di"] {
    expect mill.issue("A-{at + 1}", holder).status() == 201
  }

  for event in ["lost", "written-off"] {
    expect send_event(mill.owner, "A-1", event).status() == 200
  }

  expect mill.rekey("MH-B").int_at("new_requests") == 2
  expect mill.approve_together(mill.signatory, mill.open_ids()).status() == 204
  expect send_event(mill.locksmith, "A-2", "returned").status() == 200
  mill
}

test "a search finds a leaver's written-off key and open request, which the holdings don't have" {
  with_server(() => {
    (mill, olaf) = (after_hana_left(), scenes.sign_up("olaf"))
    for retired in [false, true] {
      expect mill.keys_in("holdings?retired={retired}&holder=hana") == ""
    }

    expect mill.keys_in("keys?holder=hana") == "A-1 written_off, A-2 returned"
    for size in [1, 50] {
      expect mill.rows("keys?holder=hana", ["serial"], size) == ["A-1", "A-2"]
    }

    hers = mill.list("requests?holder=HANA")
    expect hers.int_at("items.size") == 1
    expect ["holder", "pattern", "status"].map(field => hers.text_at("items.0.{field}"))
      == ["Hana", "MH-B", "approved"]

    for (list, rows) in [("keys", 3), ("requests", 2)] {
      expect mill.list(list).int_at("items.size") == rows
      expect mill.list("{list}?holder=Nobody").int_at("items.size") == 0
      for holder in ["hana", "Nobody"] {
        expect olaf.get("{mill.path()}/{list}?holder={holder}").status() == 404
      }
    }

    expect mill.owner.delete("/requests/{hers.text_at("items.0.id")}").status() == 204
    expect mill.list("requests?holder=HANA").int_at("items.size") == 0
  })
}

// Each row is one person to a search, in each of the ways that their name is stored.
table Holder | spellings: [Str; 3] {
  hana       | ["Hana", " HANA", "Ha\u{200b}na"]
  hana_ito   | ["Hana Ito", "hana\u{a0}ito", "Hana  Ito "]
  jose       | ["Jos\u{e9} O'Neil", "Jose\u{301} O’Neil", "JOS\u{c9} OʼNEIL"]
  unaccented | ["Jose O'Neil", "jose o‘neil", "JOSE O'NEIL"]
}

type Spelling = Int where 0 <= it < 3
type Fate = pending | approved | withdrawn | held | lost | written_off | returned | destroyed
data Asked { holder: Holder, spelling: Spelling, fate: Fate, is_elsewhere: Bool }
type Register = List<Asked> where it.size <= 20
type SmallPage = Int where 1 <= it <= 3

fn bring_about(site: Site, serial: Str, holder: Str, fate: Fate) {
  id = ask(site.owner, site.pattern, holder).text_at("id")
  if fate is :pending { return }
  expect scenes.send_approval(site.signatory, id).status() == 200
  if fate is :withdrawn { expect site.owner.delete("/requests/{id}").status() == 204 }
  if fate is :approved | :withdrawn { return }

  expect scenes.send_issue(site.locksmith, id, serial, holder).status() == 201
  if fate is :lost | :written_off {
    expect send_event(site.owner, serial, "lost").status() == 200
  }

  if fate is :written_off {
    expect send_event(site.owner, serial, "written-off").status() == 200
  }

  if fate is :returned | :destroyed {
    expect send_event(site.locksmith, serial, fate.name).status() == 200
  }
}

// Every list that has holders, with the field that tells its rows apart.
const searchable: List<(Text, Text)> = [
  ("keys?", "serial"),
  ("requests?", "id"),
  ("holdings?retired=false", "serial"),
  ("holdings?retired=true", "serial"),
]

test "a search of any list gives all of that holder's rows and nobody else's, in the list's order" (
  register: Register,
  is_rekeyed: Bool,
  typed: Spelling,
  size: SmallPage,
) {
  set_time_limit(120s)
  with_server(() => {
    (mill, barn) = (new_site("mill"), new_site("barn"))
    for site in [mill, barn] { _ = put_limit(site.owner, site.pattern, register.size) }
    for at, asked in register {
      site = if asked.is_elsewhere { barn } else { mill }
      bring_about(site, "S-{at}", asked.holder.spellings[asked.spelling], asked.fate)
    }

    if is_rekeyed { _ = (mill.add_pattern("NEXT"), mill.rekey("NEXT")) }

    for (list, field) in searchable {
      (ids, names) = (mill.rows(list, [field]), mill.rows(list, ["holder"]))
      for holder in Holder.all {
        var theirs = List<Text>()
        for at, name in names {
          if holder.spellings.has(name) { theirs.push(ids[at]) }
        }

        search = "{list}&holder={holder.spellings[typed].percent_encode()}"
        expect mill.rows(search, [field], size) == theirs
      }
    }
  })
}

// ## Pasted names

test "a search finds a name that was pasted with a direction mark, a tab or a line break" {
  with_server(() => {
    mill = after_hana_left()
    for pasted in ["Hana%E2%80%8E", "%E2%80%AAHana%E2%80%AC", "Hana%09", "Hana%0D%0A"] {
      expect mill.keys_in("keys?holder={pasted}") == "A-1 written_off, A-2 returned"
    }

    expect mill.rows("requests?holder=Di%E2%80%8F", ["holder"]) == ["Di"]
    expect mill.rows("holdings?retired=true&holder=Di%E2%80%8F", ["serial"]) == ["A-3"]
    expect mill.keys_in("keys?holder=Ha%09na") == ""

    stored = ask(mill.owner, "MH-B", "Hana\u{200e}")
    expect stored.status() == 400 and stored.text_at("message").contains("direction marks")
  })
}

// `ranges` has the first and the last code of each.
fn chars_in(ranges: List<Int>?) -> List<Char> {
  var chars = List<Char>()
  for range in (ranges else panic("Unicode has those ranges")).chunks(2) {
    for code in range[0]..=range[1] { chars.push(Char.of(u32(code)) else continue) }
  }

  chars
}

test "every search takes any gap for a space and ignores any direction mark" {
  set_time_limit(120s)
  gaps = chars_in(unicode.property_ranges("White_Space"))
  unseen = chars_in(unicode.property_ranges("Bidi_Control"))
  controls = chars_in(unicode.category_ranges("Cc")).filter(char => not gaps.has(char))
  longest = "x".repeat(100) + " " + "y".repeat(99)
  with_server(() => {
    mill = new_site("mill")
    _ = (mill.issue("S-1", longest), mill.approved_request(longest))
    for (list, field) in searchable[..3] {
      search = "{list}&holder="
      for char in gaps + unseen {
        (around, inside) = ("{char}{longest}{char}", longest.replace(" ", "{char}"))
        expect mill.rows(search + around.percent_encode(), [field]).size == 1
        expect mill.rows(search + inside.percent_encode(), [field]).size
          == if gaps.has(char) { 1 } else { 0 }
        expect mill.list(search + "{char}".percent_encode()).status()
          == if gaps.has(char) { 400 } else { 200 }
      }

      for typed in controls.map(char => "x{char}") + ["{longest}y"] {
        expect mill.list(search + typed.percent_encode()).status() == 400
      }
    }

    id = mill.approved_request("Hana")
    for char in (gaps + unseen + controls).filter(char => char.is_unsafe_to_print()) {
      name = "Hana{char}"
      for reply in [
        ask(mill.owner, mill.pattern, name),
        scenes.send_issue(mill.locksmith, id, "S-2", name),
        register_building(mill.locksmith, name, mill.owner.name),
      ] {
        expect reply.status() == 400
        expect reply.text_at("message")
          .contains("control characters and direction marks aren't allowed")
      }
    }
  })
}
