// Which names are taken, and which a search finds. issuing.tests and rekeying.tests try the strict
// comparison, on the keys and requests that it decides.
import server/scenarios
import ./scenes {
  after_hana_left, ask, log_in, new_site, put_limit, register_building, searchable, send_issue,
  with_server,
}

with scenarios

// ## What may be stored and sent

test "a name is one line of up to 200 characters" {
  with_server(() => {
    manager = log_in("manager")
    for name in ["", " \u{a0}", "a\nb", "é".repeat(201)] {
      expect register_building(manager, name, "manager").status() == 400
    }

    expect register_building(manager, "é".repeat(200), "manager").status() == 201
  })
}

test "no key is asked for in a name that looks blank" {
  with_server(() => {
    mill = new_site("mill")
    expect ask(mill.signatory, mill.pattern, "\u{200b}").status() == 400
  })
}

test "an issue gets 400 for a holder that spells no name" {
  with_server(() => {
    mill = new_site("mill")
    id = mill.approved_request("Hana")
    for typed in [
      "",
      "\u{200b}",
      "Hana\t",
      "a".repeat(201),
      "e\u{301}".repeat(201),
      "a" + "\u{301}".repeat(800),
    ] {
      expect send_issue(mill.locksmith, id, "S-1", typed).status() == 400
    }
  })
}

test "no character's other spellings make the longest name too long to issue" {
  for code in 0..=0x10ffff {
    char = Char.of(u32(code)) else continue
    apart = unicode.nfd("{char}")
    if apart != "{char}" { expect could_spell_name(apart.repeat(200)) }
  }
}

test "a name that's short enough to store is short enough to search for" {
  for code in 0..=0x10ffff {
    char = Char.of(u32(code)) else continue
    if unicode.nfc("{char}") != "{char}" { expect could_spell_name("{char}".repeat(200)) }
  }
}

// ## What a search takes for one holder

test "a holder's keys are all found, though the name was pasted with characters that don't show" {
  with_server(() => {
    mill = new_site("mill")
    _ = put_limit(mill.owner, mill.pattern, 9)
    for at, holder in ["Hana Ito", "Hana\u{a0}Ito", "Hana Ito\u{200b}", "Hana  Ito", "Han aIto"] {
      expect mill.issue("S-{at}", holder).status() == 201
    }

    expect mill.keys_in("holdings?holder=Hana+Ito") == "S-0 held, S-1 held, S-2 held, S-3 held"
  })
}

// The first and the last character in each of the property's ranges.
fn samples_of(property: Str) -> List<Char> {
  codes = unicode.property_ranges(property) else panic("Unicode has that property")
  codes.filter_map(code => Char.of(u32(code)))
}

test "no character that doesn't show can hide a holder's key, or pass for a name" {
  set_time_limit(120s)
  blank_braille = '\u{2800}'
  gaps = samples_of("White_Space") + [blank_braille]
  unseen = samples_of("Default_Ignorable_Code_Point")
  spellings = gaps.flat_map(gap => ["José{gap}Ito", "{gap}José {gap}Ito{gap}"])
    + unseen.flat_map(char => ["Jose{char}\u{301} Ito", "{char} José {char} Ito {char}"])

  with_server(() => {
    mill = new_site("mill")
    _ = put_limit(mill.owner, mill.pattern, spellings.size)
    for char in gaps + unseen {
      expect ask(mill.owner, mill.pattern, "{char} {char}").status() == 400
      expect register_building(mill.locksmith, "{char}", mill.owner.name).status() == 400
    }

    allowed = spellings.filter(holder => not holder.chars.any(char => char.is_unsafe_to_print()))
    for at, holder in allowed { expect mill.issue("S-{at}", holder).status() == 201 }
    for holder in spellings + ["José Ito"] {
      found = mill.owner.get("{mill.path()}/holdings?limit=200&holder={holder.percent_encode()}")
      expect found.int_at("items.size") == allowed.size
    }
  })
}

test "a Turkish holder's keys are all found, though the name was typed in capitals" {
  with_server(() => {
    mill = new_site("mill")
    for at, holder in ["Ali Yılmaz", "ALİ YILMAZ"] {
      expect mill.issue("S-{at}", holder).status() == 201
    }

    expect mill.keys_in("holdings?holder={"Ali Yılmaz".percent_encode()}") == "S-0 held, S-1 held"
  })
}

// By Unicode's default rules, and by those of Turkish and Azerbaijani. Accents are put in order
// first, or one after a Greek iota subscript would move to the capital that the subscript becomes.
fn in_each_case(name: Str) -> List<Text> {
  [
    unicode.upper(unicode.nfd(name)),
    unicode.lower(name),
    unicode.upper(unicode.nfd(name.replace("i", "İ"))),
    unicode.lower(name.replace("I", "ı").replace("İ", "i")),
  ]
}

test "a holder is the same one in either case, for every letter that has two" {
  for code in 0..=0x10ffff {
    char = Char.of(u32(code)) else continue
    if not (unicode.is_upper(char) or unicode.is_lower(char)) { continue }
    for name in ["{char}", "A{char}", "{char}\u{301}a"] {
      for spelling in in_each_case(name) { expect search_form(spelling) == search_form(name) }
    }
  }
}

test "holders whose names differ by an accent are kept apart" {
  names = ["Zita", "Żita", "Zíta", "Zïta", "Zitȧ"]
  expect Set.of(names.map(name => search_form(name))).size == names.size
}

test "a search finds O'Neil by any apostrophe, but an issue needs the approved one" {
  with_server(() => {
    mill = scenes.mill_house()
    for at, holder in ["Pat O'Neil", "Pat O’Neil", "Pat ONeil"] {
      expect mill.issue("S-{at}", holder).status() == 201
    }

    for typed in ["pat o'neil", "PAT O’NEIL", "Pat OʼNeil", "Pat O‘Neil"] {
      found = mill.list("holdings?holder={typed.percent_encode()}")
      expect found.int_at("items.size") == 2
      expect found.text_at("items.0.holder") == "Pat O'Neil"
      expect found.text_at("items.1.holder") == "Pat O’Neil"
    }

    expect mill.keys_in("holdings?holder=Pat+ONeil") == "S-2 held"

    _ = put_limit(mill.owner, "MH-A", 4)
    issued =
      scenes.send_issue(mill.locksmith, mill.approved_request("Pat O'Neil"), "S-3", "Pat O’Neil")
    expect scenes.refusal(issued) == "409 wrong_holder"
  })
}

test "a name is stored as it was typed, and a search tells one hyphen from another" {
  with_server(() => {
    mill = scenes.with_two_patterns()
    holders = [
      ("A-1", "Mary-Jo", "mary-jo"),
      ("A-2", "Mary\u{2011}Jo", "mary\u{2011}jo"),
      ("A-3", " Di  Ash ", "di ash"),
    ]

    for (serial, typed, _) in holders { expect mill.issue(serial, typed).status() == 201 }
    for (serial, typed, sought) in holders {
      expect mill.owner.get("/keys/{serial}").text_at("holder") == typed
      expect mill.rows("keys?holder={sought.percent_encode()}", ["serial"]) == [serial]
    }
  })
}

test "just three other characters are taken for an apostrophe, wherever they are in a name" {
  plain = search_form("'D'Arcy O'Neil'")
  var alike = List<Int>()
  for code in 0..=0xffff {
    char = Char.of(u32(code)) else continue
    if search_form("{char}D{char}Arcy O{char}Neil{char}") == plain { alike.push(code) }
  }

  expect alike == [0x27, 0x2bc, 0x2018, 0x2019]
}

// ## Pasted names

test "a search finds a name that was pasted with a direction mark, a tab or a line break" {
  with_server(() => {
    mill = after_hana_left()
    for pasted in ["Hana%E2%80%8E", "%E2%80%AAHana%E2%80%AC", "Hana%09", "Hana%0D%0A"] {
      expect mill.keys_in("keys?holder={pasted}") == "A-1 written_off, A-2 returned"
    }

    expect mill.rows("requests?holder=Di%E2%80%8F", ["holder"]) == ["Di"]
    expect mill.rows("holdings?retired=true&holder=Di%E2%80%8F", ["serial"]) == ["A-3"]
    expect mill.keys_in("keys?holder=Ha%09na") == ""

    stored = ask(mill.owner, "MH-B", "Hana\u{200e}")
    expect stored.status() == 400 and stored.text_at("message").contains("direction marks")
  })
}

// `ranges` has the first and the last code of each.
fn chars_in(ranges: List<Int>?) -> List<Char> {
  var chars = List<Char>()
  for range in (ranges else panic("Unicode has those ranges")).chunks(2) {
    for code in range[0]..=range[1] { chars.push(Char.of(u32(code)) else continue) }
  }

  chars
}

test "every search takes any gap for a space and ignores any direction mark" {
  set_time_limit(120s)
  gaps = chars_in(unicode.property_ranges("White_Space"))
  unseen = chars_in(unicode.property_ranges("Bidi_Control"))
  controls = chars_in(unicode.category_ranges("Cc")).filter(char => not gaps.has(char))
  longest = "x".repeat(100) + " " + "y".repeat(99)
  with_server(() => {
    mill = new_site("mill")
    _ = (mill.issue("S-1", longest), mill.approved_request(longest))
    for (list, field) in searchable[..3] {
      search = "{list}&holder="
      for char in gaps + unseen {
        (around, inside) = ("{char}{longest}{char}", longest.replace(" ", "{char}"))
        expect mill.rows(search + around.percent_encode(), [field]).size == 1
        expect mill.rows(search + inside.percent_encode(), [field]).size
          == if gaps.has(char) { 1 } else { 0 }
        expect mill.list(search + "{char}".percent_encode()).status()
          == if gaps.has(char) { 400 } else { 200 }
      }

      for typed in controls.map(char => "x{char}") + ["{longest}y"] {
        expect mill.list(search + typed.percent_encode()).status() == 400
      }
    }

    id = mill.approved_request("Hana")
    for char in (gaps + unseen + controls).filter(char => char.is_unsafe_to_print()) {
      name = "Hana{char}"
      for reply in [
        ask(mill.owner, mill.pattern, name),
        scenes.send_issue(mill.locksmith, id, "S-2", name),
        register_building(mill.locksmith, name, mill.owner.name),
      ] {
        expect reply.status() == 400
        expect reply.text_at("message")
          .contains("control characters and direction marks aren't allowed")
      }
    }
  })
}
