// What the scenes share. They run the real server on a simulated network, disk and clock.
import json
import server/scenarios { Reply, TestClient, anonymous, as_user }
import ./main

pub fn with_server(scene: fn()) {
  manager = ["MANAGER_NAME=manager", "MANAGER_PASSWORD=manager password"]
  scenarios.run(main.main, settings: manager, scene)
}

pub fn sign_up(name: Str) -> TestClient {
  as_user(name).with_login(anonymous().post("/join", "name={name}&password={name}+password", :form))
}

pub fn log_in(name: Str) -> TestClient {
  as_user(name)
    .with_login(anonymous().post("/login", "name={name}&password={name}+password", :form))
}

pub fn send_login(name: Str, password: Str) -> Reply {
  anonymous().post("/login", json.object().put("name", name).put("password", password).finish())
}

pub fn send_password(by: TestClient, old_password: Str, new_password: Str) -> Reply {
  both = json.object().put("old_password", old_password).put("new_password", new_password)
  by.post("/password", both.finish())
}

pub fn new_locksmith(name: Str) -> TestClient {
  locksmith = sign_up(name)
  expect log_in("manager").put("/locksmiths/{name}", "").status() == 204
  locksmith
}

// The status and the error's code, as in "409 limit_reached".
pub fn refusal(reply: Reply) -> Text { "{reply.status()} {reply.text_at("error")}" }

// Like `refusal`, but a success gives just its status, as in "201".
pub fn outcome(reply: Reply) -> Text {
  if reply.status() < 300 { "{reply.status()}" } else { refusal(reply) }
}

pub fn register_building(by: TestClient, name: Str, owner: Str) -> Reply {
  by.post("/buildings", json.object().put("name", name).put("owner", owner).finish())
}

// A building, one of its patterns, and a person in each part.
pub data Site {
  id: Text,
  pattern: Text,
  owner: TestClient,
  signatory: TestClient,
  locksmith: TestClient,
}

// `people` are the names of the owner, the signatory and the locksmith.
fn set_up_site(building: Str, people: [Str; 3], pattern: Str, limit: Int) -> Site {
  (owner, signatory, locksmith) = (sign_up(people[0]), sign_up(people[1]), new_locksmith(people[2]))
  id = register_building(locksmith, building, owner.name).text_at("id")
  site = Site { id, pattern, owner, signatory, locksmith }
  expect site.appoint(signatory.name).status() == 204
  expect site.add_pattern(pattern).status() == 201
  expect put_limit(owner, pattern, limit).status() == 200
  site
}

// For a scene that may have several buildings, so everything is named after `name`.
pub fn new_site(name: Str) -> Site {
  set_up_site(
    "{name} House",
    ["{name}-owner", "{name}-signatory", "{name}-locksmith"],
    pattern: "{name}-A".upper_ascii(),
    limit: 2,
  )
}

pub fn mill_house() -> Site {
  set_up_site("Mill House", ["olga", "sam", "lou"], pattern: "MH-A", limit: 3)
}

// Mill House, with a limit of 9 for each of MH-A and MH-B.
pub fn with_two_patterns() -> Site {
  mill = mill_house()
  expect mill.add_pattern("MH-B").status() == 201
  for code in ["MH-A", "MH-B"] { expect put_limit(mill.owner, code, 9).status() == 200 }
  mill
}

// Mill House, with a limit of 9 for MH-A and of 0 for MH-B. Of MH-A, Hana holds A-1 and A-2, Bo's
// A-3 is lost, Cy's A-4 is returned, and Di holds A-5.
pub fn before_rekeying() -> Site {
  mill = mill_house()
  expect put_limit(mill.owner, "MH-A", 9).status() == 200
  expect mill.add_pattern("MH-B").status() == 201
  for at, holder in ["Hana", "Hana", "Bo", "Cy", "Di"] {
    expect mill.issue("A-{at + 1}", holder).status() == 201
  }

  expect send_event(mill.owner, "A-3", "lost").status() == 200
  expect send_event(mill.locksmith, "A-4", "returned").status() == 200
  mill
}

// MH-A has been retired. Of its keys, Hana's A-1 is written off and her A-2 is returned, and Di
// holds A-3. Each has an approved request for MH-B. Olga's Shed has a key and a request for Hana.
pub fn after_hana_left() -> Site {
  mill = with_two_patterns()
  shed_id = register_building(mill.locksmith, "Shed", "olga").text_at("id")
  shed = Site { ..mill, id: shed_id, pattern: "SHED-A" }
  _ = (shed.add_pattern("SHED-A"), shed.appoint("sam"))
  expect put_limit(mill.owner, "SHED-A", 9).status() == 200
  expect shed.issue("S-1", "Hana").status() == 201
  _ = shed.approved_request("Hana")

  for at, holder in ["Hana", "Hana", "Di"] {
    expect mill.issue("A-{at + 1}", holder).status() == 201
  }

  for event in ["lost", "written-off"] {
    expect send_event(mill.owner, "A-1", event).status() == 200
  }

  expect mill.rekey("MH-B").int_at("new_requests") == 2
  expect mill.approve_together(mill.signatory, mill.open_ids()).status() == 204
  expect send_event(mill.locksmith, "A-2", "returned").status() == 200
  mill
}

pub fn Site.path(self) -> Text { "/buildings/{@id}" }
pub fn Site.list(self, name: Str) -> Reply { @owner.get("{@path()}/{name}") }
pub fn Site.appoint(self, name: Str) -> Reply { @owner.put("{@path()}/signatories/{name}", "") }
pub fn Site.remove(self, name: Str) -> Reply { @owner.delete("{@path()}/signatories/{name}") }

// Those fields of each row on every page of a list, as in "Di MH-B pending". `list` may have a
// query.
pub fn Site.rows(self, list: Str, fields: [Str], page_size: Int = 50) -> List<Text> {
  separator = if list.contains("?") { "&" } else { "?" }
  first = "{list}{separator}limit={page_size}"
  var found = List<Text>(), page = @list(first)
  loop {
    for at in 0..page.int_at("items.size") {
      found.push(fields.map(field => page.text_at("items.{at}.{field}")).join(" "))
    }

    if page.json_at("next") == "null" { return found }
    page = @list("{first}&from={page.text_at("next")}")
  }
}

// As in "S-1 held, S-3 lost". The pages are small, so that even a short list has several.
pub fn Site.keys_in(self, list: Str) -> Text {
  @rows(list, ["serial", "status"], page_size: 2).join(", ")
}

// Every list that has holders, with the field that tells its rows apart. `&holder=` can follow
// each.
pub const searchable: List<(Text, Text)> = [
  ("keys?", "serial"),
  ("requests?", "id"),
  ("holdings?retired=false", "serial"),
  ("holdings?retired=true", "serial"),
]

// The ids of the open requests, oldest first.
pub fn Site.open_ids(self) -> List<Text> { @rows("requests", ["id"]) }

pub fn Site.add_pattern(self, code: Str) -> Reply {
  @locksmith.post("{@path()}/patterns", json.object().put("code", code).finish())
}

pub fn put_limit(by: TestClient, pattern: Str, limit: Int) -> Reply {
  by.put("/patterns/{pattern}/limit", json.object().put("limit", limit).finish())
}

pub fn put_order(by: TestClient, pattern: Str, replacement: Str) -> Reply {
  by.put("/patterns/{pattern}/replacement", json.object().put("code", replacement).finish())
}

pub fn delete_order(by: TestClient, pattern: Str) -> Reply {
  by.delete("/patterns/{pattern}/replacement")
}

pub fn send_retirement(by: TestClient, pattern: Str, replacement: Str) -> Reply {
  by.post("/patterns/{pattern}/retire", json.object().put("replacement", replacement).finish())
}

// Orders the replacement, and tries to retire the site's pattern for it.
pub fn Site.rekey(self, replacement: Str) -> Reply {
  expect put_order(@owner, @pattern, replacement).status() == 200
  send_retirement(@locksmith, @pattern, replacement)
}

pub fn ask(by: TestClient, pattern: Str, holder: Str) -> Reply {
  by.post("/requests", json.object().put("pattern", pattern).put("holder", holder).finish())
}

pub fn send_approval(by: TestClient, request: Str) -> Reply {
  by.post("/requests/{request}/approve", "")
}

pub fn Site.approve_together(self, by: TestClient, requests: List<Text>) -> Reply {
  by.post("{@path()}/approve", json.object().put("requests", requests).finish())
}

// Returns its id.
pub fn Site.approved_request(self, holder: Str) -> Text {
  id = ask(@owner, @pattern, holder).text_at("id")
  expect send_approval(@signatory, id).status() == 200
  id
}

pub fn send_issue(by: TestClient, request: Str, serial: Str, holder: Str) -> Reply {
  key = json.object().put("serial", serial).put("holder", holder).finish()
  by.post("/requests/{request}/issue", key)
}

// Asks for a key, approves it and tries to issue it.
pub fn Site.issue(self, serial: Str, holder: Str = "Hana") -> Reply {
  send_issue(@locksmith, @approved_request(holder), serial, holder)
}

// `event` is "lost", "written-off", "returned" or "destroyed".
pub fn send_event(by: TestClient, serial: Str, event: Str) -> Reply {
  by.post("/keys/{serial}/{event}", "")
}

// Each row has the spellings of one holder, which Unicode calls canonically equivalent. No two rows
// are one holder, though some look alike.
pub const holder_spellings: List<List<Text>> = [
  ["Jos\u{e9}", "Jose\u{301}", "Jose\u{341}"],
  ["jos\u{e9}", "jose\u{301}"],
  ["Jose"],
  ["Jos\u{e9} "],
  ["Jos\u{e9}\u{200b}"],
  ["\u{ff2a}os\u{e9}"],  // a wide J
  ["\u{c5}sa", "A\u{30a}sa", "\u{212b}sa"],  // the last has an Ångström sign
  ["L\u{1ec7}", "Le\u{323}\u{302}", "Le\u{302}\u{323}", "L\u{ea}\u{323}"],  // accents in any order
  ["\u{ae40}", "\u{1100}\u{1175}\u{11b7}"],  // Hangul, whole and in letters
  // The longest names, whose other spellings have over 200 characters.
  ["\u{1f82}".repeat(200), "\u{3b1}\u{313}\u{300}\u{345}".repeat(200)],
  ["\u{ae40}".repeat(200), "\u{1100}\u{1175}\u{11b7}".repeat(200)],
  ["\u{958}".repeat(200), "\u{915}\u{93c}".repeat(200)],  // NFC doesn't join these two
]

// Those that are short enough to be stored, each with its row.
pub fn storable_spellings() -> List<(Int, Text)> {
  var found = List<(Int, Text)>()
  for row, spellings in holder_spellings {
    for name in spellings {
      if name.char_count() <= 200 { found.push((row, name)) }
    }
  }

  found
}
