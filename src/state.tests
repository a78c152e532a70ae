// These tests break each rule in rules.stet on purpose. The routes never do, so nothing else would
// notice if a rule were weakened or removed.

fn person(id: Str) -> Person { Person { id, name: id } }

fn appointment(id: Str) -> Appointment {
  Appointment { id, name: "someone", since: Moment.epoch() }
}

fn stamp(user: Str) -> Stamp { Stamp { by: person(user), at: Moment.epoch() } }

fn approved_by(user: Str, appointment_id: Str) -> Stage {
  :approved(Approval { given: stamp(user), appointment: appointment_id })
}

// Sam gave it a day ago, during an appointment that has ended.
fn old_approval() -> Approval {
  Approval { given: Stamp { ..stamp("sam"), at: Moment.epoch() - 24h }, appointment: "earlier" }
}

fn request_at(stage: Stage) -> KeyRequest {
  KeyRequest { building: "mill", pattern: "A", holder: "Hana", requested: stamp("olga"), stage }
}

fn retired_pattern() -> Pattern {
  Pattern { building: "mill", limit: 9, replacement: "A", retired: stamp("lou") }
}

// Olga owns the mill, and Sam signs for it. Its pattern A has a limit of 2, and one key, which is
// lost. Its pattern C has a key that's held, D is unused, and E has only a request. F is ordered as
// C's replacement, and R is retired. Bea owns the shed, and signs for it. She also owns the hut,
// which has only a pattern, and the empty yard.
fn sample() -> State {
  var state = State {}
  state.buildings.put("mill", Building { name: "Mill", owner: person("olga") })
  state.signatories.put(("mill", "sam"), appointment("first"))
  state.buildings.put("shed", Building { name: "Shed", owner: person("bea") })
  state.signatories.put(("shed", "bea"), appointment("shed's"))
  state.buildings.put("hut", Building { name: "Hut", owner: person("bea") })
  state.patterns.put("H", Pattern { building: "hut", limit: 0 })
  state.buildings.put("yard", Building { name: "Yard", owner: person("bea") })
  state.patterns.put("A", Pattern { building: "mill", limit: 2 })
  state.requests.put("pending", request_at(:pending))
  state.requests.put("approved", request_at(approved_by("sam", "first")))
  state.requests.put("also approved", request_at(approved_by("sam", "first")))
  state.requests.put("lapsed", request_at(:approved(old_approval())))
  state.requests.put("used", request_at(:issued("S-1")))
  state.keys.put("S-1", lost_key())
  state.patterns.put("C", Pattern { building: "mill", limit: 1, replacement: "F" })
  state.patterns.put("F", Pattern { building: "mill", limit: 0 })
  state.patterns.put("R", retired_pattern())
  state.keys.put("S-0", held_key())
  state.patterns.put("D", Pattern { building: "mill", limit: 9 })
  state.patterns.put("E", Pattern { building: "mill", limit: 0 })
  state.requests.put("for E", KeyRequest { ..request_at(:pending), pattern: "E" })
  state
}

// Returns the first rule that `user` breaks by making this edit to the sample. Lou is a locksmith.
fn broken_rule(user: Str, make_edit: fn(edit State)) -> Text? {
  broken_from(sample(), user, make_edit)
}

fn broken_from(before: State, user: Str, make_edit: fn(edit State)) -> Text? {
  role = if user == "lou" { locksmith_role } else { 0 }
  var after = copy before, tx = saved_state.fake_tx(user, Moment.epoch(), role)
  make_edit(edit after)
  saved_state.run_rules(before, after, edit tx)
  tx.broken_rule.map(failure => "{failure.text()}")
}

fn is_allowed(user: Str, make_edit: fn(edit State)) -> Bool { broken_rule(user, make_edit) is none }

test "a locksmith registers a building, and it keeps its owner" {
  building = Building { name: "Barn", owner: person("eve") }
  expect is_allowed("lou", state => state.buildings.put("barn", building))
  expect not is_allowed("eve", state => state.buildings.put("barn", building))
  expect not is_allowed("lou", state => state.buildings.put("mill", building))
  expect not is_allowed("lou", state => state.buildings.remove("mill"))
}

test "a locksmith removes a building, and only one that has no pattern and no signatory" {
  (user, id) = (each("bea", "lou", "eve"), each("mill", "shed", "hut", "yard"))
  expect is_allowed(user, state => state.buildings.remove(id)) == (user == "lou" and id == "yard")
}

test "only the owner appoints and removes" {
  user = each("olga", "sam", "lou", "eve")
  is_owner = user == "olga"
  expect is_allowed(user, state => state.signatories.remove(("mill", "sam"))) == is_owner
  expect is_allowed(user, state => state.signatories.put(("mill", "eve"), appointment("new")))
    == is_owner
}

test "a pattern stays with its building, whose owner sets its limit" {
  user = each("olga", "sam", "lou", "eve")
  for (code, building, limit, allowed_user) in [
    ("A", "mill", 9, "olga"),
    ("A", "barn", 2, "nobody"),
    ("B", "mill", 0, "lou"),
    ("B", "mill", 1, "nobody"),
    ("B", "barn", 0, "nobody"),
  ] {
    pattern = Pattern { building, limit }
    expect is_allowed(user, state => state.patterns.put(code, pattern)) == (user == allowed_user)
  }

  expect not is_allowed(user, state => state.patterns.remove("A"))
}

test "a locksmith removes a pattern, and only one that has no request and no key" {
  (user, code) = (each("olga", "sam", "lou", "eve"), each("A", "C", "D", "E"))
  expect is_allowed(user, state => state.patterns.remove(code)) == (user == "lou" and code == "D")
}

test "a pattern isn't removed by the change that gives it a request" {
  request = KeyRequest { ..request_at(:pending), pattern: "D", requested: stamp("lou") }
  expect is_allowed("lou", state => state.requests.put("new", request))
  expect not is_allowed("lou", state => {
    state.requests.put("new", request)
    state.patterns.remove("D")
  })
}

test "only the owner orders a replacement, which is another of the building's patterns" {
  user = each("olga", "sam", "lou", "bea")
  code: Marking? = each(some("D"), none, some("C"), some("H"), some("UNKNOWN"))
  expect is_allowed(user, state => {
    _ = state.patterns.update("C", pattern => { pattern.replacement = code })
  }) == (user == "olga" and (code is none or code == "D"))

  preordered = Pattern { building: "mill", limit: 0, replacement: "D" }
  expect not is_allowed(user, state => state.patterns.put("B", preordered))
}

test "a replacement isn't removed" {
  expect broken_rule("lou", state => state.patterns.remove("F")) == "a replacement isn't removed"
}

fn retire(edit state: State, code: Marking, given: Stamp) {
  _ = state.patterns.update(code, pattern => { pattern.retired = given })
}

test "only a locksmith retires a pattern, on its owner's order" {
  (user, code) = (each("olga", "sam", "lou", "eve"), each("C", "D"))
  expect is_allowed(user, state => retire(edit state, code, stamp(user)))
    == (user == "lou" and code == "C")
}

test "a pattern isn't retired for one that's retired, or by the change that orders it" {
  rule = "only a locksmith retires a pattern, on its owner's order"
  var before = sample()
  retire(edit before, "F", stamp("lou"))
  expect broken_from(before, "lou", state => retire(edit state, "C", stamp("lou"))) == rule

  var owned = sample()
  owned.buildings.put("mill", Building { name: "Mill", owner: person("lou") })
  expect broken_from(owned, "lou", state => state.patterns.put("D", retired_pattern())) == rule
}

test "a retired pattern never changes, and gets no request or key" {
  rule = "a retired pattern never changes, and gets no request or key"
  revived = Pattern { ..retired_pattern(), retired: none }
  expect broken_rule(each("olga", "lou"), state => state.patterns.put("R", revived)) == rule
  expect broken_rule("lou", state => state.patterns.remove("R")) == rule
  expect not is_allowed("olga", state => state.patterns.put("R", Pattern {
    ..retired_pattern(),
    limit: 1,
  }))

  asked = KeyRequest { ..request_at(:pending), pattern: "R" }
  expect broken_rule("olga", state => state.requests.put("new", asked)) == rule

  var before = sample()
  retire(edit before, "A", stamp("lou"))
  expect broken_from(before, "lou", state => add_key(edit state, "S-2", key_for("approved")))
    == rule
  expect broken_from(before, "lou", state => state.keys.put("S-2", key_for("approved"))) == rule
}

test "a request is for its building's pattern, and isn't altered" {
  request = request_at(:pending)
  expect is_allowed("olga", state => state.requests.put("new", request))
  misplaced = KeyRequest { ..request, building: "barn", requested: stamp("lou") }
  expect not is_allowed("lou", state => state.requests.put("new", misplaced))

  expect not is_allowed("sam", state => {
    _ = state.requests.update("approved", row => { row.holder = "Eve" })
  })
}

test "a new request has no approval" {
  approved = KeyRequest { ..request_at(approved_by("sam", "first")), requested: stamp("sam") }
  expect broken_rule("sam", state => state.requests.put("new", approved))
    == "a new request has no approval"
}

test "only a signatory approves, and in their own name" {
  (user, approver) = (each("olga", "sam", "lou"), each("olga", "sam", "lou"))
  appointment_id = each("first", "earlier")
  request = request_at(approved_by(approver, appointment_id))
  expect is_allowed(user, state => state.requests.put("pending", request))
    == (user == "sam" and approver == "sam" and appointment_id == "first")
}

test "a new appointment brings back no approval" {
  for (id, is_unused) in [("earlier", false), ("new", true)] {
    expect is_allowed("olga", state => state.signatories.put(("mill", "sam"), appointment(id)))
      == is_unused
  }
}

fn key_for(request_id: Str) -> Key {
  Key {
    building: "mill",
    pattern: "A",
    holder: "Hana",
    request: request_id,
    approved: stamp("sam"),
    issued: stamp("lou"),
  }
}

fn held_key() -> Key { Key { ..key_for("used for C"), pattern: "C" } }
fn lost_key() -> Key { Key { ..key_for("used"), lost: stamp("olga") } }

fn add_key(edit state: State, serial: Marking, key: Key) {
  _ = state.requests.update(key.request, request => { request.stage = :issued(serial) })
  state.keys.put(serial, key)
}

test "a key's approver is still a signatory as it's issued" {
  expect is_allowed("lou", state => add_key(edit state, "S-2", key_for("approved")))
  expect not is_allowed("lou", state => add_key(edit state, "S-2", key_for("pending")))
  on_lapsed = Key { ..key_for("lapsed"), approved: old_approval().given }
  expect not is_allowed("lou", state => add_key(edit state, "S-2", on_lapsed))
}

test "one approval gets one key, as it was approved" {
  key = key_for("approved")
  expect not is_allowed("lou", state => state.keys.put("S-2", key))
  expect not is_allowed("lou", state => add_key(edit state, "S-2", Key { ..key, holder: "Eve" }))
  expect not is_allowed("lou", state => state.requests.remove("used"))
  for serial in ["S-1", "S-2"] {
    expect not is_allowed(
      "lou",
      state => state.requests.put("approved", request_at(:issued(serial))),
    )
  }

  expect not is_allowed(
    "sam",
    state => state.requests.put("used", request_at(approved_by("sam", "first"))),
  )
}

test "no key is issued over its pattern's limit" {
  expect not is_allowed("lou", state => {
    add_key(edit state, "S-2", key_for("approved"))
    add_key(edit state, "S-3", key_for("also approved"))
  })
}

test "a serial number keeps its key's record forever" {
  expect not is_allowed("lou", state => state.keys.remove("S-1"))
  expect not is_allowed("lou", state => add_key(edit state, "S-1", key_for("approved")))
  expect not is_allowed("lou", state => state.keys.put("S-1", Key { ..lost_key(), holder: "Eve" }))
  expect not is_allowed("lou", state => state.keys.put("S-1", Key { ..lost_key(), lost: none }))
}

test "only its return frees a lost key's place" {
  destroyed = Key { ..lost_key(), destroyed: stamp("lou") }
  expect not is_allowed("lou", state => state.keys.put("S-1", destroyed))
  expect is_allowed("lou", state => state.keys.put("S-1", Key {
    ..destroyed,
    returned: stamp("lou"),
  }))
}

fn written_off_by(user: Str) -> Key { Key { ..lost_key(), written_off: stamp(user) } }

test "only the owner writes off a key" {
  user = each("olga", "sam", "lou", "bea")
  expect is_allowed(user, state => state.keys.put("S-1", written_off_by(user))) == (user == "olga")
}

test "only a key that's lost is written off" {
  rule = "only the owner writes off a key, and only one that's lost"
  for lost in [none, some(stamp("olga"))] {
    key = Key { ..held_key(), lost, written_off: stamp("olga") }
    expect broken_rule("olga", state => state.keys.put("S-0", key)) == rule
  }

  born_lost = Key { ..key_for("approved"), lost: stamp("lou"), written_off: stamp("lou") }
  expect broken_rule("lou", state => add_key(edit state, "S-2", born_lost)) == rule

  var before = sample()
  found = Key { ..lost_key(), returned: stamp("lou") }
  before.keys.put("S-1", found)
  late = Key { ..found, written_off: stamp("olga") }
  expect broken_from(before, "olga", state => state.keys.put("S-1", late)) == rule
}

test "a key that's written off keeps its record, and its place under the limit" {
  var before = sample()
  key = written_off_by("olga")
  before.keys.put("S-1", key)
  for altered in [lost_key(), written_off_by("lou"), Key { ..key, lost: none }] {
    expect broken_from(before, each("olga", "lou"), state => state.keys.put("S-1", altered))
      == "a serial number keeps its key's record forever"
  }

  destroyed = Key { ..key, destroyed: stamp("lou") }
  expect broken_from(before, "lou", state => state.keys.put("S-1", destroyed))
    == "only its return frees a lost key's place"
  expect broken_from(before, "lou", state => {
    add_key(edit state, "S-2", key_for("approved"))
    add_key(edit state, "S-3", key_for("also approved"))
  }) == "no key is issued over its pattern's limit"
}

test "only a locksmith records an issue, a return or a destruction" {
  user = each("olga", "sam", "lou")
  returned = Key { ..lost_key(), returned: stamp(user) }
  issued = Key { ..key_for("approved"), issued: stamp(user) }
  expect is_allowed(user, state => add_key(edit state, "S-2", issued)) == (user == "lou")
  expect is_allowed(user, state => state.keys.put("S-1", returned)) == (user == "lou")
}

test "only a building's people change its requests and keys" {
  (user, has_a_part) =
    each(("olga", true), ("sam", true), ("lou", true), ("eve", false), ("bea", false), ("", false))
  asked = KeyRequest { ..request_at(:pending), requested: stamp(user) }
  lost = Key { ..held_key(), lost: stamp(user) }
  expect is_allowed(user, state => state.requests.put("new", asked)) == has_a_part
  expect is_allowed(user, state => state.requests.remove("approved")) == has_a_part
  expect is_allowed(user, state => state.requests.put("approved", request_at(:pending)))
    == has_a_part
  expect is_allowed(user, state => state.keys.put("S-0", lost)) == has_a_part
}

type Stamped = request | approval | issue | loss | write_off | handing_in | destruction | retirement

// Has someone who may take the step take it, and gives them their own stamp to alter.
fn rule_broken_by(step: Stamped, alter: fn(Stamp) -> Stamp) -> Text? {
  user = match step {
    :approval => "sam"
    :write_off => "olga"
    else => "lou"
  }

  given = alter(stamp(user))
  broken_rule(user, state => match step {
    :request => state.requests.put("new", KeyRequest { ..request_at(:pending), requested: given })
    :approval =>
      state.requests.put("pending", request_at(:approved(Approval { given, appointment: "first" })))
    :issue => add_key(edit state, "S-2", Key { ..key_for("approved"), issued: given })
    :loss => state.keys.put("S-0", Key { ..held_key(), lost: given })
    :write_off => state.keys.put("S-1", Key { ..lost_key(), written_off: given })
    :handing_in => state.keys.put("S-0", Key { ..held_key(), returned: given })
    :destruction => state.keys.put("S-0", Key { ..held_key(), destroyed: given })
    :retirement => retire(edit state, "C", given)
  })
}

test "a new stamp has the caller's name and the change's time" {
  step = each(Stamped.all)
  rule = "a new stamp has the caller's name and the change's time"
  expect rule_broken_by(step, own => own) is none
  expect rule_broken_by(step, own => Stamp { ..own, at: own.at - 1ms }) == rule
  expect rule_broken_by(step, own => Stamp { ..own, at: own.at + 1ms }) == rule
  expect rule_broken_by(step, own => Stamp { ..own, by: Person { ..own.by, name: "eve" } }) == rule
  expect rule_broken_by(step, own => Stamp { ..own, by: Person { ..own.by, id: "eve" } })
    is not none
}

test "an approval that's given again gets a new stamp" {
  again = request_at(:approved(Approval { given: old_approval().given, appointment: "first" }))
  expect not is_allowed("sam", state => state.requests.put("lapsed", again))
  expect is_allowed(
    "sam",
    state => state.requests.put("lapsed", request_at(approved_by("sam", "first"))),
  )
}

test "an appointment dates from the change that made it" {
  backdated = Appointment { ..appointment(each("first", "new")), since: Moment.epoch() - 1h }
  expect not is_allowed("olga", state => state.signatories.put(("mill", "sam"), backdated))
}
