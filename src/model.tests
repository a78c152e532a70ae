// Runs generated steps on the server and on a plain model of SPEC.md and NOTES.md, and compares
// every answer. The model calls none of the server's code.
import server/scenarios { kill, Reply, start, TestClient }
import ./scenes {
  ask, delete_order, new_site, outcome, put_limit, put_order, send_approval, send_event, send_issue,
  send_retirement, sign_up, Site, with_server,
}

type Signer = sue | tom
type Code = front | back
type Event = lost | returned | destroyed
type Serial = Int where 0 <= it <= 3
type Limit = Int where 0 <= it <= 2

// The names differ only in case, so they're two holders to an issue and a retirement.
type Holder = capital_j | small_j

// Whether é is typed as one character, or as e and an accent. That mustn't change any answer, so
// the model is never told.
type Accent = joined | apart

table spelling(holder: Holder, accent: Accent) -> Str {
  :capital_j | :joined => "Jos\u{e9}"
  :capital_j | :apart  => "Jose\u{301}"
  :small_j   | :joined => "jos\u{e9}"
  :small_j   | :apart  => "jose\u{301}"
}

data NewKey {
  code: Code,
  holder: Holder,
  signer: Signer,
  serial: Serial,
  in_request: Accent = :joined,
  at_issue: Accent = :joined,
}

// `new_key` makes a request, and tries to approve and issue it. `approve` and `issue` try again
// with the oldest open request, and `withdraw` gives that up. `approve_all` tries every open
// request. `order` is the owner's, for the other pattern as this one's replacement.
type Step =
  | new_key(NewKey)
  | approve(Signer)
  | issue(Serial)
  | withdraw
  | record(Serial, Event)
  | write_off(Serial)
  | appoint(Signer)
  | remove(Signer)
  | set_limit(Code, Limit)
  | add_pattern(Code)
  | remove_pattern(Code)
  | order(Code)
  | cancel_order(Code)
  | retire(Code)
  | approve_all(Signer)
  | crash

type Steps = List<Step> where it.size <= 60

fn Code.other(self) -> Code {
  if self is :front { :back } else { :front }
}

// ## The model

data Waiting {
  id: Text,
  code: Code,
  holder: Holder,
  approver: Signer? = none,
  has_lapsed: Bool = false,
}

data Issued { code: Code, holder: Holder, status: Text = "held" }

// A method that takes a step returns the `outcome` that the server should give.
data Model {
  signers: List<Signer> = [:sue, :tom],
  // It has just the patterns that are registered.
  limits: Map<Code, Int> = Map.of_pairs([(Code.front, 1), (Code.back, 2)]),
  ordered: Set<Code> = Set(),
  retired: Set<Code> = Set(),
  waiting: List<Waiting> = [],
  keys: Map<Int, Issued> = Map(),
}

fn Model.out(self, code: Code) -> Int {
  @keys.count((_, key) => key.code == code and (key.status == "held" or key.status == "lost"))
}

// The keys that count against the limit, which are those that are out or written off.
fn Model.counted(self, code: Code) -> Int {
  @keys.count(
    (_, key) => key.code == code and key.status != "returned" and key.status != "destroyed"
  )
}

// The new request has no id yet.
fn Model.ask(edit self, code: Code, holder: Holder) -> Text {
  if @closed(code) is some(reason) { return reason }
  @waiting.push(Waiting { id: "", code, holder })
  "201"
}

fn Model.approve(edit self, at: Int, signer: Signer) -> Text {
  edit request = @waiting[at]
  if not @signers.has(signer) { return "404 not_found" }
  if request.approver is not none and not request.has_lapsed { return "409 already_approved" }
  request.approver = signer
  request.has_lapsed = false
  "200"
}

fn Model.issue(edit self, at: Int, serial: Serial) -> Text {
  Waiting { code, holder, approver, has_lapsed, .. } = @waiting[at]
  if approver is none { return "409 not_approved" }
  if has_lapsed { return "409 approval_lapsed" }
  if @keys.has(serial) { return "409 serial_taken" }
  if @limits.get(code) is some(limit) and @counted(code) >= limit { return "409 limit_reached" }

  @keys[serial] = Issued { code, holder }
  _ = @waiting.remove(at)
  "201"
}

fn Model.withdraw(edit self, at: Int) -> Text {
  _ = @waiting.remove(at)
  "204"
}

fn Model.record(edit self, serial: Serial, event: Event) -> Text {
  edit key = @keys.get(serial) else return "404 not_found"
  earlier = match event {
    :lost => "held"
    :returned => "held lost written_off"
    :destroyed => "held returned"
  }

  if not earlier.contains(key.status) { return "409 key_is_{key.status}" }
  key.status = event.name
  "200"
}

fn Model.write_off(edit self, serial: Serial) -> Text {
  edit key = @keys.get(serial) else return "404 not_found"
  if key.status != "lost" { return "409 key_is_{key.status}" }
  key.status = "written_off"
  "200"
}

fn Model.appoint(edit self, signer: Signer) -> Text {
  _ = @signers.push_unique(signer)
  "204"
}

fn Model.remove(edit self, signer: Signer) -> Text {
  if not @signers.has(signer) { return "404 not_a_signatory" }
  @signers.retain(other => other != signer)
  for edit request in @waiting {
    if request.approver == signer { request.has_lapsed = true }
  }

  "204"
}

fn Model.set_limit(edit self, code: Code, limit: Limit) -> Text {
  if @closed(code) is some(reason) { return reason }
  @limits[code] = limit
  "200"
}

fn Model.add_pattern(edit self, code: Code) -> Text {
  if @limits.has(code) { return "409 pattern_taken" }
  @limits[code] = 0
  "201"
}

fn Model.remove_pattern(edit self, code: Code) -> Text {
  if not @limits.has(code) { return "404 not_found" }
  if @waiting.any(request => request.code == code) or @keys.any((_, key) => key.code == code) {
    return "409 pattern_in_use"
  }

  if @retired.has(code) or @ordered.has(code.other()) { return "409 pattern_in_use" }

  _ = (@limits.swap_remove(code), @ordered.swap_remove(code))
  "204"
}

fn Model.order(edit self, code: Code) -> Text {
  if @limits.size < 2 { return "404 not_found" }
  if not @retired.is_empty() { return "409 pattern_retired" }
  _ = @ordered.add(code)
  "200"
}

fn Model.cancel_order(edit self, code: Code) -> Text {
  if @closed(code) is some(reason) { return reason }
  _ = @ordered.swap_remove(code)
  "204"
}

// Why the pattern can't be asked for or changed.
fn Model.closed(self, code: Code) -> Text? {
  if not @limits.has(code) { return "404 not_found" }
  if @retired.has(code) { "409 pattern_retired" } else { none }
}

fn Model.due(self, code: Code, holder: Holder) -> Int {
  @keys.count((_, key) => key.code == code and key.holder == holder and key.status == "held")
    + @waiting.count(request => request.code == code and request.holder == holder)
}

// The new requests have no ids yet.
fn Model.retire(edit self, code: Code) -> Text {
  if not @limits.has(code) { return "404 not_found" }
  if not @ordered.has(code) { return "409 not_ordered" }
  if not @retired.is_empty() { return "409 pattern_retired" }
  for holder in Holder.all {
    for _ in 0..max(@due(code, holder) - @due(code.other(), holder), 0) {
      @waiting.push(Waiting { id: "", code: code.other(), holder })
    }
  }

  @waiting.retain(request => request.code != code)
  _ = @retired.add(code)
  "200"
}

fn Model.approve_all(edit self, signer: Signer) -> Text {
  earlier = copy @waiting
  for at in 0..earlier.size {
    answer = @approve(at, signer)
    if answer != "200" {
      @waiting = earlier
      return answer
    }
  }

  "204"
}

// ## Comparing it with the server

// A building on the server, and the model of it. `signers` are in the order of Signer's cases.
data Trial { site: Site, signers: List<TestClient>, model: Model }

fn compare(steps: [Step]) {
  var trial = new_trial()
  for step in steps {
    trial.take_step(step)
    trial.expect_same_holdings()
    trial.expect_same_patterns()
  }

  trial.expect_same_keys()
}

fn new_trial() -> Trial {
  (site, model) = (new_site("mill"), Model {})
  signers = Signer.all.map(signer => sign_up(signer.name))
  for signer in model.signers { _ = site.appoint(signer.name) }
  for code, limit in model.limits {
    _ = (site.add_pattern(code.name), put_limit(site.owner, code.name, limit))
  }

  Trial { site, signers, model }
}

// Takes the step on both, and expects the same outcome.
fn Trial.take_step(edit self, step: Step) {
  (owner, locksmith) = (@site.owner, @site.locksmith)
  has_open = not @model.waiting.is_empty()
  match step {
    :new_key(key) => @new_key(key)
    :approve(signer) => if has_open { @approve(0, signer) }
    :approve_all(signer) => if has_open { @approve_all(signer) }
    :issue(serial) => if has_open { @issue(0, serial, :joined) }
    :withdraw => if has_open { @withdraw(0) }
    :record(serial, event) =>
      agree(send_event(locksmith, "{serial}", event.name), @model.record(serial, event))
    :write_off(serial) =>
      agree(send_event(owner, "{serial}", "written-off"), @model.write_off(serial))
    :appoint(signer) => agree(@site.appoint(signer.name), @model.appoint(signer))
    :remove(signer) => agree(@site.remove(signer.name), @model.remove(signer))
    :set_limit(code, limit) =>
      @agree_on_pattern(code, put_limit(owner, code.name, limit), @model.set_limit(code, limit))
    :add_pattern(code) =>
      @agree_on_pattern(code, @site.add_pattern(code.name), @model.add_pattern(code))
    :remove_pattern(code) =>
      agree(locksmith.delete("/patterns/{code.name}"), @model.remove_pattern(code))
    :order(code) =>
      @agree_on_pattern(code, put_order(owner, code.name, code.other().name), @model.order(code))
    :cancel_order(code) => agree(delete_order(owner, code.name), @model.cancel_order(code))
    :retire(code) => @retire(code)
    :crash => {
      kill()
      start([])
    }
  }
}

fn agree(reply: Reply, expected: Str) { expect outcome(reply) == expected }

// For a change that answers with its pattern.
fn Trial.agree_on_pattern(self, code: Code, reply: Reply, expected: Str) {
  agree(reply, expected)
  if reply.status() < 300 { @expect_counts(code, reply) }
}

fn Trial.new_key(edit self, key: NewKey) {
  asked = ask(@site.owner, key.code.name, spelling(key.holder, key.in_request))
  agree(asked, @model.ask(key.code, key.holder))
  if asked.status() != 201 { return }

  newest = @model.waiting.size - 1
  @model.waiting[newest].id = asked.text_at("id")
  @approve(newest, key.signer)
  @issue(newest, key.serial, key.at_issue)
}

// Here and below, `at` is a request's place among the open ones.
fn Trial.approve(edit self, at: Int, signer: Signer) {
  reply = send_approval(@signers[Int(signer)], @model.waiting[at].id)
  agree(reply, @model.approve(at, signer))
}

fn Trial.issue(edit self, at: Int, serial: Serial, accent: Accent) {
  Waiting { id, holder, .. } = @model.waiting[at]
  reply = send_issue(@site.locksmith, id, "{serial}", spelling(holder, accent))
  agree(reply, @model.issue(at, serial))
}

fn Trial.withdraw(edit self, at: Int) {
  reply = @site.owner.delete("/requests/{@model.waiting[at].id}")
  agree(reply, @model.withdraw(at))
}

fn Trial.approve_all(edit self, signer: Signer) {
  ids = @model.waiting.map(request => copy request.id)
  agree(@site.approve_together(@signers[Int(signer)], ids), @model.approve_all(signer))
}

fn Trial.retire(edit self, code: Code) {
  reply = send_retirement(@site.locksmith, code.name, code.other().name)
  @agree_on_pattern(code, reply, @model.retire(code))
  @take_new_ids()
}

// Gives each of the model's new requests the id of one that the server made for its holder.
fn Trial.take_new_ids(edit self) {
  for id in @site.open_ids() {
    if @model.waiting.any(request => request.id == id) { continue }
    name = @site.owner.get("/requests/{id}").text_at("holder")
    at = @model.waiting.find_where(request => {
      request.id == "" and Accent.all.any(accent => spelling(request.holder, accent) == name)
    }) else panic("the server made a request that the model didn't")

    @model.waiting[at].id = id
  }

  expect @model.waiting.all(request => request.id != "")
}

// ## Reading the register back

// What a reply shows of a pattern has to account for every counted key. `at` is where it is.
fn Trial.expect_counts(self, code: Code, reply: Reply, at: Str = "") {
  (out, written_off) = (reply.int_at("{at}unreturned"), reply.int_at("{at}written_off"))
  expect out == @model.out(code) and out + written_off == @model.counted(code)
}

fn Trial.expect_same_holdings(self) {
  for is_retired in [false, true] {
    codes = Code.all.filter(code => @model.retired.has(code) == is_retired)
    expect @site.list("holdings?retired={is_retired}").int_at("items.size")
      == codes.sum(code => @model.out(code))
  }
}

fn Trial.expect_same_patterns(self) {
  patterns = @site.list("patterns")
  for at in 0..patterns.int_at("items.size") {
    if Code.from_name(patterns.text_at("items.{at}.code").lower_ascii()) is some(code) {
      @expect_counts(code, patterns, "items.{at}.")
    }
  }
}

fn Trial.expect_same_keys(self) {
  for serial, key in @model.keys {
    expect @site.owner.get("/keys/{serial}").text_at("status") == key.status
  }
}

// ## The tests

// In a new register, the first fills the front pattern, so the second is left with Tom's approval.
const first_key = NewKey { code: :front, holder: :capital_j, signer: :sue, serial: 0 }

const second_key = NewKey {
  code: :front,
  holder: :small_j,
  signer: :tom,
  serial: 1,
  at_issue: :apart,
}

// Another for the first key's holder, who is asked for in the other spelling.
const respelled_key = NewKey { ..first_key, serial: 2, in_request: :apart }

test "the server agrees with a plain register" (steps: Steps) with scenarios {
  set_time_limit(120s)
  with_server(() => compare(steps))
}

// Random steps seldom act on a full pattern's own key, so this tries every pair that could matter.
test "the server agrees after any two steps on a pattern that's full" with scenarios {
  set_time_limit(120s)
  choices: List<Step> = [
    :record(0, :lost),
    :record(0, :returned),
    :record(0, :destroyed),
    :remove(:tom),
    :appoint(:tom),
    :set_limit(:front, 0),
    :set_limit(:front, 2),
  ]

  (first, second) = (each(choices), each(choices))
  with_server(() => compare([
    :new_key(first_key),
    :new_key(second_key),
    first,
    second,
    :issue(0),
    :issue(1),
    :approve(:sue),
    :issue(2),
  ]))
}

test "the server agrees after any two steps before a pattern is removed and registered again"
    with scenarios {
  set_time_limit(120s)
  choices: List<Step> = [
    :new_key(first_key),
    :record(0, :destroyed),
    :withdraw,
    :set_limit(:front, 0),
    :remove_pattern(:front),
    :crash,
  ]

  (first, second) = (each(choices), each(choices))
  with_server(() => compare([
    first,
    second,
    :remove_pattern(:front),
    :add_pattern(:front),
    :new_key(second_key),
  ]))
}

test "the server agrees after any two steps between an order and its retirement" with scenarios {
  set_time_limit(120s)
  choices: List<Step> = [
    :new_key(NewKey { ..respelled_key, signer: :tom, at_issue: :apart }),
    :new_key(NewKey { code: :back, holder: :small_j, signer: :sue, serial: 1 }),
    :new_key(NewKey { ..respelled_key, code: :back }),
    :record(0, :lost),
    :record(2, :lost),
    :remove(:tom),
    :cancel_order(:front),
    :order(:back),
    :retire(:back),
  ]

  (first, second) = (each(choices), each(choices))
  with_server(() => compare([
    :new_key(first_key),
    :new_key(second_key),
    :order(:front),
    first,
    second,
    :retire(:front),
    :issue(3),
    :approve_all(:sue),
    :issue(3),
    :new_key(respelled_key),
    :remove_pattern(:back),
  ]))
}

test "the server agrees after any two steps on a full pattern's lost key" with scenarios {
  set_time_limit(120s)
  choices: List<Step> = [
    :write_off(0),
    :record(0, :lost),
    :record(0, :returned),
    :record(0, :destroyed),
    :set_limit(:front, 2),
    :retire(:front),
  ]

  (first, second) = (each(choices), each(choices))
  with_server(() => compare([
    :new_key(first_key),
    :record(0, :lost),
    :order(:front),
    first,
    second,
    :new_key(NewKey { code: :front, holder: :small_j, signer: :sue, serial: 1 }),
    :write_off(0),
    :retire(:front),
    :set_limit(:back, 1),
    :approve_all(:sue),
    :issue(2),
  ]))
}
