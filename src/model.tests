// Runs generated steps on the server and on a plain model of SPEC.md and NOTES.md, and compares
// every answer. The model calls none of the server's code.
import server/scenarios { kill, start }
import ./scenes {
  ask, delete_order, new_site, outcome, put_limit, put_order, send_approval, send_event, send_issue,
  send_retirement, sign_up, Site, with_server,
}

type Signer = sue | tom
type Code = front | back
type Event = lost | returned | destroyed
type Serial = Int where 0 <= it <= 3
type Limit = Int where 0 <= it <= 2

// `order` makes a request, and tries to approve and issue it. `approve` and `issue` try again with
// the oldest request that has no key, and `withdraw` gives that up. `approve_all` tries every
// request that has no key. `replace` orders the other pattern as this one's replacement.
type Step =
  | order(Code, Signer, Serial)
  | approve(Signer)
  | issue(Serial)
  | withdraw
  | record(Serial, Event)
  | write_off(Serial)
  | appoint(Signer)
  | remove(Signer)
  | set_limit(Code, Limit)
  | add_pattern(Code)
  | remove_pattern(Code)
  | replace(Code)
  | cancel(Code)
  | retire(Code)
  | approve_all(Signer)
  | crash

type Steps = List<Step> where it.size <= 60

fn Code.other(self) -> Code {
  if self is :front { :back } else { :front }
}

// The names differ only in case, so they're two holders to a retirement.
const holders: List<Text> = ["Jos\u{e9}", "jos\u{e9}"]

// The model has one spelling of each, but the server is sent both.
fn typed(holder: Str, is_apart: Bool) -> Text {
  if is_apart { holder.replace("\u{e9}", "e\u{301}") } else { holder }
}

data Waiting {
  id: Text,
  code: Code,
  holder: Text,
  approver: Signer? = none,
  has_lapsed: Bool = false,
}

data Issued { code: Code, holder: Text, status: Text = "held" }

data Model {
  signers: List<Signer> = [:sue, :tom],
  // It has just the patterns that are registered.
  limits: Map<Code, Int> = Map.of_pairs([(Code.front, 1), (Code.back, 2)]),
  ordered: Set<Code> = Set(),
  retired: Set<Code> = Set(),
  waiting: List<Waiting> = [],
  keys: Map<Int, Issued> = Map(),
}

fn Model.out(self, code: Code) -> Int {
  @keys.count((_, key) => key.code == code and (key.status == "held" or key.status == "lost"))
}

// The keys that count against the limit, which are those that are out or written off.
fn Model.counted(self, code: Code) -> Int {
  @keys.count(
    (_, key) => key.code == code and key.status != "returned" and key.status != "destroyed"
  )
}

fn Model.approve(edit self, at: Int, signer: Signer) -> Text {
  edit request = @waiting[at]
  if not @signers.has(signer) { return "404 not_found" }
  if request.approver is not none and not request.has_lapsed { return "409 already_approved" }
  request.approver = signer
  request.has_lapsed = false
  "200"
}

fn Model.issue(edit self, at: Int, serial: Serial) -> Text {
  Waiting { code, holder, approver, has_lapsed, .. } = @waiting[at]
  if approver is none { return "409 not_approved" }
  if has_lapsed { return "409 approval_lapsed" }
  if @keys.has(serial) { return "409 serial_taken" }
  if @limits.get(code) is some(limit) and @counted(code) >= limit { return "409 limit_reached" }

  @keys[serial] = Issued { code, holder }
  _ = @waiting.remove(at)
  "201"
}

fn Model.record(edit self, serial: Serial, event: Event) -> Text {
  edit key = @keys.get(serial) else return "404 not_found"
  earlier = match event {
    :lost => "held"
    :returned => "held lost written_off"
    :destroyed => "held returned"
  }

  if not earlier.contains(key.status) { return "409 key_is_{key.status}" }
  key.status = event.name
  "200"
}

fn Model.write_off(edit self, serial: Serial) -> Text {
  edit key = @keys.get(serial) else return "404 not_found"
  if key.status != "lost" { return "409 key_is_{key.status}" }
  key.status = "written_off"
  "200"
}

fn Model.remove(edit self, signer: Signer) -> Text {
  if not @signers.has(signer) { return "404 not_a_signatory" }
  @signers.retain(other => other != signer)
  for edit request in @waiting {
    if request.approver == signer { request.has_lapsed = true }
  }

  "204"
}

fn Model.add_pattern(edit self, code: Code) -> Text {
  if @limits.has(code) { return "409 pattern_taken" }
  @limits[code] = 0
  "201"
}

fn Model.remove_pattern(edit self, code: Code) -> Text {
  if not @limits.has(code) { return "404 not_found" }
  if @waiting.any(request => request.code == code) or @keys.any((_, key) => key.code == code) {
    return "409 pattern_in_use"
  }

  if @retired.has(code) or @ordered.has(code.other()) { return "409 pattern_in_use" }

  _ = (@limits.swap_remove(code), @ordered.swap_remove(code))
  "204"
}

fn Model.replace(edit self, code: Code) -> Text {
  if @limits.size < 2 { return "404 not_found" }
  if not @retired.is_empty() { return "409 pattern_retired" }
  _ = @ordered.add(code)
  "200"
}

fn Model.cancel(edit self, code: Code) -> Text {
  if @closed(code) is some(reason) { return reason }
  _ = @ordered.swap_remove(code)
  "204"
}

// Why the pattern can't be asked for or changed.
fn Model.closed(self, code: Code) -> Text? {
  if not @limits.has(code) { return "404 not_found" }
  if @retired.has(code) { "409 pattern_retired" } else { none }
}

fn Model.due(self, code: Code, holder: Str) -> Int {
  @keys.count((_, key) => key.code == code and key.holder == holder and key.status == "held")
    + @waiting.count(request => request.code == code and request.holder == holder)
}

// The new requests have no ids yet.
fn Model.retire(edit self, code: Code) -> Text {
  if not @limits.has(code) { return "404 not_found" }
  if not @ordered.has(code) { return "409 not_ordered" }
  if not @retired.is_empty() { return "409 pattern_retired" }
  for holder in holders {
    for _ in 0..max(@due(code, holder) - @due(code.other(), holder), 0) {
      @waiting.push(Waiting { id: "", code: code.other(), holder })
    }
  }

  @waiting.retain(request => request.code != code)
  _ = @retired.add(code)
  "200"
}

// Gives each new request the id of one that the server made for its holder.
fn Model.take_ids(edit self, site: Site) {
  for id in site.open_ids() {
    if @waiting.any(request => request.id == id) { continue }
    holder = site.owner.get("/requests/{id}").text_at("holder").replace("e\u{301}", "\u{e9}")
    at = @waiting.find_where(request => request.id == "" and request.holder == holder)
      else panic("the server made a request that the model didn't")
    @waiting[at].id = id
  }

  expect @waiting.all(request => request.id != "")
}

fn Model.approve_all(edit self, signer: Signer) -> Text {
  earlier = copy @waiting
  for at in 0..earlier.size {
    answer = @approve(at, signer)
    if answer != "200" {
      @waiting = earlier
      return answer
    }
  }

  "204"
}

// What a reply shows of a pattern has to account for every counted key. `at` is where it is.
fn Model.expect_counts(self, code: Code, reply: scenarios.Reply, at: Str = "") {
  (out, written_off) = (reply.int_at("{at}unreturned"), reply.int_at("{at}written_off"))
  expect out == @out(code) and out + written_off == @counted(code)
}

// The outcome of a change that answers with its pattern.
fn Model.outcome_for(self, code: Code, reply: scenarios.Reply) -> Text {
  if reply.status() < 300 { @expect_counts(code, reply) }
  outcome(reply)
}

fn compare(steps: [Step]) {
  mill = new_site("mill")
  signers = [sign_up("sue"), sign_up("tom")]
  var model = Model {}
  for signer in model.signers { _ = mill.appoint(signer.name) }
  for code, limit in model.limits {
    _ = (mill.add_pattern(code.name), put_limit(mill.owner, code.name, limit))
  }

  for step in steps {
    match step {
      :order(code, _, _) if model.closed(code) is some(reason) => {
        expect outcome(ask(mill.owner, code.name, "Hana")) == reason
      }
      :order(code, signer, serial) => {
        holder = holders[serial % 2]
        (id, at) =
          (ask(mill.owner, code.name, typed(holder, serial >= 2)).text_at("id"), model.waiting.size)
        model.waiting.push(Waiting { id, code, holder })
        expect outcome(send_approval(signers[Int(signer)], id)) == model.approve(at, signer)
        expect outcome(send_issue(mill.locksmith, id, "{serial}", typed(holder, signer is :tom)))
          == model.issue(at, serial)
      }
      :approve(signer) => if model.waiting.first()?.id is some(id) {
        expect outcome(send_approval(signers[Int(signer)], id)) == model.approve(0, signer)
      }
      :issue(serial) => if model.waiting.first() is some(Waiting { id, holder, .. }) {
        expect outcome(send_issue(mill.locksmith, id, "{serial}", holder)) == model.issue(0, serial)
      }
      :withdraw => if not model.waiting.is_empty() {
        expect mill.owner.delete("/requests/{model.waiting.remove(0).id}").status() == 204
      }
      :record(serial, event) => {
        expect outcome(send_event(mill.locksmith, "{serial}", event.name))
          == model.record(serial, event)
      }
      :write_off(serial) => {
        expect outcome(send_event(mill.owner, "{serial}", "written-off")) == model.write_off(serial)
      }
      :appoint(signer) => {
        expect mill.appoint(signer.name).status() == 204
        _ = model.signers.push_unique(signer)
      }
      :remove(signer) => {
        expect outcome(mill.remove(signer.name)) == model.remove(signer)
      }
      :set_limit(code, limit) if model.closed(code) is some(reason) => {
        expect outcome(put_limit(mill.owner, code.name, limit)) == reason
      }
      :set_limit(code, limit) => {
        expect model.outcome_for(code, put_limit(mill.owner, code.name, limit)) == "200"
        model.limits[code] = limit
      }
      :add_pattern(code) => {
        expect model.outcome_for(code, mill.add_pattern(code.name)) == model.add_pattern(code)
      }
      :remove_pattern(code) => {
        expect outcome(mill.locksmith.delete("/patterns/{code.name}")) == model.remove_pattern(code)
      }
      :replace(code) => {
        expect model.outcome_for(code, put_order(mill.owner, code.name, code.other().name))
          == model.replace(code)
      }
      :cancel(code) => {
        expect outcome(delete_order(mill.owner, code.name)) == model.cancel(code)
      }
      :retire(code) => {
        expect model.outcome_for(
          code,
          send_retirement(mill.locksmith, code.name, code.other().name),
        ) == model.retire(code)
        model.take_ids(mill)
      }
      :approve_all(signer) => if not model.waiting.is_empty() {
        ids = model.waiting.map(request => copy request.id)
        expect outcome(mill.approve_together(signers[Int(signer)], ids))
          == model.approve_all(signer)
      }
      :crash => {
        kill()
        start([])
      }
    }

    for is_retired in [false, true] {
      codes = Code.all.filter(code => model.retired.has(code) == is_retired)
      expect mill.list("holdings?retired={is_retired}").int_at("items.size")
        == codes.sum(code => model.out(code))
    }

    patterns = mill.list("patterns")
    for at in 0..patterns.int_at("items.size") {
      if Code.from_name(patterns.text_at("items.{at}.code").lower_ascii()) is some(code) {
        model.expect_counts(code, patterns, "items.{at}.")
      }
    }
  }

  for serial, key in model.keys {
    expect mill.owner.get("/keys/{serial}").text_at("status") == key.status
  }
}

test "the server agrees with a plain register" (steps: Steps) with scenarios {
  set_time_limit(120s)
  with_server(() => compare(steps))
}

// Random steps seldom act on a full pattern's own key, so this tries every pair that could matter.
test "the server agrees after any two steps on a pattern that's full" with scenarios {
  set_time_limit(120s)
  choices: List<Step> = [
    :record(0, :lost),
    :record(0, :returned),
    :record(0, :destroyed),
    :remove(:tom),
    :appoint(:tom),
    :set_limit(:front, 0),
    :set_limit(:front, 2),
  ]

  (first, second) = (each(choices), each(choices))
  with_server(() => compare([
    :order(:front, :sue, 0),
    :order(:front, :tom, 1),
    first,
    second,
    :issue(0),
    :issue(1),
    :approve(:sue),
    :issue(2),
  ]))
}

test "the server agrees after any two steps before a pattern is removed and registered again"
    with scenarios {
  set_time_limit(120s)
  choices: List<Step> = [
    :order(:front, :sue, 0),
    :record(0, :destroyed),
    :withdraw,
    :set_limit(:front, 0),
    :remove_pattern(:front),
    :crash,
  ]

  (first, second) = (each(choices), each(choices))
  with_server(() => compare([
    first,
    second,
    :remove_pattern(:front),
    :add_pattern(:front),
    :order(:front, :tom, 1),
  ]))
}

test "the server agrees after any two steps between an order and its retirement" with scenarios {
  set_time_limit(120s)
  choices: List<Step> = [
    :order(:front, :tom, 2),
    :order(:back, :sue, 1),
    :order(:back, :sue, 2),
    :record(0, :lost),
    :record(2, :lost),
    :remove(:tom),
    :cancel(:front),
    :replace(:back),
    :retire(:back),
  ]

  (first, second) = (each(choices), each(choices))
  with_server(() => compare([
    :order(:front, :sue, 0),
    :order(:front, :tom, 1),
    :replace(:front),
    first,
    second,
    :retire(:front),
    :issue(3),
    :approve_all(:sue),
    :issue(3),
    :order(:front, :sue, 2),
    :remove_pattern(:back),
  ]))
}

test "the server agrees after any two steps on a full pattern's lost key" with scenarios {
  set_time_limit(120s)
  choices: List<Step> = [
    :write_off(0),
    :record(0, :lost),
    :record(0, :returned),
    :record(0, :destroyed),
    :set_limit(:front, 2),
    :retire(:front),
  ]

  (first, second) = (each(choices), each(choices))
  with_server(() => compare([
    :order(:front, :sue, 0),
    :record(0, :lost),
    :replace(:front),
    first,
    second,
    :order(:front, :sue, 1),
    :write_off(0),
    :retire(:front),
    :set_limit(:back, 1),
    :approve_all(:sue),
    :issue(2),
  ]))
}
