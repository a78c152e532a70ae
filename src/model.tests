// Runs generated steps on the server and on a plain model of SPEC.md and NOTES.md, and compares
// every answer. The model calls none of the server's code.
import server/scenarios { kill, start }
import ./scenes {
  ask, new_site, put_limit, refusal, send_approval, send_event, send_issue, sign_up, with_server,
}

type Signer = sue | tom
type Code = front | back
type Event = lost | returned | destroyed
type Serial = Int where 0 <= it <= 3
type Limit = Int where 0 <= it <= 2

// `order` makes a request, and tries to approve and issue it. `approve` and `issue` try again with
// the oldest request that has no key, and `withdraw` gives that up.
type Step =
  | order(Code, Signer, Serial)
  | approve(Signer)
  | issue(Serial)
  | withdraw
  | record(Serial, Event)
  | appoint(Signer)
  | remove(Signer)
  | set_limit(Code, Limit)
  | add_pattern(Code)
  | remove_pattern(Code)
  | crash

type Steps = List<Step> where it.size <= 60

data Waiting { id: Text, code: Code, approver: Signer? = none, has_lapsed: Bool = false }
data Issued { code: Code, status: Text = "held" }

data Model {
  signers: List<Signer> = [:sue, :tom],
  // It has just the patterns that are registered.
  limits: Map<Code, Int> = Map.of_pairs([(Code.front, 1), (Code.back, 2)]),
  waiting: List<Waiting> = [],
  keys: Map<Int, Issued> = Map(),
}

fn Model.out(self, code: Code) -> Int {
  @keys.count((_, key) => key.code == code and (key.status == "held" or key.status == "lost"))
}

fn Model.approve(edit self, at: Int, signer: Signer) -> Text {
  edit request = @waiting[at]
  if not @signers.has(signer) { return "404 not_found" }
  if request.approver is not none and not request.has_lapsed { return "409 already_approved" }
  request.approver = signer
  request.has_lapsed = false
  "ok"
}

fn Model.issue(edit self, at: Int, serial: Serial) -> Text {
  Waiting { code, approver, has_lapsed, .. } = @waiting[at]
  if approver is none { return "409 not_approved" }
  if has_lapsed { return "409 approval_lapsed" }
  if @keys.has(serial) { return "409 serial_taken" }
  if @limits.get(code) is some(limit) and @out(code) >= limit { return "409 limit_reached" }
  @keys[serial] = Issued { code }
  _ = @waiting.remove(at)
  "ok"
}

fn Model.record(edit self, serial: Serial, event: Event) -> Text {
  edit key = @keys.get(serial) else return "404 not_found"
  earlier = match event {
    :lost => "held"
    :returned => "held lost"
    :destroyed => "held returned"
  }

  if not earlier.contains(key.status) { return "409 key_is_{key.status}" }
  key.status = event.name
  "ok"
}

fn Model.remove(edit self, signer: Signer) -> Text {
  if not @signers.has(signer) { return "404 not_a_signatory" }
  @signers.retain(other => other != signer)
  for edit request in @waiting {
    if request.approver == signer { request.has_lapsed = true }
  }

  "ok"
}

fn Model.add_pattern(edit self, code: Code) -> Text {
  if @limits.has(code) { return "409 pattern_taken" }
  @limits[code] = 0
  "ok"
}

fn Model.remove_pattern(edit self, code: Code) -> Text {
  if not @limits.has(code) { return "404 not_found" }
  if @waiting.any(request => request.code == code) or @keys.any((_, key) => key.code == code) {
    return "409 pattern_in_use"
  }

  _ = @limits.swap_remove(code)
  "ok"
}

fn outcome(reply: scenarios.Reply) -> Text {
  if reply.status() < 300 { "ok" } else { refusal(reply) }
}

fn compare(steps: [Step]) {
  mill = new_site("mill")
  signers = [sign_up("sue"), sign_up("tom")]
  var model = Model {}
  for signer in model.signers { _ = mill.appoint(signer.name) }
  for code, limit in model.limits {
    _ = (mill.add_pattern(code.name), put_limit(mill.owner, code.name, limit))
  }

  for step in steps {
    match step {
      :order(code, _, _) if not model.limits.has(code) => {
        expect outcome(ask(mill.owner, code.name, "Hana")) == "404 not_found"
      }
      :order(code, signer, serial) => {
        (id, at) = (ask(mill.owner, code.name, "Hana").text_at("id"), model.waiting.size)
        model.waiting.push(Waiting { id, code })
        expect outcome(send_approval(signers[Int(signer)], id)) == model.approve(at, signer)
        expect outcome(send_issue(mill.locksmith, id, "{serial}", "Hana"))
          == model.issue(at, serial)
      }
      :approve(signer) => if model.waiting.first()?.id is some(id) {
        expect outcome(send_approval(signers[Int(signer)], id)) == model.approve(0, signer)
      }
      :issue(serial) => if model.waiting.first()?.id is some(id) {
        expect outcome(send_issue(mill.locksmith, id, "{serial}", "Hana")) == model.issue(0, serial)
      }
      :withdraw => if not model.waiting.is_empty() {
        expect mill.owner.delete("/requests/{model.waiting.remove(0).id}").status() == 204
      }
      :record(serial, event) => {
        expect outcome(send_event(mill.locksmith, "{serial}", event.name))
          == model.record(serial, event)
      }
      :appoint(signer) => {
        expect mill.appoint(signer.name).status() == 204
        _ = model.signers.push_unique(signer)
      }
      :remove(signer) => {
        expect outcome(mill.remove(signer.name)) == model.remove(signer)
      }
      :set_limit(code, limit) if not model.limits.has(code) => {
        expect outcome(put_limit(mill.owner, code.name, limit)) == "404 not_found"
      }
      :set_limit(code, limit) => {
        expect put_limit(mill.owner, code.name, limit).int_at("unreturned") == model.out(code)
        model.limits[code] = limit
      }
      :add_pattern(code) => {
        expect outcome(mill.add_pattern(code.name)) == model.add_pattern(code)
      }
      :remove_pattern(code) => {
        expect outcome(mill.locksmith.delete("/patterns/{code.name}")) == model.remove_pattern(code)
      }
      :crash => {
        kill()
        start([])
      }
    }

    holdings = mill.owner.get("{mill.path()}/holdings")
    expect holdings.int_at("items.size") == model.out(:front) + model.out(:back)
  }

  for serial, key in model.keys {
    expect mill.owner.get("/keys/{serial}").text_at("status") == key.status
  }
}

test "the server agrees with a plain register" (steps: Steps) with scenarios {
  set_time_limit(120s)
  with_server(() => compare(steps))
}

// Random steps seldom act on a full pattern's own key, so this tries every pair that could matter.
test "the server agrees after any two steps on a pattern that's full" with scenarios {
  set_time_limit(120s)
  choices: List<Step> = [
    :record(0, :lost),
    :record(0, :returned),
    :record(0, :destroyed),
    :remove(:tom),
    :appoint(:tom),
    :set_limit(:front, 0),
    :set_limit(:front, 2),
  ]

  (first, second) = (each(choices), each(choices))
  with_server(() => compare([
    :order(:front, :sue, 0),
    :order(:front, :tom, 1),
    first,
    second,
    :issue(0),
    :issue(1),
    :approve(:sue),
    :issue(2),
  ]))
}

test "the server agrees after any two steps before a pattern is removed and registered again"
    with scenarios {
  set_time_limit(120s)
  choices: List<Step> = [
    :order(:front, :sue, 0),
    :record(0, :destroyed),
    :withdraw,
    :set_limit(:front, 0),
    :remove_pattern(:front),
    :crash,
  ]

  (first, second) = (each(choices), each(choices))
  with_server(() => compare([
    first,
    second,
    :remove_pattern(:front),
    :add_pattern(:front),
    :order(:front, :tom, 1),
  ]))
}
