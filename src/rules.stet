// What every change has to obey, whichever route makes it. A change that breaks a rule saves
// nothing. Routes refuse with their own 4xx first, and `proved require` shows that they always do.
// The rules share no helper with the routes, so that one slip can't change both.
part of state

pub State is saved_state.Stored {
  keeps_members = true

  fn rules(before: State, after: State, edit tx: Tx) {
    // A new table won't compile until it's listed here. Give it a rule too.
    State { buildings: _, signatories: _, patterns: _, requests: _, keys: _ } = after

    kept_buildings = tx.keeps_rule(
      "a locksmith registers a building, and it keeps its owner",
      buildings_stay(before, after, tx),
    )
    proved require kept_buildings

    kept_used_buildings = tx.keeps_rule(
      "a locksmith removes a building, and only one that has no pattern and no signatory",
      used_buildings_stay(before, after, tx),
    )
    proved require kept_used_buildings

    kept_signatories =
      tx.keeps_rule("only the owner appoints and removes", owner_appoints(before, after, tx))
    proved require kept_signatories

    kept_patterns = tx.keeps_rule(
      "a pattern stays with its building, whose owner sets its limit",
      owner_sets_limits(before, after, tx),
    )
    proved require kept_patterns

    kept_used_patterns = tx.keeps_rule(
      "a locksmith removes a pattern, and only one that has no request and no key",
      used_patterns_stay(before, after, tx),
    )
    proved require kept_used_patterns

    kept_orders = tx.keeps_rule(
      "only the owner orders a replacement, which is another of the building's patterns",
      owner_orders(before, after, tx),
    )
    proved require kept_orders

    kept_replacements =
      tx.keeps_rule("a replacement isn't removed", replacements_stay(before, after))
    proved require kept_replacements

    kept_retirements = tx.keeps_rule(
      "only a locksmith retires a pattern, on its owner's order",
      locksmith_retires(before, after, tx),
    )
    proved require kept_retirements

    kept_retired = tx.keeps_rule(
      "a retired pattern never changes, and gets no request or key",
      retired_for_good(before, after),
    )
    proved require kept_retired

    kept_requests = tx.keeps_rule(
      "a request is for its building's pattern, and isn't altered",
      requests_stay(before, after),
    )
    proved require kept_requests

    // What the rules on removals are for, said without their indexes.
    if not tx.skips_proof {
      proved require if before.is_whole() { after.is_whole() }
    }

    kept_pending =
      tx.keeps_rule("a new request has no approval", requests_start_pending(before, after))
    proved require kept_pending

    kept_approvals = tx.keeps_rule(
      "only a signatory approves, and in their own name",
      signatory_approves(before, after, tx),
    )
    proved require kept_approvals

    kept_lapses = tx.keeps_rule(
      "a new appointment brings back no approval",
      appointments_are_new(before, after),
    )
    proved require kept_lapses

    // What that rule is for, said without its index. Tests of the rules skip their proofs.
    if not tx.skips_proof {
      proved require lapses_last(before, after)
    }

    kept_approver = tx.keeps_rule(
      "a key's approver is still a signatory as it's issued",
      approver_is_in_office(before, after),
    )
    proved require kept_approver

    kept_one_key =
      tx.keeps_rule("one approval gets one key, as it was approved", one_key_each(before, after))
    proved require kept_one_key

    kept_limit =
      tx.keeps_rule("no key is issued over its pattern's limit", within_limit(before, after))
    proved require kept_limit

    kept_serials =
      tx.keeps_rule("a serial number keeps its key's record forever", serials_stay(before, after))
    proved require kept_serials

    kept_lost_keys =
      tx.keeps_rule("only its return frees a lost key's place", lost_keys_count(before, after))
    proved require kept_lost_keys

    kept_write_offs = tx.keeps_rule(
      "only the owner writes off a key, and only one that's lost",
      owner_writes_off(before, after, tx),
    )
    proved require kept_write_offs

    kept_records = tx.keeps_rule(
      "only a locksmith records an issue, a return or a destruction",
      locksmith_records(before, after, tx),
    )
    proved require kept_records

    kept_people = tx.keeps_rule(
      "only a building's people change its requests and keys",
      its_people_act(before, after, tx),
    )
    proved require kept_people

    kept_stamps = tx.keeps_rule(
      "a new stamp has the caller's name and the change's time",
      stamps_are_true(before, after, tx, account_name(tx)),
    )
    proved require kept_stamps
  }
}

// ## Buildings and patterns

fn buildings_stay(before: State, after: State, tx: Tx) -> Bool {
  after.buildings.all_changes(before.buildings, (_, was, now) => {
    if now is none { return true }  // `used_buildings_stay` judges a removal.
    was is none and is_locksmith(tx)
  })
}

fn used_buildings_stay(before: State, after: State, tx: Tx) -> Bool {
  after.buildings.all_changes(before.buildings, (id, _, now) => {
    now is not none
      or (is_locksmith(tx)
        and after.patterns.count_by(it => it.building, id) == 0
        and after.signatories.count_under(id) == 0)
  })
}

fn owner_appoints(before: State, after: State, tx: Tx) -> Bool {
  after.signatories.all_changes(before.signatories, ((building, _), _, _) => {
    before.is_owner(building, tx.user_id)
  })
}

fn owner_sets_limits(before: State, after: State, tx: Tx) -> Bool {
  after.patterns.all_changes(before.patterns, (_, was, now) => match (was, now) {
    (_, none) => true  // `used_patterns_stay` judges a removal.
    (none, some(added)) =>
      is_locksmith(tx) and added.limit == 0 and after.buildings.has(added.building)
    (some(earlier), some(later)) => later.building == earlier.building
      and (later.limit == earlier.limit or before.is_owner(earlier.building, tx.user_id))
  })
}

fn used_patterns_stay(before: State, after: State, tx: Tx) -> Bool {
  after.patterns.all_changes(before.patterns, (code, _, now) => {
    now is not none
      or (is_locksmith(tx)
        and after.requests.count_by(it => it.pattern, code) == 0
        and after.keys.count_by(it => it.pattern, code) == 0)
  })
}

// Every request and key has its pattern, in its own building, and no building is missing.
spec fn State.is_whole(self) -> Bool {
  (every id: Text {
    if @requests.row(id) is some(request) {
      @patterns.row(request.pattern)?.building == request.building
    }
  })
    and (every serial: Marking {
      if @keys.row(serial) is some(key) { @patterns.row(key.pattern)?.building == key.building }
    })
    and (every code: Marking {
      if @patterns.row(code) is some(pattern) { @buildings.row(pattern.building) is not none }
    })
    and (every key: (Text, Text) {
      if @signatories.row(key) is not none { @buildings.row(key.0) is not none }
    })
}

pub proof fn new_state_is_whole() { claim State {}.is_whole() }

// ## Rekeying

fn owner_orders(before: State, after: State, tx: Tx) -> Bool {
  after.patterns.all_changes(before.patterns, (code, was, now) => {
    pattern = now else return true
    if pattern.replacement == was?.replacement { return true }
    if not before.is_owner(pattern.building, tx.user_id) { return false }
    replacement = pattern.replacement else return true
    replacement != code and after.patterns.get(replacement)?.building == pattern.building
  })
}

fn replacements_stay(before: State, after: State) -> Bool {
  after.patterns.all_changes(before.patterns, (code, _, now) => {
    now is not none or after.patterns.count_by(it => it.replacement, code) == 0
  })
}

// The order has to be older than this change, and its replacement has to be in use.
fn locksmith_retires(before: State, after: State, tx: Tx) -> Bool {
  after.patterns.all_changes(before.patterns, (_, was, now) => {
    pattern = now else return true
    if pattern.retired is none { return true }
    is_locksmith(tx)
      and pattern.replacement is some(replacement)
      and was?.replacement == replacement
      and not after.is_retired(replacement)
  })
}

fn retired_for_good(before: State, after: State) -> Bool {
  gets_no_request = after.requests.all_changes(before.requests, (_, _, now) => {
    request = now else return true
    not after.is_retired(request.pattern)
  })

  gets_no_key = after.keys.all_changes(before.keys, (_, was, now) => {
    (none, some(key)) = (was, now) else return true
    not after.is_retired(key.pattern)
  })

  gets_no_request
    and gets_no_key
    and after.patterns.all_old_rows(before.patterns, pattern => pattern.retired is none)
}

fn State.is_retired(self, code: Marking) -> Bool { @patterns.get(code)?.retired is not none }

// ## Requests

fn requests_stay(before: State, after: State) -> Bool {
  after.requests.all_changes(before.requests, (_, was, now) => match (was, now) {
    (_, none) => true
    (none, some(added)) => after.patterns.get(added.pattern)?.building == added.building
    (some(earlier), some(later)) => later == KeyRequest { ..earlier, stage: later.stage }
  })
}

// So no approval carries over to a replacement, even if the locksmith is a signatory too.
fn requests_start_pending(before: State, after: State) -> Bool {
  after.requests.all_changes(before.requests, (_, was, now) => {
    (none, some(added)) = (was, now) else return true
    added.stage is :pending
  })
}

fn signatory_approves(before: State, after: State, tx: Tx) -> Bool {
  after.requests.all_changes(before.requests, (_, _, now) => {
    request = now else return true
    :approved(approval) = request.stage else return true
    approval.given.by.id == tx.user_id and before.is_in_office(request.building, approval)
  })
}

fn appointments_are_new(before: State, after: State) -> Bool {
  after.signatories.all_changes(before.signatories, (_, was, now) => {
    appointment = now else return true
    was?.id == appointment.id or before.requests.count_by(it => it.approved, appointment.id) == 0
  })
}

spec fn lapses_last(before: State, after: State) -> Bool {
  every id: Text {
    if before.requests.row(id) is some(request) and before.has_lapsed(request) {
      after.has_lapsed(request)
    }
  }
}

// ## Keys

fn approver_is_in_office(before: State, after: State) -> Bool {
  after.keys.all_changes(before.keys, (_, was, now) => {
    (none, some(key)) = (was, now) else return true
    before.requests.get(key.request)?.stage is some(:approved(approval))
      and key.approved == approval.given
      and before.is_in_office(key.building, approval)
      and after.is_in_office(key.building, approval)
  })
}

// A new key uses up its request, nothing else does, and a request that's used up never changes
// again.
fn one_key_each(before: State, after: State) -> Bool {
  uses_its_request = after.keys.all_changes(before.keys, (serial, was, now) => {
    (none, some(key)) = (was, now) else return true
    after.requests.get(key.request) is some(request)
      and request.stage == :issued(serial)
      and key.building == request.building
      and key.pattern == request.pattern
      and key.holder == request.holder
  })

  has_its_key = after.requests.all_changes(before.requests, (id, _, now) => {
    some(:issued(serial)) = now?.stage else return true
    not before.keys.has(serial) and after.keys.get(serial)?.request == id
  })

  uses_its_request
    and has_its_key
    and after.requests.all_old_rows(before.requests, request => request.stage is not :issued(_))
}

// Only a new key can break a limit, since `serials_stay` keeps one that has stopped counting from
// starting again.
fn within_limit(before: State, after: State) -> Bool {
  after.keys.all_changes(before.keys, (_, was, now) => {
    (none, some(key)) = (was, now) else return true
    key.returned is none
      and key.destroyed is none
      and after.patterns.get(key.pattern) is some(pattern)
      and after.keys.count_by(it => it.counted, key.pattern) <= pattern.limit
  })
}

fn serials_stay(before: State, after: State) -> Bool {
  after.keys.all_changes(before.keys, (_, was, now) => {
    earlier = was else return true
    now is some(later)
      and later == Key {
        ..earlier,
        lost: earlier.lost else later.lost,
        written_off: earlier.written_off else later.written_off,
        returned: earlier.returned else later.returned,
        destroyed: earlier.destroyed else later.destroyed,
      }
  })
}

fn lost_keys_count(before: State, after: State) -> Bool {
  after.keys.all_changes(before.keys, (_, was, now) => {
    (some(earlier), some(later)) = (was, now) else return true
    later.lost is none or later.returned is not none or later.destroyed == earlier.destroyed
  })
}

// The loss has to be older than this change, and the key mustn't have turned up since.
fn owner_writes_off(before: State, after: State, tx: Tx) -> Bool {
  after.keys.all_changes(before.keys, (_, was, now) => {
    key = now else return true
    if key.written_off == was?.written_off { return true }
    before.is_owner(key.building, tx.user_id)
      and was?.lost is not none
      and key.returned is none
      and key.destroyed is none
  })
}

// Anyone else can only add a loss or a write-off.
fn locksmith_records(before: State, after: State, tx: Tx) -> Bool {
  is_locksmith(tx) or after.keys.all_changes(before.keys, (_, was, now) => {
    (some(earlier), some(later)) = (was, now) else return false
    later == Key { ..earlier, lost: later.lost, written_off: later.written_off }
  })
}

// No other rule says who may ask, withdraw, undo an approval or report a loss.
fn its_people_act(before: State, after: State, tx: Tx) -> Bool {
  on_requests = after.requests.all_changes(before.requests, (_, was, now) => {
    before.may_touch(was?.building, tx) and before.may_touch(now?.building, tx)
  })

  on_keys = after.keys.all_changes(before.keys, (_, was, now) => {
    before.may_touch(was?.building, tx) and before.may_touch(now?.building, tx)
  })

  on_requests and on_keys
}

// ## Stamps

// `name` is the caller's. A key's `approved` is copied from its request, as `approver_is_in_office`
// has it, so it isn't a new stamp.
fn stamps_are_true(before: State, after: State, tx: Tx, name: Str) -> Bool {
  fresh = Stamp { by: Person { id: tx.user_id, name }, at: tx.now }

  on_requests = after.requests.all_changes(before.requests, (_, was, now) => {
    request = now else return true
    if not is_kept_or_new(was?.requested, request.requested, fresh) { return false }
    :approved(approval) = request.stage else return true
    was?.stage == request.stage or approval.given == fresh
  })

  on_keys = after.keys.all_changes(before.keys, (_, was, now) => {
    key = now else return true
    is_kept_or_new(was?.issued, key.issued, fresh)
      and is_kept_or_new(was?.lost, key.lost, fresh)
      and is_kept_or_new(was?.written_off, key.written_off, fresh)
      and is_kept_or_new(was?.returned, key.returned, fresh)
      and is_kept_or_new(was?.destroyed, key.destroyed, fresh)
  })

  on_appointments = after.signatories.all_changes(before.signatories, (_, was, now) => {
    appointment = now else return true
    appointment.since == if was?.id == appointment.id { was?.since } else { fresh.at }
  })

  on_patterns = after.patterns.all_changes(before.patterns, (_, was, now) => {
    is_kept_or_new(was?.retired, now?.retired, fresh)
  })

  on_requests and on_keys and on_appointments and on_patterns
}

fn is_kept_or_new(earlier: Stamp?, later: Stamp?, fresh: Stamp) -> Bool {
  later is none or later == earlier or later == fresh
}

// ## Who is who

// Every caller has an account, except in a test of the rules.
fn account_name(tx: Tx) -> Text { tx.members.get(tx.user_id)?.name else tx.user_id }

fn is_locksmith(tx: Tx) -> Bool { tx.role >= locksmith_role }

fn State.is_owner(self, building: Str, user_id: Str) -> Bool {
  @buildings.get(building) is some(row) and row.owner.id == user_id
}

// `building` is none for a row that doesn't exist yet, or no longer does.
fn State.may_touch(self, building: Text?, tx: Tx) -> Bool {
  id = building else return true
  is_locksmith(tx) or @is_owner(id, tx.user_id) or @signatories.has((id, tx.user_id))
}

fn State.is_in_office(self, building: Str, approval: Approval) -> Bool {
  @signatories.get((building, approval.given.by.id))?.id == approval.appointment
}
