// What every change has to obey, whichever route makes it. A change that breaks a rule saves
// nothing. Routes refuse with their own 4xx first, and `proved require` shows that they always do.
part of state

pub State is saved_state.Stored {
  keeps_members = true

  fn rules(before: State, after: State, edit tx: Tx) {
    // A new table won't compile until it's listed here. Give it a rule too.
    State { buildings, signatories, patterns, requests, keys } = after
    is_locksmith = tx.role >= locksmith_role

    buildings_stay =
      buildings.all_changes(before.buildings, (_, was, _) => { was is none and is_locksmith })

    kept_buildings_stay =
      tx.keeps_rule("a locksmith registers a building, and it keeps its owner", buildings_stay)
    proved require kept_buildings_stay

    owner_appoints = signatories.all_changes(before.signatories, ((building, _), _, _) => {
      before.is_owner(building, tx.user_id)
    })

    kept_owner_appoints = tx.keeps_rule("only the owner appoints and removes", owner_appoints)
    proved require kept_owner_appoints

    owner_sets_limits = patterns.all_changes(before.patterns, (_, was, now) => match (was, now) {
      (_, none) => false
      (none, some(added)) => is_locksmith and added.limit == 0 and buildings.has(added.building)
      (some(earlier), some(later)) =>
        later.building == earlier.building and before.is_owner(earlier.building, tx.user_id)
    })

    kept_owner_sets_limits = tx.keeps_rule(
      "a pattern stays with its building, whose owner sets its limit",
      owner_sets_limits,
    )
    proved require kept_owner_sets_limits

    requests_stay = requests.all_changes(before.requests, (_, was, now) => match (was, now) {
      (none, some(added)) => patterns.get(added.pattern)?.building == added.building
      (some(earlier), some(later)) => later == KeyRequest { ..earlier, stage: later.stage }
      (_, none) => true
    })

    kept_requests_stay =
      tx.keeps_rule("a request is for its building's pattern, and isn't altered", requests_stay)
    proved require kept_requests_stay

    signatory_approves = requests.all_changes(before.requests, (_, _, now) => {
      if now is some(request) and request.stage is :approved(approval) {
        approval.given.by.id == tx.user_id and before.is_in_office(request.building, approval)
      } else {
        true
      }
    })

    kept_signatory_approves =
      tx.keeps_rule("only a signatory approves, and in their own name", signatory_approves)
    proved require kept_signatory_approves

    approver_in_office = keys.all_changes(before.keys, (_, was, now) => {
      if was is none and now is some(key) {
        before.requests.get(key.request) is some(request)
          and request.stage is :approved(approval)
          and key.approved == approval.given
          and before.is_in_office(key.building, approval)
          and after.is_in_office(key.building, approval)
      } else {
        true
      }
    })

    kept_approver_in_office =
      tx.keeps_rule("a key's approver is still a signatory as it's issued", approver_in_office)
    proved require kept_approver_in_office

    // A new key uses up its request, and a request that's used up never changes again.
    one_key_each = keys.all_changes(before.keys, (serial, was, now) => {
      if was is none and now is some(key) {
        requests.get(key.request) is some(request)
          and request.stage == :issued(serial)
          and (key.building, key.pattern, key.holder)
            == (request.building, request.pattern, request.holder)
      } else {
        true
      }
    }) and requests.all_old_rows(before.requests, request => request.stage is not :issued(_))

    kept_one_key_each = tx.keeps_rule("one approval gets one key, as it was approved", one_key_each)
    proved require kept_one_key_each

    within_limit = keys.all_changes(before.keys, (_, was, now) => {
      if was is none and now is some(key) {
        key.returned is none
          and key.destroyed is none
          and patterns.get(key.pattern) is some(pattern)
          and keys.count_by(it => it.unreturned, key.pattern) <= pattern.limit
      } else {
        true
      }
    })

    kept_within_limit = tx.keeps_rule("no key is issued over its pattern's limit", within_limit)
    proved require kept_within_limit

    serials_stay = keys.all_changes(before.keys, (_, was, now) => match (was, now) {
      (_, none) => false
      (none, some(_)) => true
      (some(earlier), some(later)) => later.only_adds_to(earlier)
    })

    kept_serials_stay =
      tx.keeps_rule("a serial number keeps its key's record forever", serials_stay)
    proved require kept_serials_stay

    lost_keys_count = keys.all_changes(before.keys, (_, was, now) => {
      if was is some(earlier) and now is some(later) and earlier.lost is not none {
        later.destroyed == earlier.destroyed or later.returned is not none
      } else {
        true
      }
    })

    kept_lost_keys_count =
      tx.keeps_rule("only its return frees a lost key's place", lost_keys_count)
    proved require kept_lost_keys_count

    locksmith_records = keys.all_changes(before.keys, (_, was, now) => {
      is_locksmith
        or (was is some(earlier)
          and now is some(later)
          and later == Key { ..earlier, lost: later.lost })
    })

    kept_locksmith_records = tx.keeps_rule(
      "only a locksmith records an issue, a return or a destruction",
      locksmith_records,
    )
    proved require kept_locksmith_records
  }
}

// The rules share no helper with the routes, so that one slip can't change both.

fn State.is_owner(self, building: Str, user_id: Str) -> Bool {
  @buildings.get(building) is some(row) and row.owner.id == user_id
}

fn State.is_in_office(self, building: Str, approval: Approval) -> Bool {
  @signatories.get((building, approval.given.by.id))?.id == approval.appointment
}

// So a key that has stopped counting never starts again, and only a new one can break a limit.
fn Key.only_adds_to(self, earlier: Key) -> Bool {
  self == Key {
    ..earlier,
    lost: earlier.lost else @lost,
    returned: earlier.returned else @returned,
    destroyed: earlier.destroyed else @destroyed,
  }
}
