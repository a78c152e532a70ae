// What every change has to obey, whichever route makes it. A change that breaks a rule saves
// nothing. Routes refuse with their own 4xx first, and `proved require` shows that they always do.
part of state

pub State is saved_state.Stored {
  keeps_members = true

  fn rules(before: State, after: State, edit tx: Tx) {
    // A new table won't compile until it's listed here. Give it a rule too.
    State { buildings, signatories, patterns, requests } = after
    is_locksmith = tx.role >= locksmith_role

    buildings_stay =
      buildings.all_changes(before.buildings, (_, was, _) => { was is none and is_locksmith })

    kept_buildings_stay =
      tx.keeps_rule("a locksmith registers a building, and it keeps its owner", buildings_stay)
    proved require kept_buildings_stay

    owner_appoints = signatories.all_changes(before.signatories, ((building, _), _, _) => {
      before.is_owner(building, tx.user_id)
    })

    kept_owner_appoints = tx.keeps_rule("only the owner appoints and removes", owner_appoints)
    proved require kept_owner_appoints

    owner_sets_limits = patterns.all_changes(before.patterns, (_, was, now) => match (was, now) {
      (_, none) => false
      (none, some(added)) => is_locksmith and added.limit == 0 and buildings.has(added.building)
      (some(earlier), some(later)) =>
        later.building == earlier.building and before.is_owner(earlier.building, tx.user_id)
    })

    kept_owner_sets_limits = tx.keeps_rule(
      "a pattern stays with its building, whose owner sets its limit",
      owner_sets_limits,
    )
    proved require kept_owner_sets_limits

    requests_stay = requests.all_changes(before.requests, (_, was, now) => match (was, now) {
      (none, some(added)) => patterns.get(added.pattern)?.building == added.building
      (some(earlier), some(later)) => later == KeyRequest { ..earlier, stage: later.stage }
      (_, none) => true
    })

    kept_requests_stay =
      tx.keeps_rule("a request is for its building's pattern, and isn't altered", requests_stay)
    proved require kept_requests_stay

    signatory_approves = requests.all_changes(before.requests, (_, _, now) => {
      if now is some(request) and request.stage is :approved(approval) {
        approval.given.by.id == tx.user_id and before.is_in_office(request.building, approval)
      } else {
        true
      }
    })

    kept_signatory_approves =
      tx.keeps_rule("only a signatory approves, and in their own name", signatory_approves)
    proved require kept_signatory_approves
  }
}

// The rules share no helper with the routes, so that one slip can't change both.

fn State.is_owner(self, building: Str, user_id: Str) -> Bool {
  @buildings.get(building) is some(row) and row.owner.id == user_id
}

fn State.is_in_office(self, building: Str, approval: Approval) -> Bool {
  @signatories.get((building, approval.given.by.id))?.id == approval.appointment
}
