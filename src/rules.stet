// What every change has to obey, whichever route makes it. A change that breaks a rule saves
// nothing. Routes refuse with their own 4xx first, and `proved require` shows that they always do.
part of state

pub State is saved_state.Stored {
  keeps_members = true

  fn rules(before: State, after: State, edit tx: Tx) {
    // A new table won't compile until it's listed here. Give it a rule too.
    State { buildings, signatories, patterns } = after
    is_locksmith = tx.role >= locksmith_role

    buildings_stay =
      buildings.all_changes(before.buildings, (_, was, _) => { was is none and is_locksmith })

    kept_buildings_stay =
      tx.keeps_rule("a locksmith registers a building, and it keeps its owner", buildings_stay)
    proved require kept_buildings_stay

    owner_appoints = signatories.all_changes(before.signatories, ((building, _), _, _) => {
      before.is_owner(building, tx.user_id)
    })

    kept_owner_appoints = tx.keeps_rule("only the owner appoints and removes", owner_appoints)
    proved require kept_owner_appoints

    owner_sets_limits = patterns.all_changes(before.patterns, (_, was, now) => match (was, now) {
      (_, none) => false
      (none, some(added)) => is_locksmith and added.limit == 0 and buildings.has(added.building)
      (some(earlier), some(later)) =>
        later.building == earlier.building and before.is_owner(earlier.building, tx.user_id)
    })

    kept_owner_sets_limits = tx.keeps_rule(
      "a pattern stays with its building, whose owner sets its limit",
      owner_sets_limits,
    )
    proved require kept_owner_sets_limits
  }
}

// The rules share no helper with the routes, so that one slip can't change both.

fn State.is_owner(self, building: Str, user_id: Str) -> Bool {
  @buildings.get(building) is some(row) and row.owner.id == user_id
}
