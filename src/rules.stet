// The rules about saved data. They run after every change, whichever mutation made it, and if one
// is broken, nothing is saved. Each `proved require` also has the prover show that no mutation can
// break that rule.
part of state

pub State is saved_state.Stored {
  keeps_members = true
  keeps_jobs = true
  staff_role = Role.coordinator.rank()  // The lowest rank for an export that takes `Staff`.

  fn rules(before: State, after: State, edit tx: saved_state.Tx) {
    State { names, streets } = after
    is_coordinator = tx.role >= Role.coordinator.rank()

    only_own_name = names.all_changes(before.names, (id, _, _) => id == tx.user_id)
    tx.guard_rule("only a coordinator sets someone else's name", only_own_name or is_coordinator)

    streets_allowed = streets.all_changes(before.streets, (_, _, _) => is_coordinator)
    kept_streets = tx.keeps_rule("only a coordinator changes the streets", streets_allowed)
    proved require kept_streets
  }
}
