// The rules about saved data. They run after every change, whichever mutation made it, and if one
// is broken, nothing is saved. Each `proved require` also has the prover show that no mutation can
// break that rule. None of them calls access.stet, or a mistake there would change the rule too.
part of state

pub State is saved_state.Stored {
  keeps_members = true
  keeps_jobs = true
  staff_role = Role.coordinator.rank()  // The lowest rank for an export that takes `Staff`.

  fn rules(before: State, after: State, edit tx: Tx) {
    // A new table won't compile until it's listed here, which is a reminder to give it rules.
    State { names, homes: _, streets, storms, reports, set_asides: _, confirmations, inviters: _ } =
      after
    is_coordinator = is_by_coordinator(tx)

    // People, and where they live.
    only_own_name = names.all_changes(before.names, (id, _, _) => id == tx.user_id)
    kept_names =
      tx.keeps_rule("only a coordinator sets someone else's name", only_own_name or is_coordinator)
    proved require kept_names
    kept_moves = tx.keeps_rule(
      "a street is chosen once, unless a coordinator changes it",
      moves_are_allowed(before, after, tx),
    )
    proved require kept_moves

    // Streets and storms.
    streets_allowed = streets.all_changes(before.streets, (_, _, _) => is_coordinator)
    kept_streets = tx.keeps_rule("only a coordinator changes the streets", streets_allowed)
    proved require kept_streets
    storms_allowed = storms.all_changes(before.storms, (_, _, _) => is_coordinator)
    kept_storms = tx.keeps_rule("only a coordinator changes the storms", storms_allowed)
    proved require kept_storms
    kept_sensible = tx.keeps_rule(
      "a storm has a duration, and ends after it starts",
      storms_are_sensible(before, after),
    )
    proved require kept_sensible

    // Reports.
    are_fixed = reports.all_old_rows(before.reports, _ => false)
    kept_fixed = tx.keeps_rule("a report is never reworded or deleted", are_fixed)
    proved require kept_fixed
    kept_first_hand = tx.keeps_rule(
      "a report is its author's, for their own street and a time that has come",
      reports_are_first_hand(before, after, tx),
    )
    proved require kept_first_hand
    kept_limit = tx.keeps_rule(
      "nobody sends more than a day's limit of reports",
      reports_are_within_limit(before, after, tx),
    )
    proved require kept_limit

    // Setting aside and restoring.
    kept_set_asides = tx.keeps_rule(
      "only its author or a coordinator sets a report aside",
      set_asides_are_allowed(before, after, tx),
    )
    proved require kept_set_asides
    kept_restores = tx.keeps_rule(
      "an author restores what they set aside, and a coordinator the rest",
      restores_are_allowed(before, after, tx),
    )
    proved require kept_restores

    // Confirmations.
    confirmers_allowed =
      confirmations.all_changes(before.confirmations, (_, _, _) => is_coordinator)
    kept_confirmers = tx.keeps_rule("only a coordinator confirms or withdraws", confirmers_allowed)
    proved require kept_confirmers
    kept_vouched_for = tx.keeps_rule(
      "a confirmation is in its maker's name, and of a report of power that counts",
      confirmations_are_vouched_for(before, after, tx),
    )
    proved require kept_vouched_for

    // Invitations. These read the library's accounts, and are checked but aren't proved.
    tx.guard_rule(
      "an invitation's sender is whoever last sent it or set its role",
      senders_are_the_caller(before, after, tx) and role_setters_are_senders(after, tx),
    )
    tx.guard_rule(
      "no invitation outlasts its sender's right to send it",
      invitations_are_in_force(after, tx),
    )
  }

  // These are also tested on the rows that a new release starts with.
  fn invariants(before: State, after: State, edit checks: saved_state.Checks) {
    State { streets, storms, homes, reports, .. } = after

    are_listed = homes.all_new_values(before.homes, id => id, id => streets.has(id))
      and reports.all_new_values(before.reports, stored => stored.owner, id => streets.has(id))
    kept_listed = checks.keeps_rule("only a listed street is used", are_listed)
    proved require kept_listed

    used_ones_stay = streets.all_changes(before.streets, (id, _, _) => {
      streets.has(id)
        or (homes.count_by(it => it.street, id) == 0 and reports.count_by(it => it.street, id) == 0)
    })

    kept_used_ones = checks.keeps_rule("a street that's used isn't removed", used_ones_stay)
    proved require kept_used_ones

    are_apart = storms.all_changes(before.storms, (id, _, _) => after.storm_overlapping(id) is none)
    kept_apart = checks.keeps_rule("storms don't overlap", are_apart)
    proved require kept_apart
  }
}

// The rest are the longer conditions of `rules`, in its order.

fn is_by_coordinator(tx: Tx) -> Bool { tx.role >= Role.coordinator.rank() }

fn moves_are_allowed(before: State, after: State, tx: Tx) -> Bool {
  after.homes.all_changes(before.homes, (id, old_home, _) => {
    is_by_coordinator(tx) or (id == tx.user_id and old_home is none)
  })
}

fn storms_are_sensible(before: State, after: State) -> Bool {
  after.storms.all_new_values(
    before.storms,
    saved => saved.details,
    details => {
      details.limit() >= 1m and not (details.end is some(end) and end <= details.start)
    },
  )
}

fn reports_are_first_hand(before: State, after: State, tx: Tx) -> Bool {
  after.reports.all_changes(before.reports, (_, _, added) => {
    stored = added else return true
    report = stored.read(private_rows.read_as(stored.owner)) else return false
    report.author_id == tx.user_id
      and before.homes.get(tx.user_id) == stored.owner
      and report.at <= tx.now
  })
}

fn reports_are_within_limit(before: State, after: State, tx: Tx) -> Bool {
  after.reports.all_changes(before.reports, (_, _, added) => {
    stored = added else return true
    stored.read(private_rows.read_as(stored.owner))?.sent_at == tx.now
      and after.reports_sent_today(tx) <= max_daily_reports
  })
}

fn set_asides_are_allowed(before: State, after: State, tx: Tx) -> Bool {
  after.set_asides.all_changes(before.set_asides, (id, _, added) => {
    stored = added else return true
    report = before.reports.get(id) else return false
    author_id = report.read(private_rows.read_as(report.owner))?.author_id
    by_id = stored.read(private_rows.read_as(stored.owner))?.by_id
    by_id == tx.user_id and (author_id == tx.user_id or is_by_coordinator(tx))
  })
}

fn restores_are_allowed(before: State, after: State, tx: Tx) -> Bool {
  after.set_asides.all_changes(before.set_asides, (id, removed, _) => {
    stored = removed else return true
    report = before.reports.get(id) else return false
    author_id = report.read(private_rows.read_as(report.owner))?.author_id
    by_id = stored.read(private_rows.read_as(stored.owner))?.by_id
    if by_id == author_id { author_id == tx.user_id } else { is_by_coordinator(tx) }
  })
}

fn confirmations_are_vouched_for(before: State, after: State, tx: Tx) -> Bool {
  after.confirmations.all_changes(before.confirmations, (id, _, added) => {
    stored = added else return true
    report = before.reports.get(id) else return false
    stored.read(private_rows.read_as(stored.owner))?.by_id == tx.user_id
      and report.read(private_rows.read_as(report.owner))?.power == some(:on)
      and not before.set_asides.has(id)
  })
}

fn senders_are_the_caller(before: State, after: State, tx: Tx) -> Bool {
  after.inviters.all_changes(before.inviters, (id, _, sender_id) => {
    if is_invited(tx, id) { sender_id == tx.user_id } else { sender_id is none }
  })
}

fn role_setters_are_senders(after: State, tx: Tx) -> Bool {
  given_a_role = tx.members.new_roles()
  given_a_role.all(it => not is_invited(tx, it.id) or after.inviters.get(it.id) == tx.user_id)
}

// This reads every invitation, so it's skipped for residents, who can't change an account's rights.
fn invitations_are_in_force(after: State, tx: Tx) -> Bool {
  if not is_by_coordinator(tx) { return true }
  after.inviters.all().to_list().all(((id, sender_id)) => could_send(tx, sender_id, id))
}

fn is_invited(tx: Tx, id: Str) -> Bool { tx.members.get(id)?.invited == true }

fn could_send(tx: Tx, sender_id: Str, invitee_id: Str) -> Bool {
  sender = tx.members.get(sender_id) else return false
  is_for_a_resident = tx.members.get(invitee_id)?.role == Role.resident.rank()
  needed = if is_for_a_resident { Role.coordinator } else { Role.admin }
  not sender.disabled and sender.role >= needed.rank()
}
