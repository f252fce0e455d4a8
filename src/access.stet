// Who may see and do what. Queries and mutations get their rows from these functions, and don't
// test the user themselves. An export that takes `Staff` is only for coordinators.
import calls
import server/backend { Staff, Tx, User }
import server/members { Member }
import server/private_rows { Private }
import ../share/outage { Sighting }
import ../share/storm { Storm }
import ./roles { Role }
import ./state { Confirmation, Report, SetAside, State, Street }

pub fn is_coordinator(user: User) -> Bool { user.role >= Role.coordinator.rank() }
pub fn is_admin(user: User) -> Bool { user.role >= Role.admin.rank() }

// Whether People offers to change this account. The library's calls refuse the rest themselves.
pub fn may_change_account(staff: Staff, member: Member) -> Bool {
  is_fellow_admin = is_admin(User.of_staff(staff)) and member.role == staff.role
  member.role < staff.role or (is_fellow_admin and member.id != staff.id)
}

const not_allowed = "You aren't allowed to do that."

pub fn check_may_set_roles(staff: Staff) {
  if not is_admin(User.of_staff(staff)) { fail calls.forbidden(not_allowed) }
}

fn may_invite(sender_rank: Int, invited_rank: Int) -> Bool {
  least = if invited_rank == Role.resident.rank() { Role.coordinator } else { Role.admin }
  sender_rank >= least.rank()
}

pub fn check_may_invite(staff: Staff, role: Role) {
  if not may_invite(staff.role, role.rank()) { fail calls.forbidden(not_allowed) }
}

// Whether whoever sent an invitation could send it again now.
pub fn may_still_invite(sender: Member, invitee: Member) -> Bool {
  not sender.disabled and may_invite(sender.role, invitee.role)
}

// Everyone who is signed in may see every street.
pub fn street(db: State, id: Str) -> Street {
  db.streets.get(id) else fail calls.not_found("That street isn't on the list any more.")
}

// Everyone who is signed in may see every storm.
pub fn storm_with_id(db: State, id: Str) -> Storm {
  db.storms.get(id)?.details else fail calls.not_found("That storm has been removed.")
}

// If people could choose again, they could report for any street that they liked.
pub fn check_may_choose(db: State, user_id: Str, street_id: Str) {
  if db.homes.get(user_id) is some(chosen) and chosen != street_id {
    name = street(db, chosen).name
    fail calls.forbidden("Your street is already {name}. Ask a coordinator to change it.")
  }
}

pub fn check_lives_on(db: State, user_id: Str, street_id: Str) {
  if db.homes.get(user_id) != street_id {
    fail calls.forbidden("You can only report for the street that you live on.")
  }
}

// Whether the user may see who made each of a street's reports, and their notes.
pub fn may_read_street(db: State, user: User, street_id: Str) -> Bool {
  is_coordinator(user) or db.homes.get(user.id) == street_id
}

// Whether the user may see which account made a report, and each account's email address.
pub fn may_identify_people(user: User) -> Bool { is_coordinator(user) }

// The mutations take `Staff`, so this only decides which buttons are offered.
pub fn may_confirm_or_withdraw(user: User) -> Bool { is_coordinator(user) }

// Returns the part of a report that everyone who is signed in may see.
pub fn sighting(stored: Private<Report>) -> Sighting {
  report = stored.read(private_rows.read_as(stored.owner)) else panic("it's read as its owner")
  Sighting { at: report.at, power: report.power }
}

// All that's saved about one report.
pub data OpenedReport {
  street_id: Text,
  report: Report,
  set_aside: SetAside?,
  confirmation: Confirmation?,
}

// Whether the user may see who made a report. Someone who has moved can still see their own. This
// doesn't call `may_read_street`, or a mistake there would change the rule along with the code.
pub spec fn may_open(db: State, user: User, id: Str) -> Bool {
  report = db.report_row(id) else return false
  report.author_id == user.id
    or db.homes.row(user.id) == db.reports.row(id)?.owner
    or user.role >= Role.coordinator.rank()
}

// Returns none if the user may not see who made this report.
pub fn open_report(db: State, user: User, id: Str) -> OpenedReport? {
  claim (result is not none) == may_open(db, user, id)
  claim if result is some(opened) {
    db.reports.row(id)?.owner == opened.street_id
      and db.report_row(id) == opened.report
      and db.set_aside_row(id) == opened.set_aside
      and db.confirmation_row(id) == opened.confirmation
  }

  stored = try db.reports.get(id)
  report = try stored.read(private_rows.read_as(stored.owner))
  if report.author_id != user.id and not may_read_street(db, user, stored.owner) { return none }

  var opened = OpenedReport { street_id: stored.owner, report, set_aside: none, confirmation: none }
  if db.set_asides.get(id) is some(decision) {
    opened.set_aside = decision.read(private_rows.read_as(decision.owner))
  }

  if db.confirmations.get(id) is some(decision) {
    opened.confirmation = decision.read(private_rows.read_as(decision.owner))
  }

  opened
}

// Gives a stranger the same refusal as for a report that doesn't exist.
pub fn report_with_id(db: State, user: User, id: Str) -> OpenedReport {
  open_report(db, user, id) else fail calls.not_found("That report can't be found.")
}

pub type Action = set_aside | restore
pub type Standing = counted | aside_by_author | aside_by_coordinator

pub fn OpenedReport.standing(self) -> Standing {
  decision = @set_aside else return :counted
  if decision.by_id == @report.author_id { :aside_by_author } else { :aside_by_coordinator }
}

// Returns why someone may not do `action` to this report, or none if they may. Lists ask this too,
// so the page offers only what they have the right to do.
pub fn OpenedReport.refusal(self, action: Action, user_id: Str, role: Int) -> Text? {
  is_author = @report.author_id == user_id
  refusals(action, @standing(), is_author, role >= Role.coordinator.rank())
}

// Only its author may set a report aside without saying why.
pub fn OpenedReport.needs_reason_from(self, user_id: Str) -> Bool { @report.author_id != user_id }

// The first row that matches wins.
table refusals(action: Action, standing: Standing, is_author: Bool, coordinates: Bool) -> Str? {
  :set_aside | :counted              | false | false => "Only a coordinator can set aside someone else's report."
  :set_aside | :counted              | _     | _     => none
  :set_aside | _                     | _     | _     => "That report has already been set aside."
  :restore   | :counted              | _     | _     => "That report has already been restored."
  :restore   | :aside_by_author      | false | _     => "Its author set it aside, so only they can restore it."
  :restore   | :aside_by_coordinator | _     | false => "A coordinator set it aside, so only a coordinator can restore it."
  :restore   | _                     | _     | _     => none
}

// Returns the report if the caller may do `action` to it, and otherwise tells them why not.
pub fn report_to_change(db: State, user: User, tx: Tx, id: Str, action: Action) -> OpenedReport {
  // A stranger gets the same refusal as for a report that doesn't exist.
  claim if not may_open(db, user, id) {
    fails e and identical(e, calls.not_found("That report can't be found."))
  }

  opened = report_with_id(db, user, id)
  if opened.refusal(action, tx.user_id, tx.role) is some(reason) { fail calls.forbidden(reason) }
  opened
}
