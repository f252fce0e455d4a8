// These tests break each rule in rules.stet on purpose. The mutations never do, so nothing else
// would notice if a rule were weakened or removed.
import system { FakeDisk }

// Ann and Bo live on Elm Street, and Ann has made three reports, of which two are set aside.
fn sample_state() -> State {
  var sample = State {}
  sample.streets.insert("elm", Street { name: "Elm Street" })
  sample.streets.insert("oak", Street { name: "Oak Lane" })
  sample.storms.insert("gale", storm_from(0))
  for id in ["ann", "bo"] { sample.homes.insert(id, "elm") }
  for id in ["counted", "withdrawn", "doubted"] {
    sample.reports.insert(id, report_by("ann", "elm"))
  }

  sample.set_asides.insert("withdrawn", aside_by("ann"))
  sample.set_asides.insert("doubted", aside_by("cora"))
  sample
}

fn aside_by(by_id: Str) -> Private<SetAside> {
  Private("elm", SetAside { by_id, reason: "", at: Moment.epoch() })
}

// The rules run at minute 0.
fn at_minute(minute: Int) -> Minute {
  Minute.of(Moment.epoch() + 1m * minute) else panic("that's a whole minute")
}

fn report_by(author_id: Str, street_id: Str, minute: Int = 0) -> Private<Report> {
  at = at_minute(minute)
  Private(street_id, Report { author_id, at, power: :off, note: "", sent_at: Moment.epoch() })
}

// Returns whether the rules let `user_id` make this edit. Cora is the only coordinator.
fn is_allowed(user_id: Str, make_edit: fn(edit State), before: State = sample_state()) -> Bool {
  role = if user_id == "cora" { Role.coordinator } else { Role.resident }
  var after = copy before, tx = saved_state.fake_tx(user_id, Moment.epoch(), role.rank())
  make_edit(edit after)
  saved_state.run_rules(before, after, edit tx)
  tx.broken_rule is none
}

test "only a coordinator sets someone else's name" {
  expect is_allowed(each("ann", "cora"), db => db.names.put("ann", "Ann"))
  expect not is_allowed("bo", db => db.names.put("ann", "Ann"))
}

test "only a coordinator changes the streets" {
  (id, street) = (each("elm", "new"), Street { name: "Ash Road" })
  expect is_allowed("cora", db => db.streets.put(id, street))
  expect not is_allowed("ann", db => db.streets.put(id, street))
}

test "a street is chosen once, unless a coordinator changes it" {
  expect is_allowed("di", db => db.homes.put("di", "oak"))
  expect is_allowed("cora", db => db.homes.put("ann", "oak"))
  expect not is_allowed("ann", db => db.homes.put(each("ann", "di"), "oak"))
  expect not is_allowed("ann", db => db.homes.remove("ann"))
}

test "only a listed street is used, and one that's used isn't removed" {
  expect not is_allowed("di", db => db.homes.put("di", "nowhere"))
  expect is_allowed("cora", db => db.streets.remove("oak"))
  expect not is_allowed("cora", db => db.streets.remove("elm"))
}

test "a street with a resident stays, even before it has reports" {
  var before = sample_state()
  before.homes.put("di", "oak")
  expect not is_allowed("cora", db => db.streets.remove("oak"), before: before)
}

test "a street with reports stays, even once its residents have gone" {
  expect not is_allowed("cora", db => {
    for id in ["ann", "bo"] { db.homes.remove(id) }
    db.streets.remove("elm")
  })
}

test "a report is its author's, for their own street and a time that has come" {
  expect is_allowed("ann", db => db.reports.put("new", report_by("ann", "elm")))
  expect not is_allowed("ann", db => db.reports.put("new", report_by("ann", "oak")))
  expect not is_allowed("ann", db => db.reports.put("new", report_by("bo", "elm")))
  expect not is_allowed("ann", db => db.reports.put("new", report_by("ann", "elm", minute: 1)))
  expect not is_allowed("cora", db => db.reports.put("new", report_by("cora", "elm")))
}

test "nobody sends more than a day's limit of reports, even by backdating one" {
  var before = sample_state()
  for i in 3..299 { before.reports.insert("{i}", report_by("ann", "elm")) }
  count = each(1, 2)
  is_accepted = is_allowed("ann", before: before, db => {
    for i in 0..count { db.reports.put("new {i}", report_by("ann", "elm")) }
  })

  expect is_accepted == (count == 1)

  at = at_minute(-1)
  backdated = Report { author_id: "ann", at, power: :off, note: "", sent_at: at }
  expect not is_allowed("ann", db => db.reports.put("new", Private("elm", backdated)))
}

test "a report is never reworded or deleted" {
  user_id = each("ann", "bo", "cora")
  expect not is_allowed(
    user_id,
    db => db.reports.put("counted", report_by("ann", "elm", minute: -1)),
  )
  expect not is_allowed(user_id, db => db.reports.remove("counted"))
}

test "only its author or a coordinator sets a report aside, and in their own name" {
  expect is_allowed("ann", db => db.set_asides.put("counted", aside_by("ann")))
  expect is_allowed("cora", db => db.set_asides.put("counted", aside_by("cora")))
  expect not is_allowed("bo", db => db.set_asides.put("counted", aside_by("bo")))
  expect not is_allowed(each("bo", "cora"), db => db.set_asides.put("counted", aside_by("ann")))
}

test "an author restores what they set aside, and a coordinator the rest" {
  user_id = each("ann", "bo", "cora")
  expect is_allowed(user_id, db => db.set_asides.remove("withdrawn")) == (user_id == "ann")
  expect is_allowed(user_id, db => db.set_asides.remove("doubted")) == (user_id == "cora")
}

fn confirmed_by(by_id: Str) -> Private<Confirmation> {
  Private("elm", Confirmation { by_id, reason: "I saw it", at: Moment.epoch() })
}

// Adds three reports of power, of which one is confirmed and one is set aside.
fn state_with_power() -> State {
  var sample = sample_state()
  lit = Report { author_id: "ann", at: at_minute(0), power: :on, note: "", sent_at: Moment.epoch() }
  for id in ["lit", "confirmed", "generator"] { sample.reports.insert(id, Private("elm", lit)) }
  sample.confirmations.insert("confirmed", confirmed_by("cleo"))
  sample.set_asides.insert("generator", aside_by("cora"))
  sample
}

test "only a coordinator confirms or withdraws" {
  (user_id, before) = (each("ann", "bo", "cora"), state_with_power())
  expect is_allowed(
    user_id,
    before: before,
    db => db.confirmations.put("lit", confirmed_by(user_id)),
  ) == (user_id == "cora")
  expect is_allowed(user_id, before: before, db => db.confirmations.remove("confirmed"))
    == (user_id == "cora")
}

test "a confirmation is in its maker's name, and of a report of power that counts" {
  (id, by_id) =
    each(("lit", "cleo"), ("counted", "cora"), ("generator", "cora"), ("missing", "cora"))
  expect not is_allowed(
    "cora",
    before: state_with_power(),
    db => db.confirmations.put(id, confirmed_by(by_id)),
  )
}

fn storm_from(minute: Int) -> SavedStorm {
  (start, end) = (at_minute(minute), at_minute(minute + 60))
  SavedStorm { details: Storm { name: "Gale", start, end, hours: 4 } }
}

test "only a coordinator changes the storms" {
  (user_id, id) = (each("ann", "cora"), each("gale", "new"))
  expect is_allowed(user_id, db => db.storms.put(id, storm_from(61))) == (user_id == "cora")
  expect is_allowed(user_id, db => db.storms.remove("gale")) == (user_id == "cora")
}

test "storms don't overlap" {
  expect not is_allowed("cora", db => db.storms.put("new", storm_from(each(-60, 0, 60))))
}

test "a storm has a duration, and ends after it starts" {
  (minutes, end) = (each(0, 1), each(-1, 0, 1))
  details = Storm { name: "Gale", start: at_minute(0), end: at_minute(end), hours: 0, minutes }
  expect is_allowed("cora", db => db.storms.put("gale", SavedStorm { details }))
    == (minutes == 1 and end == 1)
}

test "names and notes are limited by characters, and not by bytes" {
  extra = each(0, 1)
  expect (StreetName.of("é".repeat(60 + extra)) is none) == (extra == 1)
  expect (storm.StormName.of("é".repeat(60 + extra)) is none) == (extra == 1)
  expect (Note.of("é".repeat(300 + extra)) is none) == (extra == 1)
}

test "a time is a whole minute, and a duration is at most 999 hours and 59 minutes" {
  extra = each(0, 1)
  expect (Minute.of(Moment.epoch() + 1m + 1s * extra) is none) == (extra == 1)
  expect (storm.Hours.of(999 + extra) is none) == (extra == 1)
  expect (storm.Minutes.of(59 + extra) is none) == (extra == 1)
}

// A change that Eve makes, in which Fay's invitation is given its role.
data Inviting { tx: saved_state.Tx, eve: Text, fay: Text }

fn inviting(eves_role: Role, fays_role: Role) -> Inviting {
  var set_up = saved_state.fake_tx("", Moment.epoch())
  password = with Fs, Disk = FakeDisk.new() {
    with saved_state.Store = database.open(store_options) {
      members.hash_password("a-password", database)
    }
  }

  eve = members.add_account(edit set_up, "eve@example.com", password, database).id
  fay = members.add_account(edit set_up, "fay@example.com", members.no_password(), database).id
  var tx = saved_state.fake_tx(eve, Moment.epoch(), Role.admin.rank())
  tx.members = set_up.members
  members.set_role(edit tx, eve, eves_role.rank(), members.allowed_by_app(), database)
  members.set_role(edit tx, fay, fays_role.rank(), members.allowed_by_app(), database)
  Inviting { tx, eve, fay }
}

// Returns whether the rules let the change take Fay's sender from `before` to `after`.
fn Inviting.is_allowed(edit self, before: Text?, after: Text?) -> Bool {
  var earlier = State {}, later = State {}
  if before is some(id) { earlier.inviters.put(@fay, id) }
  if after is some(id) { later.inviters.put(@fay, id) }
  saved_state.run_rules(earlier, later, edit @tx)
  @tx.broken_rule is none
}

test "an invitation's sender is whoever last sent it or set its role" {
  var change = inviting(:admin, :resident)
  eve = copy change.eve
  (before, after): (Text?, Text?) = (each(none, "cora", eve), each(none, "cora", eve))
  expect change.is_allowed(before, after) == (after == eve)
}

test "no invitation outlasts its sender's right to send it" {
  (eves_role, fays_role, is_disabled) = (each(Role.all), each(Role.all), each(false, true))
  var change = inviting(eves_role, fays_role)
  eve = copy change.eve
  if is_disabled {
    members.disable(edit change.tx, eve, members.allowed_by_app(), database)
  }

  has_the_role = eves_role is :admin or (eves_role is :coordinator and fays_role is :resident)
  expect change.is_allowed(eve, eve) == (has_the_role and not is_disabled)
}

test "an invitation from before senders were saved breaks no rule" {
  var tx = saved_state.fake_tx("cora", Moment.epoch(), Role.admin.rank())
  _ = members.add_account(edit tx, "fay@example.com", members.no_password(), database)
  saved_state.run_rules(State {}, State {}, edit tx)
  expect tx.broken_rule is none
}
