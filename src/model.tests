// Plays generated steps on the server and on plain lists that follow NOTES.md, and compares what
// each person is allowed and shown. The model calls none of the app's own code.
import calls { Seen }
import server/scenarios { TestClient, kill, start }
import ../share/outage { Power }
import ../share/span { Minute }
import ../share/storm { Storm }
import ./confirmations
import ./findings
import ./homes
import ./logbook
import ./main { play }
import ./reports
import ./set_asides
import ./storms
import ./witnesses
import ./helpers/neighbors { invited, move, signed_in, street_named }
import ./helpers/reporting { feb, restore, seen_aside }

type Who = ann | bo | cora  // Cora is the coordinator.
type Road = elm | oak
type Hour = Int where 0 <= it <= 8

// `pick` chooses one of the reports so far.
type Step =
  | report(who: Who, hour: Hour, power: Power)
  | report_again(pick: u8)
  | set_aside(who: Who, pick: u8)
  | restore(who: Who, pick: u8)
  | confirm(who: Who, pick: u8)
  | withdraw(who: Who, pick: u8)
  | move(who: Who, to: Road)

type Steps = List<Step> where it.size <= 16

data Told {
  id: Text,
  author: Who,
  road: Road,
  hour: Hour,
  power: Power,
  aside_by: Who? = none,
  is_confirmed: Bool = false,
}

data Model { homes: List<Road>, told: List<Told> = [] }
data Town { clients: List<TestClient>, person_ids: List<Text>, street_ids: List<Text> }

// Hours 0 and 8 are in no storm.
table storm_at(hour: Hour) -> Str {
  1..=2 => "First"
  3..=7 => "Second"
  else  => "No storm"
}

fn time_of(hour: Hour) -> Minute { feb("26 0{hour}:00") }

fn set_up() -> Town {
  everyone = [invited("ann"), invited("bo"), invited("cora", :coordinator)]
  street_ids: List<Text> = [street_named("elm"), street_named("oak")]
  for (client, _) in everyone { client.send(Server.homes.choose(street_ids[0])) }

  // The later storm is added first, so that their ids are out of order.
  admin = signed_in("admin")
  _ = admin.send(Server.storms.add(Storm {
    name: "Second",
    start: time_of(3),
    end: time_of(7),
    hours: 1,
  }))

  _ = admin.send(Server.storms.add(Storm {
    name: "First",
    start: time_of(1),
    end: time_of(2),
    hours: 1,
  }))

  Town {
    clients: everyone.map(it => copy it.0),
    person_ids: everyone.map(it => copy it.1),
    street_ids,
  }
}

fn Town.accepts(self, who: Who, send: fn(TestClient) fails calls.CallError) -> Bool {
  send(@clients[Int(who)]) catch e {
    expect e.kind is :forbidden | :not_found | :invalid
    return false
  }

  true
}

fn Model.has_said(self, who: Who, road: Road, hour: Hour, power: Power) -> Bool {
  @told.any(it => {
    (it.author, it.road, it.hour, it.power) == (who, road, hour, power) and it.aside_by != who
  })
}

// Gives the first and last dark hours of each of a street's cuts in a storm.
fn Model.cuts(self, road: Road, storm_name: Str) -> List<(Hour, Hour)> {
  counted =
    @told.filter(it => it.road == road and it.aside_by is none and storm_at(it.hour) == storm_name)
  dark = counted.filter(it => it.power == :off).map(it => it.hour)
  dividers = counted.filter(it => {
    it.is_confirmed and dark.any(hour => hour < it.hour) and dark.any(hour => it.hour < hour)
  })

  in_order = dark.sorted()
  groups = in_order.chunks_by(hour => dividers.count(it => it.hour < hour))
  groups.map(hours => (hours[0], hours[hours.size - 1]))
}

fn Model.is_pointed_out(self, told: Told) -> Bool {
  told.power == :on
    and told.aside_by is none
    and @cuts(told.road, storm_at(told.hour)).any(((first, last)) => first < told.hour < last)
}

fn Model.report(edit self, town: Town, who: Who, road: Road, hour: Hour, power: Power) {
  is_repeat = @has_said(who, road, hour, power)
  var id = ""
  adding = Server.reports.add(town.street_ids[Int(road)], power, time_of(hour), "")
  was_accepted = town.accepts(who, client => { id = client.send(adding) })
  expect was_accepted == (@homes[Int(who)] == road and not is_repeat)
  if was_accepted { @told.push(Told { id, author: who, road, hour, power }) }
}

fn Model.take_step(edit self, town: Town, step: Step) {
  cora = town.clients[Int(Who.cora)]
  match step {
    :report(who, hour, power) => @report(town, who, @homes[Int(who)], hour, power)
    :report_again(pick) => {
      first = copy @told[pick % @told.size]
      @report(town, first.author, first.road, first.hour, first.power)
    }
    :set_aside(who, pick) => {
      edit told = @told[pick % @told.size]
      is_allowed = told.may_set_aside(who)
      setting_aside = Server.set_asides.add(told.id, "Wrong day")
      expect town.accepts(who, client => client.send(setting_aside)) == is_allowed
      if is_allowed { told.aside_by = who }
    }
    :restore(who, pick) => {
      told = copy @told[pick % @told.size]
      is_repeat =
        told.aside_by == told.author and @has_said(told.author, told.road, told.hour, told.power)
      is_allowed = told.may_restore(who) and not is_repeat
      restoring = Server.set_asides.undo(told.id, seen_aside(cora, told.id))
      expect town.accepts(who, client => client.send(restoring)) == is_allowed
      if is_allowed { @told[pick % @told.size].aside_by = none }
    }
    :confirm(who, pick) => {
      told = copy @told[pick % @told.size]
      is_allowed = who == :cora and @is_pointed_out(told)
      confirming = Server.confirmations.add(told.id, "I saw it")
      expect town.accepts(who, client => client.send(confirming)) == is_allowed
      if is_allowed { @told[pick % @told.size].is_confirmed = true }
    }
    :withdraw(who, pick) => {
      edit told = @told[pick % @told.size]
      is_allowed = who == :cora and told.is_confirmed
      entry = cora.send(Server.logbook.list()).first_where(it => it.report.id == told.id)
      seen = Seen.of(entry?.report.confirmation?.at else Moment.epoch())
      withdrawing = Server.confirmations.withdraw(told.id, seen)
      expect town.accepts(who, client => client.send(withdrawing)) == is_allowed
      if is_allowed { told.is_confirmed = false }
    }
    :move(who, to) => {
      move(who.name, from: @homes[Int(who)].name, to: to.name, by: "cora")
      @homes[Int(who)] = to
    }
  }
}

fn Model.expect_no_repeats(self) {
  standing = @told.filter(it => it.aside_by != it.author)
  expect Set.of(standing.map(it => (it.author, it.road, it.hour, it.power))).size == standing.size
}

fn Told.may_set_aside(self, who: Who) -> Bool {
  @aside_by is none and (who == @author or who == :cora)
}

// With only one coordinator, rule 6 comes to this.
fn Told.may_restore(self, who: Who) -> Bool { @aside_by == who }

// Names whoever has one of these reports of darkness in a cut. `Who.all` is in alphabetical order.
fn named_for(cut: (Hour, Hour), dark: [Told]) -> List<Text> {
  var names = List<Text>()
  for hour in cut.0..=cut.1 {
    for who in Who.all {
      if dark.any(it => it.author == who and it.hour == hour) and not names.has(who.name) {
        names.push(who.name)
      }
    }
  }

  names
}

fn Model.expect_screens(self, town: Town, who: Who) {
  (client, in_order) = (town.clients[Int(who)], @told.sorted_by(it => it.hour))
  readable = in_order.filter(it => who == :cora or it.author == who or it.road == @homes[Int(who)])
  entries = client.send(Server.logbook.list())
  expect entries.map(it => copy it.report.id) == readable.map(it => copy it.id)
  for i, told in readable {
    shown = entries[i].report
    expect shown.author == told.author.name and shown.street == told.road.name
    expect (shown.author_id else "")
      == if who == :cora { town.person_ids[Int(told.author)] } else { "" }
    expect shown.at == time_of(told.hour) and shown.power == told.power
    expect (shown.set_aside?.by else "") == (told.aside_by?.name else "")
    expect shown.may_set_aside == told.may_set_aside(who)
    expect shown.may_restore == told.may_restore(who)
    expect (shown.confirmation?.by else "") == if told.is_confirmed { "cora" } else { "" }
    expect shown.may_confirm_or_withdraw == (who == :cora)
    expect entries[i].storm == storm_at(told.hour)
  }

  expect client.send(Server.findings.latest())?.overview.storm.name == "Second"
  for listed in client.send(Server.storms.list()) {
    counted = in_order.filter(it => it.aside_by is none and storm_at(it.hour) == listed.storm.name)
    expect listed.report_count == counted.size
    found = client.send(Server.findings.overview(listed.id)).findings
    expect found.map(it => copy it.street) == ["elm", "oak"]
    witnessed = client.send(Server.witnesses.in_storm(listed.id))
    expect witnessed.overview.findings == found
    for road in Road.all {
      expect found[Int(road)].sightings.map(it => "{it.at} {it.power.name} {it.is_confirmed}")
        == counted
          .filter(it => it.road == road)
          .map(it => "{time_of(it.hour)} {it.power.name} {it.is_confirmed}")

      (shown, lit) =
        (found[Int(road)].outage, counted.filter(it => it.road == road and it.power == :on))
      expect lit.all(it => shown.conflicts_with(time_of(it.hour)) == @is_pointed_out(it))
      cuts = if lit.any(it => @is_pointed_out(it)) { [] } else { @cuts(road, listed.storm.name) }
      expect shown.cuts().map(it => "{it.first} {it.last}")
        == cuts.map(it => "{time_of(it.0)} {time_of(it.1)}")

      dark = readable.filter(it => it.road == road and it.power == :off and it.aside_by is none)
      expect witnessed.witnesses[Int(road)].by_cut == cuts.map(cut => named_for(cut, dark))

      evidence = client.send(Server.findings.evidence(listed.id, town.street_ids[Int(road)]))
      behind_it = readable.filter(it => it.road == road and storm_at(it.hour) == listed.storm.name)
      expect evidence.reports.map(it => copy it.id) == behind_it.map(it => copy it.id)
      expect evidence.has_every_report == (who == :cora or road == @homes[Int(who)])
    }
  }
}

// The opening leaves a report of each standing, so that the steps have some to pick from.
fn play_steps(steps: [Step]) {
  opening: List<Step> = [
    :report(:ann, 2, :off), :report(:bo, 2, :off), :report(:ann, 3, :on), :report(:bo, 1, :on),
    :set_aside(:ann, 2), :set_aside(:cora, 3),
  ]
  play(() => {
    town = set_up()
    var model = Model { homes: [:elm, :elm, :elm] }
    for step in opening { model.take_step(town, step) }
    for step in steps {
      model.take_step(town, step)
      model.expect_no_repeats()
      model.expect_screens(town, :ann)
    }

    kill()
    start([])
    for who in Who.all { model.expect_screens(town, who) }
  })
}

test "the server agrees with plain lists" (steps: Steps) with scenarios {
  set_time_limit(2m)
  play_steps(steps)
}

test "no three steps with two copies of a report make it stand twice" with scenarios {
  set_time_limit(2m)
  play_steps([
    :report_again(2),
    each(:set_aside(:ann, 4), :set_aside(:cora, 4), :move(:ann, :oak)),
    each(:restore(:ann, 2), :restore(:cora, 4)),
    each(:restore(:ann, 2), :restore(:ann, 4), :report_again(2)),
  ])
}

test "the same report may be made on a new street, but not again on the old" with scenarios {
  play_steps([:move(:ann, :oak), :report(:ann, 2, :off), :report_again(2), :restore(:ann, 2)])
}

// These follow the opening's four reports, so the three of power are picked by 5, 6 and 8.
const flickering: List<Step> = [
  :report(:bo, 3, :off), :report(:ann, 4, :on), :report(:bo, 5, :on), :report(:ann, 5, :off),
  :report(:bo, 6, :on), :report(:ann, 7, :off),
]

test "the server agrees with plain lists on a street with several cuts" (steps: Steps)
    with scenarios {
  set_time_limit(2m)
  play_steps(flickering + [:confirm(:cora, 5), :confirm(:cora, 8)] + steps)
}

test "the server agrees with plain lists whatever order conflicts are settled in" with scenarios {
  set_time_limit(2m)
  first: u8 = each(5, 6, 8)
  play_steps(
    flickering + [
      :confirm(:cora, first),
      :confirm(:cora, each(5, 6, 7, 8)),
      each(:withdraw(:cora, first), :set_aside(:cora, first), :set_aside(:cora, 7)),
      :confirm(:cora, 6),
    ]
  )
}
