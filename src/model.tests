// Plays generated steps on the server and on plain lists that follow NOTES.md, and compares what
// each person is allowed and shown. The model calls none of the app's own code.
import calls { Edit, Seen }
import server/scenarios { TestClient, kill, start }
import ../share/outage { Power }
import ../share/span { Minute }
import ../share/storm { Storm }
import ./account { signed_in }
import ./findings
import ./homes { street_named }
import ./logbook
import ./main { play }
import ./people { invited }
import ./reports { feb }
import ./set_asides
import ./storms

type Who = ann | bo | cora  // Cora is the coordinator.
type Road = elm | oak
type Hour = Int where 0 <= it <= 5

// `pick` chooses one of the reports so far.
type Step =
  | report(who: Who, hour: Hour, power: Power)
  | report_again(pick: u8)
  | set_aside(who: Who, pick: u8)
  | restore(who: Who, pick: u8)
  | move(who: Who, to: Road)

type Steps = List<Step> where it.size <= 16

data Told { id: Text, author: Who, road: Road, hour: Hour, power: Power, aside_by: Who? = none }
data Model { homes: List<Road>, told: List<Told> = [] }
data Town { clients: List<TestClient>, person_ids: List<Text>, street_ids: List<Text> }

// Hours 0 and 5 are in no storm.
table storm_at(hour: Hour) -> Str {
  1..=2 => "First"
  3..=4 => "Second"
  else  => "No storm"
}

fn time_of(hour: Hour) -> Minute { feb("26 0{hour}:00") }

fn set_up() -> Town {
  everyone = [invited("ann"), invited("bo"), invited("cora", :coordinator)]
  street_ids: List<Text> = [street_named("elm"), street_named("oak")]
  for (client, _) in everyone { client.send(Server.homes.choose(street_ids[0])) }

  // The later storm is added first, so that their ids are out of order.
  admin = signed_in("admin")
  _ = admin.send(Server.storms.add(Storm {
    name: "Second",
    start: time_of(3),
    end: time_of(4),
    hours: 1,
  }))

  _ = admin.send(Server.storms.add(Storm {
    name: "First",
    start: time_of(1),
    end: time_of(2),
    hours: 1,
  }))

  Town {
    clients: everyone.map(it => copy it.0),
    person_ids: everyone.map(it => copy it.1),
    street_ids,
  }
}

fn Town.accepts(self, who: Who, send: fn(TestClient) fails calls.CallError) -> Bool {
  send(@clients[Int(who)]) catch e {
    expect e.kind is :forbidden | :not_found | :invalid
    return false
  }

  true
}

fn Model.has_said(self, who: Who, road: Road, hour: Hour, power: Power) -> Bool {
  @told.any(it => {
    (it.author, it.road, it.hour, it.power) == (who, road, hour, power) and it.aside_by != who
  })
}

fn Model.report(edit self, town: Town, who: Who, road: Road, hour: Hour, power: Power) {
  is_repeat = @has_said(who, road, hour, power)
  var id = ""
  adding = Server.reports.add(town.street_ids[Int(road)], power, time_of(hour), "")
  was_accepted = town.accepts(who, client => { id = client.send(adding) })
  expect was_accepted == (@homes[Int(who)] == road and not is_repeat)
  if was_accepted { @told.push(Told { id, author: who, road, hour, power }) }
}

fn Model.take_step(edit self, town: Town, step: Step) {
  cora = town.clients[Int(Who.cora)]
  match step {
    :report(who, hour, power) => @report(town, who, @homes[Int(who)], hour, power)
    :report_again(pick) => {
      first = copy @told[pick % @told.size]
      @report(town, first.author, first.road, first.hour, first.power)
    }
    :set_aside(who, pick) => {
      edit told = @told[pick % @told.size]
      is_allowed = told.may_set_aside(who)
      setting_aside = Server.set_asides.add(told.id, "Wrong day")
      expect town.accepts(who, client => client.send(setting_aside)) == is_allowed
      if is_allowed { told.aside_by = who }
    }
    :restore(who, pick) => {
      told = copy @told[pick % @told.size]
      is_repeat =
        told.aside_by == told.author and @has_said(told.author, told.road, told.hour, told.power)
      is_allowed = told.may_restore(who) and not is_repeat
      entry = cora.send(Server.logbook.list()).first_where(it => it.report.id == told.id)
        else panic("a coordinator sees every report")
      restoring = Server.set_asides.undo(told.id, Seen.of(entry.report.set_aside?.at))
      expect town.accepts(who, client => client.send(restoring)) == is_allowed
      if is_allowed { @told[pick % @told.size].aside_by = none }
    }
    :move(who, to) => {
      (from_id, to_id) = (town.street_ids[Int(@homes[Int(who)])], town.street_ids[Int(to)])
      _ = cora.send(
        Server.homes.move(town.person_ids[Int(who)], Edit.of(some(from_id), some(to_id)))
      )
      @homes[Int(who)] = to
    }
  }
}

fn Model.expect_no_repeats(self) {
  standing = @told.filter(it => it.aside_by != it.author)
  expect Set.of(standing.map(it => (it.author, it.road, it.hour, it.power))).size == standing.size
}

fn Told.may_set_aside(self, who: Who) -> Bool {
  @aside_by is none and (who == @author or who == :cora)
}

// With only one coordinator, rule 6 comes to this.
fn Told.may_restore(self, who: Who) -> Bool { @aside_by == who }

fn Model.expect_screens(self, town: Town, who: Who) {
  (client, in_order) = (town.clients[Int(who)], @told.sorted_by(it => it.hour))
  readable = in_order.filter(it => who == :cora or it.author == who or it.road == @homes[Int(who)])
  entries = client.send(Server.logbook.list())
  expect entries.map(it => copy it.report.id) == readable.map(it => copy it.id)
  for i, told in readable {
    shown = entries[i].report
    expect shown.author == told.author.name and shown.street == told.road.name
    expect (shown.author_id else "")
      == if who == :cora { town.person_ids[Int(told.author)] } else { "" }
    expect shown.at == time_of(told.hour) and shown.power == told.power
    expect (shown.set_aside?.by else "") == (told.aside_by?.name else "")
    expect shown.may_set_aside == told.may_set_aside(who)
    expect shown.may_restore == told.may_restore(who)
    expect entries[i].storm == storm_at(told.hour)
  }

  expect client.send(Server.findings.latest())?.overview.storm.name == "Second"
  for listed in client.send(Server.storms.list()) {
    counted = in_order.filter(it => it.aside_by is none and storm_at(it.hour) == listed.storm.name)
    expect listed.report_count == counted.size
    found = client.send(Server.findings.overview(listed.id)).findings
    expect found.map(it => copy it.street) == ["elm", "oak"]
    for road in Road.all {
      expect found[Int(road)].sightings.map(it => "{it.at} {it.power.name}")
        == counted.filter(it => it.road == road).map(it => "{time_of(it.hour)} {it.power.name}")

      evidence = client.send(Server.findings.evidence(listed.id, town.street_ids[Int(road)]))
      behind_it = readable.filter(it => it.road == road and storm_at(it.hour) == listed.storm.name)
      expect evidence.reports.map(it => copy it.id) == behind_it.map(it => copy it.id)
      expect evidence.has_every_report == (who == :cora or road == @homes[Int(who)])
    }
  }
}

// The opening leaves a report of each standing, so that the steps have some to pick from.
fn play_steps(steps: [Step]) {
  opening: List<Step> = [
    :report(:ann, 2, :off), :report(:bo, 2, :off), :report(:ann, 3, :on), :report(:bo, 1, :on),
    :set_aside(:ann, 2), :set_aside(:cora, 3),
  ]
  play(() => {
    town = set_up()
    var model = Model { homes: [:elm, :elm, :elm] }
    for step in opening { model.take_step(town, step) }
    for step in steps {
      model.take_step(town, step)
      model.expect_no_repeats()
      model.expect_screens(town, :ann)
    }

    kill()
    start([])
    for who in Who.all { model.expect_screens(town, who) }
  })
}

test "the server agrees with plain lists" (steps: Steps) with scenarios {
  set_time_limit(2m)
  play_steps(steps)
}

test "no three steps with two copies of a report make it stand twice" with scenarios {
  set_time_limit(2m)
  play_steps([
    :report_again(2),
    each(:set_aside(:ann, 4), :set_aside(:cora, 4), :move(:ann, :oak)),
    each(:restore(:ann, 2), :restore(:cora, 4)),
    each(:restore(:ann, 2), :restore(:ann, 4), :report_again(2)),
  ])
}

test "the same report may be made on a new street, but not again on the old" with scenarios {
  play_steps([:move(:ann, :oak), :report(:ann, 2, :off), :report_again(2), :restore(:ann, 2)])
}
