// Sending a report from the form, over a bad connection or from a device whose clock is wrong.
import test_server { NetworkMode, every_time }
import test_tabs { BrowserTab, css }
import time
import server/scenarios { TestClient, kill, move_clock, start, wait }
import ../share/outage { Power }
import ../share/storm { Storm }
import ./main { play, play_with_wrong_clocks }
import ./reports
import ./storms
import ./helpers/neighbors { move, resident, sign_in_by_form, signed_in, street_named }
import ./helpers/reporting { minute_of }

const time_field = "A time you're sure of"
const the_report = "/_calls/reports/add"

fn send_power_off(tab: BrowserTab) {
  tab.click("Power off")
  tab.click("Send report")
}

test "a report for right now that's held up isn't saved for when it arrives"
    with scenarios, test_tabs {
  play(() => {
    (ann, bo, elm) = (resident("ann", "Elm"), resident("bo", "Elm"), street_named("Elm"))
    an_hour_ago = minute_of(Clock.now() - 1h)
    gale = Storm { name: "Gale", start: an_hour_ago, end: none, hours: 0, minutes: 2 }
    _ = signed_in("admin").send(Server.storms.add(gale))
    _ = bo.send(Server.reports.add(elm, :off, minute_of(Clock.now()), ""))

    tab = ann.open_tab("/")
    tab.set_network(:late_request(3m), only: the_report)
    send_power_off(tab)
    tab.set_network(:offline)
    wait(1m)
    _ = bo.send(Server.reports.add(elm, :on, minute_of(Clock.now()), ""))
    wait(3m)
    tab.set_network(:ok)
    wait(1m)
    expect tab.texts(css(".what")) == [
      "Power on · Mon, Mar 1, 9:01 AM",
      "Power off · Mon, Mar 1, 9:00 AM",
      "Power off · Mon, Mar 1, 9:00 AM",
    ]
    expect tab.texts(css(".home .verdict")) == ["Possibly"]
  })
}

test "a device whose clock is wrong reports for the server's time, at the first try"
    with scenarios, test_tabs {
  play_with_wrong_clocks(each(-10m, 10m, 2h), () => {
    tab = resident("ann", "Elm").open_tab("/")
    send_power_off(tab)
    expect tab.texts(css(".what, .who")) == ["Power off · Mon, Mar 1, 9:00 AM", "ann"]
  })
}

test "with no word from the server, the form offers the time by the device's clock"
    with scenarios, test_tabs {
  play_with_wrong_clocks(-10m, () => {
    tab = resident("ann", "Elm").open_tab("/")
    tab.set_network(:offline)
    send_power_off(tab)
    wait(1m)
    expect tab.value(time_field) == "2027-03-01T08:50"
    expect tab.is_visible("That's when you first tried to send this, by this device's clock.")
  })
}

type Second = Int where 0 <= it <= 59

// A page tries again after 2 seconds, and gives up after 30.
table Delay      | length: Duration {
  minutes        | 3m
  over_a_minute  | 70s
  under_a_minute | 50s
  short          | 20s
  slight         | 1s
}

type Mishap = late_request | late_reply | lost_request | lost_reply | repeat | offline
type Target = first_call | the_report
type ClockError = none_at_all | slow | fast

// During the delay, other calls get through, or don't, or the phone is asleep.
type Meanwhile = cut_off | asleep | connected

data Trouble {
  mishap: Mishap,
  target: Target,
  meanwhile: Meanwhile,
  delay: Delay,
  clock_error: ClockError,
}

table ClockError.ahead_by(self) -> Duration {
  :none_at_all => 0m
  :slow        => -10m
  :fast        => 10m
}

fn Trouble.befall(self, tab: BrowserTab, press: fn()) {
  delay = @delay.length
  mode: NetworkMode = match @mishap {
    :late_request => :late_request(delay)
    :late_reply => :late_reply(delay)
    :lost_request => :lost_request(every_time)
    :lost_reply => :lost_reply(every_time)
    :repeat => :repeat(delay)
    :offline => :offline
  }

  only = if @mishap is :offline {
    ""
  } else if @target is :the_report {
    the_report
  } else {
    "/_calls/reports/"
  }

  tab.set_network(mode, only: only, optional: true)
  press()
  if @meanwhile is :cut_off { tab.set_network(:offline, optional: true) }

  // A phone's timers stand still while it sleeps, and the date moves on.
  if @meanwhile is :asleep { move_clock(delay) } else { wait(delay + 1s) }
  tab.set_network(:ok)
  wait(if @meanwhile is :asleep { delay + 1m } else { 1m })
}

fn expect_saved_on_time_or_offered(trouble: Trouble, second: Second) {
  ahead_by = trouble.clock_error.ahead_by()
  play_with_wrong_clocks(ahead_by, () => {
    ann = resident("ann", "Elm")
    wait(1s * second)
    (tab, pressed) = (ann.open_tab("/"), Clock.now() - ahead_by)
    trouble.befall(tab, () => send_power_off(tab))

    saved = ann.send(Server.reports.latest())
    expect saved.size <= 1 and saved.all(it => is_near(it.at, pressed))
    if saved.is_empty() or tab.is_visible(time_field) {
      offered = time.parse("{tab.value(time_field)}:00Z") else panic("that's a time")
      expect is_near(offered, pressed) or is_near(offered - ahead_by, pressed)
    }
  })
}

fn is_near(at: Moment, pressed: Moment) -> Bool { -1m <= at - pressed <= 1m }

test "a report for right now is saved within a minute of the press, or else offered for then" (
  trouble: Trouble,
  second: Second,
) with scenarios, test_tabs {
  set_time_limit(3m)
  expect_saved_on_time_or_offered(trouble, second)
}

test "after each kind of long stall, a report for right now is saved on time or offered"
    with scenarios, test_tabs {
  set_time_limit(3m)
  trouble = Trouble {
    mishap: each(:late_request, :late_reply, :offline),
    target: each(:first_call, :the_report),
    meanwhile: each(:cut_off, :asleep),
    delay: :over_a_minute,
    clock_error: :none_at_all,
  }

  expect_saved_on_time_or_offered(trouble, 55)
}

test "once the server has given its time, the form offers that" with scenarios, test_tabs {
  play_with_wrong_clocks(10m, () => {
    tab = resident("ann", "Elm").open_tab("/")
    tab.set_network(:lost_request(every_time), only: the_report)
    send_power_off(tab)
    wait(1m)
    expect tab.value(time_field) == "2027-03-01T09:00"
    expect tab.is_visible("That's when you first tried to send this.")
  })
}

test "a report for right now outlasts a short outage" with scenarios, test_tabs {
  play(() => {
    tab = resident("ann", "Elm").open_tab("/")
    tab.set_network(:offline)
    send_power_off(tab)
    wait(25s)
    tab.set_network(:ok)
    wait(10s)
    expect tab.texts(css(".what")) == ["Power off · Mon, Mar 1, 9:00 AM"]
  })
}

test "a phone that sleeps between tries doesn't report for when it wakes"
    with scenarios, test_tabs {
  play(() => {
    tab = resident("ann", "Elm").open_tab("/")
    tab.set_network(:offline)
    send_power_off(tab)
    wait(500ms * each(4..10))
    tab.set_network(:ok)
    move_clock(3m)
    wait(1m)
    saved = tab.texts(css(".what"))
    expect saved == ["Power off · Mon, Mar 1, 9:00 AM"]
      or (saved.is_empty() and tab.value(time_field) == "2027-03-01T09:00")
  })
}

test "a report is saved once, through a lost reply and a restart" with scenarios, test_tabs {
  play(() => {
    ann = resident("ann", "Elm")
    tab = ann.open_tab("/")
    tab.click("Power off")
    tab.set_network(each(:lost_request(1), :lost_reply(1)))
    tab.click("Send report")
    wait(45s)
    expect not tab.has_text(css("body"), "already reported")
    kill()
    start([])
    expect ann.send(Server.reports.latest()).size == 1
  })
}

test "a report that's sent again once the Wi-Fi is back keeps its time" with scenarios, test_tabs {
  play(() => {
    tab = resident("ann", "Elm").open_tab("/")
    tab.click("Power off")
    tab.set_network(:offline)
    tab.click("Send report")
    wait(20m)
    tab.set_network(:ok)
    wait(1m)
    tab.click("Send report")
    expect tab.texts(css(".what")) == ["Power off · Mon, Mar 1, 9:00 AM"]

    wait(1m)
    tab.click("Power off")
    tab.click("Send report")
    expect tab.texts(css(".what"))[0] == "Power off · Mon, Mar 1, 9:22 AM"
  })
}

// The power is off until 9:10. Afterward, Ann either sends the same form, or says that it's on.
test "every saved report is true, however its first try failed" with scenarios, test_tabs {
  set_time_limit(2m)
  play(() => {
    (ann, back_on) = (resident("ann", "Elm"), Clock.now() + 10m)
    tab = ann.open_tab("/")
    tab.click("Power off")
    (is_typed, last_said) = each((true, Power.off), (false, Power.off), (false, Power.on))
    if is_typed {
      tab.click("Earlier")
      tab.type(time_field, "2027-03-01T08:00")
    }

    tab.set_network(each(:offline, :lost_request(every_time), :lost_reply(every_time)))
    tab.click("Send report")
    wait(11m)
    tab.set_network(:ok)
    wait(1m)
    if last_said is :on { tab.click("Power on") }
    tab.click("Send report")
    if tab.has_text(css("form"), "Your earlier try was saved") {
      wait(1s)
      tab.click("Send report")
    }

    saved = ann.send(Server.reports.latest())
    expect saved.count(it => it.power == last_said) == 1
    expect saved.all(it => (it.power is :off) == (it.at < back_on))
  })
}

// Reads the power, the time and the note from the form.
fn form_in(tab: BrowserTab) -> (Power?, Text, Text) {
  power = Power.all.first_where(it => tab.is_checked("Power {it.name}"))
  is_for_now = tab.attribute("Right now", "aria-pressed") == "true"
  (power, if is_for_now { "now" } else { tab.value(time_field) }, tab.value("Note (optional)"))
}

const first_tried = "That's when you first tried to send this"

// Has Ann send "Power off" for right now, with a note, over a connection that's in this state.
fn try_to_send(ann: TestClient, mode: NetworkMode) -> BrowserTab {
  tab = ann.open_tab("/")
  tab.type("Note (optional)", "Fridge stopped")
  tab.set_network(mode)
  send_power_off(tab)
  tab
}

test "a report that failed is still offered after another screen and a reload"
    with scenarios, test_tabs {
  play(() => {
    (ann, leaves_at_once) = (resident("ann", "Elm"), each(false, true))
    tab = try_to_send(ann, if leaves_at_once { :lost_request(every_time) } else { :offline })
    if leaves_at_once { tab.click("Storms") }
    wait(20m)
    tab.set_network(:ok)
    tab.click("Storms")
    tab.click("My street")
    tab.reload()
    expect form_in(tab) == (some(:off), "2027-03-01T09:00", "Fridge stopped")
    expect tab.has_text(css("form"), first_tried) and tab.count(css(".what")) == 0

    tab.click("Send report")
    expect tab.texts(css(".what, .who"))
      == ["Power off · Mon, Mar 1, 9:00 AM", "ann: “Fridge stopped”"]
    expect form_in(tab) == (none, "now", "")
    tab.reload()
    expect form_in(tab) == (none, "now", "")
  })
}

test "a report that's sent again hours later is saved for its first try, from memory"
    with scenarios, test_tabs {
  play(() => {
    tab = try_to_send(resident("ann", "Elm"), :offline)
    wait(1m)
    move_clock(5h - 1m)
    tab.set_network(:ok)
    tab.reload()
    tab.click("Send report")
    expect tab.texts(css(".what, .who"))
      == ["Power off · Mon, Mar 1, 9:00 AM", "ann, from memory: “Fridge stopped”"]
  })
}

test "a second report for right now in one minute is refused, and isn't kept"
    with scenarios, test_tabs {
  play(() => {
    tab = resident("ann", "Elm").open_tab("/")
    send_power_off(tab)
    wait(10s)
    send_power_off(tab)
    expect tab.is_visible("You've already reported that.")
    tab.reload()
    expect form_in(tab) == (none, "now", "") and tab.count(css(".what")) == 1
  })
}

test "a report for a time that hasn't come is kept, and is only saved when it's sent again"
    with scenarios, test_tabs {
  play(() => {
    ann = resident("ann", "Elm")
    tab = ann.open_tab("/")
    tab.click("Earlier")
    tab.type(time_field, "2027-03-01T09:30")
    send_power_off(tab)
    expect tab.is_visible("That time hasn't come yet.")
    tab.reload()
    expect form_in(tab) == (some(:off), "2027-03-01T09:30", "")
    expect not tab.has_text(css("form"), first_tried)

    wait(31m)
    expect ann.send(Server.reports.latest()).is_empty()
    tab.click("Send report")
    expect tab.texts(css(".what")) == ["Power off · Mon, Mar 1, 9:30 AM"]
    expect form_in(tab) == (none, "", "")
  })
}

// These are written out, since a tab may still hold what an earlier release stored.
test "each kind of report that a tab has kept is offered" with scenarios, test_tabs {
  (timing, at, remark): (Str, Text, List<Text>) = each(
    (
      `{"first_try":["2027-03-01T08:00:00.000Z",true]}`,
      "2027-03-01T08:00",
      ["{first_tried}, by this device's clock."],
    ),
    (`{"first_try":["2027-03-01T08:00:00.000Z",false]}`, "2027-03-01T08:00", ["{first_tried}."]),
    (`{"typed":"2027-03-01T08:00:00.000Z"}`, "2027-03-01T08:00", []),
    (`{"typed":null}`, "", []),
  )
  play(() => {
    (tab, elm) = (resident("ann", "Elm").open_tab("/"), street_named("Elm"))
    kept = "\{\"street_id\":\"{elm}\",\"power\":\"on\",\"timing\":{timing},\"note\":\"Lamps\"}"
    tab.store(:session, "unsent report", kept)
    tab.reload()
    expect form_in(tab) == (some(:on), at, "Lamps")
    expect tab.texts(css("form small[role=status]")) == remark
  })
}

test "a report that failed isn't offered after Right now, on another street or to someone else"
    with scenarios, test_tabs {
  play(() => {
    (ann, _) = (resident("ann", "Elm"), resident("bo", "Elm"))
    tab = try_to_send(ann, :offline)
    wait(1m)
    tab.set_network(:ok)
    each(tab.click("Right now"), move("ann", from: "Elm", to: "Oak"), {
      tab.click("Sign out")
      sign_in_by_form(tab, "bo", "a-password")
    })

    tab.reload()
    expect form_in(tab) == (none, "now", "")
  })
}

// The first try is for right now or for 8:00. Ann waits for it to fail, or leaves before it has.
type Leaving = stays | opens_storms | reloads
type Loss = offline | every_call | report_only
data FirstTry { is_typed: Bool, loss: Loss, leaving: Leaving }

type Detour = reload | come_back | go_back | wait_an_hour | fail_again | edit_note | edit_time
type Detours = List<Detour> where it.size <= 5
type Ending = send | choose_right_now | change_power

fn FirstTry.make(self, ann: TestClient) -> BrowserTab {
  tab = ann.open_tab("/")
  tab.type("Note (optional)", "Fridge stopped")
  if @is_typed {
    tab.click("Earlier")
    tab.type(time_field, "2027-03-01T08:00")
  }

  match @loss {
    :offline => tab.set_network(:offline)
    :every_call => tab.set_network(:lost_request(every_time), only: "/_calls/reports/")
    :report_only => tab.set_network(:lost_request(every_time))
  }

  send_power_off(tab)
  if @leaving is :opens_storms { tab.click("Storms") }
  if @leaving is :reloads { tab.reload() }
  wait(1m)
  tab.set_network(:ok)
  wait(10s)
  if @leaving is :opens_storms { tab.click("My street") }
  tab
}

fn expect_kept_until_the_end(first: FirstTry, detours: [Detour], ending: Ending) {
  play(() => {
    ann = resident("ann", "Elm")
    tab = first.make(ann)
    var at = if first.is_typed { "2027-03-01T08:00" } else { "2027-03-01T09:00" }
    var note = "Fridge stopped"
    expect form_in(tab) == (some(:off), at, note)
    for detour in detours {
      match detour {
        :reload => tab.reload()
        :come_back => {
          tab.click("Storms")
          tab.click("My street")
        }
        :go_back => {
          tab.click("Storms")
          tab.back()
        }
        :wait_an_hour => wait(1h)
        :fail_again => {
          tab.set_network(:offline)
          tab.click("Send report")
          wait(1m)
          tab.set_network(:ok)
          wait(10s)
        }
        :edit_note => {
          note.add("!")
          tab.type("Note (optional)", note)
        }
        :edit_time => {
          at = "2027-03-01T08:30"
          tab.type(time_field, at)
        }
      }

      expect form_in(tab) == (some(:off), at, note)
      expect tab.has_text(css("form"), first_tried) == (at == "2027-03-01T09:00")
    }

    expect ann.send(Server.reports.latest()).is_empty()
    match ending {
      :send => tab.click("Send report")
      :choose_right_now => tab.click("Right now")
      :change_power => tab.click("Power on")
    }

    // What she has entered stays in the form until she sends it, but the first try's time doesn't.
    left_at = if at == "2027-03-01T09:00" { "now" } else { at }
    expect form_in(tab) == match ending {
      :send => (none, if left_at == "now" { "now" } else { "" }, "")
      :choose_right_now => (some(:off), "now", note)
      :change_power => (some(:on), left_at, note)
    }

    tab.reload()
    expect form_in(tab) == (none, "now", "")
      or (ending is :change_power and form_in(tab).1 == "now")
    saved = ann.send(Server.reports.latest()).map(it => "{it.at} {it.power.name} {it.note}")
    expect saved == if ending is :send { ["{at}:00.000Z off {note}"] } else { [] }
  })
}

test "a report that failed is kept until it's sent or given up, whatever happens between" (
  first: FirstTry,
  detours: Detours,
  ending: Ending,
) with scenarios, test_tabs {
  set_time_limit(3m)
  expect_kept_until_the_end(first, detours, ending)
}

test "a report is kept until it's sent, whichever way its first try failed"
    with scenarios, test_tabs {
  set_time_limit(3m)
  first = FirstTry {
    is_typed: each(false, true),
    loss: each(:offline, :every_call, :report_only),
    leaving: each(:stays, :opens_storms, :reloads),
  }

  expect_kept_until_the_end(first, [:come_back, :reload], :send)
}

test "a report that failed is kept through each detour, and forgotten at each ending"
    with scenarios, test_tabs {
  set_time_limit(3m)
  first = FirstTry { is_typed: false, loss: :offline, leaving: :stays }
  detours: List<Detour> = each(
    [],
    [:reload],
    [:go_back],
    [:edit_note, :come_back, :fail_again],
    [:reload, :edit_time, :go_back, :edit_note, :reload],
  )
  expect_kept_until_the_end(first, detours, each(:send, :choose_right_now, :change_power))
}

test "a report that's saved after its sender has left the screen isn't offered"
    with scenarios, test_tabs {
  play(() => {
    tab = resident("ann", "Elm").open_tab("/")
    tab.set_network(
      :lost_request(every_time),
      only: each(the_report, "/_calls/reports/this_minute"),
    )
    send_power_off(tab)
    tab.click("Storms")
    is_back_first = each(false, true)
    if is_back_first { tab.click("My street") }
    tab.set_network(:ok)
    wait(1m)
    if not is_back_first { tab.click("My street") }
    expect tab.texts(css(".what")) == ["Power off · Mon, Mar 1, 9:00 AM"]
    expect form_in(tab) == (none, "now", "")
  })
}

test "a report that turns out to be saved is no longer kept" with scenarios, test_tabs {
  play(() => {
    tab = try_to_send(resident("ann", "Elm"), :lost_reply(every_time))
    tab.reload()
    tab.set_network(:ok)
    wait(5m)
    tab.click("Send report")
    expect tab.is_visible("You've already reported that.")
    expect form_in(tab) == (some(:off), "2027-03-01T09:00", "Fridge stopped")
    tab.reload()
    expect form_in(tab) == (none, "now", "") and tab.count(css(".what")) == 1
  })
}

test "a report that failed is offered even if the browser can't store it"
    with scenarios, test_tabs {
  play(() => {
    tab = resident("ann", "Elm").open_tab("/")
    tab.set_storage_full(true)
    tab.set_network(:offline)
    send_power_off(tab)
    wait(5m)
    tab.set_network(:ok)
    expect form_in(tab) == (some(:off), "2027-03-01T09:00", "")
    tab.click("Send report")
    expect tab.texts(css(".what")) == ["Power off · Mon, Mar 1, 9:00 AM"]
    expect form_in(tab) == (none, "now", "")
  })
}

test "what's typed and hasn't been sent outlasts a reload too" with scenarios, test_tabs {
  play(() => {
    tab = resident("ann", "Elm").open_tab("/")
    tab.click("Power off")
    tab.type("Note (optional)", "Fridge stopped")
    tab.reload()
    expect form_in(tab) == (some(:off), "now", "Fridge stopped")
  })
}
