// Sending a report from the form, over a bad connection or from a device whose clock is wrong.
import test_tabs { BrowserTab, css }
import server/scenarios { wait }
import ../share/span { Minute }
import ../share/storm { Storm }
import ./account { signed_in }
import ./homes { resident, street_named }
import ./main { play }
import ./reports
import ./storms

const time_field = "A time you're sure of"
const the_report = "/_calls/reports/add"

// A tab goes by the test's clock, so this makes it wrong, and leaves the server's alone.
data WrongClock { ahead_by: Duration }

WrongClock is Clock {
  fn now(self) -> Moment { Clock.now() + @ahead_by }
  fn monotonic(self) -> MonotonicTime { Clock.monotonic() }
  fn monotonic_micros(self) -> Int { Clock.monotonic_micros() }
}

fn this_minute() -> Minute {
  Minute.of(Clock.now().round_down(1m)) else panic("it's rounded")
}

fn send_power_off(tab: BrowserTab) {
  tab.click("Power off")
  tab.click("Send report")
}

test "a report for right now that's held up isn't saved for when it arrives"
    with scenarios, test_tabs {
  play(() => {
    (ann, bo, elm) = (resident("ann", "Elm"), resident("bo", "Elm"), street_named("Elm"))
    start = Minute.of(this_minute() - 1h) else panic("that's a whole minute")
    gale = Storm { name: "Gale", start, end: none, hours: 0, minutes: 2 }
    _ = signed_in("admin").send(Server.storms.add(gale))
    _ = bo.send(Server.reports.add(elm, :off, this_minute(), ""))

    tab = ann.open_tab("/")
    tab.set_network(:late_request(3m), only: the_report)
    send_power_off(tab)
    tab.set_network(:offline)
    wait(1m)
    _ = bo.send(Server.reports.add(elm, :on, this_minute(), ""))
    wait(3m)
    tab.set_network(:ok)
    wait(1m)
    expect tab.texts(css(".what")) == [
      "Power on · Mon, Mar 1, 9:01 AM",
      "Power off · Mon, Mar 1, 9:00 AM",
      "Power off · Mon, Mar 1, 9:00 AM",
    ]
    expect tab.texts(css(".home .verdict")) == ["Possibly"]
  })
}

test "a device whose clock is wrong reports for the server's time, at the first try"
    with scenarios, test_tabs {
  play(() => {
    ann = resident("ann", "Elm")
    with Clock = WrongClock { ahead_by: each(-10m, 10m, 2h) } {
      tab = ann.open_tab("/")
      send_power_off(tab)
      expect tab.texts(css(".what, .who")) == ["Power off · Mon, Mar 1, 9:00 AM", "ann"]
    }
  })
}

test "with no word from the server, the form offers the time by the device's clock"
    with scenarios, test_tabs {
  play(() => {
    ann = resident("ann", "Elm")
    with Clock = WrongClock { ahead_by: -10m } {
      tab = ann.open_tab("/")
      tab.set_network(:offline)
      send_power_off(tab)
      wait(1m)
      expect tab.value(time_field) == "2027-03-01T08:50"
      expect tab.is_visible("That's when you first tried to send this, by this device's clock.")
    }
  })
}
