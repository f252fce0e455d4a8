// Follows README.md's example, step by step.
import test_tabs { css }
import server/scenarios { move_clock }
import ./main { play }
import ./helpers/neighbors { tab_in_zone }

// A scene starts at 9:00 UTC on March 1. The second of these is just after midnight, and the clocks
// changed on the last two's yesterdays.
test "README.md's example gives its figures on any day" with scenarios, test_tabs {
  (zone, later_by, yesterday, day): (Str, Duration, Str, Str) = each(
    ("UTC", 0h, "2027-02-28", "Sun, Feb 28"),
    ("Asia/Tokyo", 6h, "2027-03-01", "Mon, Mar 1"),
    ("America/New_York", 24h * 14, "2027-03-14", "Sun, Mar 14"),
    ("Australia/Sydney", 24h * 35, "2027-04-04", "Sun, Apr 4"),
  )
  play(() => {
    move_clock(later_by)
    tab = tab_in_zone("admin", zone)
    tab.click("Streets")
    tab.type("New street", "Elm Street")
    tab.click("Add street")

    tab.click("My street")
    tab.type("Your street", "Elm Street")
    tab.click("This is my street")

    tab.click("Earlier")
    for (power, at) in [("on", "10:00"), ("off", "11:00"), ("off", "16:00"), ("on", "17:00")] {
      tab.click("Power {power}")
      tab.type("A time you're sure of", "{yesterday}T{at}")
      tab.click("Send report")
    }

    tab.click("Storms")
    tab.click("New storm")
    tab.type("Name", "Gale")
    tab.type("From", "{yesterday}T09:00")
    tab.type("Until", "{yesterday}T18:00")
    tab.type("Hours", "4")
    tab.click("Add storm")
    expect tab.texts(css("li .shortest, li .longest, .verdict")) == ["5 h", "7 h", "Definitely"]

    tab.click("Draft a complaint")
    expect tab.value("Letter").lines()[2..4] == [
      "These streets were without power for more than 4 h:",
      "- Elm Street: Dark for at least 5 h, and at most 7 h. Seen off from {day}, 11:00 AM to {day}, 4:00 PM. Witness: Admin.",
    ]
    expect tab.is_visible("Copy letter")
    tab.click("Close")

    for (hours, verdict) in [("6", "Possibly"), ("7", "Definitely not")] {
      tab.click("Edit storm")
      tab.type("Hours", hours)
      tab.click("Save")
      expect tab.texts(css(".verdict")) == [verdict]
    }
  })
}
