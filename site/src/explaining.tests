import messages { Intl }
import ../../share/outage { Outage, Power }

with Intl = messages.English {}

// The storm is from hour 0 to hour 6, and power is also seen just outside it.
type Hour = Int where -1 <= it <= 7
data Seen { hour: Hour, power: Power, is_confirmed: Bool }

fn sentences_for(counted: [Seen]) -> List<Text> {
  storm = Span { start: Moment.epoch(), end: Moment.epoch() + 6h }
  sightings = counted
    .map(it => Sighting {
      at: storm.start + 1h * it.hour,
      power: it.power,
      is_confirmed: it.is_confirmed and it.power is :on,
    })
    .filter(it => it.power is :on or storm.has(it.at))
  found = Outage.from_sightings(sightings, storm)
  finding = Finding {
    street_id: "elm",
    street: "Elm",
    is_home: true,
    sightings,
    outage: found,
    verdict: none,
  }

  reasons(finding, storm).flat_map(it => copy it.sentences)
}

// Whether a sentence says something of all the reports, or denies that there's one.
fn is_sweeping(sentence: Str) -> Bool {
  said = sentence.lower_ascii().words().list()
  sentence.contains("report")
    and said.any(word => word is "no" | "nobody" | "none" | "never" | "every" | "all")
}

// A finding has no trace of the reports that are set aside, so there may be any number of those.
test "whatever is said of all the reports is said of those that count" (counted: List<Seen>) {
  sentences =
    sentences_for(counted).flat_map(it => it.split_text(". ").list().map(part => Text(part)))
  expect sentences.filter(it => is_sweeping(it) and not it.contains("that count")) == []
}
