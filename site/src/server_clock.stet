// What "Right now" is by the server's clock, since a phone's may be wrong.
import calls
import ../../share/span { Minute }
import ../../src/reports

// A query gives up sooner than a save does, so it's asked again for as long as a save would be.
const keep_trying_for = 30s

// Gives a time that's within a minute of this call, or fails. The server reads its clock between
// the question and the answer, so an answer that took longer than that can't be used.
pub fn this_minute() -> Minute {
  (date, steady) = (Clock.now(), Clock.monotonic())
  loop {
    minute = await Server.reports.this_minute() catch error {
      if error.kind is not :unreachable or time_since(date, steady) > keep_trying_for { fail error }
      await sleep(1s)
      continue
    }

    if time_since(date, steady) > 1m {
      fail calls.unreachable("The server took too long to answer. Please try again.")
    }

    return minute
  }
}

// The steady clock may stand still while a phone sleeps, and the date may be set back.
fn time_since(date: Moment, steady: MonotonicTime) -> Duration {
  max(Clock.now() - date, Clock.monotonic() - steady)
}
