// Scenes run the real main on a simulated network, disk and clock.
import server/scenarios
import ./helpers/neighbors { joined }  // so that stet eval has it

// Starts the server and runs a scene.
pub fn play(scene: fn()) { scenarios.run(main, settings: settings(), scene) }

// The same, but every tab's clock is wrong, as the scene's own is. The server's starts at 9:00.
pub fn play_with_wrong_clocks(ahead_by: Duration, scene: fn()) {
  scenarios.run(
    () => main_with_clock_shifted(-ahead_by),
    autostart: false,
    settings: settings(),
    () => {
      scenarios.move_clock(ahead_by)
      scenarios.start([])
      scene()
    },
  )
}

fn main_with_clock_shifted(by: Duration) -> u8 {
  with Clock = ShiftedClock { by } { main() }
}

data ShiftedClock { by: Duration }

ShiftedClock is Clock {
  fn now(self) -> Moment { Clock.now() + @by }
  fn monotonic(self) -> MonotonicTime { Clock.monotonic() }
  fn monotonic_micros(self) -> Int { Clock.monotonic_micros() }
}

// These add the admin, who is `signed_in("admin")`, and send the mail where `mailed_code` reads it.
fn settings() -> List<Text> {
  [
    "ADMIN_EMAIL=admin@example.com",
    "ADMIN_PASSWORD=a-password",
    "SMTP={scenarios.mail_relay_address("smtp")}",
    "MAIL_FROM=app@example.com",
    "SITE_URL=https://app.example",
  ]
}
