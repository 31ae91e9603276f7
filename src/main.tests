// Scenes run the real main on a simulated network, disk and clock.
import time
import server/scenarios
import ./account { joined }  // so that stet eval has it

// Starts the server and runs a scene.
pub fn play(scene: fn()) {
  settings: [Str] = [
    "SMTP={scenarios.mail_relay_address("smtp")}",
    "MAIL_FROM=app@example.com",
    "SITE_URL=https://app.example",
  ]

  scenarios.run(main, settings: settings, scene)
}

// Reads a day and a time in 2027, in UTC, such as "03-09 18:00".
pub fn in_2027(day_and_time: Str) -> Moment {
  time.parse("2027-{day_and_time.replace(" ", "T")}:00Z") else panic("that isn't a moment")
}

pub fn go_to(day_and_time: Str) {
  scenarios.move_clock(in_2027(day_and_time) - Moment.from_ms(scenarios.checkpoint().at))
}
