// How scenes start the server and move the clock. They run the real main on a simulated network and
// disk. Their other helpers are in scenes/, but `stet eval` looks for `play` here.
import time
import server/scenarios
import ./scenes/accounts { joined }  // so that stet eval has it

// Starts the server and runs a scene.
pub fn play(scene: fn()) {
  settings = mail_settings_for(scenarios.mail_relay_address("smtp"))
  scenarios.run(main, settings: settings.map(it => it[..]), scene)
}

pub fn mail_settings_for(relay: Str) -> List<Text> {
  ["SMTP={relay}", "MAIL_FROM=app@example.com", "SITE_URL=https://app.example"]
}

pub fn restart() {
  scenarios.kill()
  scenarios.start([])
}

// Scenes begin on March 1, 2027, just after 09:00 UTC.
pub fn scene_time() -> Moment { Moment.from_ms(scenarios.checkpoint().at) }

// Reads a day and a time in 2027, in UTC, such as "03-09 18:00".
pub fn in_2027(day_and_time: Str) -> Moment {
  time.parse("2027-{day_and_time.replace(" ", "T")}:00Z") else panic("that isn't a moment")
}

pub fn go_to(day_and_time: Str) { move_clock_to(in_2027(day_and_time)) }

pub fn move_clock_to(moment: Moment) { scenarios.move_clock(moment - scene_time()) }
