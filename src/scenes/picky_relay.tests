// A relay that refuses mail in a scene's own words, which Stet's fake relay can't do. It passes the
// rest on to that one, so `outgoing_calls` and `set_peer` work as usual.
import net
import streams { LineReader }
import tasks
import server/scenarios
import ../main { mail_settings_for }

// The commands that a relay answers: MAIL FROM, RCPT TO, DATA and the mail's last line.
pub type RelayStep = sender | recipient | data | last_line

// `to` is an address, or the end of one. A blank `reply` is one that never comes.
data Objection { to: Text, step: RelayStep, reply: Text }

pub type Script { objections: List<Objection> = [], recipients: List<Text> = [] }

pub shared port Relay = Script { refuse, accept_all, tries, note_try, reply_to }

pub fn new_relay() -> Script { Script {} }

pub fn Script.refuse(edit self, to: Str, step: RelayStep, reply: Str) {
  @objections.push(Objection { to, step, reply })
}

pub fn Script.accept_all(edit self) { @objections.clear() }

pub fn Script.tries(self, to: Str) -> Int { @recipients.count(it => it.ends_with(to)) }

pub fn Script.note_try(edit self, to: Str) { @recipients.push(to) }

pub fn Script.reply_to(self, to: Str, step: RelayStep) -> Text? {
  @objections.first_where(it => it.step == step and to.ends_with(it.to))?.reply
}

// Like `play`. The test needs `with Relay = new_relay()`.
pub fn play_with_relay(scene: fn()) {
  _ = scenarios.mail_relay_address("smtp")
  settings = mail_settings_for("127.0.0.1:2525")
  scenarios.run(main.main, settings: settings.map(it => it[..]), beside: serve, scene)
}

fn serve() {
  listener = net.listen("127.0.0.1", 2525) catch _ { panic("the port is free") }

  // A scene may kill either side at any time.
  tasks.workers(() => listener.next_client(), app => talk(app) catch _ {})
}

fn talk(app: net.Conn) {
  fake = net.connect("127.0.0.1", scenarios.peer_port(1))
  var commands = LineReader.new(1_000), replies = LineReader.new(1_000)
  var to = "", is_in_mail = false, has_refused = false
  pass_reply(fake, edit replies, app)
  while app.next_line(edit commands) {
    line = commands.line().trim().utf8_lossy()
    step = step_of(line)
    if step == :recipient {
      to = (line.cut('<').1 else panic("it has an address")).cut('>').0
      Relay.note_try(to)
    }

    if has_refused {
      app.add("503 5.5.1 Bad sequence of commands\r\n")
    } else if step is some(at) and Relay.reply_to(to, at) is some(reply) {
      has_refused = true
      if reply.is_blank() {
        while app.next() is not none {}
      } else {
        app.add("{reply}\r\n")
      }
    } else {
      fake.add(commands.line_with_ending())
      if is_in_mail and step != :last_line { continue }
      pass_reply(fake, edit replies, app)
      is_in_mail = step == :data
    }
  }
}

fn step_of(line: Str) -> RelayStep? {
  match line.cut(':').0 {
    "MAIL FROM" => :sender
    "RCPT TO" => :recipient
    "DATA" => :data
    "." => :last_line
    else => none
  }
}

// Each line of a reply but its last has a hyphen after the code.
fn pass_reply(fake: net.Conn, edit replies: LineReader, app: net.Conn) {
  while fake.next_line(edit replies) {
    app.add(replies.line_with_ending())
    if replies.line().get(3) != '-' { return }
  }
}
