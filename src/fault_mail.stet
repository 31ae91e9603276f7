// Mails a house's hosts when a guest reports a fault, since the next guest may arrive that day.
import error
import json { Json }
import smtp
import server/jobs
import server/mail
import server/saved_state { Tx }
import ./mail_settings { Mailer }
import ./retries
import ./sending
import ./state { database, State }

const keep_trying_for = 24h * 14

// A job has only ids, so that each try goes by who hosts the house by then.
data Notice { host_id: Text, house_id: Text, thing_id: Text, stay_id: Text }

Notice is Json { is_saved = true }

data Notices {}

Notices is jobs.Queue {
  name = "fault notices"
  Value = Notice
}

// Call this in the change that saves the answer, so that a crash can't lose the mail.
pub fn tell_hosts(db: State, edit tx: Tx, house_id: Str, thing_id: Str, stay_id: Str) {
  for host_id in db.host_ids(house_id) {
    Notices {}.add(edit tx, host_id, Notice { host_id, house_id, thing_id, stay_id })
  }
}

// Runs until the server stops.
pub fn send_notices(mailer: Mailer) {
  options = jobs.Options { give_up: :not_ever, try_timeout: sending.try_timeout }
  Notices {}.run_calls(database, :one_peer, job => send(mailer, job), options: options)
}

// If this fails, it's called again later, until it gives up itself.
fn send(mailer: Mailer, job: jobs.Job<Notice>) {
  if Clock.now() >= job.added_at + keep_trying_for {
    fail jobs.give_up(error.other("a fault's mail has waited too long"))
  }

  notice = job.value
  if not database.state().is_host(notice.host_id, notice.house_id) { return }
  member = database.members().get(notice.host_id) else return
  address = smtp.Address.parse_international(member.name)
    else fail jobs.give_up(error.other("a host's address can't be mailed"))

  (subject, text) = compose(database.state(), mailer.site_url, notice)
  message = sending.envelope(mailer, address, subject, text)
  match sending.settle(mail.send(mailer.relay, message, sending.send_options)) {
    :sent => {}
    :no_such_address => fail jobs.give_up(error.other("a host's address doesn't exist"))
    :mailbox_unusable | :try_again => fail jobs.again_in(retries.period)
  }
}

// Returns the subject and the text. Neither has the guest's name, which stays on the site.
fn compose(db: State, site_url: Href, notice: Notice) -> (Text, Text) {
  Notice { house_id, thing_id, stay_id, .. } = notice
  house = db.houses.get(house_id) else panic("a house is never removed")
  thing = db.things.get((house_id, thing_id)) else panic("a thing that was asked about is kept")
  answer = db.answers.get((house_id, thing_id, stay_id)) else panic("an answer is never removed")

  subject = "Fault at {house.details.name}: {thing.details.name}".words().list().join(" ")
  remark = if answer.note.is_blank() {
    "They left no note."
  } else {
    "They wrote:\n\n{answer.note}"
  }

  advice = if answer.is_out_of_date {
    "This guest had left before the repair, so their report has changed nothing. It may be about a different fault, though, so compare it with the history:"
  } else {
    "Once it's mended, record the repair, and the next guest will check it:"
  }

  link: Href = "{site_url}/houses/{house_id}/things/{thing_id}"
  text = """
    A guest reported a fault with {thing.details.name}. {remark}

    {advice}
    {link}
    """

  (subject, text)
}
