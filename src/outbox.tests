// Plays one guest's stay at random through the real server, and compares their mail at each step
// with a plain reading of NOTES.md and README.md that shares no code with the app.
import server/scenarios { anonymous }
import ./checkout
import ./main { in_2027, move_clock_to, play, restart }
import ./scenes/cottage { Cottage, cottage_with }
import ./scenes/guest { reply, start_form }
import ./scenes/inbox { Inbox, is_mail, new_inbox }
import ./scenes/samples { four_things }

type Mailbox = maya | mya

type Step =
  | half_a_day_passes
  | day_passes
  | host_sets_address(Mailbox)
  | host_clears_address
  | host_replaces_link
  | host_toggles_pause
  | guest_answers_one
  | guest_stops_mail
  | server_restarts

type Steps = List<Step> where it.size <= 20

// The model counts minutes from the start of March 1, and each step takes one.
const day = 24 * 60
const leaves = day + 11 * 60

type Story {
  cottage: Cottage,
  inbox: Inbox,
  code: Text,
  now: Int,
  address: Mailbox? = :maya,
  stopped: List<Mailbox> = [],
  is_paused: Bool = false,
  answered: Int = 0,
  link_mailed: Int? = none,
  reminders: Int = 0,
}

test "a guest is sent just the mail that the notes say" (steps: Steps) with scenarios {
  set_time_limit(5m)
  play_story([Step.half_a_day_passes] + steps)
}

// Random stories are mostly short, so this one makes sure of a long one.
test "so is one whose address and link keep changing" with scenarios {
  play_story([
    :host_toggles_pause, :half_a_day_passes, :host_toggles_pause, :guest_answers_one,
    :guest_stops_mail, :host_toggles_pause, :host_clears_address, :host_sets_address(:mya),
    :day_passes, :host_sets_address(:maya), :host_sets_address(:mya), :half_a_day_passes,
    :server_restarts, :half_a_day_passes, :host_replaces_link, :day_passes, :guest_answers_one,
    :guest_answers_one, :host_replaces_link, :day_passes,
  ])
}

fn play_story(steps: [Step]) {
  play(() => {
    (cottage, inbox) = (cottage_with(four_things), new_inbox())
    code = cottage.book("Maya", "2027-03-02", has_address: true)
    var story = Story { cottage, inbox, code, now: 9 * 60 }

    for step in steps {
      story.take_step(step)
      story.compare_mail()
    }
  })
}

fn Story.take_step(edit self, step: Step) {
  match step {
    :half_a_day_passes => @now += day / 2
    :day_passes => @now += day
    :host_sets_address(mailbox) => @readdress(mailbox)
    :host_clears_address => @readdress(none)
    :host_replaces_link => (@code, @link_mailed) = (@cottage.replace_link("Maya"), none)
    :host_toggles_pause => {
      @is_paused = not @is_paused
      @cottage.set_paused(four_things, @is_paused)
    }
    :guest_answers_one => if @can_answer() {
      reply(@code, start_form(@code)[@answered], :fine)
      @answered += 1
    }
    :guest_stops_mail => if @address is some(mailbox) {
      anonymous().send(Server.checkout.stop_mail(@code))
      @stopped.push(mailbox)
    }
    :server_restarts => restart()
  }
}

fn Story.readdress(edit self, address: Mailbox?) {
  if @address is not none and address != @address { @link_mailed = none }
  @address = address
  typed: Text = "{address?.name else ""}@example.com"
  @code = @cottage.set_address("Maya", if address is none { none } else { typed })
}

fn Story.can_answer(self) -> Bool {
  leaves - day <= @now < leaves + 3 * day and @answered < 3 and (@answered > 0 or not @is_paused)
}

fn Story.compare_mail(edit self) {
  @now += 1
  move_clock_to(in_2027("03-01 00:00") + 1m * @now)
  sent = @inbox.mail_within(5s)
  if @address is some(mailbox) and not @stopped.has(mailbox) and @can_answer() {
    if @link_mailed is none {
      expect sent is [only] and is_mail(only, :link, @code, mailbox.name)
      @link_mailed = @now
      return
    }

    if @reminders == 0 and @link_mailed is some(at) and @now >= at + day and @now >= leaves + day {
      expect sent is [only] and is_mail(only, :reminder, @code, mailbox.name)
      @reminders += 1
      return
    }
  }

  expect sent.is_empty()
}
