import server/scenarios { checkpoint, start, wait }
import ./main { play }
import ./scenes/accounts { post_join }
import ./scenes/cottage { cottage_with }
import ./scenes/guest { reply, start_form }
import ./scenes/inbox { new_inbox, recipients }
import ./scenes/samples { four_things }

test "mail to guests and about faults has the app's name, and a code to join doesn't"
    with scenarios {
  play(() => {
    var inbox = new_inbox()
    cottage = cottage_with(four_things)
    expect inbox.mail_within(5s).map(it => it.header("from")) == ["app@example.com"]

    code = cottage.book("Maya", has_address: true)
    reply(code, start_form(code)[0], :faulty)
    sent = inbox.mail_within(2m)
    expect recipients(sent) == ["ann@example.com", "maya@example.com"]
    for mail in sent {
      expect mail.header("from") == "Three Questions <app@example.com>"
    }
  })
}

test "without a sender the server starts, nobody can join, and the log says why once"
    with scenarios {
  smtp: Text = "SMTP={scenarios.mail_relay_address("smtp")}"
  scenarios.run(main.main, autostart: false, settings: [smtp], () => {
    since = checkpoint()
    start([])
    expect post_join("ann", none).contains("This site can't send email yet.")
    wait(10m)
    expect since.log_lines().filter(line => line.contains("mail can't be sent")) is [only]
      and only.contains("MAIL_FROM")
  })
}
