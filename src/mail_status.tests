import test_tabs
import server/scenarios { anonymous }
import ./checkout
import ./main { play }
import ./scenes/cottage { cottage_with }
import ./scenes/guest { reply, start_form }
import ./scenes/inbox { new_inbox }
import ./scenes/picky_relay { Relay, new_relay, play_with_relay }
import ./scenes/samples { four_things, leaving }

test "the Guests screen follows a guest's mail, by the clock at the house"
    with scenarios, test_tabs {
  play(() => {
    cottage = cottage_with(four_things, time_zone: "Asia/Tokyo")
    var inbox = new_inbox()
    _ = cottage.add_stay(leaving("Maya", "2027-03-10"))
    expect cottage.mail_shown() == "No address"
    _ = cottage.set_address("Maya", "maya@example.com")
    expect cottage.mail_shown() == "Mail due Mar 9, 2027, 11:00 AM"
    _ = inbox.mail_by("03-09 02:05")
    expect cottage.mail_shown() == "Link mailed Mar 9, 2027, 11:05 AM"
    _ = cottage.replace_link("Maya")
    expect cottage.mail_shown() == "Mail due now"
    for later in ["03-09 03:00", "03-11 02:00"] { _ = inbox.mail_by(later) }
    expect cottage.mail_shown() == "Reminder mailed Mar 11, 2027, 11:00 AM"

    _ = inbox.mail_by("03-14 00:00")
    _ = cottage.replace_link("Maya")
    expect cottage.mail_shown() == "Reminder mailed Mar 11, 2027, 11:00 AM"
    _ = cottage.set_address("Maya", "other@example.com")
    expect cottage.mail_shown() == "Closed without mail"
  })
}

test "the Guests screen says why a guest isn't mailed"
    with scenarios, test_tabs, Relay = new_relay() {
  play_with_relay(() => {
    cottage = cottage_with(four_things)
    var inbox = new_inbox()
    cottage.set_paused(four_things, true)
    codes = ["Maya", "Noor", "Olu"].map(name => cottage.book(name, has_address: true))
    anonymous().send(Server.checkout.stop_mail(codes[0]))
    for address in ["other@example.com", "MAYA@example.com"] {
      _ = cottage.set_address("Maya", address)
    }

    held = "Mail due once a thing is in use"
    expect cottage.mail_shown() == "Mail stopped by the guest | {held} | {held}"

    Relay.refuse("", :recipient, "550 5.1.1 No such user")
    cottage.set_paused(["Drain"], false)
    reply(codes[1], start_form(codes[1])[0], :fine)
    _ = inbox.mail_by("03-01 09:01")
    expect cottage.mail_shown()
      == "Mail stopped by the guest | Finished without mail | Mail refused. Check the address."
  })
}
