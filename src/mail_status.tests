import test_tabs { css }
import server/scenarios { anonymous }
import ./checkout
import ./guest_mail { Post, new_post }
import ./main { play }
import ./scenes/guest { reply, start_form }
import ./scenes/picky_relay { Relay, new_relay, play_with_relay }
import ./scenes/samples { leaving }

fn shown(post: Post) -> Text {
  tab = post.cottage.host.open_tab("/houses/{post.cottage.id}/guests")
  text = tab.texts(css(".mail-status")).join(" | ")
  tab.close()
  text
}

test "the Guests screen follows a guest's mail, by the clock at the house"
    with scenarios, test_tabs {
  play(() => {
    var post = new_post()
    post.cottage.set_time_zone("Asia/Tokyo")
    _ = post.cottage.add_stay(leaving("Maya", "2027-03-10"))
    expect shown(post) == "No address"
    _ = post.cottage.set_address("Maya", "maya@example.com")
    expect shown(post) == "Mail due Mar 9, 2027, 11:00 AM"
    _ = post.mail_by("03-09 02:05")
    expect shown(post) == "Link mailed Mar 9, 2027, 11:05 AM"
    _ = post.cottage.replace_link("Maya")
    expect shown(post) == "Mail due now"
    for later in ["03-09 03:00", "03-11 02:00"] { _ = post.mail_by(later) }
    expect shown(post) == "Reminder mailed Mar 11, 2027, 11:00 AM"

    _ = post.mail_by("03-14 00:00")
    _ = post.cottage.replace_link("Maya")
    expect shown(post) == "Reminder mailed Mar 11, 2027, 11:00 AM"
    _ = post.cottage.set_address("Maya", "other@example.com")
    expect shown(post) == "Closed without mail"
  })
}

test "the Guests screen says why a guest isn't mailed"
    with scenarios, test_tabs, Relay = new_relay() {
  play_with_relay(() => {
    var post = new_post()
    post.cottage.set_paused(["Drain", "Light", "Grill", "Tap"], true)
    codes = ["Maya", "Noor", "Olu"].map(name => post.cottage.book(name, has_address: true))
    anonymous().send(Server.checkout.stop_mail(codes[0]))
    for address in ["other@example.com", "MAYA@example.com"] {
      _ = post.cottage.set_address("Maya", address)
    }

    held = "Mail due once a thing is in use"
    expect shown(post) == "Mail stopped by the guest | {held} | {held}"

    Relay.refuse("", :recipient, "550 5.1.1 No such user")
    post.cottage.set_paused(["Drain"], false)
    reply(codes[1], start_form(codes[1])[0], :fine)
    _ = post.mail_by("03-01 09:01")
    expect shown(post)
      == "Mail stopped by the guest | Finished without mail | Mail refused. Check the address."
  })
}
