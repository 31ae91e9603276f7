import test_tabs { css, open_tab }
import server/scenarios { TestClient, move_clock, wait }
import ./checkout
import ./main { play }
import ./scenes/accounts { join_by_form, joined }
import ./scenes/cottage { cottage_with }
import ./scenes/guest { reply, start_form }

test "a newcomer joins by the owner's link, and is later removed" with scenarios, test_tabs {
  play(() => {
    cottage = cottage_with(["Lamp"])
    desk = cottage.host.open_tab("/houses/{cottage.id}/settings")
    desk.click("Invite a co-host")
    desk.click("Copy invitation")
    code = Text((desk.copied() else "").cut_last('/').1 else "")

    phone = open_tab("/invitations/{code}")
    expect phone.is_visible("To accept your invitation, sign in or create an account.")
    join_by_form(phone, "rui")
    phone.click("Become a co-host")
    expect phone.texts(css("h1")) == ["Dune Cottage"] and phone.texts(css("tbody a")) == ["Lamp"]

    desk.reload()
    expect desk.texts(css(".team li small")) == ["Owner", "Co-host"]
    desk.click("Remove rui")
    desk.click("Remove them")
    phone.reload()
    expect phone.is_visible("That house isn't one of yours.")
  })
}

test "a co-host records a repair, can't answer for a guest, and leaves" with scenarios, test_tabs {
  play(() => {
    cottage = cottage_with(["Lamp"])
    ((rui, _), maya) = (cottage.add_cohost("rui"), cottage.next_guest("Maya"))
    expect rui.send(Server.checkout.start(maya)) fails e and e.kind is :forbidden
    _ = start_form(maya)
    reply(maya, "Lamp", :faulty)
    cottage.as_host(rui).repair("Lamp")

    tab = rui.open_tab("/")
    expect tab.texts(css(".houses h2, .houses .badge")) == ["Dune Cottage", "1 to recheck"]
    tab.visit("/houses/{cottage.id}/settings")
    expect tab.texts(css(".team button")) == ["Leave"]
    tab.click("Leave")
    tab.click("Stop hosting")
    expect tab.is_visible("Start with your first house")
  })
}

test "only the owner invites or removes others, and nobody removes the owner" with scenarios {
  play(() => {
    cottage = cottage_with([])
    ((rui, _), (_, eve_id)) = (cottage.add_cohost("rui"), cottage.add_cohost("eve"))
    owner_id = copy rui.send(Server.cohosts.team(cottage.id)).hosts[0].id
    expect rui.send(Server.cohosts.invite(cottage.id)) fails e and e.kind is :forbidden
    expect rui.send(Server.cohosts.withdraw(cottage.id)) fails e and e.kind is :forbidden
    expect rui.send(Server.cohosts.remove(cottage.id, eve_id)) fails e and e.kind is :forbidden
    for host in [rui, copy cottage.host] {
      expect host.send(Server.cohosts.remove(cottage.id, owner_id)) fails e and e.kind is :forbidden
    }
  })
}

test "an invitation ends once it's replaced, withdrawn, a week old or used" with scenarios {
  play(() => {
    cottage = cottage_with([])
    (ann, rui, eve) = (copy cottage.host, joined("rui"), joined("eve"))
    inviting = Server.cohosts.invite(cottage.id)
    (replaced, withdrawn) = (ann.send(inviting), ann.send(inviting))
    expect_ended(rui, replaced)
    ann.send(Server.cohosts.withdraw(cottage.id))
    expect_ended(rui, withdrawn)

    expired = ann.send(inviting)
    move_clock(24h * 7)
    expect_ended(rui, expired)

    used = ann.send(inviting)
    expect ann.send(Server.cohosts.accept(used)) fails e and e.message.contains("already host")
    expect rui.send(Server.cohosts.accept(used)) == cottage.id
    expect_ended(eve, used)
  })
}

fn expect_ended(person: TestClient, code: Str) {
  expect person.send(Server.cohosts.offer(code)) fails e and e.kind is :not_found
  expect person.send(Server.cohosts.accept(code)) fails e
    and e.message.contains("Ask for a new one")
}

test "a withdrawn link isn't offered again when another invitation is made"
    with scenarios, test_tabs {
  play(() => {
    cottage = cottage_with([])
    desk = cottage.host.open_tab("/houses/{cottage.id}/settings")
    desk.click("Invite a co-host")
    desk.click("Withdraw it")
    _ = cottage.host.send(Server.cohosts.invite(cottage.id))
    wait(5s)
    expect desk.is_visible("Withdraw it") and not desk.is_visible("Copy invitation")
  })
}

type Twist = made_here | made_elsewhere | reply_lost | withdrawn

test "any invitation link that the page shows is one that works" with scenarios, test_tabs {
  set_time_limit(2m)
  twists = [Twist.made_here, each(Twist.all), each(Twist.all)]
  play(() => {
    (cottage, rui) = (cottage_with([]), joined("rui"))
    desk = cottage.host.open_tab("/houses/{cottage.id}/settings")
    for twist in twists {
      if twist is :made_elsewhere {
        _ = cottage.host.send(Server.cohosts.invite(cottage.id))
      } else {
        if desk.is_visible("Withdraw it") { desk.click("Withdraw it") }
        if twist is :reply_lost {
          desk.set_network(:lost_reply(1), only: "/_calls/cohosts/invite")
        }

        if twist is not :withdrawn { desk.click("Invite a co-host") }
      }

      wait(10s)
      shown = desk.texts(css(".team .message"))
      if twist is :made_here { expect shown.size == 1 }
      for link in shown {
        reading = Server.cohosts.offer(link.cut_last('/').1 else "")
        expect rui.post_call(reading).status() == 200
      }
    }
  })
}
