import server/scenarios {
  becomes_true, checkpoint, consistently, kill, last_as_reply, set_peer, start,
}
import ./checkout { cottage_with, reply, start_form }
import ./cohosts { add_cohost }
import ./main { play }

test "each host is mailed about a fault, and about no other answer" with scenarios {
  play(() => {
    cottage = cottage_with(["Drain", "Porch\r\nlight", "Oven"])
    (_, maya, since) = (add_cohost(cottage, "rui"), cottage.next_guest("Maya"), checkpoint())
    _ = start_form(maya)
    reply(maya, "Drain", :fine)
    reply(maya, "Oven", :unused)
    reply(maya, "Porch\r\nlight", :faulty, "It flickers")
    expect becomes_true(20s, () => since.outgoing_calls("MAIL").size == 2)
    expect consistently(20s, () => since.outgoing_calls("MAIL").size == 2)

    link = "https://app.example/houses/{cottage.id}/things/{cottage.thing("Porch\r\nlight").id}"
    for host in ["ann", "rui"] {
      received = last_as_reply(since.outgoing_calls("MAIL {host}@example.com"))
      expect received.header("subject") == "Fault at Dune Cottage: Porch light"
      expect received.contains("It flickers") and received.contains(link)
    }

    expect since.places_reached("Maya").is_empty() and since.places_reached(maya).is_empty()
  })
}

test "a notice outlasts an outage and a restart, but not its host's removal" with scenarios {
  play(() => {
    cottage = cottage_with(["Lamp"])
    ((_, rui_id), maya) = (add_cohost(cottage, "rui"), cottage.next_guest("Maya"))
    _ = start_form(maya)
    set_peer("smtp", :down)
    reply(maya, "Lamp", :faulty)
    cottage.host.send(Server.cohosts.remove(cottage.id, rui_id))
    kill()

    since = checkpoint()
    set_peer("smtp", :ok)
    start([])
    expect becomes_true(15m, () => since.outgoing_calls("MAIL ann@example.com").size == 1)
    expect consistently(2m, () => since.outgoing_calls("MAIL").size == 1)
  })
}
