// Where an invitation's link leads. Someone who isn't signed in is asked to do that first.
import router
import ../../src/cohosts
import ./layout { HostLayout }

view InvitationScreen(code: Text) at "/invitations/{code}" in HostLayout {
  live offer = await Server.cohosts.offer(code)

  <title>"You're invited"</title>
  <div class="card stack short-form">
    <h1>"Help look after {@offer.house_name}"</h1>
    <p>
      "{@offer.owner_name} has invited you to co-host. You'll see what guests report, and can record repairs."
    </p>
    <button
      class="primary"
      on.click={
        house_id = await Server.cohosts.accept(code)
        router.replace("/houses/{house_id}")
      }
    >
      "Become a co-host"
    </button>
  </div>
}
