// Starts the server, which embeds the built page. Its settings are HOST, PORT, HOSTS, DATA,
// STET_BEHIND_PROXY and those in mail_settings.stet.

import cores
import settings
import system
import server/backend
import server/built_page
import server/compression
import server/config
import server/earlier_pages
import server/http
import server/private_rows
import server/saved_state
import ./access
import ./bookings
import ./checkout
import ./cohosts
import ./guest_mail
import ./guest_privacy  // This and house_privacy are only imported so that their claims are proved.
import ./history
import ./house_privacy
import ./houses
import ./outbox
import ./overview
import ./repairs
import ./routes
import ./state { database }
import ./stays
import ./things

// A guest's name, address and link can only be read for the house's hosts, for whoever has that
// link, or to mail that guest.
claim never uses private_rows.read_as except [access.Host.guest, access.visit, access.addressee]
claim never uses access.addressee except [outbox.owed]
claim never uses outbox.owed except [guest_mail.queue_owed, guest_mail.send]

// These are all that a guest's link is good for. Give any other a proof in guest_privacy.stet too.
claim never uses access.visit except [
  checkout.page,
  checkout.start,
  checkout.answer,
  checkout.stop_mail,
]

// A new export that opens a house has to be listed here, as a reminder to give it a HouseCall in
// house_privacy.stet. `houses.list` needs none, since it takes no id.
claim never uses access.host except [
  houses.list, houses.details, houses.update, overview.summary, history.of_thing,
  things.list, things.one, things.add, things.update, things.set_paused, things.set_flagged,
  things.delete, repairs.needed, repairs.record,
  stays.current, stays.past, stays.add, stays.update, stays.replace_link, stays.remove,
  bookings.paste,
  cohosts.team, cohosts.invite, cohosts.withdraw, cohosts.remove,
]

fn main() {
  system.private_file_modes()  // so that this machine's other users can't read what it saves
  host = settings.host("HOST") else "127.0.0.1"
  port = settings.port("PORT") else 8080
  routes.config().validate(host)  // so that a bad setting stops it before it upgrades the data
  var page = built_page.load()
  with saved_state.Store = database.open(state.store_options) {
    // After a deploy, a returning visitor then downloads only what has changed in the scripts.
    earlier_pages.remember(edit page, database.upload_folder().path)

    // Up to four cores serve requests. They share what's provided above, and each has its own
    // copy of anything that's created inside this call (stet doc SERVICE.cores).
    cores.each(config.core_count(port), _ => {
      http.serve(
        host,
        port,
        routes.config(),
        routes.identify,
        backend.error_response,
        store: database.upkeep(),
        router => {
          routes.add(edit router)

          router.public_page("GET /*", page)
          router.health("/healthz", () => true)
        },
        order: compression.Gzipped(),
      )
    })
  }
}
