// A house, and all that its host does and sees there. Things and guests go by their names.
import calls { Edit, Seen }
import test_tabs { css }
import server/scenarios { TestClient }
import ../../share/fault { Fault }
import ../../share/house_details { HouseDetails }
import ../../share/stay_details { StayDetails }
import ../../share/thing_details { Days, Note, ThingDetails }
import ../bookings { Pasted }
import ../cohosts
import ../houses
import ../overview
import ../repairs
import ../stays { ListedStay }
import ../things { ListedThing }
import ./accounts { joined }
import ./samples { as_email, house_named, leaving }

pub data Cottage { host: TestClient, id: Text }

// ## The house

// Ann joins, adds a house and lists these things.
pub fn cottage_with(names: [Str], time_zone: Str = "UTC") -> Cottage {
  cottage = add_house(joined("ann"), time_zone: time_zone)
  for name in names { _ = cottage.add_thing(name) }
  cottage
}

pub fn add_house(host: TestClient, name: Str = "Dune Cottage", time_zone: Str = "UTC") -> Cottage {
  Cottage { host, id: host.send(Server.houses.add(house_named(name, time_zone))) }
}

pub fn Cottage.set_time_zone(self, time_zone: Str) {
  was = @host.send(Server.houses.details(@id))
  _ = @host.send(Server.houses.update(@id, Edit.of(was, HouseDetails { ..was, time_zone })))
}

// Returns a new co-host, and their account's id.
pub fn Cottage.add_cohost(self, name: Str) -> (TestClient, Text) {
  cohost = joined(name)
  _ = cohost.send(Server.cohosts.accept(@host.send(Server.cohosts.invite(@id))))
  me = cohost.send(Server.cohosts.team(@id)).hosts.first_where(it => it.is_me)
  (cohost, me?.id else panic("they aren't listed"))
}

// The same house, with someone else making the calls.
pub fn Cottage.as_host(self, host: TestClient) -> Cottage { Cottage { host, id: @id } }

// ## Things

pub fn Cottage.add_thing(self, name: Str, every_days: Days = 30) -> Text {
  @host.send(Server.things.add(@id, ThingDetails { name, every_days }))
}

pub fn Cottage.things(self) -> List<ListedThing> { @host.send(Server.things.list(@id)) }

pub fn Cottage.thing(self, name: Str) -> ListedThing {
  @things().first_where(it => it.details.name == name) else panic("it isn't listed")
}

pub fn Cottage.set_paused(self, names: [Str], is_paused: Bool) {
  for name in names {
    @host.send(Server.things.set_paused(@id, @thing(name).id, is_paused))
  }
}

pub fn Cottage.set_flagged(self, name: Str, is_flagged: Bool = true) {
  @host.send(Server.things.set_flagged(@id, @thing(name).id, is_flagged))
}

pub fn Cottage.flagged(self) -> List<Text> {
  @things().filter(it => it.is_flagged).map(it => Text(it.details.name))
}

pub fn Cottage.delete_thing(self, name: Str) {
  shown = @thing(name)
  @host.send(Server.things.delete(@id, shown.id, Seen.of(shown.details)))
}

// What the host is told that the next guest will be asked about.
pub fn Cottage.preview(self) -> List<Text> {
  @host.send(Server.overview.summary(@id)).up_next.map(it => Text(it.thing.details.name))
}

// ## Faults

pub fn Cottage.faults(self) -> List<Fault> { @host.send(Server.repairs.needed(@id)) }

pub fn Cottage.fault(self, name: Str) -> Fault {
  @faults().first_where(it => it.thing_name == name) else panic("it isn't faulty")
}

pub fn Cottage.repair(self, name: Str, note: Note = "") {
  @host.send(Server.repairs.record(@id, Seen.of(@fault(name).summary()), note))
}

// ## Stays

pub fn Cottage.add_stay(self, details: StayDetails) -> ListedStay {
  id = @host.send(Server.stays.add(@id, details))
  @current_stays().first_where(it => it.id == id) else panic("it isn't listed")
}

// Returns the new guest's code. Their address, if they have one, is their name at example.com.
pub fn Cottage.book(
  self,
  name: Str,
  day: Str = "2027-03-01",
  at: Str = "11:00",
  has_address: Bool = false,
) -> Text {
  address: Text = "{name}@example.com"
  @add_stay(leaving(name, day, at, if has_address { address } else { none })).code
}

// Books a guest who checks out at the house's next usual time.
pub fn Cottage.next_guest(self, name: Str) -> Text {
  @book(name, "{@host.send(Server.stays.current(@id)).next_day}")
}

pub fn Cottage.paste(self, text: Str) -> Pasted { @host.send(Server.bookings.paste(@id, text)) }

pub fn Cottage.current_stays(self) -> List<ListedStay> {
  @host.send(Server.stays.current(@id)).stays
}

// This has only the first page of those that are past.
pub fn Cottage.all_stays(self) -> List<ListedStay> {
  @current_stays() + @host.send(Server.stays.past(@id, none)).stays
}

pub fn Cottage.stay(self, name: Str) -> ListedStay {
  @all_stays().first_where(it => it.details.guest_name == name) else panic("they aren't listed")
}

// What the Guests screen says about each guest's mail. The test needs `with test_tabs`.
pub fn Cottage.mail_shown(self) -> Text {
  tab = @host.open_tab("/houses/{@id}/guests")
  text = tab.texts(css(".mail-status")).join(" | ")
  tab.close()
  text
}

// Returns the guest's code afterward.
pub fn Cottage.set_address(self, name: Str, address: Str?) -> Text {
  was = @stay(name)
  change = Edit.of(was.details, StayDetails { ..was.details, address: address.map(as_email) })
  _ = @host.send(Server.stays.update(@id, was.id, change))
  @stay(name).code
}

// Returns the guest's new code.
pub fn Cottage.replace_link(self, name: Str) -> Text {
  @host.send(Server.stays.replace_link(@id, @stay(name).id))
  @stay(name).code
}

pub fn Cottage.remove_stay(self, name: Str) {
  shown = @stay(name)
  @host.send(Server.stays.remove(@id, shown.id, Seen.of(shown.details)))
}
