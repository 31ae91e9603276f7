// Things that many houses have, which a host can list with one click.
import icons { Icon }
import ../../share/thing_details { Days, Hint, Room, ThingDetails, ThingName }
import ../../src/things { ListedThing }

// Each is something that a guest notices anyway, with no ladder or tools.
const ideas: List<ThingDetails> = [
  idea("Shower drain", "Bathroom", 14, "Did the water run away quickly?"),
  idea("Porch light", "Front door", 30, "Did it come on after dark?"),
  idea("Hot water", "Bathroom", 14, "Did it get hot, and stay hot?"),
  idea("Wi-Fi", "", 14, "Could you connect, and did it stay up?"),
  idea("Front door lock", "Front door", 30, "Did it lock and unlock without a struggle?"),
  idea("Fridge", "Kitchen", 30, "Did it keep things cold?"),
  idea("Dishwasher", "Kitchen", 45, "Did it drain, and leave the dishes clean?"),
  idea("Stove", "Kitchen", 60, "Did every burner that you tried heat up?"),
  idea("Toilet", "Bathroom", 30, "Did it flush, and then stop running?"),
  idea("Bedside lamps", "Bedroom", 60, "Did they all switch on?"),
  idea("TV remote", "Living room", 90, "Did it work the TV?"),
  idea("Washing machine", "", 90, "Did it finish without leaking?"),
]

fn idea(name: ThingName, room: Room, every_days: Days, hint: Hint) -> ThingDetails {
  ThingDetails { name, room, hint, every_days }
}

// A host with a list this long no longer needs prompting.
const long_list = 10

pub view Ideas(house_id: Text, listed: [ListedThing]) {
  live unlisted = ideas.filter(details => not is_listed(details.name, listed))

  if listed.size < long_list {
    <section class="ideas">
      <hgroup>
        <h2>"Ideas"</h2>
        <p>"Add any with a click. You can reword them afterward."</p>
      </hgroup>
      <div class="row">
        for details in @unlisted key details.name {
          <button
            aria-label="Add {details.name}"
            on.click={_ = await Server.things.add(house_id, details)}
          >
            <Icon name={icons.plus}/>
            {details.name}
          </button>
        }
      </div>
    </section>
  }
}

fn is_listed(name: Str, listed: [ListedThing]) -> Bool {
  listed.any(thing => thing.details.name.trim().equals_no_case_ascii(name))
}
