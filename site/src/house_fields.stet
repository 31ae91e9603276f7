// The fields for adding a house or editing one.
import editing { Draft }
import text_search
import widgets/combobox { Combobox }
import ../../share/house_details { HouseDetails }
import ../../src/houses
import ./layout { Field }

const max_matches = 8

pub view HouseFields(edit house: Draft<HouseDetails>) {
  <Field label="Name of the house" value={edit @house.name} placeholder="Dune Cottage" required/>
  <div class="field-pair">
    <TimeZoneField zone={edit @house.time_zone}/>
    <Field label="Usual checkout" type="time" value={edit @house.usual_checkout} required/>
  </div>
  <div>
    <label>
      "Welcome for guests (optional)"
      <textarea
        value={edit @house.welcome}
        placeholder="Thanks for staying! We live far away, so your eyes are a real help."
      ></textarea>
    </label>
  </div>
}

view TimeZoneField(edit zone: Draft<Text>) {
  live all_zones = Server.houses.time_zones()
  live matches = zones_matching(@all_zones else [], @zone.text())

  <div>
    <label>
      "Time zone at the house"
      <Combobox
        text={@zone.text()}
        options={@matches}
        mode={:auto_highlight}
        no_options="Try the nearest large city."
        placeholder="Type a city"
        form-part={edit @zone}
        on.input={@zone.set(value)}
        on.pick={@zone.set(value)}
      >
        view row(name) { {name.replace("_", " ")} }
      </Combobox>
    </label>
  </div>
}

fn zones_matching(names: [Text], typed: Str) -> List<Text> {
  wanted = text_search.fold(typed.trim().replace(" ", "_"))
  var matches = names.filter(name => may_suggest(name) and begins_a_word(name, wanted))
  matches.truncate(max_matches)
  matches
}

// Other names mislead: Etc/GMT+2 is two hours behind UTC, and EST has no summer time.
fn may_suggest(name: Str) -> Bool {
  (area, some(_)) = name.cut('/') else return name == "UTC"
  area is "Africa" | "America" | "Antarctica" | "Arctic" | "Asia" | "Atlantic" | "Australia"
    | "Europe" | "Indian" | "Pacific"
}

fn begins_a_word(name: Str, wanted: Str) -> Bool {
  folded = name.lower_ascii()
  folded.starts_with(wanted) or ["/", "_", "-"].any(gap => folded.contains("{gap}{wanted}"))
}
