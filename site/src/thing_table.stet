// Every thing that's in use, with how recently it was confirmed.
import extra/data_table
import ../../src/things { ListedThing }
import ./thing_parts { LastConfirmed, NextLook, StandingBadge }
import ./wording

pub view ThingTable(house_id: Text, things: List<ListedThing>, children: view()) {
  live columns = [
    data_table.column("details.name", "Thing", cell_class: "wrap", also_shows: ["details.room"]),
    data_table.column("standing", "Status", cell_class: "card-top"),
    data_table.column("confirmed_at", "Last confirmed"),
    data_table.column("details.every_days", "How often"),
    data_table.column("days_left", "Next look"),
  ]
  live table = data_table.table(
    things.sorted_by(thing => thing.days_left),
    thing => thing.id,
    @columns,
    default_sort: "standing",
  )

  <header>
    <h2>"Everything on the list"</h2>
    <div class="row"><data_table.Search table={@table}/>children()</div>
  </header>
  <data_table.Table table={@table} label="Things" class="thing-table">
    view cell(thing, field) {
      match field {
        "details.name" => {
          <a class="row-link" href="/houses/{house_id}/things/{thing.id}">{thing.details.name}</a>
          <small class="room">{thing.details.room}</small>
        }
        "standing" => <StandingBadge standing={thing.standing}/>
        "confirmed_at" => <LastConfirmed thing={thing}/>
        "details.every_days" => "{wording.interval(thing.details.every_days)}"
        else => <NextLook thing={thing}/>
      }
    }
  </data_table.Table>
  if (@table.page_count) > 1 { <data_table.Footer table={@table}/> }
}
