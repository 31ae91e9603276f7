// Every thing that's in use, with how recently it was confirmed.
import fields
import extra/data_table
import ../../src/things { ListedThing }
import ./thing_parts { FlagBadge, LastConfirmed, NextLook, StandingBadge, label_of }
import ./wording

// The search goes by a row's fields, so this has the status in the words that the host sees.
data Row { thing: ListedThing, status: Text }

Row is fields.Fields

pub view ThingTable(house_id: Text, things: List<ListedThing>, children: view()) {
  live columns = [
    data_table.column("thing.details.name", "Thing", cell_class: "wrap", also_shows: [
      "thing.details.room", "status",
    ]),
    data_table.column("thing.standing", "Status", cell_class: "card-top", searchable: false),
    data_table.column("thing.confirmed_at", "Last confirmed", searchable: false),
    data_table.column("thing.details.every_days", "How often", searchable: false),
    data_table.column("thing.days_left", "Next look", searchable: false),
  ]
  live rows = things.map(thing => Row { thing, status: label_of(thing.standing) })
  live table = data_table.table(
    @rows.sorted_by(row => row.thing.days_left),
    row => row.thing.id,
    @columns,
    default_sort: "thing.standing",
  )

  <header>
    <h2>"Everything on the list"</h2>
    <div class="row"><data_table.Search table={@table}/>children()</div>
  </header>
  <data_table.Table table={@table} label="Things" class="thing-table">
    view cell(row, field) {
      thing = row.thing
      match field {
        "thing.details.name" => {
          <a class="row-link" href="/houses/{house_id}/things/{thing.id}">{thing.details.name}</a>
          if thing.is_flagged { " " <FlagBadge/> }
          <small class="room">{thing.details.room}</small>
        }
        "thing.standing" => <StandingBadge standing={thing.standing}/>
        "thing.confirmed_at" => <LastConfirmed thing={thing}/>
        "thing.details.every_days" => "{wording.interval(thing.details.every_days)}"
        else => <NextLook thing={thing}/>
      }
    }
  </data_table.Table>
  if (@table.page_count) > 1 { <data_table.Footer table={@table}/> }
}
