// The table of contacts, for comparing them before a dive.
import fields
import extra/data_table { column }
import ./contacts { Entry }
import ./desk
import ./expedition
import ./finds
import ./plane { Point }
import ./ruler { Estimate }

data Row { number: Int, thing: Size, height: Int?, height_label: Text, distance: F64?, found: Text }

Row is fields.Fields

fn row_for(entry: Entry, estimate: Estimate?, wreck: Point?) -> Row {
  Row {
    number: entry.number,
    thing: entry.contact.thing,
    height: estimate?.decimeters(),
    height_label: estimate?.label() else "–",
    distance: wreck.map(hull => (entry.at - hull).length()),
    found: if entry.found is some(shape) { finds.name(shape) } else { "–" },
  }
}

pub view ContactList() {
  // Each reading takes a ping, so these follow the logbook alone, and not every new sighting.
  live estimates =
    expedition.log.contacts.map(it => contacts.estimate(it, expedition.log, expedition.bottom))

  live rows = desk.entries.map(entry => row_for(entry, @estimates[entry.number - 1], desk.wreck))
  live columns = [
    column("number", "No."),
    column("height", "Height"),
    column("distance", "To wreck"),
    column("found", "Found"),
  ]
  live listing = data_table.table(@rows, row => "{row.number}", @columns, is_paged: false)

  <data_table.Table table={@listing} label="Contacts" class="contacts" cards={false}>
    view cell(row, field) {
      match field {
        "number" => <button
          class="link row-link"
          aria-label="Study contact {row.number}"
          aria-current={row.number == desk.studied?.number}
          on.click={desk.study(row.thing)}
        >
          "{row.number}"
        </button>
        "height" => "{row.height_label}"
        "distance" => if row.distance is some(meters) { "{meters.to_fixed(0)} m" } else { "–" }
        else => "{@listing.cell_text(row, field)}"
      }
    }
  </data_table.Table>
}
