// The atlas, which lists the wrecks whose charts have been drawn. It opens over the page, so
// looking at it leaves the search as it was.
import browser
import fields
import extra/data_table { Query, column }
import widgets/dialog
import ./chart_sheet { ChartSheet }
import ./expedition
import ./finds
import ./logbook { Logbook }
import ./ship
import ./voyage { atlas_size }

data Row { site: Int, ship: Text, chests: Int, aboard: Int, haul: Int, spent: Int, profit: Int }

Row is fields.Fields

fn row_for(log: Logbook) -> Row {
  seabed = log.seabed()
  Row {
    site: log.site,
    ship: ship.name(log.site),
    chests: finds.count_chests(finds.raised(log, seabed)),
    aboard: seabed.manifest.gold().count,
    haul: finds.haul(log, seabed),
    spent: log.spent(),
    profit: finds.profit(log, seabed),
  }
}

pub view Atlas() {
  var is_open = false

  <button class="ghost" on.click={@is_open = true}>"Atlas"</button>
  if @is_open {
    <dialog.Dialog class="atlas" aria-label="The atlas" on.close={@is_open = false}>
      <header class="row">
        <h2>"The atlas"</h2>
        <button class="end" on.click={@is_open = false}>"Close"</button>
      </header>
      if expedition.atlas.is_empty() {
        <p class="muted">"The atlas is empty. It gains a wreck when you draw its chart."</p>
      } else {
        <p class="muted">"Choose a ship to see her chart."</p>
        <Wrecks/>
      }
    </dialog.Dialog>
  }
}

view Wrecks() {
  var opened: Int? = none
  var query = Query { page_size: atlas_size }

  live rows = expedition.atlas.map(row_for)
  live columns = [
    column("site", "No."),
    column("ship", "Ship"),
    column("chests", "Chests"),
    column("haul", "Haul"),
    column("spent", "Spent"),
    column("profit", "Profit"),
  ]
  live listing =
    data_table.table(@rows, row => "{row.site}", @columns, @query, on.query: @query = value)

  <data_table.Table table={@listing} label="Charted wrecks" class="wrecks">
    view cell(row, field) {
      match field {
        "site" => "Wreck {row.site}"
        "ship" => <button
          class="link row-link"
          aria-label="{row.ship}: see the chart of wreck {row.site}"
          on.click={@opened = row.site}
        >
          {row.ship}
        </button>
        "chests" => "{row.chests} of {row.aboard}"
        "haul" => "{row.haul.with_commas()}"
        "spent" => "{row.spent.with_commas()}"
        else => "{finds.signed(row.profit)}"
      }
    }
  </data_table.Table>
  if expedition.atlas.first_where(it => it.site == @opened) is some(log) {
    <OldChart key={log.site} log={log} on.close={@opened = none}/>
  }
}

view OldChart(log: Logbook, on.close) {
  <dialog.Dialog class="old-chart" aria-label="The chart of wreck {log.site}" on.close={on.close()}>
    <div class="row">
      <button on.click={on.close()}>"Back to the atlas"</button>
      <button class="end" on.click={chart_sheet.save(log)}>"Save as a picture"</button>
    </div>
    <ChartSheet id="old-chart" log={log}/>
  </dialog.Dialog>
}
