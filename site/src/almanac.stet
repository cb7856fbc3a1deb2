// The record of every harvest so far.
import fields
import extra/data_table
import widgets/dialog
import ./play
import ./rules/game { Harvest }

data YearRow {
  year: Int,
  kilos: Int,
  cracks: Int,
  helpers: Int,
  score: Int?,
  rank: Int?,
  prize: Text,
}

YearRow is fields.Fields

const columns = [
  data_table.column("year", "Year", width: 62, numeric: true),
  data_table.column("kilos", "Kilos", width: 72, numeric: true),
  data_table.column("cracks", "Cracks", width: 84, numeric: true),
  data_table.column("helpers", "Helpers", width: 90, numeric: true),
  data_table.column("score", "Score", width: 78, numeric: true),
  data_table.column("rank", "Place", width: 76, numeric: true),
  data_table.column("prize", "Prize", sortable: false, width: 190),
]

fn rows_of(earlier: [Harvest], latest: Harvest?) -> List<YearRow> {
  var rows = List<YearRow>()
  for harvest in earlier { rows.push(row_of(rows.size + 1, harvest)) }
  if latest is some(harvest) { rows.push(row_of(rows.size + 1, harvest)) }
  rows
}

fn row_of(year: Int, harvest: Harvest) -> YearRow {
  YearRow {
    year,
    kilos: harvest.kilos,
    cracks: harvest.cracks,
    helpers: harvest.helpers,
    score: harvest.standing?.score,
    rank: harvest.standing?.rank,
    prize: harvest.prize().label,
  }
}

pub view Almanac(on.close) {
  live rows = rows_of(play.game.earlier_years, play.harvest)
  live records = data_table.table(@rows, row => "{row.year}", columns, is_paged: false)
  live seed = play.garden.seed

  <dialog.Dialog class="book" aria-label="Almanac" on.close={on.close()}>
    <h2>"Almanac"</h2>
    <p>"This year's seed has vigor {@seed.vigor} and suppleness {@seed.suppleness}."</p>
    <data_table.Table table={@records} label="Harvests" empty="No turnip has come up yet."/>
    <footer><button class="primary" on.click={on.close()}>"Back to the garden"</button></footer>
  </dialog.Dialog>
}
