// How each member has done, over all of the club's games.
import fields
import extra/data_table { column }
import ../../src/archive { Tally }
import ./layout { Narrow }

data Row { id: Text, name: Text, won: Int, drawn: Int, lost: Int, half_points: Int }
Row is fields.Fields

fn Row.new(tally: Tally) -> Row {
  Tally { id, name, won, drawn, lost } = tally
  Row { id, name, won, drawn, lost, half_points: 2 * won + drawn }
}

fn points(halves: Int) -> Text {
  if halves == 1 { "½" } else if halves % 2 == 1 { "{halves / 2}½" } else { "{halves / 2}" }
}

view StandingsScreen() at "/standings" in Narrow {
  live tallies = await Server.archive.tallies()
  live rows = @tallies.map(tally => Row(tally)).sorted_by(row => row.lost)
  live columns = [
    column("name", "Member"),
    column("won", "Won"),
    column("drawn", "Drawn"),
    column("lost", "Lost"),
    column("half_points", "Points"),
  ]
  live table = data_table.table(@rows, row => row.id, @columns, default_sort: "-half_points")

  <title>"Standings"</title>
  <header>
    <hgroup><h1>"Standings"</h1><p>"A win is worth a point, and a draw half."</p></hgroup>
  </header>
  <div class="card ledger">
    <data_table.Table
      table={@table}
      label="Standings"
      cards={false}
      empty="No game has been finished yet."
    >
      view cell(row, field) {
        if field == "half_points" {
          <strong>{points(row.half_points)}</strong>
        } else {
          "{@table.cell_text(row, field)}"
        }
      }
    </data_table.Table>
  </div>
  if @table.page_count > 1 { <data_table.Footer table={@table}/> }
}
