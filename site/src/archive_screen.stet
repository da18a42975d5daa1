// Every finished game, each with a link to step through it.
import fields
import extra/data_table { DataTable, column }
import widgets/relative_time { RelativeTime }
import ../../src/archive { Entry }
import ./game_words
import ./layout { Club }

// The table searches and sorts by `players`, and shows `white` and `black`.
data Row {
  id: Text,
  white: Text,
  black: Text,
  players: Text,
  title: Text,
  verdict: Text,
  moves: Int,
  ended_at: Moment,
}

Row is fields.Fields

fn Row.new(entry: Entry) -> Row {
  Row {
    id: entry.id,
    white: entry.white,
    black: entry.black,
    players: "{entry.white} – {entry.black}",
    title: entry.title,
    verdict: game_words.verdict(entry.outcome, entry.white, entry.black),
    moves: entry.plies.ceil_div(2),
    ended_at: entry.ended_at,
  }
}

view ArchiveScreen() at "/archive" in Club {
  live entries = await Server.archive.list()
  live rows = @entries.map(entry => Row(entry))
  live columns = [
    column("players", "White – Black"),
    column("title", "Game", filter: true),
    column("verdict", "Result"),
    column("moves", "Moves"),
    column("ended_at", "Ended"),
  ]
  live table = data_table.table(@rows, row => row.id, @columns, default_sort: "-ended_at")

  <title>"Archive"</title>
  <header>
    <hgroup><h1>"Archive"</h1><p>"Open any finished game to step through it."</p></hgroup>
  </header>
  <div class="card ledger">
    <DataTable table={@table} label="Finished games" empty="No game has been finished yet.">
      view cell(row, field) {
        match field {
          "players" => <a class="row-link" href="/games/{row.id}">
            // A browser would swap two names that run from right to left, unless each is isolated.
            <bdi>{row.white}</bdi> " – " <bdi>{row.black}</bdi>
          </a>
          "ended_at" => <RelativeTime at={row.ended_at} is_past={true}/>
          else => "{@table.cell_text(row, field)}"
        }
      }
    </DataTable>
  </div>
}
