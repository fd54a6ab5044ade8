// How each dancer has fared, up to and including the current round.
import fields
import extra/data_table { Query, column }
import /site/src/rules/attendance { Attendance }
import /site/src/rules/dancers { max_headcount }
import /site/src/rules/tally { Tally }
import ./badge { Badge }

const columns = [
  column("position", "Dancer"),
  column("dances", "Dances"),
  column("waits", "Waits"),
  column("partners", "Partners"),
]

// The figures that the table can be sorted by.
data Figures { position: Int, dances: Int, waits: Int, partners: Int }
Figures is fields.Fields

fn figures(position: Int, tally: Tally) -> Figures {
  Figures { position, dances: tally.dances, waits: tally.waits, partners: tally.partners() }
}

pub view SoFar(attendance: Attendance, round: Size) {
  var query = Query { page_size: 2 * max_headcount }
  live standings = attendance.so_far(round)
  live rows = List.filled_by(@standings.size, at => figures(at, @standings[at].tally))
  live table =
    data_table.table(@rows, row => "{row.position}", columns, @query, on.query: @query = value)

  <section class="so-far">
    <h3>"Up to and including round {round + 1}"</h3>
    <data_table.Table table={@table} label="Dances so far" cards={false} class="figures">
      view cell(row, field) {
        if field != "position" {
          "{@table.cell_text(row, field)}"
        } else if @standings.get(row.position) is some(standing) {
          <Badge dancer={standing.dancer}/>
          if standing.has_left { <span class="has-left">" has left"</span> }
        }
      }
    </data_table.Table>
  </section>
}
