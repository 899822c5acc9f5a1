// The places, points and nerve of a contest's entrants.
import extra/data_table
import ../../src/contest_views { Entrant }
import ./player_name { PlayerName }

pub view ContestTable(entrants: List<Entrant>) {
  live columns = [
    data_table.column("place", "Place", sortable: false),
    data_table.column("name", "Entrant", sortable: false, cell_class: "wrap"),
    data_table.column("points", "Points", sortable: false),
    data_table.column("nerve", "Nerve", sortable: false),
  ]
  live table = data_table.table(entrants, entrant => entrant.id, @columns)

  <div class="stack contest-table">
    <data_table.Table table={@table} label="Contest table" cards={false}>
      view cell(entrant, field) {
        if field == "name" {
          <PlayerName name={entrant.name} is_you={entrant.is_you}/>
        } else {
          "{@table.cell_text(entrant, field)}"
        }
      }
    </data_table.Table>
    <small class="muted">
      "Nerve breaks ties. Each match earns its heat above the bottom of its band."
    </small>
  </div>
}
