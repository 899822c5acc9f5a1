// The points that each toolmaker has scored in a workshop.
import extra/data_table
import ../../src/standings { Standing }
import ./player_name { PlayerName }

pub view StandingsTable(standings: List<Standing>, children: view()) {
  live columns = [
    data_table.column("place", "Place", sortable: false),
    data_table.column("name", "Toolmaker", sortable: false, cell_class: "wrap"),
    data_table.column("points", "Points", sortable: false),
    data_table.column("pairs", "Pairs", sortable: false),
    data_table.column("bars", "Bars", sortable: false),
    data_table.column("contests_won", "Contests won", sortable: false),
  ]
  live table = data_table.table(standings, standing => standing.id, @columns)

  <section class="stack standings">
    <h2>"Standings"</h2>
    if standings.is_empty() {
      <p class="empty">"Finish a bar to get on the board. Each exact match is a point."</p>
    } else {
      <data_table.Table table={@table} label="Standings" cards={false}>
        view cell(standing, field) {
          if field == "name" {
            <PlayerName name={standing.name} is_you={standing.is_you}/>
          } else {
            "{@table.cell_text(standing, field)}"
          }
        }
      </data_table.Table>
      if @table.page_count > 1 { <data_table.Footer table={@table}/> }
      <small class="muted">"A pair is a bar on which both colors were matched."</small>
    }
    children()
  </section>
}
