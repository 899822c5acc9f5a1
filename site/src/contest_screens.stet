// Every contest that a workshop has had, and each one's table and bars.
import extra/data_table
import ../../src/contest_views
import ../../src/workshops
import ./contest_table { ContestTable }
import ./layout { Shell }
import ./past_bars { PastBar }
import ./verdict { Verdict }
import ./wording

view ContestList(id: Text) at "/workshops/{id}/contests" in Shell {
  live workshop = await Server.workshops.details(id)
  live contests = await Server.contest_views.list(id)
  live columns = [
    data_table.column("link", "Contest", sortable: false, has_data: false),
    data_table.column("bars", "Bars", sortable: false, has_data: false),
    data_table.column("result", "Result", sortable: false, cell_class: "wrap", has_data: false),
  ]
  live table = data_table.table(@contests, contest => "{contest.number}", @columns)

  <title>"Contests · {@workshop.name}"</title>
  <main class="flow">
    <header>
      <h1>"Contests"</h1>
      <a class="button" href="/workshops/{id}">"Back to the workshop"</a>
    </header>
    <data_table.Table table={@table} label="Contests" empty="No contests yet." cards={false}>
      view cell(contest, field) {
        match field {
          "link" => <a href="/workshops/{id}/contests/{contest.number}">
            "Contest {contest.number}"
          </a>
          "bars" => "{contest.played} of {contest.length}"
          _ if contest.status == :open => "Still open"
          else => "{wording.verdict(contest.status, contest.winners)}"
        }
      }
    </data_table.Table>
    if @table.page_count > 1 { <data_table.Footer table={@table}/> }
  </main>
}

view ContestScreen(id: Text, number: Int) at "/workshops/{id}/contests/{number}" in Shell {
  live workshop = await Server.workshops.details(id)
  live contest = await Server.contest_views.numbered(id, number)

  <title>"Contest {number} · {@workshop.name}"</title>
  <main class="flow">
    <header>
      <hgroup><h1>"Contest {number}"</h1><p>{wording.progress(@contest)}</p></hgroup>
      <nav class="row" aria-label="Contests">
        <a class="button ghost" href="/workshops/{id}/contests">"All contests"</a>
        <a class="button" href="/workshops/{id}">"Back to the workshop"</a>
      </nav>
    </header>
    if @contest.status != :open { <Verdict contest={@contest}/> }
    <ContestTable entrants={@contest.entrants}/>
    <section class="stack">
      <h2>"Replay a bar"</h2>
      if @contest.counted.is_empty() {
        <p class="empty">"It has no finished bars."</p>
      } else {
        <ul class="tiles">
          for bar_number in @contest.counted { <PastBar workshop_id={id} number={bar_number}/> }
        </ul>
      }
    </section>
  </main>
}
