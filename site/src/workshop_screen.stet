// A workshop's screen.
import icons { Icon }
import ../../src/bar_views
import ../../src/contest_views
import ../../src/standings
import ../../src/workshops
import ./bench { Bench }
import ./bowing_out { BowOutButton }
import ./contest_panel { ContestPanel }
import ./departures { LeaveButton, TakeoverOffer }
import ./layout { Shell }
import ./move_log { MoveLog }
import ./past_bars { PastBars }
import ./standings_table { StandingsTable }
import ./toolmakers { Toolmakers }
import ./verdict { Verdict }
import ./your_turn { WorkshopTitle, has_moves_to_make }

view WorkshopScreen(id: Text) at "/workshops/{id}" in Shell {
  live workshop = await Server.workshops.details(id)
  live latest = await Server.bar_views.latest(id)
  live contest = await Server.contest_views.current(id)
  live standings = await Server.standings.list(id)
  live open_contest = if @contest?.status == :open { copy @contest } else { none }

  <WorkshopTitle workshop={@workshop} latest={@latest}/>
  <main class="flow">
    <header>
      <h1>{@workshop.name}</h1>
      <div class="row">
        if @latest is some(bar) and has_moves_to_make(bar) {
          <BowOutButton key={bar.number} bar={bar}/>
        }
        <LeaveButton workshop={@workshop}/>
      </div>
    </header>
    if @workshop.may_take_over { <TakeoverOffer workshop_id={id}/> }
    if @contest is some(ended) and ended.status != :open { <Verdict contest={ended}/> }
    <Bench workshop={@workshop} latest={@latest} open_contest={@open_contest}/>
    if @contest is some(contest) and @latest is some(bar) {
      <ContestPanel contest={contest} latest={bar}/>
    }
    <div class="columns">
      if @latest is some(bar) {
        <MoveLog bar={bar}/>
        <StandingsTable standings={@standings}>
          if @workshop.contest_count > 0 {
            <div class="row">
              <a class="button" href="/workshops/{id}/contests">
                <Icon name={icons.trophy}/>
                "All contests"
              </a>
            </div>
          }
        </StandingsTable>
      }
      <Toolmakers workshop={@workshop}/>
    </div>
    if @latest is some(bar) { <PastBars latest={bar}/> }
  </main>
}
