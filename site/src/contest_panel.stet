// A contest on its workshop's screen: how to start one, how it stands, and how to call it off.
import icons { Icon }
import widgets/dialog
import widgets/menus
import ../../share/limits { contest_lengths, fewest_players }
import ../../src/bar_views { BarView }
import ../../src/contest_views { ContestView }
import ../../src/contests
import ../../src/workshops { Details }
import ./contest_table { ContestTable }
import ./wording

pub view StartContestMenu(workshop: Details, first_bar: Int) {
  action start(length: Int) {
    skip if running

    await Server.contests.start(workshop.id, first_bar, length)
  }

  <menus.Menu disabled={workshop.toolmakers.size < fewest_players}>
    view label() { <Icon name={icons.trophy}/> "Start a contest" }
    for length in contest_lengths {
      <menus.MenuItem on.click={start(length)}>"{length} bars"</menus.MenuItem>
    }
  </menus.Menu>
}

// This goes below the bench, so that it never pushes the bar down the screen.
pub view ContestPanel(contest: ContestView, latest: BarView) {
  <div class="columns contest">
    <section class="stack">
      <h2>
        "Contest {contest.number} " <small class="muted">{wording.progress(contest)}</small>
      </h2>
      <ContestTable entrants={contest.entrants}/>
      if contest.status == :open and not contest.entrants.any(it => it.is_you) {
        <p class="muted">
          "You joined after it began, so you're a guest. Your points go in the standings."
        </p>
      }
    </section>
    if contest.status == :open { <Votes contest={contest} latest={latest}/> }
  </div>
}

view Votes(contest: ContestView, latest: BarView) {
  <section class="stack votes">
    <h2>"Calling it off"</h2>
    if latest.status == :in_play {
      <p class="muted">"Between bars, the entrants can vote to end this contest with no winner."</p>
    } else {
      <p class="muted">"It ends with no winner if all of these vote before the next bar starts."</p>
      <ul class="list">
        for voter in contest.voters key voter.name {
          <li>
            <div>
              {voter.name}
              if voter.is_you { <span class="muted">" (you)"</span> }
            </div>
            <span class="badge" class.warning={voter.has_voted}>
              if voter.has_voted { "Voted" } else { "Hasn't voted" }
            </span>
          </li>
        }
      </ul>
      if contest.voters.first_where(it => it.is_you) is some(you) {
        <div class="row">
          <button on.click={await vote(contest, latest.number, not you.has_voted)}>
            if you.has_voted { "Take back my vote" } else { "Vote to call it off" }
          </button>
        </div>
      }
    }
  </section>
}

// The last vote can't be taken back, so that one asks first.
fn vote(contest: ContestView, last_bar: Int, is_for: Bool) {
  is_last = is_for and contest.voters.all(it => it.has_voted or it.is_you)
  is_sure = not is_last
    or await dialog.confirm(
      "Call off contest {contest.number}?",
      detail: "Yours is the last vote, so it will end with no winner.",
      accept: "Call it off",
      is_destructive: true,
    )

  if is_sure {
    await Server.contests.vote(contest.workshop_id, last_bar, is_for)
  }
}
