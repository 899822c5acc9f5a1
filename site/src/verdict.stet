// Announces how a contest ended.
import icons { Icon }
import ../../src/contest_views { ContestView }
import ./wording

const spark_count = 14

pub view Verdict(contest: ContestView) {
  live winners = contest.entrants.filter(entrant => entrant.is_winner)

  // On a phone, the last move may have been made a long way down the bar.
  <div
    id="verdict"
    class="card verdict"
    class.won={not @winners.is_empty()}
    role="status"
    on.mount={Window.scroll_into_view("verdict")}
  >
    if not @winners.is_empty() {
      <div class="trophy" aria-hidden="true">
        for spark in 0..spark_count { <i style.rotate="{spark * 360 / spark_count}deg"></i> }
        <Icon name={icons.trophy}/>
      </div>
    }
    <h2>{wording.verdict(contest.status, @winners.map(winner => copy winner.name))}</h2>
    <p>
      if @winners.first() is some(best) {
        "{best.points.with_noun("point", "points")} and {best.nerve} nerve over {contest.length} bars."
      } else if contest.status == :called_off {
        "It has no winner. Any bars that were finished stay in the standings."
      } else {
        "No entrant matched a color on any of its {contest.length} bars."
      }
    </p>
  </div>
}
