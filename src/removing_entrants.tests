import server/scenarios { wait }
import ./bars
import ./contests
import ./departures
import ./friends { Friends, without_cy }
import ./main { play }
import ./membership
import ./scripted_bars { after_bo_goes, play_bars, start_next_bar, until_bo_goes }
import ./scripted_contests { contest_of, in_contest, start_contest, table_of }

with scenarios

const refusal = "They're in the open contest, so you can only remove them if they walked away from the latest bar."

fn remove(shed: Friends, name: Str) {
  shed.ann.send(Server.departures.remove(shed.id, shed.id_of(name)))
}

fn skip_bo(shed: Friends) {
  wait(90s)
  shed.move(shed.ann, :skip)
}

test "an entrant is only removed once they've walked away, and can still win" {
  play(() => {
    shed = in_contest()
    play_bars(shed, [:second_scores])
    expect remove(shed, "Bo") fails e and e.message == refusal

    // His first turn is skipped, but he comes back.
    start_next_bar(shed)
    skip_bo(shed)
    shed.take_turns([:quench(1), :quench(0), :quench(3), :quench(2)])
    expect remove(shed, "Bo") fails e and e.message == refusal

    start_next_bar(shed)
    shed.take_turns([:torch(0)])
    wait(90s)
    shed.ann.send(Server.bars.scrap(shed.id, 3))
    remove(shed, "Bo")
    expect contest_of(shed).status == :open

    // Ann makes no match, and the apprentice is a guest.
    shed.ann.send(Server.membership.add_apprentice(shed.id))
    start_next_bar(shed)
    shed.quench_out()
    expect table_of(shed) == ["1 Bo 1 0 wins", "2 Ann 0 0"]
  })
}

// Bo's every turn is skipped, until the rounds run out.
fn finish_without_bo(shed: Friends) {
  while shed.seen_by(shed.ann).status == :in_play {
    shown = shed.seen_by(shed.ann)
    if shown.players[shown.seat].is_you { shed.move(shed.ann, :torch(0)) } else { skip_bo(shed) }
  }
}

test "someone whose last turn was skipped can be removed, which may call the contest off" {
  has_voted = each(false, true)
  play(() => {
    shed = in_contest()
    finish_without_bo(shed)
    if has_voted { shed.ann.send(Server.contests.vote(shed.id, 1, true)) }
    remove(shed, "Bo")
    expect contest_of(shed).status == if has_voted { :called_off } else { :open }
  })
}

test "only the latest bar counts as walking away, and missing it altogether doesn't" {
  was_away = each(false, true)
  play(() => {
    shed = in_contest()
    finish_without_bo(shed)
    if was_away {
      shed.bo.send(Server.departures.leave(shed.id))
      shed.ann.send(Server.membership.add_apprentice(shed.id))
    }

    start_next_bar(shed)
    _ = shed.bo.send(Server.membership.join(shed.code))
    expect remove(shed, "Bo") fails e and e.kind is :invalid
    shed.quench_out()
    expect remove(shed, "Bo") fails e and e.message == refusal
  })
}

fn after_bo_bows_out() -> Friends {
  shed = in_contest()
  shed.take_turns(until_bo_goes)
  shed.bow_out(shed.bo)
  expect remove(shed, "Bo") fails e and e.message.starts_with("They're on the bar that's in play.")
  shed.take_turns(after_bo_goes)
  expect table_of(shed) == ["1 Ann 2 2", "2 Bo 1 2"]
  shed
}

test "someone who bowed out can be removed once that bar has ended, and keeps their score" {
  play(() => {
    shed = after_bo_bows_out()
    remove(shed, "Bo")
    expect table_of(shed) == ["1 Ann 2 2", "2 Bo 1 2"] and contest_of(shed).status == :open
  })
}

test "if they stay, they play the next bar themselves, and can't be removed after it" {
  play(() => {
    shed = after_bo_bows_out()
    start_next_bar(shed)
    wait(1m)
    shown = shed.seen_by(shed.bo)
    expect shown.players[shown.seat].is_you and shown.history.is_empty()
    play_bars(shed, [:no_score])
    expect remove(shed, "Bo") fails e and e.message == refusal
  })
}

test "a guest can be removed as ever, but an apprentice who is an entrant only after the contest" {
  play(() => {
    shed = without_cy()
    shed.ann.send(Server.membership.add_apprentice(shed.id))
    start_contest(shed, 1)
    _ = shed.cy.send(Server.membership.join(shed.code))
    shed.quench_out()
    start_next_bar(shed)
    shed.quench_out()
    remove(shed, "Cy")
    expect remove(shed, "Cinder") fails e and e.message == refusal
    start_next_bar(shed)
    shed.quench_out()
    for name in ["Cinder", "Bo"] { remove(shed, name) }
  })
}
