// How the page puts the events of a bar or a contest into words.
import ../../src/bar_views { BarView, Player, Turn }
import ../../src/contest_views { ContestView, Status }

// Returns a sentence such as "Bo torched Ann's section 4".
pub fn describe(bar: BarView, turn: Turn) -> Text {
  player = bar.players[turn.seat]
  match turn.move {
    :torch(position) => "{subject(player)} torched {section_name(bar, turn, position)}"
    :quench(position) => "{subject(player)} quenched section {position + 1}"
    :skip if player.is_you => "Your turn was skipped"
    :skip => "{player.name}'s turn was skipped"
  }
}

fn subject(player: Player) -> Text {
  if player.is_you { "You" } else { player.name }
}

fn section_name(bar: BarView, turn: Turn, position: Int) -> Text {
  seat = bar.sections[position].seat
  whose = match (seat == turn.seat, bar.players[seat].is_you) {
    (true, true) => "your own"
    (true, false) => "their own"
    (false, true) => "your"
    (false, false) => "{bar.players[seat].name}'s"
  }

  "{whose} section {position + 1}"
}

// Reminds a player of their order, while it's the only one that they can see.
pub fn goals(bar: BarView) -> Text {
  var goals = List<Text>()
  for position, section in bar.sections {
    if section.wanted is some(color) { goals.push("{color.name} in section {position + 1}") }
  }

  "You want {goals.join(", and ")}."
}

// Returns a sentence such as "Bo and Cy bowed out", or none if nobody has.
pub fn bowed_out(bar: BarView) -> Text? {
  names = bar.players.filter(player => player.has_bowed_out).map(player => player.name)
  match names {
    [] => none
    [name] => "{name} bowed out"
    else => "{listed(names)} bowed out"
  }
}

// Says how a bar ended, as in "Ann and Bo share the bar".
pub fn outcome(bar: BarView) -> Text {
  if bar.status == :scrapped { return "The host scrapped this bar" }
  best = bar.players.filter_map(player => player.points).max() else 0
  winners = bar.players.filter(player => player.points == best).map(player => player.name)
  if best == 0 { return "Nobody matched a color" }
  if winners.size == 1 { "{winners[0]} takes the bar" } else { "{listed(winners)} share the bar" }
}

pub fn scores(bar: BarView) -> Text {
  if bar.status == :scrapped { return "Nobody scores, and the wanted colors stay secret." }
  "Points: {ranking(bar, player => player.points else 0)}"
}

pub fn nerve(bar: BarView) -> Text { "Nerve: {ranking(bar, player => player.nerve else 0)}" }

// Gives each player's score, highest first, as in "Bo 2, Ann 1".
fn ranking(bar: BarView, score: fn(Player) -> Int) -> Text {
  ranked = bar.players.sorted_by(player => -score(player))
  ranked.map(player => "{player.name} {score(player)}").join(", ")
}

pub fn progress(contest: ContestView) -> Text {
  "{contest.counted.size} of {contest.length} bars played"
}

// Says how a contest ended, as in "Ann and Bo win the contest".
pub fn verdict(status: Status, winners: [Text]) -> Text {
  match winners {
    [] if status == :called_off => "The contest was called off"
    [] => "Nobody wins the contest"
    [winner] => "{winner} wins the contest"
    else => "{listed(winners)} win the contest"
  }
}

const ordinals: List<Text> = ["First", "Second", "Third", "Fourth", "Fifth", "Sixth", "Seventh"]

// Says where a bar comes in the open contest, as in "Second of 3 in the contest". Its own number
// doesn't tell, since a scrapped bar doesn't count.
pub fn place_in_contest(contest: ContestView, bar_number: Int) -> Text {
  earlier = contest.counted.count(number => number < bar_number)
  "{ordinals[earlier]} of {contest.length} in the contest"
}

fn listed(names: [Text]) -> Text {
  last = names.size - 1
  "{names[..last].join(", ")} and {names[last]}"
}
