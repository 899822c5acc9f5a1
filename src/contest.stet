// One contest: who is in it, which bars count, and when it ends. It holds no scores, since those
// are worked out from its bars.
import ../share/limits { most_bars }
import ./apprentice
import ./bar

pub type Status = open | decided | called_off

// `length` is how many finished bars it needs, and `counted` has the numbers of those so far. The
// bars from `first_bar` to `last_bar` were started while it was open, and some may be scrapped.
// `votes` has the ids of those who have voted to call it off since `last_bar` ended.
pub data Contest {
  length: Int,
  entrants: List<Text>,
  first_bar: Int,
  last_bar: Int,
  counted: List<Int> = [],
  votes: List<Text> = [],
  is_called_off: Bool = false,
} where counted.size < length or (counted.size == length and not is_called_off)

pub fn Contest.new(length: Int, entrants: [Text], first_bar: Int) -> Contest {
  Contest { length, entrants, first_bar, last_bar: first_bar }
}

pub fn Contest.status(self) -> Status {
  claim (result == :decided) == (@counted.size == @length)
  claim (result == :called_off) == @is_called_off

  if @is_called_off { :called_off } else if @counted.size == @length { :decided } else { :open }
}

pub fn Contest.is_open(self) -> Bool { @status() == :open }

// The entrants who are people, and are among these members.
pub fn Contest.voters(self, members: [Text]) -> List<Text> {
  @entrants.filter(id => members.has(id) and not apprentice.is_apprentice(id))
}

pub fn Contest.with_vote(self, voter_id: Text, is_for: Bool) -> Contest {
  others = @votes.filter(id => id != voter_id)
  Contest { ..self, votes: if is_for { others + [voter_id] } else { others } }
}

// Returns the contest once it has taken in who is in its workshop, and the number and status of the
// latest bar there.
pub fn Contest.caught_up(self, members: [Text], last_bar: Int, latest: bar.Status) -> Contest {
  require @is_open()

  if latest == :in_play { return Contest { ..self, last_bar, votes: [] } }
  is_newly_finished = latest == :finished and not @counted.has(last_bar)
  counted = if is_newly_finished { @counted + [last_bar] } else { copy @counted }
  votes = @votes.filter(id => members.has(id))
  bars_needed = @length - counted.size
  is_agreed = @voters(members).all(id => votes.has(id))
  lacks_room = latest == :scrapped and bars_needed > most_bars - last_bar
  is_called_off = bars_needed > 0 and (is_agreed or lacks_room)
  Contest { ..self, last_bar, counted, votes, is_called_off }
}
