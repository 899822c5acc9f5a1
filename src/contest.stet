// One contest: who is in it, which bars count, and when it ends. It holds no scores, since those
// are worked out from its bars.
import ./bar

pub type Status = open | decided

// `length` is how many finished bars it needs, and `counted` has the numbers of those so far. The
// bars from `first_bar` to `last_bar` were started while it was open, and some may be scrapped.
pub data Contest {
  length: Int,
  entrants: List<Text>,
  first_bar: Int,
  last_bar: Int,
  counted: List<Int> = [],
} where counted.size <= length

pub fn Contest.new(length: Int, entrants: [Text], first_bar: Int) -> Contest {
  Contest { length, entrants, first_bar, last_bar: first_bar }
}

pub fn Contest.status(self) -> Status {
  if @counted.size == @length { :decided } else { :open }
}

pub fn Contest.is_open(self) -> Bool { @status() == :open }

// Returns the contest once it has taken in the number and status of its workshop's latest bar.
pub fn Contest.caught_up(self, last_bar: Int, latest: bar.Status) -> Contest {
  require @is_open()

  is_newly_finished = latest == :finished and not @counted.has(last_bar)
  counted = if is_newly_finished { @counted + [last_bar] } else { copy @counted }
  Contest { ..self, last_bar, counted }
}
