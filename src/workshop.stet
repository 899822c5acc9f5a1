// A workshop is a group of friends who play bar after bar together.
import ../share/limits { most_players }
import ../share/names
import ./apprentice

// A form shows the message that follows the `where`.
pub type WorkshopName = Text
  where not it.is_blank() and it.char_count() <= 40, "Enter a name of up to 40 characters."

// `members` has their ids, in the order that they joined.
pub data Workshop { name: WorkshopName, code: Text, host_id: Text, members: List<Text> }
  where members.size <= most_players and members.has(host_id)

pub fn Workshop.shown_name(self) -> Text { names.shown(@name) }

pub fn Workshop.is_full(self) -> Bool { @members.size == most_players }

pub fn Workshop.with_member(self, id: Text) -> Workshop {
  claim result.host_id == @host_id and result.code == @code and result.name == @name
  claim every other: Text {
    result.members.has(other) == (@members.has(other) or other == id)
  }

  // A newcomer can't jump the line for the first turn, or for the host's job.
  claim result.members.last() == id and result.members[..@members.size] == @members

  Workshop { ..self, members: @members + [id] }
}

// If it's the host who goes, the person who has been there longest takes over. Returns none if
// there would be nobody left but apprentices.
pub fn Workshop.without(self, id: Str) -> Workshop? {
  // The others all stay, in the same order, and the invitation still works.
  claim if result is some(rest) {
    rest.members == @members.filter(other => other != id)
      and (rest.name, rest.code) == (@name, @code)
  }

  claim if result is some(rest) and @members.all_distinct(it => it) {
    rest.members.all_distinct(it => it)
  }

  claim if id != @host_id { result?.host_id == @host_id }
  claim if id == @host_id {
    result?.host_id
      == @members.first_where(other => other != id and not apprentice.is_apprentice(other))
  }

  members = @members.filter(member => member != id)
  if id != @host_id { return Workshop { ..self, members } }
  host_id = try members.first_where(member => not apprentice.is_apprentice(member))
  Workshop { ..self, host_id, members }
}

// `players` are in turn order, and `opener_rank` is the first one's place in `members`.
pub data Seating { players: List<Text>, opener_rank: Size }

// Seats the next bar, given the players of the last, if there was one.
pub fn Workshop.seating(self, last_players: [Text]) -> Seating {
  claim is_permutation(result.players, @members)

  // Turns go round in the order that people joined.
  claim result.opener_rank < @members.size
    and result.players == @members[result.opener_rank..] + @members[..result.opener_rank]
  claim if last_players.is_empty() { result.players == @members }

  first = @first_to_play(last_players)
  Seating { players: @members[first..] + @members[..first], opener_rank: first }
}

// Returns their place in `members`. This goes by who went first last time, and not by the bar's
// number, since members come and go.
fn Workshop.first_to_play(self, last_players: [Text]) -> Size {
  opener = last_players.first() else return 0
  if @members.find(opener) is some(place) { return (place + 1) % @members.size }
  next_in_line = last_players.first_where(id => @members.has(id)) else return 0
  @members.find(next_in_line) else panic("they're a member")
}
