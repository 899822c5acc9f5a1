// A workshop is a group of friends who play bar after bar together.
import ../share/limits { most_players }
import ./apprentice

// A form shows the message that follows the `where`.
pub type WorkshopName = Text
  where not it.is_blank() and it.char_count() <= 40, "Enter a name of up to 40 characters."

// `members` has their ids, in the order that they joined.
pub data Workshop { name: WorkshopName, code: Text, host_id: Text, members: List<Text> }
  where members.size <= most_players and members.has(host_id)

pub fn Workshop.is_full(self) -> Bool { @members.size == most_players }

pub fn Workshop.with_member(self, id: Text) -> Workshop {
  claim result.host_id == @host_id and result.code == @code and result.name == @name
  claim every other: Text {
    result.members.has(other) == (@members.has(other) or other == id)
  }

  Workshop { ..self, members: @members + [id] }
}

// If it's the host who goes, the person who has been there longest takes over. Returns none if
// there would be nobody left but apprentices.
pub fn Workshop.without(self, id: Str) -> Workshop? {
  // Anyone else's going changes nothing but their own place.
  claim if id != @host_id {
    result is some(rest) and rest.host_id == @host_id and rest.code == @code and rest.name == @name
  }

  claim if result is some(rest) {
    every other: Text {
      rest.members.has(other) == (@members.has(other) and other != id)
    }
  }

  claim if id == @host_id {
    result?.host_id
      == @members.first_where(other => other != id and not apprentice.is_apprentice(other))
  }

  members = @members.filter(member => member != id)
  if id != @host_id { return Workshop { ..self, members } }
  host_id = try members.first_where(member => not apprentice.is_apprentice(member))
  Workshop { ..self, host_id, members }
}

// The players of a bar, in turn order. Going first passes to the next member with each bar.
pub fn Workshop.seating(self, bar_number: Int) -> List<Text> {
  claim result.size == @members.size
  claim is_permutation(result, @members)
  claim every seat in 0..@members.size {
    result[seat] == @members[(bar_number - 1 + seat).floor_mod(@members.size)]
  }

  first = (bar_number - 1).floor_mod(@members.size)
  @members[first..] + @members[..first]
}
