// What a torch and a quench do to the steel. The server plays moves with this, and the page uses it
// to preview and replay them. Positions count from 0, and people see them counted from 1.
import ./colors { Color, Heat, color_at }

pub data Section { heat: Heat = 0, is_quenched: Bool = false }

pub type Move = torch(position: Int) | quench(position: Int) | skip

pub fn Section.color(self) -> Color { color_at(@heat) }

// A section is live while its color can still change.
pub fn Section.is_live(self) -> Bool { not @is_quenched and @color() != :gray }

pub fn after_move(sections: [Section], move: Move) -> List<Section> {
  claim result.size == sections.size

  // A torch adds three heat to its section and one to each side, except to quenched steel.
  claim every i in 0..sections.size {
    result[i].heat - sections[i].heat == match move {
      :torch(aim) if not sections[i].is_quenched and i == aim => 3
      :torch(aim) if not sections[i].is_quenched and (i == aim - 1 or i == aim + 1) => 1
      else => 0
    }
  }

  claim every i in 0..sections.size {
    result[i].is_quenched == (sections[i].is_quenched or move == :quench(i))
  }

  List.filled_by(sections.size, position => sections[position].after(move, position))
}

fn Section.after(self, move: Move, position: Size) -> Section {
  if @is_quenched { return self }
  match move {
    :torch(aim) if aim == position => Section { heat: @heat + 3 }
    :torch(aim) if aim == position - 1 or aim == position + 1 => Section { heat: @heat + 1 }
    :quench(aim) if aim == position => Section { heat: @heat, is_quenched: true }
    else => self
  }
}

// The steel of a new bar, after these moves.
pub fn replay(size: Size, moves: [Move]) -> List<Section> {
  claim result.size == size and follows_from(result, moves)

  var sections = List.filled(size, Section {})
  for done, move in moves {
    invariant sections.size == size and follows_from(sections, moves[..done])

    sections = after_move(sections, move)
  }

  sections
}

// Whether these moves turn a bare bar into this steel.
pub spec fn follows_from(sections: [Section], moves: [Move]) -> Bool {
  every i, section in sections {
    section.heat == heat_from(moves, i) and section.is_quenched == moves.has(:quench(i))
  }
}

// A section's heat is what the torches on it and beside it added before it was quenched.
spec fn heat_from(moves: [Move], position: Int) -> Int {
  last = moves.last() else return 0
  earlier = moves[..moves.size - 1]
  heat_from(earlier, position) + match last {
    _ if earlier.has(:quench(position)) => 0
    :torch(aim) if aim == position => 3
    :torch(aim) if aim == position - 1 or aim == position + 1 => 1
    else => 0
  }
}
