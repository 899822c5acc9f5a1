// How an apprentice chooses its move. It's given only what a person in its seat would see.
import ../share/colors { Color }
import ../share/steel { Move, Section }
import ./bar { Bar }
import ./order { Order }

// Chooses for the seat that has the torch. It banks a match as soon as it has one, and gives up
// when it has nothing left to gain. If it's feeling spiteful, it may go after a rival's section.
pub fn choose(bar: Bar, order: Order, is_spiteful: Bool) -> Move {
  // It only makes moves that a person in its seat could. It's never asked for one who has bowed
  // out.
  claim if bar.status == :in_play and not bar.bowed_out.has(bar.players[bar.seat]) {
    bar.refusal(bar.players[bar.seat], result, bar.changed_at) is none
  }

  (first, second) = bar.sections_of(bar.seat)
  (first_at, second_at) = (bar.seat, bar.seat + bar.players.size)
  if first.is_live() and first.color() == order.first { return :quench(first_at) }
  if second.is_live() and second.color() == order.second { return :quench(second_at) }
  if not needs_heat(first, order.first) and not needs_heat(second, order.second) {
    if first.is_live() { return :quench(first_at) }
    if second.is_live() { return :quench(second_at) }
  }

  victim = if is_spiteful { rival_favorite(bar) } else { none }
  positions = List.filled_by(bar.sections.size, position => position)
  best = positions.max_by(position => {
    torched = steel.after_move(bar.sections, :torch(position))
    spite = if victim == position { spite_worth } else { 0 }
    worth(torched[first_at], order.first) + worth(torched[second_at], order.second) + spite
  })

  :torch(best else panic("a bar has sections"))
}

fn needs_heat(section: Section, wanted: Color) -> Bool {
  section.is_live() and section.heat < wanted.coolest
}

// This beats a turn of steady progress, but not reaching a wanted color.
const spite_worth = 12

// The bottom of the wanted band is best, since a section there can take some heat from its
// neighbors.
fn worth(section: Section, wanted: Color) -> Int {
  if section.color() == wanted { return 100 - (section.heat - wanted.coolest) }
  if section.heat < wanted.coolest { 70 - 2 * (wanted.coolest - section.heat) } else { 0 }
}

// The live section that a rival last torched for themselves, which may be near what they want.
fn rival_favorite(bar: Bar) -> Int? {
  for _, turn in reverse bar.history {
    if turn.seat != bar.seat and turn.move is :torch(position) {
      if bar.seat_owning(position) == turn.seat and bar.sections[position].is_live() {
        return position
      }
    }
  }

  none
}
