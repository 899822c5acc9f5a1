// One bar: who owns what, whose turn it is, which moves are allowed, and what each player scores.
import ../share/colors { Color }
import ../share/limits { fewest_players, most_players, patience, rounds }
import ../share/steel { Move, Section }
import ./apprentice
import ./order { Order, is_in_band, nerve_for }

pub type Status = in_play | finished | scrapped

pub data Turn { round: Int, seat: Size, move: Move }

// A seat is a place in `players`, which has their ids. `seat` is the one whose turn it is, and
// `changed_at` is when that turn began or the bar ended. `bowed_out` has the ids of those who have.
// `opener_rank` is how many of the players had joined the workshop before the one in seat 0. Older
// bars didn't record that, and have 0.
pub data Bar {
  players: List<Text>,
  sections: List<Section>,
  status: Status = :in_play,
  round: Int = 1,
  seat: Size = 0,
  history: List<Turn> = [],
  changed_at: Moment,
  bowed_out: List<Text> = [],
  opener_rank: Size = 0,
}
  where fewest_players <= players.size <= most_players
    and sections.size == 2 * players.size
    and seat < players.size
    and 1 <= round <= rounds

pub fn Bar.new(players: [Text], now: Moment, opener_rank: Size = 0) -> Bar {
  require fewest_players <= players.size <= most_players
  claim result.follows_history()

  Bar { players, sections: List.filled(2 * players.size, Section {}), changed_at: now, opener_rank }
}

pub fn Bar.is_untouched(self) -> Bool {
  (@status, @round, @seat) == (Status.in_play, 1, 0)
    and @history.is_empty()
    and @bowed_out.is_empty()
    and @sections.all(section => section == Section {})
}

// The page draws the steel from the history, so the two have to agree.
pub spec fn Bar.follows_history(self) -> Bool {
  opaque
  steel.follows_from(@sections, @history.map(turn => turn.move))
}

// ## Seats and sections

// Sections are dealt round twice, like cards, so that a player's two are never side by side.
pub fn Bar.seat_owning(self, position: Size) -> Size {
  require position < @sections.size
  claim result < @players.size and (position == result or position == result + @players.size)

  if position < @players.size { position } else { position - @players.size }
}

pub fn Bar.owner_of(self, position: Size) -> Str { @players[@seat_owning(position)] }

pub fn Bar.sections_of(self, seat: Size) -> (Section, Section) {
  (@sections[seat], @sections[seat + @players.size])
}

// How many of the players had joined the workshop before this seat's, when the bar started.
pub fn Bar.joining_rank(self, seat: Size) -> Size { (@opener_rank + seat) % @players.size }

// ## Whose turn it is

// Returns the id of the player whose turn it is, or none if the bar has ended.
pub fn Bar.torch_holder(self) -> Text? {
  if @status == :in_play { @players[@seat] } else { none }
}

// What's left of the time that they have before the others can go on without them.
pub fn Bar.time_to_think(self, now: Moment) -> Duration { max(0s, patience - (now - @changed_at)) }

// A player takes turns while either of their sections is live.
pub fn Bar.is_working(self, seat: Size) -> Bool {
  claim result == any position in [seat, seat + @players.size] {
    not @sections[position].is_quenched and @sections[position].heat < Color.gray.coolest
  }

  (first, second) = @sections_of(seat)
  first.is_live() or second.is_live()
}

fn Bar.first_working(self, from: Size) -> Size? {
  claim if result is some(found) { from <= found < @players.size and @is_working(found) }
  claim every seat in from..(result else @players.size) { not @is_working(seat) }

  for seat in from..@players.size {
    if @is_working(seat) { return seat }
  }

  none
}

// ## Which moves are allowed

pub table Refusal | message: Str {
  has_ended       | "This bar has ended."
  not_your_turn   | "It isn't your turn."
  no_such_section | "This bar has no such section."
  not_yours       | "Only its owner may quench a section."
  is_quenched     | "That section is already quenched."
  own_skip        | "You can't skip your own turn. Torch or quench a section."
  too_soon        | "They still have time to think."
  has_bowed_out   | "You've bowed out of this bar."
  needless_skip   | "They've bowed out, so the game takes their turn."
  not_on_bar      | "You aren't on this bar."
  nothing_live    | "Both of your sections are already quenched or gray."
}

// Returns why this person may not make this move, or none if they may. A skip is made on behalf of
// whoever is keeping the others waiting.
pub fn Bar.refusal(self, person_id: Str, move: Move, now: Moment) -> Refusal? {
  spec has_torch = @players[@seat] == person_id
  claim (result is none)
    == (@status == :in_play and not @bowed_out.has(@players[@seat]) and match move {
      :torch(position) => has_torch and 0 <= position < @sections.size
      :quench(position) => has_torch
        and (position == @seat or position == @seat + @players.size)
        and not @sections[position].is_quenched
      :skip => not has_torch and now - @changed_at >= patience
    })

  if @status != :in_play { return :has_ended }
  is_their_turn = @players[@seat] == person_id
  match move {
    :skip if is_their_turn => :own_skip
    :skip if @bowed_out.has(@players[@seat]) => :needless_skip
    :skip if now - @changed_at < patience => :too_soon
    :torch(_) | :quench(_) if @bowed_out.has(person_id) => :has_bowed_out
    :torch(_) | :quench(_) if not is_their_turn => :not_your_turn
    :torch(position) | :quench(position) if not (0 <= position < @sections.size) => :no_such_section
    :quench(position) if @seat_owning(position) != @seat => :not_yours
    :quench(position) if @sections[position].is_quenched => :is_quenched
    else => none
  }
}

// ## Playing a move

// Returns the bar after a move that `refusal` has allowed, or that `parting_quench` has given.
pub fn Bar.after(self, move: Move, now: Moment) -> Bar {
  require @status == :in_play
  claim result.players == @players and result.sections == steel.after_move(@sections, move)
  claim result.status != :scrapped and result.bowed_out == @bowed_out
  claim result.opener_rank == @opener_rank

  // The history gains just this move, and the next player's time to think starts now.
  claim result.history == @history + [Turn { round: @round, seat: @seat, move }]
  claim result.changed_at == now
  claim if @follows_history() { result.follows_history() }

  // Play only goes forward, and there are only so many rounds, so every bar comes to an end.
  claim result.status == :finished or (result.round, result.seat) > (@round, @seat)
  claim result.round == @round or (result.round == @round + 1 and result.status == :in_play)

  // The torch never goes to someone who has nothing left to play for.
  claim result.status == :finished or result.is_working(result.seat)

  // Nobody who has something left to play for misses a turn, in any round up to the last. So a bar
  // isn't finished early while anyone has.
  claim every round in 1..=rounds {
    every seat in 0..@players.size {
      if (round, seat) > (@round, @seat) and result.is_working(seat) {
        result.status == :in_play and (result.round, result.seat) <= (round, seat)
      }
    }
  }

  played = Bar {
    ..self,
    sections: steel.after_move(@sections, move),
    history: @history + [Turn { round: @round, seat: @seat, move }],
    changed_at: now,
  }

  if played.first_working(@seat + 1) is some(seat) { return Bar { ..played, seat } }
  if @round < rounds and played.first_working(0) is some(seat) {
    return Bar { ..played, seat, round: @round + 1 }
  }

  Bar { ..played, status: :finished }
}

// ## Scrapping

// Returns how long the host has to wait to scrap this bar, or none if waiting wouldn't help.
pub fn Bar.time_to_scrap(self, host_id: Str, now: Moment) -> Duration? {
  claim (result == 0s) == @may_be_scrapped(host_id, now)

  if @status != :in_play { return none }
  if @players.all(id => id == host_id or apprentice.is_apprentice(id)) { return 0s }
  if @players[@seat] == host_id { none } else { @time_to_think(now) }
}

pub spec fn Bar.may_be_scrapped(self, host_id: Str, now: Moment) -> Bool {
  @status == :in_play
    and ((@players[@seat] != host_id and now - @changed_at >= patience)
      or every id in @players { id == host_id or apprentice.is_apprentice(id) })
}

pub fn Bar.scrapped(self, now: Moment) -> Bar {
  claim result.status == :scrapped and result.sections == @sections
  claim result.players == @players and result.history == @history
  claim result.bowed_out == @bowed_out and result.opener_rank == @opener_rank
  claim result.follows_history() == @follows_history()

  Bar { ..self, status: :scrapped, changed_at: now }
}

// ## Bowing out and walking away

// Returns why this person may not bow out, or none if they may.
pub fn Bar.bow_out_refusal(self, person_id: Str) -> Refusal? {
  claim (result is none) == @offers_bowing_out(person_id)

  if @status != :in_play { return :has_ended }
  if not @players.has(person_id) { return :not_on_bar }
  if @bowed_out.has(person_id) { return :has_bowed_out }
  for seat, player_id in @players {
    if player_id == person_id and @is_working(seat) { return none }
  }

  :nothing_live
}

pub spec fn Bar.offers_bowing_out(self, person_id: Str) -> Bool {
  @status == :in_play
    and not @bowed_out.has(person_id)
    and any seat, player_id in @players { player_id == person_id and @is_working(seat) }
}

// This isn't a move, so whoever has the torch keeps it, and their time to think runs on.
pub fn Bar.with_bowed_out(self, person_id: Text) -> Bar {
  claim result == Bar { ..self, bowed_out: result.bowed_out }
  claim result.bowed_out == @bowed_out + [person_id]
  claim result.follows_history() == @follows_history()

  Bar { ..self, bowed_out: @bowed_out + [person_id] }
}

// Returns the move that the game makes for whoever has the torch, if they've bowed out. They get
// one a turn like anyone else, or bowing out would be a way to bank two matches at once.
pub fn Bar.parting_quench(self) -> Move? {
  claim (result is not none)
    == (@status == :in_play and @bowed_out.has(@players[@seat]) and @is_working(@seat))

  // It's their leftmost section that's neither quenched nor gray.
  claim if result is some(move) {
    move is :quench(position)
      and (position == @seat
        or (position == @seat + @players.size and not @sections[@seat].is_live()))
      and not @sections[position].is_quenched
      and @sections[position].heat < Color.gray.coolest
  }

  if not @bowed_out.has(try @torch_holder()) { return none }
  (left, right) = @sections_of(@seat)
  if left.is_live() { return :quench(@seat) }
  if right.is_live() { :quench(@seat + @players.size) } else { none }
}

// Whether they bowed out, held the torch when the bar was scrapped, or had their last turn skipped.
pub fn Bar.was_walked_away_from(self, player_id: Str) -> Bool {
  claim result == @shows_walking_away(player_id)

  if @bowed_out.has(player_id) { return true }
  if @status == :scrapped and @players[@seat] == player_id { return true }
  @history.last_where(turn => @players.get(turn.seat) == player_id)?.move == :skip
}

pub spec fn Bar.shows_walking_away(self, player_id: Str) -> Bool {
  if @bowed_out.has(player_id) { return true }
  (@status == :scrapped and @players[@seat] == player_id) or any i, turn in @history {
    turn.move == :skip
      and @players.get(turn.seat) == player_id
      and every later in i + 1..@history.size { @players.get(@history[later].seat) != player_id }
  }
}

// ## The server's turns

// Returns when the server is to take this turn, or none if it's left to a person.
pub fn Bar.server_turn_at(self) -> Moment? {
  spec has_gone = @bowed_out.has(@players[@seat])
  claim (result is not none)
    == (@status == :in_play and (has_gone or apprentice.is_apprentice(@players[@seat])))
  claim if has_gone and result is some(due) { due - @changed_at <= 2s }

  holder_id = try @torch_holder()
  if @bowed_out.has(holder_id) { return @changed_at + parting_pause }
  if apprentice.is_apprentice(holder_id) { @changed_at + apprentice.thinking_time } else { none }
}

// Even twelve quenches in a row take under two seconds. It can't be nothing, since a job's step has
// to change the time at which its row is due.
const parting_pause = 100ms

// ## Scoring

// The color that a section's owner wants in it. An order's first color is for the one on the left.
pub spec fn Bar.wanted_at(self, position: Int, order: Order) -> Color {
  if position < @players.size { order.first } else { order.second }
}

// How many of the sections that a seat owns are in the band that's wanted there.
pub spec fn Bar.matches(self, seat: Int, order: Order) -> Int {
  [seat, seat + @players.size].count(
    position => is_in_band(@sections[position], @wanted_at(position, order))
  )
}

// Returns what a player has scored, once the bar is finished and their order can be seen.
pub fn Bar.points(self, seat: Size, order: Order?) -> Int? {
  claim result
    == if @status == :finished and order is some(known) {
      some(@matches(seat, known))
    } else {
      none
    }

  if @status == :finished { (try order).points(@sections_of(seat)) } else { none }
}

// The same, for their nerve.
pub fn Bar.nerve(self, seat: Size, order: Order?) -> Int? {
  claim result
    == if @status == :finished and order is some(known) {
      some(@nerve_shown(seat, known))
    } else {
      none
    }

  if @status == :finished { (try order).nerve(@sections_of(seat)) } else { none }
}

// How far the sections that a seat has matched are above the bottom of their bands.
pub spec fn Bar.nerve_shown(self, seat: Int, order: Order) -> Int {
  [seat, seat + @players.size].sum(
    position => nerve_for(@sections[position], @wanted_at(position, order))
  )
}
