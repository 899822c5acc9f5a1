// The people that the scenes are about.
import server/scenarios { Reply, TestClient, wait }
import ../share/steel { Move }
import ./account { joined, joined_as }
import ./bar_views { BarView }
import ./bars
import ./membership
import ./order { Order }
import ./workshops

// Ann hosts The Shed, and Bo joined it before Cy.
pub data Friends { id: Text, code: Text, ann: TestClient, bo: TestClient, cy: TestClient }

pub fn gather() -> Friends {
  shed = without_cy()
  _ = shed.cy.send(Server.membership.join(shed.code))
  shed
}

// Cy has an account, but hasn't joined. On the first bar, Ann owns positions 0 and 2.
pub fn without_cy() -> Friends {
  (ann, bo, cy) = (joined("Ann"), joined("Bo"), joined("Cy"))
  id = ann.send(Server.workshops.open("The Shed"))
  code = ann.send(Server.workshops.details(id)).code
  _ = bo.send(Server.membership.join(code))
  Friends { id, code, ann, bo, cy }
}

pub fn Friends.address(self) -> Text { "/workshops/{@id}" }

// Has someone new join The Shed.
pub fn Friends.welcome(self, name: Str) -> TestClient { @admit(joined(name)) }

// The same, for any name at all. `handle` tells their account from the others.
pub fn Friends.welcome_as(self, handle: Str, name: Str) -> TestClient {
  @admit(joined_as(handle, name))
}

fn Friends.admit(self, take newcomer: TestClient) -> TestClient {
  _ = newcomer.send(Server.membership.join(@code))
  newcomer
}

// Whichever of the three is the host now.
pub fn Friends.host(self) -> TestClient {
  for friend in [copy @ann, copy @bo, copy @cy] {
    details = friend.send(Server.workshops.details(@id)) catch _ { continue }
    if details.you_host { return friend }
  }

  panic("none of them is the host")
}

pub fn Friends.names(self) -> List<Text> {
  @bo.send(Server.workshops.details(@id)).toolmakers.map(toolmaker => toolmaker.name)
}

pub fn Friends.id_of(self, name: Str) -> Text {
  toolmakers = @ann.send(Server.workshops.details(@id)).toolmakers
  toolmakers.first_where(it => it.name == name)?.id else panic("they aren't in the workshop")
}

// On the first bar, Ann owns positions 0 and 3, Bo 1 and 4, and Cy 2 and 5.
pub fn at_first_bar() -> Friends {
  shed = gather()
  shed.ann.send(Server.bars.start(shed.id, 1))
  shed
}

// Has Ann start a bar, and loads the server's random draws so that the seats get these orders.
pub fn Friends.deal(self, number: Int, orders: [Order]) -> Reply {
  load_draws(orders)
  @ann.post_call(Server.bars.start(@id, number))
}

pub fn load_draws(orders: [Order]) {
  for wanted in orders {
    Random.below.answer_next(order.possible.find(wanted) else panic("that order is never dealt"))
  }
}

pub fn Friends.seen_by(self, member: TestClient) -> BarView {
  member.send(Server.bar_views.latest(@id)) else panic("no bar has been started")
}

// Makes a move on the latest bar, from a screen that's up to date.
pub fn Friends.move(self, player: TestClient, move: Move) {
  shown = @seen_by(player)
  player.send(Server.bars.play(@id, shown.number, shown.history.size, move))
}

// Bows out of the latest bar, and waits as long as anyone should have to for the quenches.
pub fn Friends.bow_out(self, player: TestClient) {
  player.send(Server.bars.bow_out(@id, @seen_by(player).number))
  wait(2s)
}

fn Friends.in_seat(self, seat: Size) -> TestClient {
  match @seen_by(@bo).players[seat].name {
    "Ann" => @ann
    "Bo" => @bo
    else => @cy
  }
}

// Has each move made by whoever has the torch.
pub fn Friends.take_turns(self, moves: [Move]) {
  for move in moves { @move(@in_seat(@seen_by(@bo).seat), move) }
}

// Scraps the latest bar, once someone other than the host has walked away from it.
pub fn Friends.abandon(self, host: TestClient) {
  shown = @seen_by(host)
  if shown.players[shown.seat].is_you { @move(host, :torch(shown.sections.size - 1)) }
  wait(90s)
  host.send(Server.bars.scrap(@id, shown.number))
}

// Finishes a new bar. Each person quenches both of their sections, and leaves the rest to the
// apprentices.
pub fn Friends.sit_out(self) {
  host = @host()
  loop {
    shown = @seen_by(host)
    if shown.status != :in_play { return }
    position = shown.seat + (shown.round - 1) * shown.players.size
    match shown.players[shown.seat].name {
      "Ann" => @move(@ann, :quench(position))
      "Bo" => @move(@bo, :quench(position))
      "Cy" => @move(@cy, :quench(position))
      else => wait(2s)
    }
  }
}

// Whether a section has the color that its owner wants.
fn Friends.is_matched(self, position: Int) -> Bool {
  section = copy @seen_by(@in_seat(position % 3)).sections[position]
  section.wanted == section.steel.color()
}

pub fn Friends.heat_to_wanted(self, position: Int) {
  while not @is_matched(position) { @take_turns([:torch(position)]) }
}

// Plays out a new bar of three so that just these positions match, which mustn't be side by side.
// Everyone quenches their other sections while those are bare, and then they all help.
pub fn Friends.finish_matching(self, positions: [Int]) {
  loop {
    shown = @seen_by(@bo)
    if shown.status == :finished { return }
    own = [shown.seat, shown.seat + 3].filter(it => not shown.sections[it].steel.is_quenched)
    move: Move = if own.first_where(it => not positions.has(it)) is some(position) {
      :quench(position)
    } else if positions.first_where(it => not @is_matched(it)) is some(position) {
      :torch(position)
    } else {
      :quench(own[0])
    }

    @take_turns([move])
  }
}

pub fn Friends.heats(self) -> List<Int> { @seen_by(@bo).sections.map(it => Int(it.steel.heat)) }

// Finishes a bar of three, if nothing on it is quenched yet and it's the first seat's turn.
pub const quench_all: List<Move> = List.filled_by(6, position => Move.quench(position))
