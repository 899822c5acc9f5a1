// The people that the scenes are about, and how they play a bar.
import server/scenarios { Reply, TestClient, wait }
import ../share/steel { Move }
import ./account { joined, joined_as }
import ./apprentice
import ./bar_views { BarView }
import ./bars
import ./membership
import ./order { Order }
import ./workshops { Toolmaker }

// Ann opened The Shed. `newcomers` are those who have been welcomed to it, besides Bo and Cy.
pub data Friends {
  id: Text,
  code: Text,
  ann: TestClient,
  bo: TestClient,
  cy: TestClient,
  newcomers: List<TestClient> = [],
}

// ## Gathering

// Bo and Cy have accounts, but haven't joined.
pub fn ann_alone() -> Friends {
  (ann, bo, cy) = (joined("Ann"), joined("Bo"), joined("Cy"))
  id = ann.send(Server.workshops.open("The Shed"))
  Friends { id, code: ann.send(Server.workshops.details(id)).code, ann, bo, cy }
}

// Bo has joined. On the first bar, Ann owns positions 0 and 2.
pub fn without_cy() -> Friends {
  shed = ann_alone()
  _ = shed.bo.send(Server.membership.join(shed.code))
  shed
}

// Bo has joined, and then Cy.
pub fn gather() -> Friends {
  shed = without_cy()
  _ = shed.cy.send(Server.membership.join(shed.code))
  shed
}

// On the first bar, Ann owns positions 0 and 3, Bo 1 and 4, and Cy 2 and 5.
pub fn at_first_bar() -> Friends {
  shed = gather()
  shed.ann.send(Server.bars.start(shed.id, 1))
  shed
}

// Has someone new join The Shed.
pub fn Friends.welcome(edit self, name: Str) -> TestClient { @admit(joined(name)) }

// The same, for any name at all. `handle` tells their account from the others.
pub fn Friends.welcome_as(edit self, handle: Str, name: Str) -> TestClient {
  @admit(joined_as(handle, name))
}

fn Friends.admit(edit self, take newcomer: TestClient) -> TestClient {
  _ = newcomer.send(Server.membership.join(@code))
  @newcomers.push(newcomer)
  newcomer
}

// ## Finding someone

// Ann, Bo, Cy and then the newcomers, whether or not they're in the workshop now.
pub fn Friends.everyone(self) -> List<TestClient> { [copy @ann, copy @bo, copy @cy] + @newcomers }

pub fn Friends.host(self) -> TestClient {
  for person in @everyone() {
    details = person.send(Server.workshops.details(@id)) catch _ { continue }
    if details.you_host { return person }
  }

  panic("none of them is the host")
}

// Returns none if it's an apprentice's turn, or the bar has ended.
fn Friends.torch_holder(self) -> TestClient? {
  @first_shown(bar => bar.status == :in_play and bar.players[bar.seat].is_you)
}

// Finds the first member whose view of the latest bar passes this test.
fn Friends.first_shown(self, is_theirs: fn(BarView) -> Bool) -> TestClient? {
  for person in @everyone() {
    shown = @seen_by(person) catch _ { continue }
    if is_theirs(shown) { return person }
  }

  none
}

// ## Looking

pub fn Friends.address(self) -> Text { "/workshops/{@id}" }

fn Friends.toolmakers(self) -> List<Toolmaker> {
  @host().send(Server.workshops.details(@id)).toolmakers
}

// The members' labels, in the order that they joined.
pub fn Friends.names(self) -> List<Text> { @toolmakers().map(toolmaker => toolmaker.name) }

pub fn Friends.id_of(self, name: Str) -> Text {
  @toolmakers().first_where(it => it.name == name)?.id else panic("they aren't in the workshop")
}

pub fn Friends.seen_by(self, member: TestClient) -> BarView {
  member.send(Server.bar_views.latest(@id)) else panic("no bar has been started")
}

// The latest bar, for what every member sees alike.
pub fn Friends.latest(self) -> BarView { @seen_by(@host()) }

pub fn Friends.heats(self) -> List<Int> { @latest().sections.map(it => Int(it.steel.heat)) }

// ## Dealing

// Has Ann start a bar, and loads the server's random draws so that the seats get these orders.
pub fn Friends.deal(self, number: Int, orders: [Order]) -> Reply {
  load_draws(orders)
  @ann.post_call(Server.bars.start(@id, number))
}

pub fn load_draws(orders: [Order]) {
  for wanted in orders {
    Random.below.answer_next(order.possible.find(wanted) else panic("that order is never dealt"))
  }
}

// ## Playing
// These act on the latest bar, whoever is on it.

// Makes a move from a screen that's up to date.
pub fn Friends.move(self, player: TestClient, move: Move) {
  shown = @seen_by(player)
  player.send(Server.bars.play(@id, shown.number, shown.history.size, move))
}

// Has each move made by whoever has the torch.
pub fn Friends.take_turns(self, moves: [Move]) {
  for move in moves {
    @move(@torch_holder() else panic("none of them has the torch"), move)
  }
}

// The moves that finish a bar of three, for a scene that stops part of the way through them.
pub const quench_all: List<Move> = List.filled_by(6, position => Move.quench(position))

// Finishes the bar. Each person quenches a section on each of their turns, the left one first, and
// the apprentices play as they like.
pub fn Friends.quench_out(self) {
  loop {
    if @torch_holder() is some(player) {
      @move(player, :quench(live_positions(@seen_by(player))[0]))
      continue
    }

    if @latest().status != :in_play { return }
    wait(apprentice.thinking_time)
  }
}

// Finishes a new bar so that just these positions match, which mustn't be side by side. Everyone
// quenches their other sections while those are bare, and then they all help.
pub fn Friends.finish_matching(self, positions: [Int]) {
  while @torch_holder() is some(player) {
    own = live_positions(@seen_by(player))
    move: Move = if own.first_where(it => not positions.has(it)) is some(position) {
      :quench(position)
    } else if positions.first_where(it => not @is_matched(it)) is some(position) {
      :torch(position)
    } else {
      :quench(own[0])
    }

    @move(player, move)
  }

  expect @latest().status == :finished
}

pub fn Friends.heat_to_wanted(self, position: Int) {
  while not @is_matched(position) { @take_turns([:torch(position)]) }
}

// Bows out, and waits as long as anyone should have to for the quenches.
pub fn Friends.bow_out(self, player: TestClient) {
  player.send(Server.bars.bow_out(@id, @seen_by(player).number))
  wait(2s)
}

// Scraps the bar, once someone other than the host has walked away from it.
pub fn Friends.abandon(self, host: TestClient) {
  shown = @seen_by(host)
  if shown.players[shown.seat].is_you { @move(host, :torch(shown.sections.size - 1)) }
  wait(90s)
  host.send(Server.bars.scrap(@id, shown.number))
}

// The torch holder's sections that are neither quenched nor gray.
fn live_positions(bar: BarView) -> List<Int> {
  [bar.seat, bar.seat + bar.players.size].filter(it => bar.sections[it].steel.is_live())
}

// Whether a section has the color that its owner wants, which only they can see.
fn Friends.is_matched(self, position: Int) -> Bool {
  @first_shown(bar => bar.sections[position].wanted == bar.sections[position].steel.color())
    is not none
}
