import bytes
import codec

const start = Moment.epoch()

// Ann owns positions 0 and 3, Bo 1 and 4, and Cy 2 and 5.
fn bar_after(moves: [Move]) -> Bar {
  var bar = Bar(["ann", "bo", "cy"], start)
  for move in moves { bar = bar.after(move, start) }
  bar
}

test "sections are dealt round twice" {
  bar = bar_after([])
  expect List.filled_by(6, i => Text(bar.owner_of(i))) == ["ann", "bo", "cy", "ann", "bo", "cy"]
}

test "the torch goes round, and then a new round begins" {
  second = bar_after([:torch(0)])
  expect second.torch_holder() == "bo" and second.round == 1
  fourth = bar_after([:torch(0), :quench(1), :skip])
  expect fourth.torch_holder() == "ann" and fourth.round == 2
}

test "each mistake is refused with its own reason" {
  bar = bar_after([:quench(0), :skip, :skip])
  expect bar.refusal("ann", each(:torch(0), :torch(5), :quench(3)), start) is none
  expect bar.refusal(each("bo", "mal"), each(:torch(1), :quench(1)), start) == :not_your_turn
  expect bar.refusal("ann", each(:torch(-1), :torch(6), :quench(6)), start) == :no_such_section
  expect bar.refusal("ann", :quench(each(1, 2, 4, 5)), start) == :not_yours
  expect bar.refusal("ann", :quench(0), start) == :is_quenched
}

test "a turn can be skipped after 90 seconds, but not by its own player" {
  bar = bar_after([])
  expect bar.refusal("bo", :skip, start + each(-1h, 89s)) == :too_soon
  expect bar.refusal("bo", :skip, start + each(90s, 90000h)) is none
  expect bar.refusal("ann", :skip, start + 1h) == :own_skip
}

test "each move is logged, and gives the next player their own 90 seconds" {
  bar = bar_after([:torch(4), :skip, :quench(2)]).after(:torch(1), start + 80s)
  expect bar.history.map(turn => (turn.round, Int(turn.seat))) == [(1, 0), (1, 1), (1, 2), (2, 0)]
  expect bar.history.map(turn => turn.move) == [:torch(4), :skip, :quench(2), :torch(1)]
  expect bar.refusal("cy", :skip, start + 169s) == :too_soon
  expect bar.refusal("cy", :skip, start + 170s) is none
}

test "someone who has quenched both sections takes no more turns" {
  bar = bar_after([:quench(0), :skip, :skip, :quench(3), :skip, :skip])
  expect bar.torch_holder() == "bo" and bar.round == 3
}

test "the torch passes over someone whose last section has just been burnt gray" {
  before = bar_after([:torch(4), :quench(1), :torch(4), :torch(4), :torch(4), :skip])
  expect before.after(:skip, start).torch_holder() == "bo"
  expect before.after(:torch(4), start).torch_holder() == "cy"
}

test "a bar is finished once every section is quenched or gray" {
  var bar = bar_after([:quench(0), :quench(1), :quench(2), :quench(3), :quench(4)])
  for _ in 0..4 { bar = bar.after(:torch(5), start) }
  expect bar.sections[5].heat == 12 and bar.torch_holder() == "cy"
  bar = bar.after(:torch(5), start)
  expect bar.status == :finished and bar.refusal("cy", :quench(5), start) == :has_ended
}

test "a bar is finished after the last turn of round 10" {
  expect bar_after(List.filled(29, Move.skip)).torch_holder() == "cy"
  expect bar_after(List.filled(30, Move.skip)).status == :finished
}

test "anyone on the bar with a live section may bow out, once, whoever has the torch" {
  bar = bar_after([:quench(0), :torch(5), :skip])
  expect bar.bow_out_refusal(each("ann", "bo", "cy")) is none
  expect bar.bow_out_refusal("di") == :not_on_bar
  expect bar.with_bowed_out("bo").bow_out_refusal("bo") == :has_bowed_out
  expect bar.with_bowed_out("bo").bow_out_refusal("cy") is none
  expect bar.scrapped(start).bow_out_refusal("bo") == :has_ended
  ann_is_done = each(bar.after(:quench(3), start), bar_after([:quench(0)] + burn(3)))
  expect ann_is_done.bow_out_refusal("ann") == :nothing_live
}

// These turn a bare section gray.
fn burn(position: Int) -> List<Move> { List.filled(5, Move.torch(position)) }

test "someone who has bowed out makes no move and isn't skipped, but may skip another" {
  bar = bar_after([]).with_bowed_out("ann")
  expect bar.refusal("ann", each(:torch(1), :quench(0), :quench(3)), start) == :has_bowed_out
  expect bar.refusal("bo", :skip, start + 1h) == :needless_skip
  expect bar.after(:quench(0), start).refusal("ann", :skip, start + 90s) is none
}

test "the game quenches their left section and then their right, on their own turns" {
  bar = bar_after([]).with_bowed_out("bo")
  expect bar.parting_quench() is none
  expect bar.after(:skip, start).parting_quench() == :quench(1)
  expect bar.after(:skip, start).scrapped(start).parting_quench() is none
  expect bar_after([:skip, :quench(1), :skip, :skip]).with_bowed_out("bo").parting_quench()
    == :quench(4)
  expect bar_after(burn(1) + [:skip, :skip]).with_bowed_out("bo").parting_quench() == :quench(4)
}

test "a bar that was saved before bowing out existed has nobody bowed out" {
  // The release before wrote this row.
  hex = "870707380cc83130adaecba4cd56de6243616e6e42626f000002a203380c5f18"
    + "30ad00c1153b000101c121000101c0a815a402fa1022ab0300010100000000"
  saved = bytes.read_row<Bar>(codec.from_hex(hex) else panic("it's hex"))
  expect saved == Bar(["ann", "bo"], start).after(:torch(0), start).after(:quench(1), start)
  expect saved?.bowed_out.is_empty() == true
}

type Choice = Int where 0 <= it < 12

test "a bar's history replays to its steel" (choices: List<Choice>) {
  var bar = bar_after([])
  for choice in choices {
    player = bar.torch_holder() else break
    move: Move = if choice < 6 { :torch(choice) } else { :quench(choice - 6) }
    if bar.refusal(player, move, start) is none { bar = bar.after(move, start) }
  }

  expect steel.replay(6, bar.history.map(turn => turn.move)) == bar.sections
}
