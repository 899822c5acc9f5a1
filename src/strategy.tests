import ./order

const start = Moment.epoch()

// The apprentice has the torch. It owns positions 0 and 2, and wants brown and blue in them.
fn choice_after(moves: [Move], is_spiteful: Bool = false) -> Move {
  var bar = Bar(["apprentice", "ann"], start)
  for move in moves { bar = bar.after(move, start) }
  choose(Bar { ..bar, seat: 0 }, Order { first: :brown, second: :blue }, is_spiteful)
}

test "an apprentice quenches a match, and not before" {
  expect choice_after([:torch(0)]) == :torch(0)
  expect choice_after([:torch(0), :torch(0)]) == :quench(0)
}

test "it torches the section between its own when one more heat is enough" {
  expect choice_after([:torch(0), :torch(1), :torch(1), :quench(2)]) == :torch(1)
}

test "it gives up on a section that's too hot, and quenches when both are lost" {
  too_hot = List.filled(4, Move.torch(0))
  expect choice_after(too_hot) == :torch(2)
  expect choice_after(too_hot + [:quench(2)]) == :quench(0)
}

test "a spiteful one torches the section that a rival is working on" {
  expect choice_after([:skip, :torch(3)], is_spiteful: true) == :torch(3)
  expect choice_after([:skip, :torch(3)], is_spiteful: false) != :torch(3)
}

test "left alone, it fills any order before the last round ends" {
  wanted = order.possible[each(0..8)]
  var bar = Bar(["apprentice", "ann"], start)
  while bar.status == :in_play {
    bar = bar.after(if bar.seat == 0 { choose(bar, wanted, false) } else { :skip }, start)
  }

  expect wanted.points(bar.sections_of(0)) == 2 and not bar.is_working(0)
}
