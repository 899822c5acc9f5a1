fn heats(moves: [Move]) -> List<Int> { replay(4, moves).map(section => Int(section.heat)) }

test "a torch adds three heat, and one on each side" {
  expect heats([:torch(1)]) == [1, 3, 1, 0]
  expect heats([:torch(1), :torch(2), :skip]) == [1, 4, 4, 1]
}

test "heat doesn't wrap round the ends of the bar" {
  expect heats([:torch(0)]) == [3, 1, 0, 0]
  expect heats([:torch(3)]) == [0, 0, 1, 3]
}

test "a quenched section ignores heat, but a torch on it still warms its neighbors" {
  expect heats([:torch(1), :quench(1), :torch(0), :torch(1)]) == [5, 3, 2, 0]
}

test "a section is live until it's quenched or gray" {
  expect Section { heat: 14 }.is_live()
  expect not Section { heat: 15 }.is_live()
  expect not Section { heat: 0, is_quenched: true }.is_live()
}
