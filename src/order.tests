fn points_at(first: Int, second: Int) -> Int {
  Order { first: :brown, second: :blue }.points((Section { heat: first }, Section { heat: second }))
}

test "only an exact match scores, and only in its own section" {
  expect points_at(each(6, 8), each(12, 14)) == 2
  expect points_at(7, each(11, 15)) == 1
  expect points_at(each(5, 9), 12) == 1
  expect points_at(12, 7) == 0
}

fn nerve_at(first: Int, second: Int) -> Int {
  Order { first: :straw, second: :blue }.nerve((Section { heat: first }, Section { heat: second }))
}

test "a match earns its heat above the bottom of its band as nerve, and a miss earns none" {
  expect [2, 3, 4, 5, 6].map(heat => nerve_at(heat, 0)) == [0, 0, 1, 2, 0]
  expect [11, 12, 13, 14, 15].map(heat => nerve_at(0, heat)) == [0, 0, 1, 2, 0]
  expect nerve_at(4, 14) == 3 and nerve_at(14, 4) == 0
}

test "every pairing of a light color and a dark one can be dealt, and nothing else" {
  (light, dark) = (each(Color.straw, Color.brown), each(Color.purple, Color.blue))
  expect possible.has(Order { first: light, second: dark })
  expect possible.has(Order { first: dark, second: light })
  expect possible.size == 8
}

test "a draw can give any of them" {
  drawn = List.filled_by(400, _ => draw())
  expect possible.all(it => drawn.has(it))
}
