test "the posted bands are the ones in the rules" {
  expect Color.all.map(color => color.band()) == ["0–2", "3–5", "6–8", "9–11", "12–14", "15+"]
}

test "each color begins and ends where its band says" {
  expect color_at(each(0, 2)) == :bare
  expect color_at(each(3, 5)) == :straw
  expect color_at(each(6, 8)) == :brown
  expect color_at(each(9, 11)) == :purple
  expect color_at(each(12, 14)) == :blue
  expect color_at(each(15, 500)) == :gray
}
