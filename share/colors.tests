test "the posted bands are the ones in the rules" {
  expect Color.all.map(color => color.band()) == ["0–2", "3–6", "7–10", "11–14", "15–18", "19+"]
}

test "each color begins and ends where its band says" {
  expect color_at(each(0, 2)) == :bare
  expect color_at(each(3, 6)) == :straw
  expect color_at(each(7, 10)) == :brown
  expect color_at(each(11, 14)) == :purple
  expect color_at(each(15, 18)) == :blue
  expect color_at(each(19, 500)) == :gray
}
