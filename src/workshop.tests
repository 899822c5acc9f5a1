const shed = Workshop {
  name: "Shed",
  code: "K7QM-2X9D",
  host_id: "bo",
  members: ["ann", "bo", "cy"],
}

test "the first turn passes to the next member with each bar" {
  expect shed.seating([]).players == ["ann", "bo", "cy"]
  expect shed.seating(["ann", "bo", "cy"]).players == ["bo", "cy", "ann"]
  expect shed.seating(["bo", "cy", "ann"]).players == ["cy", "ann", "bo"]
  expect shed.seating(["cy", "ann", "bo"]).players == ["ann", "bo", "cy"]
}

test "a newcomer takes their place in the line, and those who have left are passed over" {
  expect shed.seating(["bo", "ann"]).players == ["cy", "ann", "bo"]
  expect shed.seating(["di", "ed", "bo", "cy", "ann"]).players == ["bo", "cy", "ann"]
  expect shed.seating(["di", "ed"]).players == ["ann", "bo", "cy"]
}

test "the person who has been there longest takes over, and never an apprentice" {
  cinder = apprentice.ids[0]
  expect Workshop { ..shed, members: ["bo", cinder, "cy", "ann"] }.without("bo")?.host_id == "cy"
  expect Workshop { ..shed, members: ["bo", cinder] }.without("bo") is none
}
