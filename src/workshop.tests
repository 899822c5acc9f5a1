const shed = Workshop {
  name: "Shed",
  code: "K7QM-2X9D",
  host_id: "bo",
  members: ["ann", "bo", "cy"],
}

test "the first turn passes to the next member with each bar" {
  expect shed.seating(each(1, 4, 1000)) == ["ann", "bo", "cy"]
  expect shed.seating(2) == ["bo", "cy", "ann"]
  expect shed.seating(3) == ["cy", "ann", "bo"]
}

test "the person who has been there longest takes over, and never an apprentice" {
  cinder = apprentice.ids[0]
  expect Workshop { ..shed, members: ["bo", cinder, "cy", "ann"] }.without("bo")?.host_id == "cy"
  expect Workshop { ..shed, members: ["bo", cinder] }.without("bo") is none
}
