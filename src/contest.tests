const two_to_go = Contest {
  length: 3,
  entrants: ["ann", "bo"],
  first_bar: 1,
  last_bar: 1,
  counted: [1],
}

fn status_after(contest: Contest, last_bar: Int, latest: bar.Status) -> Status {
  contest.caught_up(["ann", "bo"], last_bar, latest).status()
}

test "a scrap calls a contest off just when the bars that it still needs no longer fit" {
  expect status_after(two_to_go, 1998, :scrapped) == :open
  expect status_after(two_to_go, 1999, :scrapped) == :called_off
  expect status_after(two_to_go, 1999, each(bar.Status.in_play, :finished)) == :open
  one_to_go = Contest { ..two_to_go, counted: [1, 2] }
  expect status_after(one_to_go, 1999, :scrapped) == :open
  expect status_after(one_to_go, 2000, :scrapped) == :called_off
  expect status_after(one_to_go, 2000, :finished) == :decided
}

test "a contest with no voters left is called off once no bar is in play, unless that decides it" {
  expect two_to_go.caught_up(["cy"], 2, :in_play).status() == :open
  expect two_to_go.caught_up(["cy"], 2, :finished).status() == :called_off
  expect Contest { ..two_to_go, counted: [1, 2] }.caught_up(["cy"], 3, :finished).status()
    == :decided
}
