import ./samples { batch, lot, member, trunks }

test "a member who can't finish everything keeps their most advanced pieces" {
  order = trunks(6, [member("Ann", 3)], [batch("Ann", 4), batch("Ann", 2, ["Ann"])])
  expect keep_own(order) == [
    lot("Ann", 2, :assigned("Ann"), ["Ann"]),
    lot("Ann", 1, :assigned("Ann")),
    lot("Ann", 3, :waiting),
  ]
}

test "finished pieces take no capacity" {
  done = ["Ann", "Ann", "Ann"]
  order = trunks(6, [member("Ann", 1)], [batch("Ann", 5, done), batch("Ann", 1)])
  expect keep_own(order) == [lot("Ann", 5, :finished, done), lot("Ann", 1, :assigned("Ann"))]
}

test "waiting pieces go to whoever has the most room left" {
  members = [member("Ann", 0), member("Ben", 9), member("Cleo", 3)]
  own = lot("Ben", 7, :assigned("Ben"))
  expect hand_out(members, [lot("Ann", 4, :waiting, ["Ann"]), own])
    == [lot("Ann", 3, :assigned("Cleo"), ["Ann"]), lot("Ann", 1, :assigned("Ben"), ["Ann"]), own]
}

test "of two members with the same room, the first listed is chosen" {
  expect hand_out([member("Ben", 2), member("Ann", 2)], [lot(none, 1, :waiting)])
    == [lot(none, 1, :assigned("Ben"))]
}

test "what nobody has room for goes on waiting" {
  expect hand_out([member("Ann", 2)], [lot(none, 5, :waiting)])
    == [lot(none, 2, :assigned("Ann")), lot(none, 3, :waiting)]
  expect hand_out([], [lot(none, 5, :waiting)]) == [lot(none, 5, :waiting)]
}
