import ./samples { lot }

test "unstarted pieces go first, then the least advanced, whoever holds them" {
  welded = lot("Ann", 2, :waiting, ["Ann", "Ann"])
  expect cancel(
    [welded, lot("Ben", 3, :assigned("Ben"), ["Ben"]), lot("Ben", 4, :assigned("Ben"))],
    5,
  )
    == [
      welded,
      lot("Ben", 2, :assigned("Ben"), ["Ben"]),
      lot("Ben", 1, :canceled, ["Ben"]),
      lot("Ben", 4, :canceled),
    ]
}

test "among equals, the store's pieces go first and a member's own work last" {
  own = lot("Ann", 2, :assigned("Ann"))
  expect cancel([own, lot("Ben", 2, :waiting), lot(none, 2, :waiting)], 3)
    == [own, lot("Ben", 1, :waiting), lot("Ben", 1, :canceled), lot(none, 2, :canceled)]
}

test "members share a cut in proportion" {
  expect cancel([lot("Ann", 10, :assigned("Ann")), lot("Ben", 5, :assigned("Ben"))], 7) == [
    lot("Ann", 5, :assigned("Ann")),
    lot("Ann", 5, :canceled),
    lot("Ben", 3, :assigned("Ben")),
    lot("Ben", 2, :canceled),
  ]
}

test "an exact tie falls on the lot that's listed first" {
  ann = lot("Ann", 1, :assigned("Ann"))
  expect cancel([lot("Ben", 1, :assigned("Ben")), ann], 1) == [lot("Ben", 1, :canceled), ann]
}

test "nothing or everything can be canceled, even finished pieces" {
  done = lot("Ann", 2, :finished, ["Ann"])
  expect cancel([done], 0) == [done]
  expect cancel([done], 2) == [lot("Ann", 2, :canceled, ["Ann"])]
}
