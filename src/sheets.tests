import ./samples { batch, lot, member, trunks }

test "a stage's sheets count against whoever did it, and not whoever holds the piece" {
  order = trunks(2, [], [batch("Cleo", 2, ["Ann", "Cleo", "Ben"])])
  expect ["Ann", "Ben", "Cleo"].map(name => sheets_used(order, name)) == [4, 2, 0]
}

test "spare sheets follow the work, the rest are returned, and missing ones are charged" {
  ann = member("Ann", 0, issued: 12, held: 7)
  order = trunks(3, [ann, member("Ben", 3)], [batch("Ann", 2, ["Ann"]), batch("Ann", 1)])
  lots = [lot("Ann", 2, :assigned("Ben"), ["Ann"]), lot("Ann", 1, :assigned("Ben"))]
  moves = plan_moves(order, lots)
  expect moves == [
    SheetMove { from: "Ann", to: "Ben", count: 5 },
    SheetMove { from: "Ann", to: none, count: 2 },
  ]
  expect account(order, lots, moves, ann) == SheetAccount {
    issued: 12,
    received: 0,
    used: 4,
    to_use: 0,
    transferred: 5,
    returned: 2,
    charged: 1,
  }
}

test "the store supplies only what no member can spare" {
  ann = member("Ann", 2, issued: 1, held: 1)
  order = trunks(2, [ann, member("Ben", 0, issued: 2, held: 2)], [batch("Ann", 2)])
  lots = [lot("Ann", 2, :assigned("Ann"))]
  moves = plan_moves(order, lots)
  expect moves == [
    SheetMove { from: "Ben", to: "Ann", count: 2 },
    SheetMove { from: none, to: "Ann", count: 3 },
  ]
  expect account(order, lots, moves, ann) == SheetAccount {
    issued: 1,
    received: 5,
    used: 0,
    to_use: 6,
    transferred: 0,
    returned: 0,
    charged: 0,
  }
}

test "spare sheets are given and taken in the order that members are listed" {
  members = [
    member("Ann", 1),
    member("Ben", 0, issued: 2, held: 2),
    member("Cleo", 1),
    member("Dan", 0, issued: 2, held: 2),
  ]
  lots = [lot(none, 1, :assigned("Cleo")), lot(none, 1, :assigned("Ann"))]
  expect plan_moves(trunks(2, members, []), lots) == [
    SheetMove { from: "Ben", to: "Ann", count: 2 },
    SheetMove { from: "Dan", to: "Ann", count: 1 },
    SheetMove { from: "Dan", to: "Cleo", count: 1 },
    SheetMove { from: none, to: "Cleo", count: 2 },
  ]
}
