import ./orders { Member }
import ./samples { batch, lot, member, trunks }

test "a member who drops out is paid for what they did, and the next for the rest" {
  ann = Member { ..member("Ann", 0, issued: 6, held: 1), advance: 1000.50 }
  ben = Member { ..member("Ben", 2), advance: 700 }
  settled = resettle(trunks(2, [ann, ben], [batch("Ann", 2, ["Ann", "Ann"])]))
  expect settled.handovers() == [lot("Ann", 2, :assigned("Ben"), ["Ann", "Ann"])]

  leaver = settled.statements[0]
  expect leaver.earned == 600 and leaver.to_earn == 0 and leaver.sheet_charge == 500
  expect leaver.pay_due() == 0 and leaver.debt() == 900.50 and leaver.debt_when_done() == 900.50

  taker = settled.statements[1]
  expect taker.to_finish == 2 and taker.earned == 0 and taker.to_earn == 600
  expect taker.debt() == 700 and taker.debt_when_done() == 100
}

test "work on a canceled piece is paid for, and the piece goes to the store" {
  batches = [batch("Ann", 1), batch("Ann", 2, ["Ann"])]
  settled = resettle(trunks(0, [member("Ann", 3, issued: 4)], batches))
  expect settled.handovers() == [lot("Ann", 2, :canceled, ["Ann"])]
  expect settled.statements[0].pay_due() == 200 and settled.statements[0].debt() == 0
}

test "a cut frees room for another member's half-made pieces" {
  members = [member("Ann", 0, issued: 4), member("Ben", 2)]
  settled = resettle(trunks(2, members, [batch("Ben", 2), batch("Ann", 2, ["Ann"])]))
  expect settled.lots == [lot("Ann", 2, :assigned("Ben"), ["Ann"]), lot("Ben", 2, :canceled)]
}

test "a larger quantity adds unstarted pieces" {
  expect resettle(trunks(6, [member("Ann", 3)], [batch("Ann", 1)])).lots
    == [lot("Ann", 1, :assigned("Ann")), lot(none, 2, :assigned("Ann")), lot(none, 3, :waiting)]
}

test "an order with a mistake isn't settled" {
  expect resettle(trunks(1, [], [batch("Ann", 1)])) fails :unknown_member(0, "Ann")
}

test "a cut is shared evenly when pieces are entered one by one" {
  batches = [batch("Ann", 1), batch("Ann", 1), batch("Ben", 1), batch("Ben", 1)]
  settled = resettle(trunks(2, [member("Ann", 2), member("Ben", 2)], batches))
  expect settled.statements.map(statement => statement.to_finish) == [1, 1]
}

test "a piece that changes hands twice pays each worker once" {
  members = [member("Ann", 0, issued: 4, held: 1), member("Ben", 1), member("Cleo", 1)]
  first = trunks(1, members, [batch("Ann", 1, ["Ann"])])
  var second = revised_order(first, resettle(first))
  expect second.batches == [batch("Ben", 1, ["Ann"])]

  // Ben welds the trunk, and then drops out too.
  second.batches[0].done_by.push("Ben")
  second.members[1].capacity = 0
  settled = resettle(second)
  expect settled.lots == [lot("Ben", 1, :assigned("Cleo"), ["Ann", "Ben"])]
  expect settled.sheet_moves == [SheetMove { from: "Ben", to: "Cleo", count: 1 }]
  expect settled.statements.map(statement => statement.balance()) == [-400, 200, 0]
  expect settled.statements[2].to_earn == 300
}

test "canceled pieces are taken up again if the buyer wants them after all" {
  first = trunks(0, [member("Ann", 2, issued: 2)], [batch("Ann", 1, ["Ann"]), batch("Ann", 5)])
  second = Order { ..revised_order(first, resettle(first)), quantity: 2 }
  expect resettle(second).lots
    == [lot(none, 1, :assigned("Ann"), ["Ann"]), lot(none, 1, :assigned("Ann"))]
}

test "sheets from the store can make the revised order too large to count" {
  first = Order { ..trunks(1, [member("Ann", 1)], []), sheet_price: 40_000_000_000_000_000 }
  second = revised_order(first, resettle(first))
  expect resettle(second) fails :too_large
}
