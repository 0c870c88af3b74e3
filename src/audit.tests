// Audits the settlements of generated orders, one piece and one stage at a time, with none of the
// library's own arithmetic.
import ./orders { Amount, Batch, Count, Member, Order, Shillings, Stage }
import ./report
import ./settlement { resettle, revised_order }
import ./sketches { Few, Sketch, Who, stages_done }

test "the pieces kept are the most advanced, and none is lost" (sketch: Sketch) {
  order = sketch.order()
  lots = resettle(order).lots
  var pieces =
    order.batches.flat_map(batch => List.filled(batch.count, (batch.holder else "", batch.done_by)))
  while pieces.size < order.quantity { pieces.push(("", [])) }
  expect lots.flat_map(lot => List.filled(lot.count, (lot.holder else "", lot.done_by))).sorted()
    == pieces.sorted()

  best = pieces.map(piece => piece.1.size).sorted().reversed()
  kept = lots.filter(lot => lot.fate is not :canceled)
  expect kept.flat_map(lot => List.filled(lot.count, lot.done_by.size)) == best[..order.quantity]
  expect kept.all(lot => (lot.fate is :finished) == (lot.done_by.size == 3))
}

test "capacity is never exceeded, and is full before a piece waits or is taken away" (
  sketch: Sketch,
) {
  order = sketch.order()
  settled = resettle(order)
  for at, member in order.members {
    work = settled.lots.filter(lot => lot.fate == :assigned(member.name)).sum(lot => lot.count)
    expect settled.statements[at].to_finish == work and work <= member.capacity
    for lot in settled.lots {
      is_taken = lot.holder == member.name and lot.fate is :assigned(other) and other != member.name
      if is_taken or lot.fate is :waiting { expect work == member.capacity }
    }
  }
}

test "spare room goes to the most advanced pieces, and a cut falls on the store first" (
  sketch: Sketch,
) {
  lots = resettle(sketch.order()).lots
  for lot in lots {
    if lot.fate is :assigned(worker) and lot.holder != worker {
      expect not lots.any(other => other.fate is :waiting and other.done_by.size > lot.done_by.size)
    }

    if lot.fate is :canceled and lot.holder is not none {
      stored = lots.filter(other => other.holder is none and other.done_by.size == lot.done_by.size)
      expect stored.all(other => other.fate is :canceled)
    }
  }
}

test "pay and sheets match a tally of each stage" (sketch: Sketch) {
  order = sketch.order()
  settled = resettle(order)
  for at, member in order.members {
    done = stages_done(order.stages, order.batches, member.name)
    var to_do = List<Stage>()
    for lot in settled.lots.filter(lot => lot.fate == :assigned(member.name)) {
      for _ in 0..lot.count { to_do.extend(order.stages[lot.done_by.size..]) }
    }

    statement = settled.statements[at]
    missing = sketch.members[at].missing
    balance = done.sum(stage => stage.rate) - member.advance - order.sheet_price * missing
    expect statement.earned == done.sum(stage => stage.rate)
    expect statement.to_earn == to_do.sum(stage => stage.rate)
    expect statement.pay_due() == max(balance, 0) and statement.debt() == max(-balance, 0)
    expect statement.debt_when_done() == max(-balance - to_do.sum(stage => stage.rate), 0)

    var in_hand: Int = member.sheets_held
    for move in settled.sheet_moves {
      if move.to == member.name { in_hand += move.count }
      if move.from == member.name { in_hand -= move.count }
      expect in_hand >= 0
    }

    expect in_hand == to_do.sum(stage => stage.sheets) and statement.sheets.to_use == in_hand
    expect statement.sheets.used == done.sum(stage => stage.sheets)
    expect statement.sheets.charged == missing
  }

  moves = settled.sheet_moves
  expect not (moves.any(move => move.from is none) and moves.any(move => move.to is none))
}

test "settling twice moves nothing more, and changes nobody's pay" (sketch: Sketch) {
  order = sketch.order()
  first = resettle(order)
  second = resettle(revised_order(order, first))
  expect second.handovers() == [] and second.sheet_moves == []
  for at, statement in first.statements {
    expect second.statements[at].balance() == statement.balance()
    expect second.statements[at].to_earn == statement.to_earn
  }
}

// What happens between one settlement and the next.
data Interval { worker: Who, loses_a_sheet: Bool, quantity: Few, capacities: [Few; 3] }

// Has a member do the next stage on each of their unfinished pieces, and returns those stages.
fn do_next_stages(edit order: Order, who: Who) -> List<Stage> {
  var done = List<Stage>()
  for edit batch in order.batches {
    if batch.holder == who.name and order.stages.get(batch.done_by.size) is some(stage) {
      done.grow_by(batch.count, stage)
      batch.done_by.push(who.name)
    }
  }

  order.members[Int(who)].sheets_held -= done.sum(stage => stage.sheets)
  done
}

test "along a chain of changes, only new work is paid and only new losses are charged" (
  sketch: Sketch,
  intervals: [Interval; 3],
) {
  var order = sketch.order()
  var settled = resettle(order)
  for interval in intervals {
    order = Order { ..revised_order(order, settled), quantity: interval.quantity * 4 }
    var balances = List<Shillings>()
    for at, statement in settled.statements {
      order.members[at].advance += statement.pay_due()
      order.members[at].capacity = interval.capacities[at] * 2
      balances.push(-statement.debt())
    }

    worker = Int(interval.worker)
    balances[worker] += do_next_stages(edit order, interval.worker).sum(stage => stage.rate)
    if interval.loses_a_sheet and order.members[worker].sheets_held > 0 {
      order.members[worker].sheets_held -= 1
      balances[worker] -= order.sheet_price
    }

    settled = resettle(order)
    expect settled.statements.map(statement => statement.pay_due() - statement.debt()) == balances
  }
}

test "a debt that's collected, and entered as README.md says, isn't billed again" (
  sketch: Sketch,
  unpaid: u8,
) {
  order = sketch.order()
  first = resettle(order)
  var next = revised_order(order, first)
  debts_left = first.statements.map(statement => min(statement.debt(), Shillings(unpaid)))
  for at, statement in first.statements {
    collected = statement.debt() - debts_left[at]
    edit member = next.members[at]
    if collected > member.advance {
      member.advance += statement.sheet_charge
      member.sheets_issued -= statement.sheets.charged
    }

    member.advance -= collected
  }

  for at, statement in resettle(next).statements {
    expect statement.debt() == debts_left[at]
    expect statement.pay_due() == first.statements[at].pay_due()
  }
}

// The most that an order's totals can be multiplied by and still be counted.
fn headroom(order: Order) -> Int {
  pieces = max(order.batches.sum(batch => batch.count), order.quantity)
  issued = order.members.sum(member => member.sheets_issued)
  sheets = pieces * order.stages.sum(stage => stage.sheets) + issued
  cents = pieces * order.stages.sum(stage => stage.rate.units)
    + issued * order.sheet_price.units
    + order.members.sum(member => member.advance.units)
  room = order.members.sum(member => member.capacity)
  Int.max_value() / max(max(sheets, cents), max(pieces, room + 1))
}

test "an order that's scaled up to the limit of 64 bits is still settled" (sketch: Sketch) {
  small = sketch.order()
  factor = headroom(small)
  var large = copy small
  large.quantity *= factor
  for edit batch in large.batches { batch.count *= factor }
  for edit member in large.members {
    member.capacity *= factor
    member.advance *= factor
    member.sheets_issued *= factor
    member.sheets_held *= factor
  }

  settled = resettle(large)
  expect settled.statements.map(statement => statement.balance())
    == resettle(small).statements.map(statement => statement.balance() * factor)
  expect report.handover_list(large, settled).starts_with(large.quantity.with_commas())
  expect revised_order(large, settled).quantity == large.quantity
}

test "any numbers are either settled or refused" (counts: [Count; 7], amounts: [Amount; 3]) {
  ann = Member {
    name: "Ann",
    capacity: counts[0],
    advance: amounts[0],
    sheets_issued: counts[1],
    sheets_held: counts[2],
  }

  stage = Stage { name: "stage", rate: amounts[1], sheets: counts[3] }
  order = Order {
    quantity: counts[4],
    sheet_price: amounts[2],
    stages: [stage, stage],
    members: [ann, Member { ..ann, name: "Ben" }],
    batches: [
      Batch { holder: "Ann", count: counts[5], done_by: ["Ann"] },
      Batch { holder: "Ben", count: counts[6], done_by: [] },
    ],
  }

  settled = resettle(order) catch problem {
    expect problem is :too_large | :unissued_sheets(_, _, _, _)
    return
  }

  expect report.handover_list(order, settled).contains("Ann")
  expect revised_order(order, settled).quantity == order.quantity
}
