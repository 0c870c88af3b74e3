// Accounts for the sheet metal, and moves it to where the work has gone.
import ./lots { Lot }
import ./orders { Count, Member, Order, Stage }
import ./rules {
  names_differ, sheets_in_piece, sheets_received, sheets_sent, sheets_to_use, sheets_worked,
  stays_in_the_cooperative, supplies_the_work, uses_spare_sheets_first,
}

// `from` and `to` are members' names, or none for the store.
pub data SheetMove { from: Text?, to: Text?, count: Count }

// Where a member's sheets came from and went. The first two fields add up to the other five.
pub data SheetAccount {
  issued: Count,
  received: Count,  // In this settlement, from other members or from the store.
  used: Count,      // In the stages that they've completed.
  to_use: Count,    // In the work that they're assigned.
  transferred: Count,
  returned: Count,
  charged: Count,
}

// The sheets that went into the stages that a member has completed.
pub fn sheets_used(order: Order, name: Str) -> Int {
  claim result == sheets_worked(order, name)

  order.batches.sum(batch => batch.credit(name, order.stages, stage => stage.sheets))
}

// The sheets that a member needs to finish the pieces that they're assigned.
fn sheets_needed(stages: [Stage], lots: [Lot], name: Str) -> Int {
  claim result == sheets_to_use(stages, lots, name)

  prove every lot in lots {
    if lot.done_by.size <= stages.size {
      stages[lot.done_by.size..].sum(stage => stage.sheets)
        == stages.sum(stage => stage.sheets) - sheets_in_piece(stages, lot.done_by)
    }
  }

  lots.sum(lot => lot.work_left(name, stages, stage => stage.sheets))
}

// Leaves each member with exactly the sheets that they need. Spare sheets go to members who are
// short, and the store takes back or supplies the difference.
pub fn plan_moves(order: Order, lots: [Lot]) -> List<SheetMove> {
  proved require names_differ(order.members)
  claim every member in order.members { supplies_the_work(order.stages, lots, result, member) }
  claim every move in result { stays_in_the_cooperative(order.members, move) }
  claim uses_spare_sheets_first(result)

  members = order.members
  var spare =
    members.map(member => member.sheets_held - sheets_needed(order.stages, lots, member.name))
  var moves = List<SheetMove>()
  spec at_first = spare
  for giver in 0..members.size {
    invariant every i, member in members {
      is_evening_out(moves, member.name, at_first[i], spare[i])
    }

    invariant every i in 0..giver {
      every other in spare { spare[i] <= 0 or other >= 0 }
    }

    invariant every move in moves { move.from is not none and move.to is not none }
    invariant every move in moves { stays_in_the_cooperative(members, move) }

    for taker in 0..members.size {
      invariant every i, member in members {
        is_evening_out(moves, member.name, at_first[i], spare[i])
      }

      invariant every i in 0..giver {
        every other in spare { spare[i] <= 0 or other >= 0 }
      }

      invariant every i in 0..taker { spare[giver] <= 0 or spare[i] >= 0 }
      invariant every move in moves { move.from is not none and move.to is not none }
      invariant every move in moves { stays_in_the_cooperative(members, move) }

      count = min(spare[giver], -spare[taker])
      if count <= 0 { continue }
      moves.push(SheetMove { from: members[giver].name, to: members[taker].name, count })
      spare[giver] -= count
      spare[taker] += count
    }
  }

  for at, member in members {
    invariant every i, other in members {
      is_evening_out(moves, other.name, at_first[i], if i < at { 0 } else { spare[i] })
    }

    invariant every move in moves { stays_in_the_cooperative(members, move) }
    invariant if spare.all(count => count >= 0) { moves.all(move => move.from is not none) }
    invariant if spare.all(count => count <= 0) { moves.all(move => move.to is not none) }

    if spare[at] > 0 {
      moves.push(SheetMove { from: member.name, to: none, count: spare[at] })
    }

    if spare[at] < 0 {
      moves.push(SheetMove { from: none, to: member.name, count: -spare[at] })
    }
  }

  moves
}

// The moves have taken a member's spare sheets from `at_first` toward 0, as far as `now`.
spec fn is_evening_out(moves: [SheetMove], name: Str, at_first: Int, now: Int) -> Bool {
  sent = sheets_sent(moves, name)
  received = sheets_received(moves, name)
  now == at_first + received - sent
    and if at_first >= 0 { now >= 0 and received == 0 } else { now <= 0 and sent == 0 }
}

pub fn account(order: Order, lots: [Lot], moves: [SheetMove], member: Member) -> SheetAccount {
  name = member.name
  used = sheets_used(order, name)
  SheetAccount {
    issued: member.sheets_issued,
    received: moves.sum(move => if move.to == name { move.count } else { 0 }),
    used,
    to_use: sheets_needed(order.stages, lots, name),
    transferred: moves.sum(move => if move.from == name and move.to is not none {
      move.count
    } else {
      0
    }),
    returned: moves.sum(move => if move.from == name and move.to is none { move.count } else { 0 }),
    charged: member.sheets_issued - used - member.sheets_held,
  }
}
