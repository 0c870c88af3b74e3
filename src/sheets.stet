// Accounts for the sheet metal, and moves it to where the work has gone.
import ./lots { Lot }
import ./orders { Count, Member, Order, Stage }
import ./rules { names_differ, sheets_received, sheets_sent, sheets_worked }

// `from` and `to` are members' names, or none for the store.
pub data SheetMove { from: Text?, to: Text?, count: Count }

// Where a member's sheets came from and went. The first two fields add up to the other five.
pub data SheetAccount {
  issued: Count,
  received: Count,  // In this settlement, from other members or from the store.
  used: Count,      // In the stages that they've completed.
  to_use: Count,    // In the work that they're assigned.
  transferred: Count,
  returned: Count,
  charged: Count,
}

// The sheets that went into the stages that a member has completed.
pub fn sheets_used(order: Order, name: Str) -> Int {
  claim result == sheets_worked(order, name)

  order.batches.sum(batch => batch.credit(name, order.stages, stage => stage.sheets))
}

// The sheets that a member needs to finish the pieces that they're assigned.
fn sheets_needed(stages: [Stage], lots: [Lot], name: Str) -> Int {
  lots.sum(lot => lot.work_left(name, stages, stage => stage.sheets))
}

// Leaves each member with exactly the sheets that they need. Spare sheets go to members who are
// short, and the store takes back or supplies the difference.
pub fn plan_moves(order: Order, lots: [Lot]) -> List<SheetMove> {
  proved require names_differ(order.members)
  claim every member in order.members {
    member.sheets_held + net_gain(result, member.name)
      == sheets_needed(order.stages, lots, member.name)
  }

  members = order.members
  var spare =
    members.map(member => member.sheets_held - sheets_needed(order.stages, lots, member.name))
  var moves = List<SheetMove>()
  spec at_first = spare
  for giver in 0..members.size {
    invariant every i, member in members { spare[i] == at_first[i] + net_gain(moves, member.name) }

    for taker in 0..members.size {
      invariant every i, member in members {
        spare[i] == at_first[i] + net_gain(moves, member.name)
      }

      count = min(spare[giver], -spare[taker])
      if count <= 0 { continue }
      moves.push(SheetMove { from: members[giver].name, to: members[taker].name, count })
      spare[giver] -= count
      spare[taker] += count
    }
  }

  for at, member in members {
    invariant every i, other in members {
      at_first[i] + net_gain(moves, other.name) == if i < at { 0 } else { spare[i] }
    }

    if spare[at] > 0 {
      moves.push(SheetMove { from: member.name, to: none, count: spare[at] })
    }

    if spare[at] < 0 {
      moves.push(SheetMove { from: none, to: member.name, count: -spare[at] })
    }
  }

  moves
}

spec fn net_gain(moves: [SheetMove], name: Str) -> Int {
  sheets_received(moves, name) - sheets_sent(moves, name)
}

pub fn account(order: Order, lots: [Lot], moves: [SheetMove], member: Member) -> SheetAccount {
  name = member.name
  used = sheets_used(order, name)
  SheetAccount {
    issued: member.sheets_issued,
    received: moves.sum(move => if move.to == name { move.count } else { 0 }),
    used,
    to_use: sheets_needed(order.stages, lots, name),
    transferred: moves.sum(move => if move.from == name and move.to is not none {
      move.count
    } else {
      0
    }),
    returned: moves.sum(move => if move.from == name and move.to is none { move.count } else { 0 }),
    charged: member.sheets_issued - used - member.sheets_held,
  }
}
