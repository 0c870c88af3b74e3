// The terms in which the claims state the rules. They call none of the code that they describe.
import ./lots { Lot }
import ./orders { Batch, Member, Order, Stage }
import ./sheets { SheetAccount, SheetMove }
import ./statements { Statement }

pub spec fn names_differ(members: [Member]) -> Bool {
  every i in 0..members.size {
    every j in 0..i { members[i].name != members[j].name }
  }
}

pub spec fn is_member(members: [Member], name: Str) -> Bool {
  any member in members { member.name == name }
}

pub spec fn is_member_or_store(members: [Member], place: Text?) -> Bool {
  if place is some(name) { is_member(members, name) } else { true }
}

// The number of pieces that a member has to finish.
pub spec fn workload(lots: [Lot], name: Str) -> Int {
  lots.sum(lot => if lot.fate is :assigned(worker) and worker == name { lot.count } else { 0 })
}

pub spec fn within_capacity(members: [Member], lots: [Lot]) -> Bool {
  every member in members { workload(lots, member.name) <= member.capacity }
}

pub spec fn waits_only_if_full(members: [Member], lots: [Lot]) -> Bool {
  if lots.any(lot => lot.fate is :waiting) {
    every member in members { workload(lots, member.name) == member.capacity }
  } else {
    true
  }
}

// Without this, capacity could be dodged by calling a piece finished or giving it to a stranger.
pub spec fn fates_are_honest(stage_count: Int, members: [Member], lots: [Lot]) -> Bool {
  every lot in lots {
    match lot.fate {
      :finished => lot.done_by.size == stage_count
      :assigned(worker) => lot.done_by.size != stage_count and is_member(members, worker)
      :waiting => lot.done_by.size != stage_count
      :canceled => true
    }
  }
}

pub spec fn none_is_empty(lots: [Lot]) -> Bool {
  every lot in lots { lot.count > 0 }
}

pub spec fn pieces_kept(lots: [Lot]) -> Int {
  lots.sum(lot => if lot.fate is :canceled { 0 } else { lot.count })
}

pub spec fn keeps_most_advanced(lots: [Lot]) -> Bool {
  every cut in lots {
    every kept in lots {
      if cut.fate is :canceled and kept.fate is not :canceled {
        cut.done_by.size <= kept.done_by.size
      }
    }
  }
}

// Whether a lot is in the wrong hands for its fate.
pub spec fn is_misplaced(lot: Lot) -> Bool {
  match lot.fate {
    :finished => false
    :assigned(worker) => lot.holder != worker
    :waiting => lot.holder is not none
    :canceled => lot.holder is not none and lot.done_by.size > 0
  }
}

// A canceled piece that was never started doesn't exist.
spec fn exists(lot: Lot) -> Bool { lot.fate is not :canceled or lot.done_by.size > 0 }

// The unfinished pieces that a member had before the handovers, and any finished ones that were
// canceled.
pub spec fn pieces_on_bench(lots: [Lot], name: Str) -> Int {
  lots.sum(lot => {
    if lot.holder == name and exists(lot) and lot.fate is not :finished { lot.count } else { 0 }
  })
}

// Pieces of one kind can't be told apart.
pub data Kind { holder: Text?, done_by: List<Text> }

// The number of pieces of a kind that went into a settlement.
pub spec fn pieces_in(batches: [Batch], kind: Kind) -> Int {
  batches.sum(batch => if batch.holder == kind.holder and batch.done_by == kind.done_by {
    batch.count
  } else {
    0
  })
}

// The number of those that came out of it.
pub spec fn pieces_out(lots: [Lot], kind: Kind) -> Int {
  lots.sum(lot => if lot.holder == kind.holder and lot.done_by == kind.done_by {
    lot.count
  } else {
    0
  })
}

// Who should have a lot once the handovers are made, or none for the store.
pub spec fn rightful_holder(lot: Lot) -> Text? {
  if lot.fate is :assigned(worker) {
    worker
  } else if lot.fate is :finished {
    lot.holder
  } else {
    none
  }
}

// The number of pieces of a kind that exist once the handovers are made.
pub spec fn pieces_after(lots: [Lot], kind: Kind) -> Int {
  lots.sum(
    lot => if exists(lot) and rightful_holder(lot) == kind.holder and lot.done_by == kind.done_by {
      lot.count
    } else {
      0
    }
  )
}

// The only pieces that come out without having gone in are the unstarted ones of a larger quantity.
pub spec fn no_piece_is_lost(order: Order, lots: [Lot]) -> Bool {
  added = max(order.quantity - order.batches.sum(batch => batch.count), 0)
  every kind: Kind {
    pieces_out(lots, kind) - pieces_in(order.batches, kind)
      == if kind.holder is none and kind.done_by.size == 0 { added } else { 0 }
  }
}

// A stage that doesn't exist pays nothing, but an order that mentions one is refused.
pub spec fn cents_for(stages: [Stage], stage: Int) -> Int {
  if 0 <= stage < stages.size { stages[stage].rate.units } else { 0 }
}

// The pay for those stages of one piece that have this member's name against them.
pub spec fn cents_per_piece(stages: [Stage], done_by: [Text], name: Str) -> Int {
  range_list(0, done_by.size)
    .sum(at => if done_by.get(at) == name { cents_for(stages, at) } else { 0 })
}

pub spec fn cents_earned(order: Order, name: Str) -> Int {
  order.batches.sum(batch => batch.count * cents_per_piece(order.stages, batch.done_by, name))
}

pub spec fn pays_whoever_did_the_work(order: Order, statements: [Statement]) -> Bool {
  statements.size == order.members.size and every at, member in order.members {
    statements[at].name == member.name
      and statements[at].earned.units == cents_earned(order, member.name)
  }
}

pub spec fn workers_are_members(members: [Member], done_by: [Text]) -> Bool {
  every worker in done_by { is_member(members, worker) }
}

// What one piece's completed stages are worth, whoever did them.
pub spec fn cents_in_piece(stages: [Stage], done_by: [Text]) -> Int {
  range_list(0, done_by.size).sum(at => cents_for(stages, at))
}

pub spec fn cents_in_all_pieces(order: Order) -> Int {
  order.batches.sum(batch => batch.count * cents_in_piece(order.stages, batch.done_by))
}

pub spec fn sheets_sent(moves: [SheetMove], name: Str) -> Int {
  moves.sum(move => if move.from == name { move.count } else { 0 })
}

pub spec fn sheets_received(moves: [SheetMove], name: Str) -> Int {
  moves.sum(move => if move.to == name { move.count } else { 0 })
}

spec fn sheets_returned(moves: [SheetMove], name: Str) -> Int {
  moves.sum(move => if move.from == name and move.to is none { move.count } else { 0 })
}

pub spec fn accounts_for_every_sheet(
  member: Member,
  moves: [SheetMove],
  account: SheetAccount,
) -> Bool {
  account.issued == member.sheets_issued
    and account.received == sheets_received(moves, member.name)
    and account.returned == sheets_returned(moves, member.name)
    and account.transferred + account.returned == sheets_sent(moves, member.name)
    and account.issued + account.received
      == account.used + account.to_use + account.transferred + account.returned + account.charged
}

spec fn sheets_for(stages: [Stage], stage: Int) -> Int {
  if 0 <= stage < stages.size { stages[stage].sheets } else { 0 }
}

pub spec fn sheets_per_piece(stages: [Stage], done_by: [Text], name: Str) -> Int {
  range_list(0, done_by.size)
    .sum(at => if done_by.get(at) == name { sheets_for(stages, at) } else { 0 })
}

pub spec fn sheets_worked(order: Order, name: Str) -> Int {
  order.batches.sum(batch => batch.count * sheets_per_piece(order.stages, batch.done_by, name))
}

pub spec fn sheets_in_piece(stages: [Stage], done_by: [Text]) -> Int {
  range_list(0, done_by.size).sum(at => sheets_for(stages, at))
}

// The sheets that a member's assigned pieces still lack.
pub spec fn sheets_to_use(stages: [Stage], lots: [Lot], name: Str) -> Int {
  lots.sum(lot => if lot.fate is :assigned(worker) and worker == name {
    lot.count * (stages.sum(stage => stage.sheets) - sheets_in_piece(stages, lot.done_by))
  } else {
    0
  })
}

// A member gives up only what they can spare and receives only what they lack, so the moves can be
// made in any order. They end with exactly what their work needs.
pub spec fn supplies_the_work(
  stages: [Stage],
  lots: [Lot],
  moves: [SheetMove],
  member: Member,
) -> Bool {
  needed = sheets_to_use(stages, lots, member.name)
  sheets_sent(moves, member.name) == max(member.sheets_held - needed, 0)
    and sheets_received(moves, member.name) == max(needed - member.sheets_held, 0)
}

pub spec fn stays_in_the_cooperative(members: [Member], move: SheetMove) -> Bool {
  is_member_or_store(members, move.from)
    and is_member_or_store(members, move.to)
    and move.from != move.to
    and move.count > 0
}

// The store supplies no sheet while it takes one back.
pub spec fn uses_spare_sheets_first(moves: [SheetMove]) -> Bool {
  moves.all(move => move.from is not none) or moves.all(move => move.to is not none)
}

pub spec fn sheets_missing(order: Order, member: Member) -> Int {
  member.sheets_issued - member.sheets_held - sheets_worked(order, member.name)
}

// Nothing comes off a member's earnings but their advance and the price of their missing sheets.
pub spec fn deducts_fairly(order: Order, member: Member, statement: Statement) -> Bool {
  statement.advance == member.advance
    and statement.sheets.used == sheets_worked(order, member.name)
    and statement.sheets.charged == sheets_missing(order, member)
    and statement.sheet_charge.units == order.sheet_price.units * statement.sheets.charged
}

// What the cooperative owes a member, from the order alone. It's negative if they're in debt.
pub spec fn cents_owed(order: Order, member: Member) -> Int {
  cents_earned(order, member.name)
    - member.advance.units
    - order.sheet_price.units * sheets_missing(order, member)
}

// Whoever finishes a piece gets the rest of its price, so no completed stage is paid again.
pub spec fn cents_to_earn(stages: [Stage], lots: [Lot], name: Str) -> Int {
  lots.sum(lot => if lot.fate is :assigned(worker) and worker == name {
    lot.count * (stages.sum(stage => stage.rate.units) - cents_in_piece(stages, lot.done_by))
  } else {
    0
  })
}

pub spec fn states_work_ahead(stages: [Stage], lots: [Lot], statement: Statement) -> Bool {
  statement.to_finish == workload(lots, statement.name)
    and statement.to_earn.units == cents_to_earn(stages, lots, statement.name)
    and statement.sheets.to_use == sheets_to_use(stages, lots, statement.name)
}

pub spec fn carries_member_forward(was: Member, account: SheetAccount, now: Member) -> Bool {
  now == Member { ..was, sheets_issued: now.sheets_issued, sheets_held: account.to_use }
    and now.sheets_issued == account.used + account.to_use + account.charged
}
