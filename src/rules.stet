// The terms in which the claims state the rules. They call none of the code that they describe.
import ./lots { Lot }
import ./orders { Batch, Member, Order }

pub spec fn names_differ(members: [Member]) -> Bool {
  every i in 0..members.size {
    every j in 0..i { members[i].name != members[j].name }
  }
}

// The number of pieces that a member has to finish.
pub spec fn workload(lots: [Lot], name: Str) -> Int {
  lots.sum(lot => if lot.fate is :assigned(worker) and worker == name { lot.count } else { 0 })
}

pub spec fn within_capacity(members: [Member], lots: [Lot]) -> Bool {
  every member in members { workload(lots, member.name) <= member.capacity }
}

pub spec fn waits_only_if_full(members: [Member], lots: [Lot]) -> Bool {
  if lots.any(lot => lot.fate is :waiting) {
    every member in members { workload(lots, member.name) == member.capacity }
  } else {
    true
  }
}

pub spec fn pieces_kept(lots: [Lot]) -> Int {
  lots.sum(lot => if lot.fate is :canceled { 0 } else { lot.count })
}

pub spec fn keeps_most_advanced(lots: [Lot]) -> Bool {
  every cut in lots {
    every kept in lots {
      if cut.fate is :canceled and kept.fate is not :canceled {
        cut.done_by.size <= kept.done_by.size
      }
    }
  }
}

// Pieces of one kind can't be told apart.
pub data Kind { holder: Text?, done_by: List<Text> }

// The number of pieces of a kind that went into a settlement.
pub spec fn pieces_in(batches: [Batch], kind: Kind) -> Int {
  batches.sum(batch => if batch.holder == kind.holder and batch.done_by == kind.done_by {
    batch.count
  } else {
    0
  })
}

// The number of those that came out of it.
pub spec fn pieces_out(lots: [Lot], kind: Kind) -> Int {
  lots.sum(lot => if lot.holder == kind.holder and lot.done_by == kind.done_by {
    lot.count
  } else {
    0
  })
}

// The only pieces that come out without having gone in are the unstarted ones of a larger quantity.
pub spec fn no_piece_is_lost(order: Order, lots: [Lot]) -> Bool {
  added = max(order.quantity - order.batches.sum(batch => batch.count), 0)
  every kind: Kind {
    pieces_out(lots, kind) - pieces_in(order.batches, kind)
      == if kind.holder is none and kind.done_by.size == 0 { added } else { 0 }
  }
}
