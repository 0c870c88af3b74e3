// The proof that a settlement can be carried forward without paying for a stage, or charging for a
// sheet, a second time.
import ./lots { Lot }
import ./orders { Batch, Member, Order }
import ./rules {
  Kind, cents_earned, cents_per_piece, is_member, no_piece_is_lost, pieces_after, pieces_in,
  pieces_out, rightful_holder, sheets_missing, sheets_per_piece, sheets_to_use, sheets_worked,
}
import ./settlement { resettle, revised_order }
import ./soundness { can_be_counted, is_possible, is_sound }

// The revised order credits each member with the same work and the same missing sheets. This holds
// for any order, so it holds along a chain of changes, whatever work is done between them.
pub proof fn accounts_carry_forward(order: Order) {
  claim if resettle(order) returns settled {
    revised = revised_order(order, settled)
    every at, member in order.members {
      cents_earned(revised, member.name) == cents_earned(order, member.name)
        and sheets_missing(revised, revised.members[at]) == sheets_missing(order, member)
        and revised.members[at].sheets_held
          == sheets_to_use(order.stages, settled.lots, member.name)
    }
  }

  if resettle(order) returns settled {
    revised = revised_order(order, settled)
    prove every member in order.members {
      cents_earned(revised, member.name) == cents_earned(order, member.name)
    } by {
      work_is_kept(
        order,
        settled.lots,
        revised.batches,
        done_by => cents_per_piece(order.stages, done_by, member.name),
      )
    }

    prove every member in order.members {
      sheets_worked(revised, member.name) == sheets_worked(order, member.name)
    } by {
      work_is_kept(
        order,
        settled.lots,
        revised.batches,
        done_by => sheets_per_piece(order.stages, done_by, member.name),
      )
    }
  }
}

// The two orders differ at most in the quantity, the capacities and the advances.
spec fn has_same_work(revised: Order, next: Order) -> Bool {
  next == Order { ..revised, quantity: next.quantity, members: next.members }
    and next.members.size == revised.members.size
    and every at, was in revised.members {
      now = next.members[at]
      now == Member { ..was, capacity: now.capacity, advance: now.advance }
    }
}

// Once the first list has been paid, a second change pays nobody again, and changes no debt.
pub proof fn nothing_is_paid_or_charged_twice(order: Order, next: Order) {
  claim if resettle(order) returns first
      and resettle(next) returns second
      and has_same_work(revised_order(order, first), next) {
    every at, before in first.statements {
      after = second.statements[at]
      is_paid = next.members[at].advance.units == before.advance.units + before.pay_due().units
      after.earned == before.earned
        and after.sheet_charge == before.sheet_charge
        and if is_paid { after.pay_due() == 0 and after.debt() == before.debt() } else { true }
    }
  }

  accounts_carry_forward(order)
}

// The revised order can be settled in its turn, unless the sheets that the store supplied have
// taken its totals past 64 bits.
pub proof fn revised_order_is_sound(order: Order) {
  claim if resettle(order) returns settled {
    revised = revised_order(order, settled)
    is_sound(revised) == can_be_counted(revised)
  }

  accounts_carry_forward(order)
  if resettle(order) returns settled {
    revised = revised_order(order, settled)
    prove every lot in settled.lots {
      any batch in order.batches { batch.holder == lot.holder and batch.done_by == lot.done_by }
        or (lot.holder is none and lot.done_by.size == 0)
    } by {
      lot_was_entered(order, settled.lots, lot)
    }

    prove every batch in revised.batches { is_possible(order, batch) }
    prove every name: Text {
      if is_member(order.members, name) { is_member(revised.members, name) }
    }
  }
}

proof fn lot_was_entered(order: Order, lots: [Lot], lot: Lot) {
  require no_piece_is_lost(order, lots), lots.has(lot), lot.count > 0
  claim (any batch in order.batches { batch.holder == lot.holder and batch.done_by == lot.done_by })
    or (lot.holder is none and lot.done_by.size == 0)

  kind = Kind { holder: lot.holder, done_by: lot.done_by }
  prove pieces_out(lots, kind) > 0
  prove pieces_in(order.batches, kind) > 0 or (lot.holder is none and lot.done_by.size == 0)
}

// Adds up a value that depends on each piece's history.
spec fn total(batches: [Batch], value: fn([Text]) -> Int) -> Int {
  batches.sum(batch => batch.count * value(batch.done_by))
}

// Splitting batches into lots, handing those over and merging them again changes no such total.
proof fn work_is_kept(order: Order, lots: [Lot], revised: [Batch], value: fn([Text]) -> Int) {
  require no_piece_is_lost(order, lots), value([]) == 0
  require every kind: Kind { pieces_in(revised, kind) == pieces_after(lots, kind) }
  claim total(revised, value) == total(order.batches, value)

  split = lots.map(lot => Batch { holder: lot.holder, count: lot.count, done_by: lot.done_by })
  moved =
    lots.map(lot => Batch { holder: rightful_holder(lot), count: lot.count, done_by: lot.done_by })

  grouping_is_ignored(order.batches, split, value)

  // The two lists differ only in their holders, which a total doesn't look at.
  prove total(split, value) == total(moved, value)
  grouping_is_ignored(moved, revised, value)
}

// Two lists with the same started pieces have the same total. The proof takes one kind of piece
// out of both at a time.
proof fn grouping_is_ignored(left: [Batch], right: [Batch], value: fn([Text]) -> Int) {
  require value([]) == 0
  require every kind: Kind {
    if kind.done_by.size > 0 { pieces_in(left, kind) == pieces_in(right, kind) }
  }

  claim total(left, value) == total(right, value)
  decreases left.size + right.size

  if (left + right).first() is some(batch) {
    kind = Kind { holder: batch.holder, done_by: batch.done_by }
    take_out(left, kind, value)
    take_out(right, kind, value)
    grouping_is_ignored(other_kinds(left, kind), other_kinds(right, kind), value)
  }
}

spec fn other_kinds(batches: [Batch], kind: Kind) -> [Batch] {
  batches.filter(batch => batch.holder != kind.holder or batch.done_by != kind.done_by)
}

proof fn take_out(batches: [Batch], kind: Kind, value: fn([Text]) -> Int) {
  claim total(batches, value)
    == total(other_kinds(batches, kind), value) + pieces_in(batches, kind) * value(kind.done_by)
  claim every other: Kind {
    pieces_in(other_kinds(batches, kind), other)
      == if other == kind { 0 } else { pieces_in(batches, other) }
  }
}
