// Puts a settlement together, and claims the rules that it keeps.
import ./assigning { hand_out, keep_own }
import ./canceling { cancel }
import ./lots { Lot }
import ./orders { Batch, Order, merge }
import ./paid_once { order_is_paid_once }
import ./problems { find_problem }
import ./rules
import ./sheets { SheetMove, plan_moves }
import ./soundness { has_problem, is_sound }
import ./statements { Statement, draw_up }

pub data Settlement {
  lots: List<Lot>,  // What becomes of every piece, from the most advanced to the least.
  sheet_moves: List<SheetMove>,
  statements: List<Statement>,  // One for each member, as they're listed in the order.
}

// Keeps the most advanced pieces, reassigns the unfinished ones, and settles each member's account.
// Fails with a Problem if the order has a mistake in it.
pub fn resettle(order: Order) -> Settlement {
  claim succeeds == is_sound(order)
  claim if fails problem { has_problem(order, problem) }
  claim if succeeds { rules.pays_whoever_did_the_work(order, result.statements) }
  claim if succeeds {
    result.statements.sum(statement => statement.earned.units) == rules.cents_in_all_pieces(order)
  }

  claim if succeeds {
    every at, member in order.members {
      rules.accounts_for_every_sheet(member, result.sheet_moves, result.statements[at].sheets)
    }
  }

  claim if succeeds {
    every member in order.members {
      rules.supplies_the_work(order.stages, result.lots, result.sheet_moves, member)
    }
  }

  claim if succeeds {
    every move in result.sheet_moves { rules.stays_in_the_cooperative(order.members, move) }
  }

  claim if succeeds { rules.uses_spare_sheets_first(result.sheet_moves) }
  claim if succeeds {
    every at, member in order.members { rules.deducts_fairly(order, member, result.statements[at]) }
  }

  // What the secretary pays out and collects.
  claim if succeeds {
    every at, member in order.members {
      result.statements[at].pay_due().units == max(rules.cents_owed(order, member), 0)
        and result.statements[at].debt().units == max(-rules.cents_owed(order, member), 0)
    }
  }

  claim if succeeds { rules.no_piece_is_lost(order, result.lots) }
  claim if succeeds { rules.none_is_empty(result.lots) }
  claim if succeeds { rules.pieces_kept(result.lots) == order.quantity }
  claim if succeeds { rules.keeps_most_advanced(result.lots) }
  claim if succeeds {
    rules.fates_are_honest(order.stages.size, order.members, result.lots)
  }

  claim if succeeds { rules.within_capacity(order.members, result.lots) }
  claim if succeeds { rules.waits_only_if_full(order.members, result.lots) }

  // Each statement describes the work that the lots assign, so it's within capacity too.
  claim if succeeds {
    every at, member in order.members {
      rules.states_work_ahead(order.stages, result.lots, result.statements[at])
        and result.statements[at].to_finish <= member.capacity
    }
  }

  claim if succeeds {
    every at, member in order.members {
      to_earn = rules.cents_to_earn(order.stages, result.lots, member.name)
      result.statements[at].debt_when_done().units
        == max(-rules.cents_owed(order, member) - to_earn, 0)
    }
  }

  if find_problem(order) is some(problem) { fail problem }

  lots = decide_fates(order)
  sheet_moves = plan_moves(order, lots)
  statements = order.members.map(member => draw_up(order, lots, sheet_moves, member))
  proof order_is_paid_once(order)
  Settlement { lots, sheet_moves, statements }
}

// Batches are merged so that a member's share of a cut doesn't depend on how their pieces were
// entered. The cut comes before the handing out, so that the room that it frees can be filled.
fn decide_fates(order: Order) -> List<Lot> {
  proved require rules.names_differ(order.members)

  listed = order.batches.sum(batch => batch.count)
  added = Batch { holder: none, count: max(order.quantity - listed, 0), done_by: [] }
  held = keep_own(Order { ..order, batches: merge(order.batches + [added]) })
  hand_out(order.members, cancel(held, max(listed - order.quantity, 0)))
}

// The lots that change hands, each from its `holder` to its `new_holder()`.
pub fn Settlement.handovers(self) -> List<Lot> {
  claim result == @lots.filter(lot => rules.is_misplaced(lot))

  // Following the list leaves each member with as many pieces as they have to finish.
  claim every name: Text {
    given = result.sum(lot => if lot.holder == name { lot.count } else { 0 })
    received = result.sum(lot => if lot.new_holder() == name { lot.count } else { 0 })
    rules.pieces_on_bench(@lots, name) - given + received == rules.workload(@lots, name)
  }

  @lots.filter(lot => lot.changes_hands())
}

// The order as it stands once the handovers are made, which is where the next change starts from.
// Canceled pieces that were started stay on its books, so that the work on them is still credited
// and they can be taken up again. `settled` has to be the settlement of `order`.
pub fn revised_order(order: Order, settled: Settlement) -> Order {
  require settled.statements.size == order.members.size
  claim result == Order { ..order, members: result.members, batches: result.batches }
  claim every kind: rules.Kind {
    rules.pieces_in(result.batches, kind) == rules.pieces_after(settled.lots, kind)
  }

  claim every batch in result.batches {
    any lot in settled.lots {
      batch.holder == rules.rightful_holder(lot) and batch.done_by == lot.done_by
    }
  }

  // Of a member's details, only the sheets change.
  claim result.members.size == order.members.size
  claim every at, member in order.members {
    rules.carries_member_forward(member, settled.statements[at].sheets, result.members[at])
  }

  var members = order.members
  for at, statement in settled.statements {
    account = statement.sheets
    members[at].sheets_issued = account.used + account.to_use + account.charged
    members[at].sheets_held = account.to_use
  }

  var batches = List<Batch>()
  for at, lot in settled.lots {
    invariant every kind: rules.Kind {
      rules.pieces_in(batches, kind) == rules.pieces_after(settled.lots[..at], kind)
    }

    if lot.is_struck_off() { continue }
    batches.push(Batch { holder: lot.new_holder(), count: lot.count, done_by: lot.done_by })
  }

  Order { ..order, members, batches: merge(batches) }
}
