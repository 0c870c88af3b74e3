// Resettles a cooperative's shared order. This is all that a caller sees, and src/ does the work.
pub module

import ./src/lots
import ./src/orders
import ./src/problems
import ./src/report
import ./src/settlement
import ./src/sheets
import ./src/statements

// What the secretary enters.
pub type Order = orders.Order
pub type Stage = orders.Stage
pub type Member = orders.Member
pub type Batch = orders.Batch
pub type Count = orders.Count
pub type Amount = orders.Amount
pub type Shillings = orders.Shillings

// What comes back.
pub type Settlement = settlement.Settlement
pub type Lot = lots.Lot
pub type Fate = lots.Fate
pub type SheetMove = sheets.SheetMove
pub type SheetAccount = sheets.SheetAccount
pub type Statement = statements.Statement
pub type Problem = problems.Problem

// Keeps the most advanced pieces, reassigns the unfinished ones, and settles each member's account.
// Fails with a Problem if the order has a mistake in it.
pub fn resettle(order: Order) -> Settlement fails Problem { settlement.resettle(order) }

// The order as it stands once the handovers are made, which is where the next change starts from.
// `settled` has to be the settlement of `order`.
pub fn revised_order(order: Order, settled: Settlement) -> Order {
  settlement.revised_order(order, settled)
}

// The list for the secretary to print. `settled` has to be the settlement of `order`.
pub fn handover_list(order: Order, settled: Settlement) -> Text {
  report.handover_list(order, settled)
}
