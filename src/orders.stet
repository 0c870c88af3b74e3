// What the secretary enters: a shared order as it stands on the day of a change.
import json { Json }
import ./rules { Kind, pieces_in }

pub type Count = Int where 0 <= it
pub type Shillings = Decimal(2)
pub type Amount = Shillings where 0 <= it

pub data Order {
  quantity: Count,      // The pieces that the buyer wants now, including those already finished.
  sheet_price: Amount,  // The charge for a sheet that a member can't account for.
  stages: List<Stage>,  // Every piece goes through these, in this order.
  members: List<Member>,
  batches: List<Batch>,
}

pub Order is Json

// The pay for taking one piece through a stage, and the sheets that this uses up.
pub data Stage { name: Text, rate: Amount, sheets: Count = 0 }

pub data Member {
  name: Text,
  // The unfinished pieces that they can still finish, including any that they hold.
  // It's 0 for a member who drops out.
  capacity: Count,
  advance: Amount,       // All the cash that they've had for this order, less any paid back.
  sheets_issued: Count,  // The sheets that they were given, less any returned or passed on.
  sheets_held: Count,    // The unused sheets that they still have.
}

// Pieces that are in the same hands and have the same history.
pub data Batch {
  holder: Text?,  // This is none for pieces in the cooperative's store.
  count: Count,
  done_by: List<Text>,  // Who did each completed stage, from the first. Empty if unstarted.
}

// Adds up a stage's `value` for each time that a member has done it on one of these pieces.
internal fn Batch.credit(self, name: Str, stages: [Stage], value: pure fn(Stage) -> Int) -> Int {
  var per_piece = 0
  for at, worker in @done_by {
    if worker == name { per_piece += value(stages[at]) }
  }

  @count * per_piece
}

// Joins the batches that have the same holder and history, in the place of the first of them.
pub fn merge(batches: [Batch]) -> List<Batch> {
  claim every kind: Kind { pieces_in(result, kind) == pieces_in(batches, kind) }
  claim result.sum(batch => batch.count) == batches.sum(batch => batch.count)
  claim every batch in result {
    any source in batches {
      source.holder == batch.holder and source.done_by == batch.done_by
    }
  }

  var merged = List<Batch>()
  for batch in batches {
    twin =
      merged.find_where(other => other.holder == batch.holder and other.done_by == batch.done_by)
    if twin is some(at) { merged[at].count += batch.count } else { merged.push(batch) }
  }

  merged
}
