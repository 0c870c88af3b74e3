// Decides which pieces to cancel when there are more than the buyer wants.
import ./lots { Lot, add_part }
import ./orders { Count }
import ./rules { Kind, keeps_most_advanced, none_is_empty, pieces_kept, pieces_out, workload }

// Decimals can be shared out by weight, and one with no places is shared in whole numbers.
type Whole = Decimal(0)

// Pieces of a lower rank are canceled first. Progress decides. Among equally advanced pieces, those
// in the store go first, then those that their holder can't finish, and a member's own work last.
fn rank(lot: Lot) -> Int {
  standing = if lot.holder is none { 0 } else if lot.fate is :waiting { 1 } else { 2 }
  3 * lot.progress() + standing
}

// Cancels `excess` pieces. Lots of the same rank share the cut in proportion to their sizes.
pub fn cancel(lots: [Lot], excess: Count) -> List<Lot> {
  require excess <= lots.sum(lot => lot.count)
  proved require every lot in lots { lot.fate is not :canceled }
  claim pieces_kept(result) == pieces_kept(lots) - excess
  claim keeps_most_advanced(result)
  claim if none_is_empty(lots) { none_is_empty(result) }
  claim every kind: Kind { pieces_out(result, kind) == pieces_out(lots, kind) }
  claim every part in result {
    part.fate is :canceled
      or any lot in lots { lot.done_by == part.done_by and lot.fate == part.fate }
  }

  claim every name: Text { workload(result, name) <= workload(lots, name) }

  if excess == 0 { return lots }

  // Every piece below the boundary rank is canceled, and none above it.
  var boundary = 0
  while count_below(lots, boundary + 1) < excess { boundary += 1 }
  weights = lots.map(lot => if rank(lot) == boundary { Int(lot.count) } else { 0 })
  shares = share_out(excess - count_below(lots, boundary), weights)

  var parts = List<Lot>()
  for at, lot in lots {
    invariant every kind: Kind { pieces_out(parts, kind) == pieces_out(lots[..at], kind) }
    invariant pieces_kept(parts)
      == pieces_kept(lots[..at])
        - lots[..at].sum(each => if rank(each) < boundary { each.count } else { 0 })
        - shares[..at].sum()
    invariant every part in parts {
      if part.fate is :canceled {
        part.progress() <= boundary / 3
      } else {
        part.progress() >= boundary / 3
      }
    }

    invariant every name: Text { workload(parts, name) <= workload(lots[..at], name) }

    cut = if rank(lot) < boundary { lot.count } else { shares[at] }
    add_part(edit parts, lot, lot.count - cut, lot.fate)
    add_part(edit parts, lot, cut, :canceled)
  }

  parts
}

fn count_below(lots: [Lot], boundary: Int) -> Int {
  lots.sum(lot => if rank(lot) < boundary { lot.count } else { 0 })
}

fn share_out(total: Int, weights: [Int]) -> List<Int> {
  claim result.size == weights.size and result.sum() == total
  claim every at, weight in weights {
    if weight == 0 { result[at] == 0 }
  }

  shares = Whole.units(total).split_by_weights(weights) else panic("some lot has the boundary rank")
  shares.map(share => share.units)
}
