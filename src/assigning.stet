// Decides who finishes each piece.
import ./lots { Lot, add_part }
import ./orders { Count, Member, Order }

// Leaves each member as many of their own unfinished pieces as they can finish, the most advanced
// first. The rest wait. The lots are returned from the most advanced to the least.
pub fn keep_own(order: Order) -> List<Lot> {
  var room: List<Count> = order.members.map(member => member.capacity)
  var parts = List<Lot>()
  for batch in order.batches.sorted_by(batch => -batch.done_by.size) {
    lot = Lot { holder: batch.holder, count: batch.count, done_by: batch.done_by, fate: :waiting }
    if lot.progress() == order.stages.size {
      add_part(edit parts, lot, lot.count, :finished)
    } else if order.members.find_where(member => lot.holder == member.name) is some(holder) {
      kept = min(lot.count, room[holder])
      room[holder] -= kept
      add_part(edit parts, lot, kept, :assigned(order.members[holder].name))
      add_part(edit parts, lot, lot.count - kept, :waiting)
    } else {
      add_part(edit parts, lot, lot.count, :waiting)
    }
  }

  parts
}

// Gives the waiting lots to members who have room, in the order that the lots are listed.
pub fn hand_out(members: [Member], lots: [Lot]) -> List<Lot> {
  var room = members.map(member => member.capacity - lots.sum(lot => lot.count_for(member.name)))
  var parts = List<Lot>()
  for lot in lots {
    var left = lot.count

    // Choosing whoever has the most room splits a lot among as few people as possible.
    while lot.fate is :waiting and left > 0 {
      taker = room.find_max_by(spare => spare) else break
      if room[taker] == 0 { break }
      taken = min(left, room[taker])
      room[taker] -= taken
      left -= taken
      add_part(edit parts, lot, taken, :assigned(members[taker].name))
    }

    add_part(edit parts, lot, left, lot.fate)
  }

  parts
}
