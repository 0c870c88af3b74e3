// Decides who finishes each piece.
import ./lots { Lot, add_part }
import ./orders { Count, Member, Order }
import ./rules {
  Kind, fates_are_honest, is_member, keeps_most_advanced, names_differ, none_is_empty, pieces_in,
  pieces_kept, pieces_out, waits_only_if_full, within_capacity, workload,
}

// Leaves each member as many of their own unfinished pieces as they can finish, the most advanced
// first. The rest wait. The lots are returned from the most advanced to the least.
pub fn keep_own(order: Order) -> List<Lot> {
  proved require names_differ(order.members)
  claim within_capacity(order.members, result)
  claim fates_are_honest(order.stages.size, order.members, result)
  claim every kind: Kind { pieces_out(result, kind) == pieces_in(order.batches, kind) }
  claim every lot in result { lot.fate is not :canceled }
  claim none_is_empty(result)
  claim pieces_kept(result) == order.batches.sum(batch => batch.count)

  var room: List<Count> = order.members.map(member => member.capacity)
  var parts = List<Lot>()
  batches = order.batches.sorted_by(batch => -batch.done_by.size)
  for at, batch in batches {
    invariant every kind: Kind { pieces_out(parts, kind) == pieces_in(batches[..at], kind) }
    invariant pieces_kept(parts) == batches[..at].sum(done => done.count)
    invariant every i, member in order.members {
      workload(parts, member.name) + room[i] == member.capacity
    }

    lot = Lot { holder: batch.holder, count: batch.count, done_by: batch.done_by, fate: :waiting }
    if lot.progress() == order.stages.size {
      add_part(edit parts, lot, lot.count, :finished)
    } else if order.members.find_where(member => lot.holder == member.name) is some(holder) {
      kept = min(lot.count, room[holder])
      room[holder] -= kept
      add_part(edit parts, lot, kept, :assigned(order.members[holder].name))
      add_part(edit parts, lot, lot.count - kept, :waiting)
    } else {
      add_part(edit parts, lot, lot.count, :waiting)
    }
  }

  parts
}

// Gives the waiting lots to members who have room, in the order that the lots are listed.
pub fn hand_out(members: [Member], lots: [Lot]) -> List<Lot> {
  proved require names_differ(members), within_capacity(members, lots)
  claim within_capacity(members, result)
  claim waits_only_if_full(members, result)
  claim every stage_count: Int {
    if fates_are_honest(stage_count, members, lots) {
      fates_are_honest(stage_count, members, result)
    }
  }

  claim every kind: Kind { pieces_out(result, kind) == pieces_out(lots, kind) }
  claim pieces_kept(result) == pieces_kept(lots)
  claim if keeps_most_advanced(lots) { keeps_most_advanced(result) }
  claim if none_is_empty(lots) { none_is_empty(result) }

  var room: List<Count> =
    members.map(member => member.capacity - lots.sum(lot => lot.count_for(member.name)))
  var parts = List<Lot>()
  for at, lot in lots {
    invariant every kind: Kind { pieces_out(parts, kind) == pieces_out(lots[..at], kind) }
    invariant pieces_kept(parts) == pieces_kept(lots[..at])
    invariant every part in parts {
      any source in lots {
        source.done_by == part.done_by and (source.fate is :canceled) == (part.fate is :canceled)
      }
    }

    invariant every i, member in members {
      workload(parts + lots[at..], member.name) + room[i] == member.capacity
    }

    invariant if parts.any(part => part.fate is :waiting) {
      every spare in room { spare == 0 }
    }

    if lot.fate is :waiting {
      parts.append(find_takers(members, edit room, lot))
    } else {
      parts.push(lot)
    }
  }

  parts
}

// Choosing whoever has the most room splits a lot among as few people as possible.
fn find_takers(members: [Member], edit room: List<Count>, lot: Lot) -> List<Lot> {
  proved require names_differ(members), room.size == members.size
  claim room.size == members.size
  claim every kind: Kind { pieces_out(result, kind) == pieces_out([lot], kind) }
  claim pieces_kept(result) == lot.count
  claim none_is_empty(result)
  claim every part in result { part.done_by == lot.done_by }
  claim every part in result {
    part.fate is :waiting or (part.fate is :assigned(worker) and is_member(members, worker))
  }

  claim every i, member in members { workload(result, member.name) + room[i] == (old room)[i] }
  claim if result.any(part => part.fate is :waiting) {
    every spare in room { spare == 0 }
  }

  var parts = List<Lot>(), left = lot.count
  while left > 0 {
    invariant every kind: Kind {
      pieces_out(parts + [Lot { ..lot, count: left }], kind) == pieces_out([lot], kind)
    }

    invariant pieces_kept(parts) + left == lot.count
    invariant every i, member in members { workload(parts, member.name) + room[i] == (old room)[i] }

    taker = room.find_max_by(spare => spare) else break
    if room[taker] == 0 { break }
    taken = min(left, room[taker])
    room[taker] -= taken
    left -= taken
    add_part(edit parts, lot, taken, :assigned(members[taker].name))
  }

  add_part(edit parts, lot, left, :waiting)
  parts
}
