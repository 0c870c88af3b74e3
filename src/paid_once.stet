// The proof that the members' earnings add up to the worth of the completed stages, so that none is
// paid twice or left unpaid. It rests on each worker's name belonging to exactly one member.
import ./orders { Member, Order, Stage }
import ./rules {
  cents_earned, cents_for, cents_in_all_pieces, cents_in_piece, cents_per_piece, names_differ,
  workers_are_members,
}

pub proof fn order_is_paid_once(order: Order) {
  require names_differ(order.members)
  require every batch in order.batches { workers_are_members(order.members, batch.done_by) }
  claim order.members.sum(member => cents_earned(order, member.name)) == cents_in_all_pieces(order)

  prove every batch in order.batches {
    order.members.sum(
      member => batch.count * cents_per_piece(order.stages, batch.done_by, member.name)
    ) == batch.count * cents_in_piece(order.stages, batch.done_by)
  } by {
    piece_is_paid_once(order.stages, order.members, batch.done_by)
  }

  sum_by_rows_or_columns(
    order.members,
    order.batches,
    (member, batch) => batch.count * cents_per_piece(order.stages, batch.done_by, member.name),
    member => cents_earned(order, member.name),
    batch => batch.count * cents_in_piece(order.stages, batch.done_by),
  )
}

proof fn piece_is_paid_once(stages: [Stage], members: [Member], done_by: [Text]) {
  require names_differ(members), workers_are_members(members, done_by)
  claim members.sum(member => cents_per_piece(stages, done_by, member.name))
    == cents_in_piece(stages, done_by)

  // The prover can do without this step, but it's the heart of the argument: one member has the
  // worker's name, and everyone else gets nothing for the stage.
  prove every at in 0..done_by.size {
    members.sum(member => if done_by.get(at) == member.name { cents_for(stages, at) } else { 0 })
      == cents_for(stages, at)
  } by {
    stage_is_paid_once(members, done_by[at], cents_for(stages, at))
  }

  sum_by_rows_or_columns(
    members,
    range_list(0, done_by.size),
    (member, at) => if done_by.get(at) == member.name { cents_for(stages, at) } else { 0 },
    member => cents_per_piece(stages, done_by, member.name),
    at => cents_for(stages, at),
  )
}

proof fn stage_is_paid_once(members: [Member], worker: Str, cents: Int) {
  require names_differ(members), any member in members { member.name == worker }
  claim members.sum(member => if worker == member.name { cents } else { 0 }) == cents

  if members.find_where(member => member.name == worker) is some(at) {
    sum_differs_at(members, at, member => if worker == member.name { cents } else { 0 }, _ => 0)
  }
}
