// The terms in which the claims say which orders are refused. They call none of the code that
// checks an order, but they share `label_key` with it.
import ./names { label_key, store_label }
import ./orders { Batch, Member, Order }
import ./problems { Problem }
import ./rules { is_member, is_member_or_store, sheets_missing, sheets_worked, workers_are_members }

pub spec fn is_sound(order: Order) -> Bool {
  order.stages.size > 0
    and names_are_clear(order.members)
    and (every batch in order.batches { is_possible(order, batch) })
    and (every member in order.members { sheets_missing(order, member) >= 0 })
    and can_be_counted(order)
}

pub spec fn names_are_clear(members: [Member]) -> Bool {
  every i in 0..members.size {
    key = label_key(members[i].name)
    key.size > 0
      and key != label_key(store_label)
      and every j in 0..i { key != label_key(members[j].name) }
  }
}

pub spec fn is_possible(order: Order, batch: Batch) -> Bool {
  is_member_or_store(order.members, batch.holder)
    and workers_are_members(order.members, batch.done_by)
    and batch.done_by.size <= order.stages.size
}

// The totals would fit in 64 bits even if every piece were finished and every sheet charged for.
pub spec fn can_be_counted(order: Order) -> Bool {
  pieces = max(order.batches.sum(batch => batch.count), order.quantity)
  sheets_each = order.stages.sum(stage => stage.sheets)
  cents_each = order.stages.sum(stage => stage.rate.units)
  issued = order.members.sum(member => member.sheets_issued)
  advanced = order.members.sum(member => member.advance.units)
  limit = 1 << 63
  pieces < limit
    and sheets_each < limit
    and cents_each < limit
    and pieces * sheets_each + issued < limit
    and pieces * cents_each + issued * order.sheet_price.units + advanced < limit
}

// The order really has this mistake, in the place that's named.
pub spec fn has_problem(order: Order, problem: Problem) -> Bool {
  members = order.members
  match problem {
    :no_stages => order.stages.size == 0
    :blank_name(at) => 0 <= at < members.size and label_key(members[at].name).size == 0
    :reserved_name(at) =>
      0 <= at < members.size and label_key(members[at].name) == label_key(store_label)
    :repeated_name(name) => any i in 0..members.size {
      members[i].name == name
        and any j in 0..i { label_key(members[j].name) == label_key(members[i].name) }
    }
    :unknown_member(at, name) => order.batches.get(at) is some(batch)
      and (batch.holder == name or batch.done_by.has(name))
      and not is_member(members, name)
    :too_many_stages(at) =>
      order.batches.get(at) is some(batch) and batch.done_by.size > order.stages.size
    :too_large => not can_be_counted(order)
    :unissued_sheets(name, used, held, issued) => used == sheets_worked(order, name)
      and used + held > issued
      and any member in members {
        member.name == name and member.sheets_held == held and member.sheets_issued == issued
      }
  }
}
