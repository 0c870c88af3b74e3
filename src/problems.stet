// Finds the mistakes in an order that would make its settlement wrong.
import ./names { label_key, store_label }
import ./orders { Batch, Order }
import ./rules { is_member, names_differ, sheets_missing, workers_are_members }
import ./sheets { sheets_used }
import ./soundness { can_be_counted, has_problem, is_possible, is_sound, names_are_clear }

// A batch or a member is identified by its position in the order's list, from 0.
pub type Problem =
  | no_stages
  | blank_name(member: Int)
  | reserved_name(member: Int)
  | repeated_name(name: Text)
  | unknown_member(batch: Int, name: Text)
  | too_many_stages(batch: Int)
  | too_large
  | unissued_sheets(name: Text, used: Int, held: Int, issued: Int)

pub fn Problem.message(self) -> Text {
  match self {
    :no_stages => "the order has no stages"
    :blank_name(member) => "members[{member}] has no name"
    :reserved_name(member) =>
      "members[{member}] can't be named {store_label}. The store's batches have no holder"
    :repeated_name(name) => "two members are named \"{name}\""
    :unknown_member(batch, name) => "batches[{batch}] names \"{name}\", who isn't a member"
    :too_many_stages(batch) => "batches[{batch}] has more stages done than the order has"
    :too_large => "the order's totals are too large to count"
    :unissued_sheets(name, used, held, issued) =>
      "the sheets of \"{name}\" don't add up: {used} used and {held} held, but only {issued} issued"
  }
}

pub fn find_problem(order: Order) -> Problem? {
  claim (result is none) == is_sound(order)
  claim if result is some(problem) { has_problem(order, problem) }
  claim if result is none { names_differ(order.members) }
  claim if result is none {
    every batch in order.batches { workers_are_members(order.members, batch.done_by) }
  }

  if order.stages.is_empty() { return :no_stages }

  // A reader of the handover list has to tell each member from the others, and from the store.
  var names = Set<Text>(), keys = Set<Text>()
  for at, member in order.members {
    invariant every seen in keys {
      any i in 0..at { label_key(order.members[i].name) == seen }
    }

    invariant every i in 0..at { keys.has(label_key(order.members[i].name)) }
    invariant names_are_clear(order.members[..at])

    key = label_key(member.name)
    if key.is_empty() { return :blank_name(at) }
    if key == label_key(store_label) { return :reserved_name(at) }
    if not names.add(member.name) or not keys.add(key) { return :repeated_name(member.name) }
  }

  prove every name: Text { names.has(name) == is_member(order.members, name) }
  for at, batch in order.batches {
    invariant every i in 0..at { is_possible(order, order.batches[i]) }

    if find_stranger(batch, names) is some(name) { return :unknown_member(at, name) }
    if batch.done_by.size > order.stages.size { return :too_many_stages(at) }
  }

  if not totals_fit(order) { return :too_large }

  for at, member in order.members {
    invariant every i in 0..at { sheets_missing(order, order.members[i]) >= 0 }

    used = sheets_used(order, member.name)
    if member.sheets_held > member.sheets_issued - used {
      return :unissued_sheets(member.name, used, member.sheets_held, member.sheets_issued)
    }
  }

  none
}

fn find_stranger(batch: Batch, members: Set<Text>) -> Text? {
  if batch.holder is some(name) and not members.has(name) { return name }
  batch.done_by.first_where(name => not members.has(name))
}

// No figure in a settlement is larger than these totals, so if they fit an Int, nothing overflows.
fn totals_fit(order: Order) -> Bool {
  claim result == can_be_counted(order)

  listed = Int.of(order.batches.sum(batch => i128(batch.count))) else return false
  sheets_each = Int.of(order.stages.sum(stage => i128(stage.sheets))) else return false
  cents_each = Int.of(order.stages.sum(stage => i128(stage.rate.units))) else return false
  issued = Int.of(order.members.sum(member => i128(member.sheets_issued))) else return false
  advanced = Int.of(order.members.sum(member => i128(member.advance.units))) else return false

  pieces = i128(max(listed, order.quantity))
  sheets = pieces * sheets_each + issued
  cents = pieces * cents_each + i128(issued) * order.sheet_price.units + advanced
  max(sheets, cents) <= Int.max_value()
}
