// Orders for the other tests to start from.
import ./lots { Fate, Lot }
import ./orders { Batch, Count, Member, Order, Stage }

// A trunk earns 600 shillings and takes three sheets: two for its body, and one for its lid.
pub fn trunks(quantity: Count, members: [Member], batches: [Batch]) -> Order {
  Order {
    quantity,
    sheet_price: 500,
    stages: [
      Stage { name: "cut", rate: 100, sheets: 2 },
      Stage { name: "weld", rate: 200 },
      Stage { name: "lid", rate: 300, sheets: 1 },
    ],
    members,
    batches,
  }
}

pub fn member(name: Str, capacity: Count, issued: Count = 0, held: Count = 0) -> Member {
  Member { name, capacity, advance: 0, sheets_issued: issued, sheets_held: held }
}

pub fn batch(holder: Str?, count: Count, done_by: [Str] = []) -> Batch {
  Batch { holder, count, done_by: done_by.map(name => "{name}") }
}

pub fn lot(holder: Str?, count: Count, fate: Fate, done_by: [Str] = []) -> Lot {
  Lot { holder, count, done_by: done_by.map(name => "{name}"), fate }
}
