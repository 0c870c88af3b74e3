// A settlement splits each batch into lots, whose pieces share a fate.
import ./orders { Count, Stage }
import ./rules { rightful_holder }

pub type Fate =
  | finished        // They count toward the order, and stay where they are until they're delivered.
  | assigned(Text)  // This member finishes them.
  | waiting         // The buyer wants them, but nobody has room.
  | canceled

// `holder` is who had the pieces before the settlement, or none for the store.
pub data Lot { holder: Text?, count: Count, done_by: List<Text>, fate: Fate }

pub fn Lot.progress(self) -> Int { @done_by.size }

// A canceled piece that was never started doesn't exist, so there's nothing to store.
internal fn Lot.is_struck_off(self) -> Bool { @fate is :canceled and @progress() == 0 }

// Who has the pieces after the settlement, or none for the store.
pub fn Lot.new_holder(self) -> Text? {
  claim result == rightful_holder(self)

  match @fate {
    :finished => @holder
    :assigned(worker) => worker
    :waiting | :canceled => none
  }
}

internal fn Lot.changes_hands(self) -> Bool { not @is_struck_off() and @new_holder() != @holder }

// How many of these pieces a member has to finish.
internal fn Lot.count_for(self, name: Str) -> Count {
  if @fate is :assigned(worker) and worker == name { @count } else { 0 }
}

// Adds up a stage's `value` for each time that a member still has to do it on one of these pieces.
internal fn Lot.work_left(self, name: Str, stages: [Stage], value: pure fn(Stage) -> Int) -> Int {
  @count_for(name) * stages[@progress()..].sum(value)
}

// Adds some of a lot's pieces to `lots` with a new fate. An empty part is left out.
pub fn add_part(edit lots: List<Lot>, lot: Lot, count: Count, take fate: Fate) {
  if count > 0 { lots.push(Lot { ..lot, count, fate }) }
}
