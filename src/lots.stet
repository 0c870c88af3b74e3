// A settlement splits each batch into lots, whose pieces share a fate.
import ./orders { Count }

pub type Fate =
  | finished        // They count toward the order, and stay where they are until they're delivered.
  | assigned(Text)  // This member finishes them.
  | waiting         // The buyer wants them, but nobody has room.
  | canceled

// `holder` is who had the pieces before the settlement, or none for the store.
pub data Lot { holder: Text?, count: Count, done_by: List<Text>, fate: Fate }

pub fn Lot.progress(self) -> Int { @done_by.size }

pub fn Lot.count_for(self, name: Str) -> Count {
  if @fate is :assigned(worker) and worker == name { @count } else { 0 }
}

// Adds some of a lot's pieces to `lots` with a new fate. An empty part is left out.
pub fn add_part(edit lots: List<Lot>, lot: Lot, count: Count, take fate: Fate) {
  if count > 0 { lots.push(Lot { ..lot, count, fate }) }
}
