// Makes a sound order from any generated Sketch.
import ./orders { Batch, Member, Order, Shillings, Stage }

// Few values, so that ties and shortages are common.
pub type Few = Int where 0 <= it <= 6
pub type Who = ann | ben | cleo

pub data StageSketch { cents: u16, sheets: Few }
pub data MemberSketch { capacity: Few, advance: u16, held: Few, missing: Few }
pub data BatchSketch { holder: Who?, count: Few, workers: [Who; 3], progress: Few }

pub data Sketch {
  quantity: Few,
  price: u8,
  stages: [StageSketch; 3],
  members: [MemberSketch; 3],
  batches: List<BatchSketch>,
}

pub fn Sketch.order(self) -> Order {
  stages = List.filled_by(3, at => Stage {
    name: ["cut", "weld", "lid"][at],
    rate: Shillings.units(@stages[at].cents),
    sheets: @stages[at].sheets,
  })

  batches = @batches.map(batch => Batch {
    holder: batch.holder.map(who => "{who.name}"),
    count: batch.count,
    done_by: batch.workers[..batch.progress % 4].map(who => "{who.name}"),
  })

  members = Who.all.map(who => {
    member = @members[Int(who)]
    used = stages_done(stages, batches, who.name).sum(stage => stage.sheets)
    Member {
      name: who.name,
      capacity: member.capacity * 3,
      advance: Shillings(member.advance),
      sheets_issued: used + member.held + member.missing,
      sheets_held: member.held,
    }
  })

  // This ranges from none of the pieces to a fifth more than there are.
  quantity = batches.sum(batch => batch.count) * @quantity / 5
  Order { quantity, sheet_price: Shillings(@price), stages, members, batches }
}

// Lists a stage once for each time that the member did it.
pub fn stages_done(stages: [Stage], batches: [Batch], name: Str) -> List<Stage> {
  var done = List<Stage>()
  for batch in batches {
    for _ in 0..batch.count {
      for at, worker in batch.done_by {
        if worker == name { done.push(stages[at]) }
      }
    }
  }

  done
}
