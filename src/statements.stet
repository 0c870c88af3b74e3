// Works out what each member has earned and what they owe.
import ./lots { Lot }
import ./orders { Amount, Count, Member, Order, Shillings, Stage }
import ./rules { cents_earned, cents_in_piece, cents_to_earn, deducts_fairly, states_work_ahead }
import ./sheets { SheetAccount, SheetMove }

pub data Statement {
  name: Text,
  to_finish: Count,  // The unfinished pieces that they're assigned.
  earned: Amount,  // For the stages that they've completed, even on pieces canceled or handed over.
  to_earn: Amount,  // For the stages that are left in the pieces that they're assigned.
  advance: Amount,
  sheet_charge: Amount,
  sheets: SheetAccount,
}

// What the cooperative owes the member today. It's negative if the member is in debt.
pub fn Statement.balance(self) -> Shillings { @earned - @advance - @sheet_charge }

pub fn Statement.pay_due(self) -> Amount {
  // A payment never takes the cash that a member has had above what they've earned.
  claim result == 0 or @advance.units + result.units <= @earned.units

  max(@balance(), 0)
}

pub fn Statement.debt(self) -> Amount {
  // Nobody is asked for more than they had in cash and lost in sheets, or is both paid and billed.
  claim result.units <= @advance.units + @sheet_charge.units
  claim result == 0 or @pay_due() == 0

  max(-@balance(), 0)
}

// The part of the debt that the assigned work won't pay off.
pub fn Statement.debt_when_done(self) -> Amount { max(@debt() - @to_earn, 0) }

fn earnings(order: Order, name: Str) -> Amount {
  claim result.units == cents_earned(order, name)

  cents = order.batches.sum(batch => batch.credit(name, order.stages, stage => stage.rate.units))
  Shillings.units(cents)
}

fn earnings_ahead(stages: [Stage], lots: [Lot], name: Str) -> Amount {
  claim result.units == cents_to_earn(stages, lots, name)

  prove every lot in lots {
    if lot.done_by.size <= stages.size {
      stages[lot.done_by.size..].sum(stage => stage.rate.units)
        == stages.sum(stage => stage.rate.units) - cents_in_piece(stages, lot.done_by)
    }
  }

  Shillings.units(lots.sum(lot => lot.work_left(name, stages, stage => stage.rate.units)))
}

pub fn draw_up(order: Order, lots: [Lot], moves: [SheetMove], member: Member) -> Statement {
  claim deducts_fairly(order, member, result)
  claim states_work_ahead(order.stages, lots, result)
  claim result.name == member.name and result.earned.units == cents_earned(order, member.name)

  name = member.name
  account = sheets.account(order, lots, moves, member)
  Statement {
    name,
    to_finish: lots.sum(lot => lot.count_for(name)),
    earned: earnings(order, name),
    to_earn: earnings_ahead(order.stages, lots, name),
    advance: member.advance,
    sheet_charge: order.sheet_price * account.charged,
    sheets: account,
  }
}
