# Resettle

A library, with a small command, that resettles a cooperative's shared order when the buyer changes
the quantity or a member can't finish. It keeps the most advanced pieces, reassigns the unfinished
work, moves sheet metal to where it's needed, and works out each member's earnings and debt.

## The command

    stet build src/resettle/main.stet -o tmp/resettle
    tmp/resettle examples/trunks.json              # prints the handover list
    tmp/resettle --revised examples/trunks.json    # prints the order as it stands after the handovers

In [the example](examples/trunks.json), a school cuts 40 trunks to 30 and Otieno drops out. This is
part of [its handover list](examples/trunks.txt):

    Pieces to hand over
    From    To       Last stage  Status     Pieces
    Otieno  Achieng  rivet       to finish       3
    Otieno  Kamau    cut         to finish       3
    Otieno  Achieng  cut         to finish       1

    Earnings and debt today, in KSh
    Member     Earned   Advance  Sheet charge  Pay due      Debt
    Achieng  2,240.00  2,000.00          0.00   240.00      0.00
    Kamau    1,200.00  1,500.00          0.00     0.00    300.00
    Otieno   1,220.00  2,500.00        650.00     0.00  1,930.00

With no file, it reads standard input. It exits with 1 for a mistake in the order, 2 for a wrong
option or an unreadable file, and 3 if output was lost. Too little capacity isn't a mistake: the
list then has a line that begins with `SHORT`.

## What the secretary enters

| Field | Meaning |
|-|-|
| `quantity` | The pieces that the buyer wants now, including finished ones |
| `sheet_price` | The charge for a missing sheet. Amounts are shillings, with at most two decimals |
| `stages` | In working order, each with a `name`, a `rate` per piece and any `sheets` that it uses |
| `members` | Each with a `name` and the next four fields |
| `capacity` | The unfinished pieces that they can still finish, **including those they hold**. Enter 0 for a member who drops out |
| `advance` | All the cash that they've had for this order, less any that they've paid back |
| `sheets_issued`, `sheets_held` | The sheets that they were given, less any returned or passed on, and the unused ones that they still have |
| `batches` | All the pieces, in groups, each with a `count` and the next two fields |
| `holder` | Who has them. Leave it out for the cooperative's store |
| `done_by` | Who did each completed stage, from the first. It's `[]` for unstarted pieces |

For a later change, start from the `--revised` order, and bring its progress, capacities, sheets and
advances up to date. Earnings always cover the whole order, so **add any pay that you've handed out
to `advance`**, or it will show as due again.

Likewise, **take any debt that you've collected off `advance`**, or it will be billed again. If that
would go below 0, first count their missing sheets as cash: add the list's "Sheet charge" to
`advance`, and take its "Charged" sheets off `sheets_issued`.

## The library

In your own Stet project, run `stet add DIR coop/resettle`, where DIR is this folder. Then:

    import json
    import coop/resettle { Order, resettle }

    pub fn debtors(order_json: Str) -> List<Text> {
      settled = resettle(json.decode_strict<Order>(order_json))
      settled.statements.filter(member => member.debt() > 0).map(member => member.name)
    }

`resettle` takes an `Order` and returns a `Settlement`: the fate of each lot of pieces, the sheets
to move, and a statement for each member. It fails with a `Problem` if the order doesn't add up.
`revised_order` carries a settlement forward, and `handover_list` writes it as text. None of them
does any input or output. [resettle.stet](resettle.stet) lists all that you can import.

Time grows with the square of the members and batches, and not with the number of pieces. An order
with 2,000 members takes well under a second, and one with 30,000 about half a minute.

## What's proved

The proofs cover every call of `resettle`, `handovers` and `revised_order` that ends without a
crash. They start from the `Order` and stop at the values returned, so they don't cover JSON or the
printed list, and they believe what the secretary entered. Their terms are in src/rules.stet and
src/soundness.stet.

Pay:
- A member has earned exactly the rates of the stages entered under their name. All the earnings
  add up to the worth of the completed stages, so none is counted twice or left out.
- Pay due is those earnings less the advance and the price of missing sheets. If that's negative,
  it's the debt instead. Nobody is both paid and billed, or paid beyond their earnings.
- What a member is still to earn is the rest of the price of the pieces that they're assigned, and
  the debt left is what that won't pay off.

Sheets:
- The sheets that a member was issued or receives equal those used, kept for their work,
  transferred, returned and charged for. Each of those agrees with the work or the sheets to move.
- A member is charged for exactly the sheets that they neither used nor hold, at the stated price.
- A member gives only what they can spare, receives only what they lack, and ends with exactly what
  their assigned work needs.
- Sheets move only among the members and the store, which supplies none while it takes any back.

Pieces:
- Nobody is assigned more pieces than their capacity, only members are assigned any, and each
  statement gives the number assigned. A piece waits only if every member is full, and counts as
  finished only if all its stages are done.
- No canceled piece is further along than a kept one, and exactly the buyer's quantity is kept.
- Every piece that was entered has one fate, and keeps its record of who did what.
- The pieces to hand over are exactly those in the wrong hands. Handing them over leaves each member
  with as many unfinished pieces as they're assigned.

A later change (src/second_change.stet):
- The revised order has every piece where the handovers put it, apart from canceled ones that were
  never started. Each member has the same work to their name and the same missing sheets as before.
- If the pay due is added to the advances and no more work is done, then whatever the new quantity
  and capacities, nobody is due any pay and no debt changes.
- The revised order is refused only if its totals have become too large for 64 bits.

Refusals:
- An order is refused if, and only if, it has one of the mistakes that NOTES.md lists, and the
  `Problem` is one that it really has. Which names look blank, or like another, is only tested.

## What's only tested, or checked at run time

- That every call ends, and without a crash. Generated orders are tried up to the limit of 64 bits.
  Overflow, negative counts and indexes are checked at run time.
- Which of equally advanced pieces are canceled, that members keep their own pieces first, who takes
  over a piece, and who gets whose spare sheets.
- The pay along a chain of changes, with work done and sheets lost between them.
- The printed list. For generated orders, a test reads back every figure and follows the handovers.
  Others try names that are easy to confuse. Characters that merely look alike, such as a straight
  and a curly apostrophe, still make different names.
- Reading and writing JSON, the wording of refusals, the command, and that resettle.stet passes
  each call on to the proved code.
