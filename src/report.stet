// Writes a settlement as a handover list for the secretary to print.
import unicode { Align, format_table }
import ./names { label_key, store_label }
import ./lots { Fate, Lot }
import ./orders { Order, Stage }
import ./settlement { Settlement }
import ./sheets { SheetMove }
import ./statements { Statement }

// `settled` has to be the settlement of `order`.
pub fn handover_list(order: Order, settled: Settlement) -> Text {
  last_stages = stage_labels(order.stages)
  summary(order, settled.lots)
    + canceled_pieces(last_stages, settled.lots)
    + piece_handovers(last_stages, settled.handovers())
    + sheet_handovers(settled.sheet_moves)
    + sheet_accounts(settled.statements)
    + pay_today(settled.statements)
    + work_ahead(settled.statements)
}

fn summary(order: Order, lots: [Lot]) -> Text {
  finished = count_pieces(lots, fate => fate is :finished)
  assigned = count_pieces(lots, fate => fate is :assigned(_))
  waiting = count_pieces(lots, fate => fate is :waiting)
  canceled = count_pieces(lots, fate => fate is :canceled)
  var text = "{order.quantity.with_noun("piece")} wanted: {finished.with_commas()} finished, "
  text += "{assigned.with_commas()} assigned. {canceled.with_commas()} canceled.\n"
  if waiting > 0 {
    text += "SHORT: nobody has room for {waiting.with_noun("piece")}.\n"
  }

  text
}

fn count_pieces(lots: [Lot], is_counted: fn(Fate) -> Bool) -> Int {
  lots.sum(lot => if is_counted(lot.fate) { lot.count } else { 0 })
}

fn canceled_pieces(last_stages: [Text], lots: [Lot]) -> Text {
  canceled = lots.filter(lot => lot.fate is :canceled)
  rows = piece_rows(canceled, lot => [place(lot.holder), last_stages[lot.progress()]])
  section("Canceled pieces", ["Holder", "Last stage"], ["Pieces"], rows)
}

fn piece_handovers(last_stages: [Text], handovers: [Lot]) -> Text {
  rows = piece_rows(handovers, lot => {
    [place(lot.holder), place(lot.new_holder()), last_stages[lot.progress()], status(lot.fate)]
  })

  section("Pieces to hand over", ["From", "To", "Last stage", "Status"], ["Pieces"], rows)
}

// Lots that have the same labels share a row, which ends with their total.
fn piece_rows(lots: [Lot], labels_of: fn(Lot) -> List<Text>) -> List<List<Text>> {
  var totals = Map<List<Text>, Int>()
  for lot in lots { totals.get_or_insert(labels_of(lot), 0) += lot.count }
  totals.map((labels, total) => labels + ["{total}"])
}

fn sheet_handovers(moves: [SheetMove]) -> Text {
  var rows = List<List<Text>>()
  for move in moves {
    rows.push([place(move.from), place(move.to), "{move.count}"])
  }

  section("Sheets to hand over", ["From", "To"], ["Sheets"], rows)
}

fn sheet_accounts(statements: [Statement]) -> Text {
  headings = ["Issued", "Received", "Used", "To use", "Transferred", "Returned", "Charged"]
  section("Sheet accounts", ["Member"], headings, statements.map(statement => {
    sheets = statement.sheets
    figures = [
      sheets.issued,
      sheets.received,
      sheets.used,
      sheets.to_use,
      sheets.transferred,
      sheets.returned,
      sheets.charged,
    ]
    [statement.name] + figures.map(figure => "{figure}")
  }))
}

fn pay_today(statements: [Statement]) -> Text {
  headings = ["Earned", "Advance", "Sheet charge", "Pay due", "Debt"]
  section("Earnings and debt today, in KSh", ["Member"], headings, statements.map(statement => {
    amounts = [
      statement.earned,
      statement.advance,
      statement.sheet_charge,
      statement.pay_due(),
      statement.debt(),
    ]
    [statement.name] + amounts.map(amount => amount.text().with_commas())
  }))
}

fn work_ahead(statements: [Statement]) -> Text {
  headings = ["Pieces to finish", "To earn", "Total earnings", "Debt left"]
  section(
    "When the assigned work is done, in KSh",
    ["Member"],
    headings,
    statements.map(statement => {
      amounts = [
        statement.to_earn,
        statement.earned + statement.to_earn,
        statement.debt_when_done(),
      ]
      [statement.name, "{statement.to_finish}"] + amounts.map(amount => amount.text().with_commas())
    }),
  )
}

// A table with columns of labels and then columns of figures. It's left out if it has no rows.
fn section(title: Str, labels: [Str], figures: [Str], rows: [List<Text>]) -> Text {
  if rows.is_empty() { return "" }
  headings = (labels + figures).map(heading => "{heading}")
  alignments = labels.map(_ => Align.left) + figures.map(_ => Align.right)
  "\n{title}\n{format_table([headings] + rows, alignments)}"
}

fn place(holder: Text?) -> Text { holder else store_label }

// A piece's last stage, for each number of completed stages. If any two labels could be confused,
// or one is blank, the stages are numbered.
fn stage_labels(stages: [Stage]) -> List<Text> {
  var labels: List<Text> = ["(unstarted)"] + stages.map(stage => "{unicode.trim(stage.name)}")
  keys = Set.of(labels.map(label => label_key(label)))
  if keys.size < labels.size or keys.has("") {
    for position in 1..labels.size {
      labels[position] = "{labels[position]} (stage {position})".trim()
    }
  }

  labels
}

table status(fate: Fate) -> Str {
  :finished    => "finished"
  :assigned(_) => "to finish"
  :waiting     => "waiting"
  :canceled    => "canceled"
}
