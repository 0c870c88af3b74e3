// Reads back the printed lists of generated orders, finding each figure by its column's heading.
import ./orders { Order, Shillings, Stage }
import ./report { handover_list }
import ./settlement { resettle }
import ./sketches { Sketch, stages_done }

// The cells of a table's line, by their headings.
type Row = Map<Text, Text>

fn cells(line: Str) -> List<Text> {
  line.split_text("  ").map(cell => "{cell.trim()}").filter(cell => not cell.is_empty())
}

fn rows_under(list: Str, title: Str) -> List<Row> {
  rest = list.cut_text("\n\n{title}\n").1 else return []
  lines = rest.cut_text("\n\n").0.lines().map(line => cells(line))
  headings = lines[0]
  expect lines.size > 1 and lines.all(line => line.size == headings.size)
  lines[1..].map(line => Map.of_pairs(List.filled_by(line.size, at => (headings[at], line[at]))))
}

fn count_in(row: Row, heading: Str) -> Int { row[heading].to_int() else panic("not a count") }

fn amount_in(row: Row, heading: Str) -> Shillings {
  (whole, cents) = row[heading].cut('.')
  expect cents?.size == 2
  Shillings.units("{whole.replace(",", "")}{cents else ""}".to_int() else panic("not an amount"))
}

// Pieces are listed one by one, each as its holder and its number of completed stages.
type Piece = (Text, Int)

fn pieces_in(order: Order, row: Row, holder: Str) -> List<Piece> {
  labels: List<Text> = ["(unstarted)"] + order.stages.map(stage => stage.name)
  progress = labels.find(row["Last stage"]) else panic("not a stage")
  List.filled(count_in(row, "Pieces"), (row[holder], progress))
}

fn remove_pieces(edit pieces: List<Piece>, unwanted: [Piece]) {
  for piece in unwanted {
    pieces.remove(pieces.find(piece) else panic("they don't have it"))
  }
}

// Where the pieces are once the secretary has done what the list says.
fn follow(order: Order, list: Str) -> List<Piece> {
  var pieces: List<Piece> = order.batches.flat_map(
    batch => List.filled(batch.count, (batch.holder else "(store)", batch.done_by.size))
  )
  pieces.grow_to(order.quantity, ("(store)", 0))
  for row in rows_under(list, "Canceled pieces") {
    if row["Last stage"] == "(unstarted)" {
      remove_pieces(edit pieces, pieces_in(order, row, "Holder"))
    }
  }

  handovers = rows_under(list, "Pieces to hand over")
  for row in handovers { remove_pieces(edit pieces, pieces_in(order, row, "From")) }
  pieces + handovers.flat_map(row => pieces_in(order, row, "To"))
}

fn stages_ahead(order: Order, list: Str, name: Str) -> List<Stage> {
  follow(order, list)
    .filter(piece => piece.0 == name)
    .flat_map(piece => copy order.stages[piece.1..])
}

test "the printed pay matches the work done, and the pieces that the list leaves each member" (
  sketch: Sketch,
) {
  order = sketch.order()
  list = handover_list(order, resettle(order))
  today = rows_under(list, "Earnings and debt today, in KSh")
  ahead = rows_under(list, "When the assigned work is done, in KSh")
  expect today.size == order.members.size and ahead.size == order.members.size
  for at, member in order.members {
    earned = stages_done(order.stages, order.batches, member.name).sum(stage => stage.rate)
    charge = order.sheet_price * sketch.members[at].missing
    balance = earned - member.advance - charge
    expect today[at]["Member"] == member.name
    expect amount_in(today[at], "Earned") == earned
    expect amount_in(today[at], "Advance") == member.advance
    expect amount_in(today[at], "Sheet charge") == charge
    expect amount_in(today[at], "Pay due") == max(balance, 0)
    expect amount_in(today[at], "Debt") == max(-balance, 0)

    unfinished = follow(order, list).count(piece => piece.0 == member.name and piece.1 < 3)
    to_earn = stages_ahead(order, list, member.name).sum(stage => stage.rate)
    expect ahead[at]["Member"] == member.name
    expect count_in(ahead[at], "Pieces to finish") == unfinished and unfinished <= member.capacity
    expect amount_in(ahead[at], "To earn") == to_earn
    expect amount_in(ahead[at], "Total earnings") == earned + to_earn
    expect amount_in(ahead[at], "Debt left") == max(-balance - to_earn, 0)
  }
}

fn sheets_moved(list: Str, is_counted: fn(Row) -> Bool) -> Int {
  rows_under(list, "Sheets to hand over").filter(is_counted).sum(row => count_in(row, "Sheets"))
}

test "the printed sheet moves supply the work, and match the printed accounts" (sketch: Sketch) {
  order = sketch.order()
  list = handover_list(order, resettle(order))
  accounts = rows_under(list, "Sheet accounts")
  expect accounts.size == order.members.size
  for at, member in order.members {
    received = sheets_moved(list, move => move["To"] == member.name)
    sent = sheets_moved(list, move => move["From"] == member.name)
    returned = sheets_moved(list, move => move["From"] == member.name and move["To"] == "(store)")
    used = stages_done(order.stages, order.batches, member.name).sum(stage => stage.sheets)
    needed = stages_ahead(order, list, member.name).sum(stage => stage.sheets)
    expect sent <= member.sheets_held and member.sheets_held - sent + received == needed

    account = accounts[at]
    expect account["Member"] == member.name
    expect count_in(account, "Issued") == member.sheets_issued
    expect count_in(account, "Received") == received
    expect count_in(account, "Used") == used
    expect count_in(account, "To use") == needed
    expect count_in(account, "Transferred") == sent - returned
    expect count_in(account, "Returned") == returned
    expect count_in(account, "Charged") == sketch.members[at].missing
  }
}

test "the printed summary, cancellations and handovers give each piece's fate" (sketch: Sketch) {
  order = sketch.order()
  settled = resettle(order)
  var finished = 0, assigned = 0, waiting = 0
  var canceled = List<Piece>(), moved = List<(Piece, Text, Text)>()
  for lot in settled.lots {
    piece: Piece = (lot.holder else "(store)", lot.done_by.size)
    match lot.fate {
      :finished => finished += lot.count
      :assigned(worker) => {
        assigned += lot.count
        moved.grow_by(lot.count, (piece, worker, "to finish"))
      }
      :waiting => {
        waiting += lot.count
        moved.grow_by(lot.count, (piece, "(store)", "waiting"))
      }
      :canceled => {
        canceled.grow_by(lot.count, piece)
        if piece.1 > 0 { moved.grow_by(lot.count, (piece, "(store)", "canceled")) }
      }
    }
  }

  list = handover_list(order, settled)
  summary = list.cut_text("\n\n").0.lines()
  expect summary[0]
    == "{order.quantity.with_noun("piece")} wanted: {finished.with_commas()} finished, "
      + "{assigned.with_commas()} assigned. {canceled.size.with_commas()} canceled."
  expect summary[1..].join("\n")
    == if waiting == 0 { "" } else { "SHORT: nobody has room for {waiting.with_noun("piece")}." }

  expect rows_under(list, "Canceled pieces")
      .flat_map(row => pieces_in(order, row, "Holder"))
      .sorted()
    == canceled.sorted()
  printed = rows_under(list, "Pieces to hand over")
    .flat_map(row => pieces_in(order, row, "From").map(piece => (piece, row["To"], row["Status"])))
  expect printed.sorted() == moved.filter(((piece, to, _)) => piece.0 != to).sorted()
}
