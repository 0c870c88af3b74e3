// Prints lists with generated names that are easy to confuse, and reads them as a person would.
import ./orders { Order }
import ./report { handover_list }
import ./samples { batch, member, trunks }
import ./settlement { resettle }

table Scrap      | typed: Str {
  nothing        | ""
  word           | "caf\u{e9}"
  loose_accent   | "cafe\u{301}"
  other_word     | "weld"
  space          | " "
  no_break_space | "\u{a0}"
  zero_width     | "\u{200b}"
  direction_mark | "\u{200e}"
  tab            | "\t"
  bell           | "\u{7}"
  store          | "(store)"
  unstarted      | "(unstarted)"
  position       | " (stage 2)"
}

fn spell(scraps: [Scrap]) -> Text { scraps.map(scrap => scrap.typed).join("") }

// What a reader can make out. The list prints every control character as U+FFFD.
fn as_read(line: Str) -> Text {
  var text = line.replace("e\u{301}", "\u{e9}").replace("\u{a0}", " ")
  for hidden in ["\u{200b}", "\u{200e}", "\t", "\u{7}", "\u{fffd}"] {
    text = text.replace(hidden, "")
  }

  text.words().list().join(" ")
}

// The rows of canceled pieces that a reader can tell apart.
fn canceled_rows(order: Order) -> Set<Text> {
  sections = handover_list(order, resettle(order)).split_text("\n\n").map(text => "{text}")
  expect sections[1].starts_with("Canceled pieces\n")
  Set.of(sections[1].lines()[2..].map(line => as_read(line)))
}

test "whatever the stages are called, each has its own label" (names: [[Scrap; 2]; 3]) {
  workers = ["Ann", "Ann", "Ann"]
  batches = List.filled_by(4, progress => batch("Ann", 1, workers[..progress]))
  var order = trunks(0, [member("Ann", 0, issued: 7)], batches)
  for at, name in names { order.stages[at].name = spell(name) }

  rows = canceled_rows(order)
  expect rows.size == 4 and not rows.has("Ann 1")
}

test "members are refused just when a reader could confuse them" (scraps: [[Scrap; 3]; 2]) {
  names = scraps.map(name => spell(name))
  batches = names.map(name => batch(name, 1)) + [batch(none, 1)]
  order = trunks(0, names.map(name => member(name, 0)), batches)

  places = Set.of((names + ["(store)"]).map(name => as_read(name)))
  if places.size == 3 and not places.has("") {
    expect canceled_rows(order).size == 3
  } else {
    expect resettle(order) fails _
  }
}
