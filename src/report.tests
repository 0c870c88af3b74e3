import ./samples { batch, member, trunks }

fn list_for(order: Order) -> Text { handover_list(order, settlement.resettle(order)) }

test "a shortage of capacity is announced, and the waiting pieces go to the store" {
  text = list_for(trunks(3, [member("Ann", 1, issued: 6)], [batch("Ann", 3, ["Ann"])]))
  expect text.lines()[1] == "SHORT: nobody has room for 2 pieces."
  expect text.lines().has("Ann   (store)  cut         waiting       2")
}

test "a member's canceled pieces at one stage make one row" {
  text = list_for(trunks(0, [member("Ann", 1)], [batch("Ann", 3)]))
  expect text.contains("Pieces\nAnn     (unstarted)       3\n\n")
}

test "pieces at two stages with the same name are told apart" {
  batches = [batch("Ann", 3, ["Ann", "Ann"]), batch("Ann", 1, ["Ann"])]
  var order = trunks(4, [member("Ann", 0, issued: 8), member("Ben", 4)], batches)
  order.stages[0].name = "paint"
  order.stages[1].name = each("paint", "paint ")
  text = list_for(order)
  expect text.lines().has("Ann   Ben  paint (stage 2)  to finish       3")
  expect text.lines().has("Ann   Ben  paint (stage 1)  to finish       1")
}

test "a stage's name can't pass for another label" {
  name = each("(unstarted)", "weld\u{a0}", "weld\u{200e}")
  batches = [batch("Ann", 2, ["Ann"]), batch("Ann", 1)]
  var order = trunks(3, [member("Ann", 0, issued: 4), member("Ben", 3)], batches)
  order.stages[0].name = name
  expect list_for(order).contains("(stage 1)  to finish       2\n")
}

test "the summary groups thousands" {
  expect list_for(trunks(0, [], [batch(none, 1000)])).lines()[0]
    == "0 pieces wanted: 0 finished, 0 assigned. 1,000 canceled."
}

test "empty sections are left out" {
  expect list_for(trunks(0, [], [])) == "0 pieces wanted: 0 finished, 0 assigned. 0 canceled.\n"
}

test "a name can't add a line to the list" {
  expect not list_for(trunks(1, [member("Ann\nBen", 1)], [])).contains("\nBen")
}
