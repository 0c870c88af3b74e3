import ./samples { batch, member, trunks }

test "a sound order has no problem, even an empty one" {
  expect find_problem(trunks(0, [], [])) is none
  batches = [batch("Ann", 1, ["Ann", "Ann", "Ann"]), batch(none, 2)]
  expect find_problem(trunks(3, [member("Ann", 1, issued: 3)], batches)) is none
}

test "an order needs a stage" {
  expect find_problem(Order { ..trunks(1, [], []), stages: [] }) == :no_stages
}

test "members need names that can be told apart" {
  expect find_problem(trunks(1, [member("Ann", 1), member(" ", 1)], [])) == :blank_name(1)
  twin = each("Ann", "ann", "Ann ")
  expect find_problem(trunks(1, [member("Ann", 1), member(twin, 1)], [])) == :repeated_name(twin)
}

test "a member can't pass for the store, another member or nobody" {
  expect find_problem(trunks(1, [member(each("(store)", " (Store)"), 1)], [])) == :reserved_name(0)
  expect find_problem(trunks(1, [member("\u{200b}", 1)], [])) == :blank_name(0)
  twin = "Ann\u{200e}"
  expect find_problem(trunks(1, [member("Ann", 1), member(twin, 1)], [])) == :repeated_name(twin)
}

test "only members hold pieces and do stages" {
  odd = each(batch("Zed", 1), batch("Ann", 1, ["Ann", "Zed"]))
  order = trunks(1, [member("Ann", 1, issued: 2)], [batch("Ann", 1), odd])
  expect find_problem(order) == :unknown_member(1, "Zed")
}

test "a piece can't be more than finished" {
  order = trunks(1, [member("Ann", 1, issued: 3)], [batch("Ann", 1, ["Ann", "Ann", "Ann", "Ann"])])
  expect find_problem(order) == :too_many_stages(0)
}

test "totals that would overflow are refused" {
  most = Int.max_value()
  expect find_problem(trunks(most, [], [])) == :too_large
  expect find_problem(trunks(1, [], [batch(none, most), batch(none, 1)])) == :too_large
  expect find_problem(trunks(1, [member("Ann", 1, issued: most / 100)], [])) == :too_large
  expect find_problem(trunks(1, [member("Ann", most), member("Ben", most)], [])) is none
}

test "nobody can have used and held more sheets than they were issued" {
  cut = [batch("Ann", 2, ["Ann"])]
  expect find_problem(trunks(2, [member("Ann", 2, issued: 6, held: 2)], cut)) is none
  expect find_problem(trunks(2, [member("Ann", 2, issued: 6, held: 3)], cut))
    == :unissued_sheets("Ann", 4, 3, 6)
}

test "each refusal says what's wrong" {
  expect Problem.no_stages.message() == "the order has no stages"
  expect Problem.blank_name(2).message() == "members[2] has no name"
  expect Problem.reserved_name(2).message()
    == "members[2] can't be named (store). The store's batches have no holder"
  expect Problem.repeated_name("Ann").message() == `two members are named "Ann"`
  expect Problem.unknown_member(1, "Zed").message() == `batches[1] names "Zed", who isn't a member`
  expect Problem.too_many_stages(3).message()
    == "batches[3] has more stages done than the order has"
  expect Problem.too_large.message() == "the order's totals are too large to count"
  expect Problem.unissued_sheets("Ann", 4, 3, 6).message()
    == `the sheets of "Ann" don't add up: 4 used and 3 held, but only 6 issued`
}
