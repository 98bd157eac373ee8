import ./samples { contract, links_of_last, outline_of }

fn wording_of(text: Str) -> Text { wording(contract(["1 {text}"]).clauses[0], []) }

test "a term leads to each of its definitions, with their sub-clauses" {
  expect links_of_last([`1 "Fee" means:`, "1(a) rent.", `2 "Fee" includes tax.`, "3 Pay the Fee."])
    == [`uses "Fee": 1 1(a) 2`]
  expect links_of_last([`1 "Fee" means rent.`]) == []
}

test "wording leaves out the numbers that are cited, and no others" {
  expect wording_of("Pay 5 under clause 4.") == wording_of("Pay 5 under clause 7.1(a).")
  expect wording_of("Pay 5 under clause 4.") != wording_of("Pay 6 under clause 4.")
}

test "a contract has a limit on its dependencies" {
  lines = List.filled_by(1_001, i => "1.{i} See clause 1.")
  _ = outline_of(lines[..1_000].map(line => line[..]))
  expect outline_of(lines.map(line => line[..])) fails Refusal { code: :too_large, .. }
}

test "a spelling that two terms share goes to the same one, whatever their order" {
  expect links_of_last([`1 "fee" means tax.`, `2 "Fee" means rent.`, "3 Pay Fees."])
    == [`uses "Fee": 2`]
}
