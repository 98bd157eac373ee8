import ./samples { contract, delete, move, put }

// Each clause as its id, its number and its text.
fn listing(edited: Contract) -> List<Text> {
  edited.clauses.map(clause => "#{Int(clause.id)} {clause.number} {clause.text}")
}

test "clauses are kept in order, and one that's reworded keeps its id" {
  after = apply(contract(["10 Law", "2 Fees", "2.1 Pay"]), [put("2", "Charges"), put("1", "Terms")])
  expect listing(after) == ["#4 1 Terms", "#2 2 Charges", "#3 2.1 Pay", "#1 10 Law"]
}

test "sub-clauses are moved and deleted with their parent" {
  before = contract(["1 Fees", "1.1 Pay", "1.1(a) Now", "2 Term", "10 Law"])
  expect listing(apply(before, [delete("1")])) == ["#4 2 Term", "#5 10 Law"]
  expect listing(apply(before, [move("1.1", "3")]))
    == ["#1 1 Fees", "#4 2 Term", "#2 3 Pay", "#3 3(a) Now", "#5 10 Law"]
}

test "two clauses swap by way of a free number" {
  after = apply(contract(["1 Fees", "2 Law"]), [move("1", "9"), move("2", "1"), move("9", "2")])
  expect listing(after) == ["#2 1 Law", "#1 2 Fees"]
}

test "a deleted clause's id isn't used again" {
  expect listing(apply(contract(["1 Fees"]), [delete("1"), put("1", "Law")])) == ["#2 1 Law"]
}

test "a text that's put under another number keeps its id" {
  before = contract(["1 Fees", "2 See clause 1."])
  expect listing(apply(before, [put("1", "Law"), put("2", "Fees"), put("3", "See clause 2.")]))
    == ["#4 1 Law", "#1 2 Fees", "#2 3 See clause 2."]
  expect listing(apply(before, [delete("1"), put("5", "Fees")]))
    == ["#2 2 See clause 1.", "#1 5 Fees"]
}

test "a copy of a text doesn't take its id" {
  expect listing(apply(contract(["2 Fees"]), [put("1", "Fees")])) == ["#2 1 Fees", "#1 2 Fees"]
  expect listing(apply(contract(["2 Fees"]), [put("1", "Fees"), put("2", "Fees")]))
    == ["#2 1 Fees", "#1 2 Fees"]
}

test "clauses with the same wording keep their order, unless they're moved" {
  before = contract(["1 See clause 8.", "2 See clause 9."])
  expect listing(apply(before, [delete("1"), put("2", "See clause 8."), put("3", "See clause 9.")]))
    == ["#1 2 See clause 8.", "#2 3 See clause 9."]
  expect listing(apply(before, [
    move("1", "3"),
    put("2", "See clause 7."),
    put("3", "See clause 6."),
  ])) == ["#2 2 See clause 7.", "#1 3 See clause 6."]
}

const twins: List<Str> = ["1 Term", "1.1 Not used.", "2 Pay", "2.1 Not used."]

test "clauses that read the same follow their parents, even if they aren't put again" {
  expect listing(apply(contract(twins), [put("1", "Pay"), put("2", "Term")]))
    == ["#3 1 Pay", "#4 1.1 Not used.", "#1 2 Term", "#2 2.1 Not used."]
  expect listing(apply(contract(twins), [delete("2"), put("1", "Pay")]))
    == ["#3 1 Pay", "#4 1.1 Not used."]
}

test "a parent that's reworded in place is still the parent" {
  steps = [delete("1.1"), put("1", "Length"), put("1.2", "Not used."), put("3", "Not used.")]
  expect listing(apply(contract(twins[..2]), steps))
    == ["#1 1 Length", "#2 1.2 Not used.", "#4 3 Not used."]
}

test "clauses that their parents don't tell apart are paired in order, or else keep their numbers" {
  steps = [put("2.1", "Now."), put("1.1", "A year."), put("3.1", "Not used."), put("4", "Law")]
  expect listing(apply(contract(twins), steps + [put("4.1", "Not used.")])).last_items(3)
    == ["#2 3.1 Not used.", "#6 4 Law", "#4 4.1 Not used."]
  expect listing(apply(contract(twins[..2]), [put("1.1", "Not used."), put("1.2", "Not used.")]))
    == ["#1 1 Term", "#2 1.1 Not used.", "#3 1.2 Not used."]
}

test "a clause that's moved to another parent isn't taken for the one that was there" {
  swap = [move("1.1", "9"), move("2.1", "1.1"), move("9", "2.1")]
  expect listing(apply(contract(twins), swap + [put("1.1", "Not used."), put("2.1", "Not used.")]))
    == ["#1 1 Term", "#4 1.1 Not used.", "#3 2 Pay", "#2 2.1 Not used."]

  steps = [move("1.1", "3"), put("3", "Not used."), put("1.1", "Not used.")]
  expect listing(apply(contract(twins[..2]), steps))
    == ["#1 1 Term", "#3 1.1 Not used.", "#2 3 Not used."]
}

test "a text keeps its id if a MOVE only names a new clause, a deleted one or a bare number" {
  before = contract(["1.1 Fees"])
  steps = each(
    [delete("1.1"), put("9", "Fees"), move("9", "5")],
    [move("1.1", "2"), delete("2"), put("5", "Fees")],
    [move("1.1", "2.1"), delete("2"), put("5", "Fees")],
  )
  expect listing(apply(before, steps)) == ["#1 5 Fees"]
  expect listing(apply(before, [move("1", "2"), put("2.1", "Law"), put("5", "Fees")]))
    == ["#3 2.1 Law", "#1 5 Fees"]
}

test "a MOVE names a clause though its words were put first, or its number stays" {
  before = contract(["1 Fees"])
  expect listing(apply(before, [put("1", "Law"), put("5", "Fees"), move("1", "2")]))
    == ["#1 2 Law", "#2 5 Fees"]
  expect listing(apply(before, [move("1", "1"), put("1", "Law"), put("5", "Fees")]))
    == ["#1 1 Law", "#2 5 Fees"]
}

test "a text may be put past a clause that only differs in the number that it cites" {
  before = contract(["1 Term", "1.1 See clause 8.", "1.2 See clause 9."])
  expect listing(apply(before, [delete("1.1"), put("1.3", "See clause 8.")]))
    == ["#1 1 Term", "#3 1.2 See clause 9.", "#2 1.3 See clause 8."]
}

test "no edit gives two clauses one id, however many read the same" (picks: List<(u8, u8, u8)>) {
  spots: List<Str> = ["1", "1.1", "1.1.1", "1.2", "2", "2.1", "2.1.1", "3"]
  texts: List<Str> = ["Not used.", "See clause 1.", "See clause 2.", "Pay"]
  var before = contract(twins), steps = List<Step>()
  for (kind, first, second) in picks {
    at = spots[Int(first) % spots.size]
    steps.push(match kind % 4 {
      0 => delete(at)
      1 => move(at, spots[Int(second) % spots.size])
      else => put(at, texts[Int(second) % texts.size])
    })

    after = apply(before, steps) catch _ {
      _ = steps.pop()  // It names a missing clause, or moves one onto another.
      continue
    }

    expect Set.of(after.clauses.map(clause => clause.id)).size == after.clauses.size
    expect clauses.are_in_order(after.clauses)
    if steps.size == 6 {
      before = after
      steps.clear()
    }
  }
}

test "a step can't name a missing clause, or move one onto another" {
  before = contract(["1 Fees", "1.1 Pay", "2.1 Law"])
  expect apply(before, [delete("3")]) fails Refusal { code: :missing, .. }
  expect apply(before, [move("3", "4")]) fails Refusal { code: :missing, .. }
  expect apply(before, [move("1", "2")]) fails Refusal { code: :taken, .. }
  expect apply(before, [move("1", "3" + ".1".repeat(11))]) fails Refusal { code: :too_large, .. }
}

test "a contract and an edit have limits" {
  full = apply(Contract {}, List.filled_by(max_clauses, i => put("1.{i}", "x")))
  expect apply(full, [put("2", "x")]) fails Refusal { code: :too_large, .. }

  shuffle = List.filled_by(21, i => move("{i + 1}", "{i + 2}"))
  expect apply(full, shuffle) fails Refusal { code: :too_large, .. }

  longest = apply(Contract {}, [put("1", "x".repeat(max_contract_size))])
  expect apply(longest, [put("2", "x")]) fails Refusal { code: :too_large, .. }
}
