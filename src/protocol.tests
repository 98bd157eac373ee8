import ./samples { delete, move, put }

fn edit_of(lines: [Str]) -> Request { parse("EDIT msa 3", lines.map(line => copy line.bytes)) }

test "an edit has a contract, a version and steps" {
  expect edit_of(["PUT 1 Pay now.", "DELETE 2", "MOVE 3 4.1"])
    == :publish("msa", 3, [put("1", "Pay now."), delete("2"), move("3", "4.1")])
}

test "spaces and accents are put in one form" {
  expect edit_of(["PUT 1  The\tCafe\u{301}\u{a0}Fee "]) == edit_of(["PUT 1 The Caf\u{e9} Fee"])
}

test "a bad step is named" {
  bad = each("PUT 2", "PUT two x", "MOVE 2", "READ msa", "PUT 2 a\u{1b}b", "PUT 2 Fe\u{200b}es")
  expect edit_of(["PUT 1 x", bad]) fails Refusal { code: :bad, .. }
  _ = edit_of(["PUT 1 x", bad]) catch e { expect e.detail.starts_with("step 2: ") }
}

test "MOVE takes a schedule to a schedule, a part to a part, and a clause to a clause" {
  levels: List<List<Str>> = [
    ["Annex-B", "Schedule-2"],
    ["Annex-B/Part-1", "Schedule-2/Part-A"],
    ["7", "Annex-B/1", "Schedule-2/Part-A/4(a)"],
  ]
  (old_level, new_level) = (each(levels), each(levels))
  (from, to) = (each(old_level), each(new_level))
  if old_level == new_level {
    expect edit_of(["MOVE {from} {to}"]) == :publish("msa", 3, [move(from, to)])
  } else {
    expect edit_of(["MOVE {from} {to}"]) fails Refusal { code: :bad, .. }
  }
}

test "a malformed request is refused" {
  expect parse(
    each("READ", "READ MSA", "EDIT msa", "EDIT msa -1", "EDIT msa 0"),
    [],
  ) fails Refusal { code: :bad, .. }
  expect parse("EDIT msa 0", [concat(["PUT 1 ", [0xff]])]) fails Refusal { code: :bad, .. }
  expect parse("HELLO", []) fails Refusal { code: :unknown, .. }
}

test "a clause has a largest size" {
  _ = edit_of(["PUT 1 " + "x".repeat(max_clause_size)])
  expect edit_of(["PUT 1 " + "x".repeat(max_clause_size + 1)]) fails Refusal {
    code: :too_large,
    ..,
  }
}

test "no line makes the parser panic" (line: List<u8>, text: Text) {
  _ = parse(line, []) catch _ {}
  _ = edit_of(["PUT {text}"]) catch _ {}
}
