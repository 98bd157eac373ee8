import ./edits { Step }
import ./impact { Tracer }
import ./samples { contract, delete, move, put }

// The notice for a lawyer who watches the last of these clauses.
fn notice(lines: [Str], steps: [Step], room: Int = max_total_size) -> List<Text> {
  before = contract(lines)
  comparison = samples.compare(before, steps)
  var writer = Writer(comparison, room)
  body = writer.body(Tracer(comparison).impact(Set.of([before.clauses[lines.size - 1].id])))
  body.lines().map(line => copy line)
}

const sample: List<Str> = [`1 "Day" means a weekday.`, "2 Pay in 5 Days.", "3 See clause 2."]

test "a notice has the changed words and the chain" {
  expect notice(sample, [put("1", `"Day" means a holiday.`)])
    == [`CHANGED 1 "Day" means a [-weekday-]{+holiday+}.`, `CHAIN 1 > 2 uses "Day" > 3 cites 2`]
}

test "a deleted definition is shown, with what it broke" {
  expect notice(sample, [delete("1")]) == [
    `REMOVED 1 [-"Day" means a weekday.-]`,
    `OLD-CHAIN 1 > 2 uses "Day" > 3 cites 2`,
    `BROKEN 2 uses "Day"`,
  ]
}

test "a term that's defined twice, with different marks, is named as each definition writes it" {
  lines: List<Str> = [
    `1 "Buyer’s Kit" means tools.`,
    `2 "Buyer's Kit" includes:`,
    "2(a) spares.",
    "3 Mind the Buyer’s Kit.",
  ]
  expect notice(lines, [put("1", `"Buyer’s Kit" means saws.`)])[1..]
    == [`CHAIN 1 > 3 uses "Buyer’s Kit"`]
  expect notice(lines, [put("2(a)", "oil.")])[1..] == [`CHAIN 2(a) > 3 uses "Buyer's Kit"`]
  expect notice(lines, [delete("1")])[1..] == [`OLD-CHAIN 1 > 3 uses "Buyer’s Kit"`]
}

test "a new, longer term takes over words that haven't changed" {
  expect notice(
    [`1 "Day" means a weekday.`, "3 Pay by Quarter Day."],
    [put("2", `"Quarter Day" means 1 May.`)],
  ) == [`ADDED 2 {+"Quarter Day" means 1 May.+}`, `CHAIN 2 > 3 uses "Quarter Day"`]
}

test "a reference that's left behind shows the text that it lost and the text that it gained" {
  expect notice(sample, [move("3", "4"), move("2", "3"), move("1", "2")]) == [
    "CHANGED 4 See clause 2.",
    "REPOINTED cites 2",
    "LOST 3 Pay in 5 Days.",
    `GAINED 2 "Day" means a weekday.`,
    "CHAIN 4",
    "RENUMBERED 3 4",
  ]
}

test "a lawyer is told that their own clause has gone" {
  expect notice(sample, [delete("3")])
    == ["REMOVED 3 [-See clause 2.-]", "OLD-CHAIN 3", "UNWATCHED 3"]
}

test "a notice is never cut short" {
  expect notice(sample, [delete("3")], room: 52).size == 3
  expect notice(sample, [delete("3")], room: 51) fails Refusal { code: :too_large, .. }
}

test "the long start that two chains share is only spelled out once" {
  lines = List.filled_by(30, i => "{i + 1} See clause {i}.")
    + ["40.1 See clause 30.", "40.2 See clause 40.1.", "40 Mine"]
  before = contract(lines.map(line => line[..]))
  comparison = samples.compare(before, [put("1", "Pay.")])
  var writer = Writer(comparison)
  body = writer.body(Tracer(comparison).impact(Set.of([before.clauses[30].id])))
  expect body.lines() is [_, first, second]
    and first.count(" > ") == 30
    and second == "CHAIN 1 > … > 40.1 cites 30 > 40.2 cites 40.1"
}
