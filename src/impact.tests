import ./edits { Step }
import ./samples { contract, delete, move, put }

const sample: List<Str> = [
  `1 "Day" means a weekday.`,
  "2 Pay in 5 Days.",
  "3 Remedies",
  "3.1 Interest runs after the time in clause 2.",
  "4 English law applies.",
]

fn impact_on(watched: [Str], steps: [Step]) -> Impact {
  before = contract(sample)
  ids = before.clauses.filter(it => watched.has(it.number.text())).map(it => it.id)
  Tracer(samples.compare(before, steps)).impact(Set.of(ids))
}

test "a watch covers sub-clauses, and what they rely on" {
  steps = [put("1", `"Day" means any day.`)]
  expect impact_on(["3", "3.1"], steps).findings
    == [Finding { change: 0, chains: [Chain { is_old: false, clauses: [0, 1, 3] }] }]
  expect impact_on(["4"], steps).is_empty()
}

test "a chain that the edit cuts is taken from the old version" {
  found = impact_on(["3"], [delete("1")])
  expect found.findings
    == [Finding { change: 0, chains: [Chain { is_old: true, clauses: [0, 1, 3] }] }]
  expect found.breakages == [Breakage { at: 0, reason: :uses_term("Day") }]
  expect impact_on(["4"], [delete("1")]).is_empty()
}

test "a clause that moves into or out of a watch is only renumbered" {
  found = impact_on(["3"], [move("4", "3.2"), move("3.1", "5")])
  expect found.renumbered == [(3, 4), (4, 3)] and not found.changes_meaning()
}

test "a watch ends with its clause" { expect impact_on(["3", "4"], [delete("3")]).unwatched == [2] }

test "a clause that moves into or out of a watch counts as the lawyer's in both versions" {
  joins = impact_on(["4"], [move("2", "4.1"), delete("1")])
  expect joins.findings.map(it => it.chains) == [[Chain { is_old: true, clauses: [0, 1] }]]
  leaves = impact_on(["3"], [move("3.1", "5"), put("2.1", "Or sooner.")])
  expect leaves.findings.map(it => it.chains) == [[Chain { is_old: false, clauses: [2, 5] }]]
}
