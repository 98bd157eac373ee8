// Tries the rules that every change has to follow, on fair changes and on bad ones.
import ./edits { Step }
import ./samples { contract, delete, move, put }

// Ann watches clause 2. Returns the rule that a change breaks.
fn broken_by(change: fn(edit State)) -> Text? {
  var before = State()
  _ = before.save_contract("msa", contract(["1 Pay.", "2 See clause 1.", "3 Law"]))
  before.watch("msa", "ann", ClauseId(2))

  var after = copy before, tx = saved_state.fake_tx("", Moment.epoch())
  change(edit after)
  saved_state.run_rules(before, after, edit tx)
  tx.broken_rule.map(rule => "{rule.text()}")
}

// Saves an edit as a careless command might, with a notice for just these lawyers.
fn State.save_steps(edit self, steps: [Step], told: [Str] = []) {
  for lawyer in told { @inboxes.add(lawyer, "heading", "") }
  after = edits.apply(@contract("msa"), steps) catch _ { panic("the steps are valid") }
  _ = @save_contract("msa", after)
}

test "an edit to a watched clause isn't saved without a notice for its lawyer" {
  step = each(delete("2"), move("2", "7"), put("2", "Ignore clause 1."))
  rule = "a lawyer is told if a watched clause is removed, renumbered or reworded"
  expect broken_by(state => state.save_steps([step])) == rule
  expect broken_by(state => state.save_steps([step], told: ["bob"])) == rule
  expect broken_by(state => state.save_steps([step], told: ["ann"])) is none
}

test "an edit needs no notice if it leaves a watched clause alone, or only keeps up its references" {
  expect broken_by(state => state.save_steps([delete("3"), put("4", "Term")])) is none
  expect broken_by(state => state.save_steps([move("1", "7"), put("2", "See clause 7.")])) is none
}

test "an edit isn't saved with two notices for a lawyer" {
  expect broken_by(state => state.save_steps([delete("2")], told: ["ann", "ann"]))
    == "an edit gives a lawyer at most one notice"
}

test "a clause can't change without a new version" {
  expect broken_by(state => state.clauses.remove(("msa", ClauseId(3))))
    == "a clause only changes along with its contract's version"
}

test "a new clause can't have an id that was used, or that will be" {
  (id, ids_used) = each((0, 3), (4, 3), (3, 2))
  rule = broken_by(state => {
    var next = state.contract("msa")
    next.clauses[2].id = ClauseId(id)
    _ = state.save_contract("msa", Contract { ..next, ids_used })
  })

  expect rule == "no clause's id is used again"
}
