// Carries out requests, and returns their replies. A command that's refused doesn't undo its edits
// to the State, since that's a draft which is then discarded.
import ./access { Negotiator }
import ./edits { Contract, Step }
import ./refusal { Refusal }
import ./state { State }

// A line that ends in how many lines follow it, and then those.
fn listing(heading: Str, lines: [Text]) -> Text {
  var reply = "{heading} {lines.size}"
  for line in lines { reply.add("\n{line}") }
  reply
}

fn existing_contract(state: State, name: Str) -> Contract {
  if state.version(name) == 0 { fail Refusal(:missing, "there's no contract {name}") }
  state.contract(name)
}

pub fn read(state: State, name: Str) -> Text fails Refusal {
  lines = existing_contract(state, name).clauses.map(clause => "{clause.number} {clause.text}")
  listing("OK {state.version(name)}", lines)
}

// A number may name another clause in another version, so an edit says which it was written for.
// That also makes it safe to send again.
pub fn publish(edit state: State, _author: Negotiator, name: Str, base: Int, steps: [Step]) -> Text
    fails Refusal {
  if base != state.version(name) {
    fail Refusal(:stale, "{name} is at version {state.version(name)}")
  }

  after = edits.apply(state.contract(name), steps)
  "OK {state.save_contract(name, after)}"
}
