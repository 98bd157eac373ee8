// Carries out requests, and returns their replies. A command that's refused doesn't undo its edits
// to the State, since that's a draft which is then discarded.
part told

import ./access { Negotiator, User }
import ./changes { Comparison }
import ./clauses { Clause, ClauseId }
import ./edits { Contract, Step }
import ./impact { Impact, Tracer }
import ./inboxes { Inboxes }
import ./notices
import ./numbers { Number }
import ./outline
import ./redline
import ./refusal { Refusal }
import ./state { State }

// A line that ends in how many lines follow it, and then those.
fn listing(heading: Str, lines: [Text]) -> Text {
  var reply = "{heading} {lines.size}"
  for line in lines { reply.add("\n{line}") }
  reply
}

fn existing_contract(state: State, name: Str) -> Contract {
  if state.version(name) == 0 { fail Refusal(:missing, "there's no contract {name}") }
  state.contract(name)
}

fn existing_clause(state: State, name: Str, number: Number) -> Clause {
  contract = existing_contract(state, name)
  at = clauses.find(contract.clauses, number)
    else fail Refusal(:missing, "there's no clause {number}")
  contract.clauses[at]
}

// ## Contracts

pub fn read(state: State, name: Str) -> Text fails Refusal {
  lines = existing_contract(state, name).clauses.map(clause => "{clause.number} {clause.text}")
  listing("OK {state.version(name)}", lines)
}

// A number may name another clause in another version, so an edit says which it was written for.
// That also makes it safe to send again.
pub fn publish(edit state: State, author: Negotiator, name: Str, base: Int, steps: [Step]) -> Text
    fails Refusal {
  // Nobody edits on top of a version that they haven't seen.
  claim if base != (old state).version(name) { fails and identical(state, old state) }

  // So an edit that was saved can't be saved again.
  claim if succeeds { state.version(name) == base + 1 }

  claim if succeeds { state.inboxes.keeps_all_of(old state.inboxes) }

  if base != state.version(name) {
    fail Refusal(:stale, "{name} is at version {state.version(name)}")
  }

  save_edit(edit state, author.name, name, steps)
}

fn save_edit(edit state: State, author: Str, name: Str, steps: [Step]) -> Text {
  // An edit is only saved along with the notice that each lawyer is owed.
  claim if succeeds and work_out(old state, name, steps) returns outcome {
    every lawyer, watched in (old state).watches_on(name) {
      is_told(old state.inboxes, state.inboxes, lawyer, outcome.comparison, watched)
    }
  }

  claim if succeeds { state.version(name) == (old state).version(name) + 1 }
  claim if succeeds { state.inboxes.keeps_all_of(old state.inboxes) }

  Outcome { contract, comparison } = work_out(state, name, steps)

  // This comes first, since saving the contract ends the watches on the clauses that have gone.
  watches = state.watches_on(name)
  notify(edit state.inboxes, watches, comparison, "{name} {state.version(name) + 1} {author}")
  version = state.save_contract(name, contract)
  listing("OK {version}", comparison.breakages.map(it => notices.broken_line(comparison.after, it)))
}

// A contract after an edit, and how it differs.
data Outcome { contract: Contract, comparison: Comparison }

fn work_out(state: State, name: Str, steps: [Step]) -> Outcome {
  claim if succeeds {
    result.comparison.before.clauses == state.contract(name).clauses
      and result.comparison.after.clauses == result.contract.clauses
  }

  before = state.contract(name)
  after = edits.apply(before, steps)

  // Both versions are read alike, so that a contract's first or last schedule rewords nothing.
  kinds = clauses.kinds_in(before.clauses, after.clauses)
  new_version = outline.of(after.clauses, kinds)

  // A version that was saved when fewer forms were followed may be over the limit now.
  old_version = outline.of(before.clauses, kinds, limit: Int.max_value())
  comparison = changes.compare(old_version, new_version)
  Outcome { contract: after, comparison }
}

fn notify(
  edit mail: Inboxes,
  watches: Map<Text, Set<ClauseId>>,
  comparison: Comparison,
  source: Str,
) {
  claim if succeeds {
    every lawyer, watched in watches { is_told(old mail, mail, lawyer, comparison, watched) }
  }

  claim mail.keeps_all_of(old mail)

  tracer = Tracer(comparison)
  var writer = notices.Writer(comparison)
  for lawyer, watched in watches {
    invariant identical(writer.comparison, comparison)
    invariant every other, theirs in watches {
      if _rest.has(other) {
        mail.is_same_for(old mail, other)
      } else {
        is_told(old mail, mail, other, comparison, theirs)
      }
    }

    found = tracer.impact(watched)
    prove is_owed(found, comparison, watched)
    if found.is_empty() { continue }
    kind = if found.changes_meaning() { "affected" } else { "renumbered" }
    mail.add(lawyer, "{kind} {source}", writer.body(found))
  }
}

// ## Watches

// The reply quotes the clause, in case an edit has just given that number to another.
pub fn watch(edit state: State, user: User, name: Str, number: Number) -> Text fails Refusal {
  claim identical(state.inboxes, old state.inboxes)

  clause = existing_clause(state, name, number)
  state.watch(name, user.name, clause.id)
  "OK {state.version(name)} {redline.opening_words(clause.text)}"
}

pub fn unwatch(edit state: State, user: User, name: Str, number: Number) -> Text fails Refusal {
  claim identical(state.inboxes, old state.inboxes)

  clause = existing_clause(state, name, number)
  if not state.watched_by(name, user.name).has(clause.id) {
    fail Refusal(:missing, "you have no watch on clause {number}")
  }

  state.unwatch(name, user.name, clause.id)
  "OK"
}

pub fn list_watches(state: State, user: User, name: Str) -> Text fails Refusal {
  ids = state.watched_by(name, user.name)
  watched = existing_contract(state, name).clauses.filter(clause => ids.has(clause.id))
  lines = watched.map(clause => "{clause.number} {redline.opening_words(clause.text)}")
  listing("OK {state.version(name)}", lines)
}

// ## Notices

// Returns false if there's more to forget, in which case it has to be called in another change.
pub fn acknowledge(edit state: State, user: User, notice: Int) -> Bool fails Refusal {
  // It forgets just one's own notices, up to that one.
  claim state.inboxes.has_only_forgotten(old state.inboxes, user.name, notice)
  claim if succeeds and result {
    state.inboxes.has_forgotten(old state.inboxes, user.name, notice)
  }

  state.inboxes.acknowledge(user.name, notice)
}
