// What the broker saves, and the rules that every change to it has to follow.
import server/saved_state
import server/store
import ./clauses { Clause, ClauseId, kinds_in }
import ./edits { Contract }
import ./inboxes { Inboxes }
import ./numbers
import ./outline

data SavedContract { version: Int, ids_used: Int }
data SavedClause { number: Text, text: Text }
data Watch {}

pub type State {
  contracts: store.Table<Text, SavedContract> = store.Table(),
  clauses: store.Table<(Text, ClauseId), SavedClause> = store.Table(),  // by contract
  watches: store.Table<(Text, Text, ClauseId), Watch> = store.Table(),  // by contract and lawyer
  pub inboxes: Inboxes = Inboxes(),
}

pub State is store.Tables

pub const database = saved_state.Database<State>.new()

pub fn State.new() -> State { State {} }

pub State is saved_state.Stored {
  // This runs after every change, and nothing is saved if a rule is broken.
  fn rules(before: State, after: State, edit tx: saved_state.Tx) {
    is_versioned = after.clauses.all_changes(
      before.clauses,
      (key, _, _) => after.version(key.0) == before.version(key.0) + 1,
    )
    tx.guard_rule("a clause only changes along with its contract's version", is_versioned)

    is_told_once = after.inboxes.has_at_most_one_more(before.inboxes)
    tx.guard_rule("an edit gives a lawyer at most one notice", is_told_once)

    // Tracing the edit again would take as long as the edit, so for a clause that's affected from
    // afar this is left to the proof of commands.save_edit.
    is_told = after.contracts.all_changes(
      before.contracts,
      (name, _, _) => after.has_told_watchers(before, name),
    )
    tx.guard_rule(
      "a lawyer is told if a watched clause is removed, renumbered or reworded",
      is_told,
    )

    has_fresh_ids = after.clauses.all_changes(before.clauses, (key, was, _) => {
      was is not none or before.ids_used(key.0) < Int(key.1) <= after.ids_used(key.0)
    })

    never_rewinds = after.contracts.all_changes(
      before.contracts,
      (name, _, _) => after.ids_used(name) >= before.ids_used(name),
    )
    tx.guard_rule("no clause's id is used again", has_fresh_ids and never_rewinds)
  }
}

// Whether the lawyers who got no new notice have had nothing happen to the clauses they watched.
fn State.has_told_watchers(self, before: State, name: Str) -> Bool {
  var unannounced = Set<ClauseId>()
  for lawyer, ids in before.watches_on(name) {
    if @inboxes.last(lawyer) == before.inboxes.last(lawyer) { unannounced.add_all(ids) }
  }

  rewritten = unannounced.filter(id => before.clauses.get((name, id)) != @clauses.get((name, id)))
  if rewritten.is_empty() { return true }
  kinds = kinds_in(before.contract(name).clauses, @contract(name).clauses)
  rewritten.all(id => {
    before.clauses.get((name, id)) is some(was)
      and @clauses.get((name, id)) is some(now)
      and was.number == now.number
      and outline.wording(was.with_id(id), kinds) == outline.wording(now.with_id(id), kinds)
  })
}

fn State.ids_used(self, name: Str) -> Int { @contracts.get(name)?.ids_used else 0 }

// ## Contracts

// How many edits a contract has had. One that doesn't exist yet is at version 0.
pub fn State.version(self, name: Str) -> Int { @contracts.get(name)?.version else 0 }

pub fn State.contract(self, name: Str) -> Contract {
  saved = @contracts.get(name) else return Contract {}
  var found = List<Clause>()
  for row in @clauses.all().under(name) { found.push(row.value().with_id(row.key().1)) }
  found.sort_by(clause => clause.number.key[..])
  Contract { clauses: found, ids_used: saved.ids_used }
}

fn SavedClause.with_id(self, id: ClauseId) -> Clause {
  number = numbers.parse(@number) else panic("only numbers are saved as numbers")
  Clause { id, number, text: @text }
}

// Saves a contract as its next version, and returns that. A watch ends with its clause.
pub fn State.save_contract(edit self, name: Str, contract: Contract) -> Int {
  claim identical(@inboxes, old @inboxes)
  claim result == @version(name) and result == (old self).version(name) + 1
  claim every lawyer: Text {
    every clause in contract.clauses {
      @is_watching(name, lawyer, clause.id) == (old self).is_watching(name, lawyer, clause.id)
    }
  }

  kept = Set.of(contract.clauses.map(clause => clause.id))
  for key in @clauses.all().under(name).keys() {
    if not kept.has(key.1) { @clauses.remove(key) }
  }

  for key in @watches.all().under(name).keys() {
    if not kept.has(key.2) { @watches.remove(key) }
  }

  for clause in contract.clauses {
    row = SavedClause { number: clause.number.text(), text: clause.text }
    if @clauses.get((name, clause.id)) != row { @clauses.put((name, clause.id), row) }
  }

  version = @version(name) + 1
  @contracts.put(name, SavedContract { version, ids_used: contract.ids_used })
  version
}

// ## Watches

pub spec fn State.is_watching(self, contract: Str, lawyer: Str, clause: ClauseId) -> Bool {
  @watches.row((contract, lawyer, clause)) is not none
}

pub fn State.watch(edit self, contract: Str, lawyer: Str, clause: ClauseId) {
  @watches.put((contract, lawyer, clause), Watch {})
}

pub fn State.unwatch(edit self, contract: Str, lawyer: Str, clause: ClauseId) {
  @watches.remove((contract, lawyer, clause))
}

pub fn State.watched_by(self, contract: Str, lawyer: Str) -> Set<ClauseId> {
  Set.of(@watches.all().under((contract, lawyer)).keys().map(key => key.2))
}

// What each lawyer watches in a contract.
pub fn State.watches_on(self, contract: Str) -> Map<Text, Set<ClauseId>> {
  claim every lawyer: Text {
    every id: ClauseId {
      (result.get(lawyer) is some(ids) and ids.has(id)) == @is_watching(contract, lawyer, id)
    }
  }

  var found = Map<Text, Set<ClauseId>>()
  keys = @watches.all().under(contract).keys()
  for done, key in keys {
    invariant every lawyer, ids in found {
      every id in ids { keys.has((contract, lawyer, id)) }
    }

    invariant every it in keys[..done] { found.get(it.1) is some(ids) and ids.has(it.2) }

    found.get_or_insert(key.1, Set()).add(key.2)
  }

  found
}
