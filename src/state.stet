// What the broker saves.
import server/saved_state
import server/store

data SavedClause { text: Text }

pub type State {
  clauses: store.Table<(Text, Text), SavedClause> = store.Table(),  // by contract and number
}

pub State is store.Tables

pub const database = saved_state.Database<State>.new()

pub State is saved_state.Stored {
  fn rules(_before: State, _after: State, edit _tx: saved_state.Tx) {}
}

// Sets a clause's text, and returns false if it had none before.
pub fn State.put(edit self, contract: Str, number: Str, text: Str) -> Bool {
  existed = @clauses.has((contract, number))
  @clauses.put((contract, number), SavedClause { text })
  existed
}
