// Says which clauses of one version define each term.
import ./clauses { Clause }
import ./terms { Glossary }
import ./tokens

// A clause that defines a term, and how it writes it.
pub data Definition { at: Size, name: Text }

pub type Index {
  pub readonly by_term: Map<Text, List<Definition>>,  // by the term with plain marks
  pub readonly glossary: Glossary,
}
  claim are_by_term(@by_term)

spec fn are_by_term(definitions: Map<Text, List<Definition>>) -> Bool {
  every term, all in definitions { all.all(it => tokens.with_plain_marks(it.name) == term) }
}

pub fn Index.new(clauses: [Clause]) -> Index {
  var by_term = Map<Text, List<Definition>>()
  for at, clause in clauses {
    for name in terms.defined_in(clause.text) {
      edit known = by_term.get_or_insert(tokens.with_plain_marks(name), [])
      if known.last()?.at != at { known.push(Definition { at, name }) }
    }
  }

  Index { glossary: Glossary(by_term.keys()), by_term }
}

// A term's definitions, in order.
pub fn Index.of(self, term: Str) -> [Definition] {
  from self

  @by_term.get(term) else []
}
