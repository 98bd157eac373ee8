// Finds the words above a sub-clause that it goes on from, such as "The Buyer shall:".
import unicode
import ./clauses { Clause, Span }

// `ancestors` are the positions of the clauses that it's a sub-clause of, from the nearest up. A
// clause that begins in lower case goes on from its parent, however that ends.
pub fn of(clause: Clause, ancestors: [Size], clauses: [Clause]) -> List<Span> {
  is_mid_sentence = clause.text.chars.first() is some(c) and unicode.is_lower(c)
  leading =
    ancestors.filter(at => is_lead_in(clauses[at].text) or (is_mid_sentence and at == ancestors[0]))
  leading.map(at => Span { start: at, end: at + 1 })
}

fn is_lead_in(text: Str) -> Bool { text.chars.last() is some(':' | '-' | '–' | '—') }
