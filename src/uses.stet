// Decides which terms a clause uses. The whole rule is in this file:
// 1. A phrase spells one main term, and perhaps a second of another scope (`meaning_of`).
// 2. Where phrases overlap, the longest wins (`meanings_in`).
// 3. A clause uses the terms of the phrases that are left, unless it only names one (`of`).
import ./clauses { Clause }
import ./overlaps { Match }
import ./scopes
import ./spellings { Entry, Phrase, Vocabulary }
import ./tokens

// How a clause comes to use a term.
pub type Basis =
  | spelled     // It's the main term of a phrase.
  | shared      // It's only ever a phrase's second term.
  | only_named  // The clause defines it for the whole contract, and doesn't have it again.

pub data Use { term: Text, basis: Basis }

// The terms that the clause at this position uses, each once.
pub fn of(clause: Clause, at: Size, definitions: scopes.Index) -> List<Use> {
  vocabulary = definitions.vocabulary(clause.number.schedule_key())
  by_term = meanings_in(clause.text, [vocabulary]).chunks_by(it => it.term)
  var seconds = Set<Str>()
  for same in by_term {
    for it in same {
      if it.second is some(term) and not is_a_name(same, at, definitions) { seconds.add(term) }
    }
  }

  var found = List<Use>()
  for same in by_term {
    term = same[0].term
    is_also_second = seconds.swap_remove(term)
    is_only_named = not is_also_second and is_a_name(same, at, definitions)
    found.push(Use { term, basis: if is_only_named { :only_named } else { :spelled } })
  }

  found + seconds.keys().sorted().map(term => Use { term, basis: :shared })
}

// Whether a term's only phrase in a clause is the one that defines it for the whole contract. That
// uses no local term, whose edits would then reach outside its schedule.
fn is_a_name(same: [Meaning], at: Size, definitions: scopes.Index) -> Bool {
  same.size == 1 and definitions.defines_throughout(at, same[0].term)
}

// The main terms of a text's phrases, each once and in order. A later vocabulary only gives the
// spellings that the earlier ones lack.
pub fn main_terms(text: Str, vocabularies: [Vocabulary]) -> List<Text> {
  meanings_in(text, vocabularies).chunks_by(it => it.term).map(same => copy same[0].term)
}

// The terms that a phrase spells, and its length in characters.
data Meaning { term: Str, second: Str? = none, length: Size }

// Where a local term and one of the contract's share a spelling, the closer match is the main one.
// A local term still keeps its plural and its singular, and only shuts out the contract's if it has
// "means".
fn meaning_of(phrase: Phrase, vocabulary: Vocabulary) -> Meaning? {
  from vocabulary

  match (vocabulary.common?.look_up(phrase), vocabulary.local?.look_up(phrase)) {
    (some(common), some(local)) if common.rank() < local.rank() =>
      with_second(common, local, counts: local.is_other_number)
    (some(common), some(local)) if local.rank() < common.rank() =>
      with_second(local, common, counts: not local.term.has_means)
    (some(only), _) | (_, some(only)) => Meaning { term: only.term.name, length: only.length }
    (none, none) => none
  }
}

fn with_second(main: Entry, second: Entry, counts: Bool) -> Meaning {
  Meaning {
    term: main.term.name,
    second: if counts { second.term.name } else { none },
    length: main.length,
  }
}

// What a text's phrases mean, in the order of their main terms.
fn meanings_in(text: Str, vocabularies: [Vocabulary]) -> List<Meaning> {
  from vocabularies

  words = tokens.split(text)
  var matches = List<Match>(), meanings = List<Meaning>(), phrase = Phrase()
  for start in 0..words.size {
    phrase.clear()
    for end in start + 1..=words.size {
      phrase.add(words[end - 1])
      if not vocabularies.any(it => it.may_have(phrase)) { break }
      for vocabulary in vocabularies {
        meaning = meaning_of(phrase, vocabulary) else continue
        matches.push(Match { term: meanings.size, start, end, length: meaning.length })
        meanings.push(meaning)
        break
      }
    }
  }

  overlaps.keep_longest(matches, words.size).map(it => meanings[it.term]).sorted_by(it => it.term)
}
