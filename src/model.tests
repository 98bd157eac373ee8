// A slow, plain model of the brief, for random contracts. It never reads a clause's text: it keeps
// what each clause is made of, and writes the text from that.
import random { Rng }

const term_names: List<Text> = ["Net", "Net Sales", "Sales Price Index", "Index", "Net's Sub-Index"]

const phrases: List<Text> = [
  "none",
  "Net",
  "Net Sales",
  "Net Sales Price Index",
  "Index or Net",
  "Net's Sub-Index",
]

const other_documents: List<Text> = [
  "paragraph # of Schedule 1",
  "clause # of the Escrow Agreement",
  "Article # GDPR",
  "11 U.S.C. § #",
  "section # of the Companies Act",
]

const labels: List<Text> = ["(a)", "(b)"]
const separators: List<Text> = [" ", "; ", ";", ":", "—"]

// What a clause says, apart from the numbers of this contract that it cites. `elsewhere` is a
// reference to another document, which is only words. `labels` are those of the items that are
// written inside it, each of which comes after `separator`.
pub data Words {
  days: Int,
  defines: Text?,
  phrase: Text,
  elsewhere: Text,
  labels: List<Text>,
  separator: Text,
  is_lead_in: Bool,
}

// `id` is written in the text too, so that no two clauses read the same.
pub data Item { id: Int, number: Text, words: Words, cites: List<Text> }
pub data Draft { items: List<Item> = [] }

pub fn any_number(edit rng: Rng) -> Text {
  endings: List<Str> = ["", "", "", ".1", ".1", ".2", "(a)"]
  "{rng.below(5) + 1}{endings[rng.below(endings.size)]}"
}

// It may turn out to be a sub-clause's, an item's inside a clause, or nothing's.
fn any_cited_number(edit rng: Rng) -> Text {
  any_number(edit rng) + (labels.get(rng.below(6)) else "")
}

// Types each apostrophe and hyphen in any of the ways that there are.
pub fn retyped(edit rng: Rng, text: Str) -> Text {
  var typed = ""
  for c in text.chars {
    ways = match c {
      '\'' => "'’"
      '-' => "-\u{2010}\u{2011}"
      else => "{c}"
    }

    typed.push_char(rng.choice(ways.char_list()) else panic("there's always a way"))
  }

  typed
}

fn plain(text: Str) -> Text {
  text.replace("’", "'").replace("\u{2010}", "-").replace("\u{2011}", "-")
}

pub fn any_other_document(edit rng: Rng) -> Text {
  cited = any_number(edit rng)
  other_documents.get(rng.below(10))?.replace("#", cited) else "no other document"
}

pub fn any_item(edit rng: Rng, id: Int, number: Str) -> Item {
  words = Words {
    days: rng.below(2),
    defines: term_names.get(rng.below(10)).map(term => retyped(edit rng, term)),
    phrase: phrases.get(rng.below(8)).map(phrase => retyped(edit rng, phrase)) else "none",
    elsewhere: any_other_document(edit rng),
    labels: copy labels[..rng.below(3)],
    separator: separators[rng.below(separators.size)],
    is_lead_in: rng.below(4) == 0,
  }

  var cites = List<Text>()
  while rng.below(5) < 2 { cites.push(any_cited_number(edit rng)) }
  Item { id, number, words, cites }
}

pub fn Item.text(self) -> Text {
  definition = if @words.defines is some(term) { "\"{term}\" means this, " } else { "" }
  cited = @cites.map(number => ", see clause {number} too").join("")
  ending = if @words.is_lead_in { ":" } else { "." }
  duty = "item {@id} takes {@words.days} days for {@words.phrase}"
  items = @words.labels.map(label => "{@words.separator}{label} work").join("")
  "{definition}{duty}{items} under {@words.elsewhere}{cited}{ending}"
}

fn Item.term(self) -> Text? { @words.defines.map(term => plain(term)) }

pub fn is_within(number: Str, outer: Str) -> Bool {
  number == outer or number.starts_with("{outer}.") or number.starts_with("{outer}(")
}

pub fn Draft.with_id(self, id: Int) -> Item? { @items.first_where(item => item.id == id) }

pub fn Draft.numbered(self, number: Str) -> Item? {
  @items.first_where(item => item.number == number)
}

pub fn Draft.under(self, number: Str) -> Set<Int> {
  Set.of(@items.filter(item => is_within(item.number, number)).map(item => item.id))
}

// The clauses that a reference points at. If it names an item inside one, `item` is its label.
data Referent { ids: Set<Int>, item: Text = "" }

fn Draft.referent(self, number: Str) -> Referent {
  ids = @under(number)
  if not ids.is_empty() { return Referent { ids } }
  above = @items.filter(it => is_within(number, it.number))
  holder = above.max_by(it => it.number.size) else return Referent { ids }
  var unmatched = copy number[holder.number.size..]
  for label in holder.words.labels { unmatched = unmatched.replace(label, "") }
  if unmatched != "" { return Referent { ids } }
  Referent { ids: Set.of([holder.id]), item: number[holder.number.size..] }
}

// Strikes out the longest defined term first, and then the next longest in what's left.
fn Draft.terms_used(self, item: Item) -> List<Text> {
  var text = plain(item.text()), used = List<Text>()
  for term in @items.filter_map(it => it.term()).sorted_by(it => -it.size) {
    if text.contains(term) { used.push(term) }
    text = text.replace(term, "_")
  }

  used
}

fn Draft.lead_ins(self, item: Item) -> Set<Int> {
  above = @items.filter(it => it.id != item.id and is_within(item.number, it.number))
  Set.of(above.filter(it => it.words.is_lead_in).map(it => it.id))
}

fn Draft.definitions(self, item: Item, term: Str) -> Set<Int> {
  definers = @items.filter(it => it.id != item.id and it.term() == term)
  Set.of(definers.flat_map(it => @under(it.number).keys()))
}

pub fn Draft.relied_on_directly(self, item: Item) -> Set<Int> {
  var ids = @lead_ins(item)
  for number in item.cites { ids.add_all(@referent(number).ids) }
  for term in @terms_used(item) { ids.add_all(@definitions(item, term)) }
  ids
}

// A watched clause, its sub-clauses and all that they rely on.
pub fn Draft.relied_on(self, watched: Int) -> Set<Int> {
  var ids = @under((@with_id(watched) else return Set()).number)
  for _ in @items {
    for item in @items {
      if ids.has(item.id) { ids.add_all(@relied_on_directly(item)) }
    }
  }

  ids
}

pub fn Draft.dangling(self, item: Item) -> List<Text> {
  item.cites.filter(number => @referent(number).ids.is_empty())
}

// What a clause says and what it points at, with no number but those that point at nothing.
data Meaning { words: Words, cited: List<Referent>, implied: List<Set<Int>>, dangling: List<Text> }

fn Draft.meaning(self, id: Int) -> Meaning? {
  item = try @with_id(id)
  Meaning {
    words: item.words,
    cited: item.cites.map(number => @referent(number)),
    implied: @terms_used(item).map(term => @definitions(item, term)) + [@lead_ins(item)],
    dangling: @dangling(item),
  }
}

pub fn has_changed(id: Int, before: Draft, after: Draft) -> Bool {
  before.meaning(id) != after.meaning(id)
}
