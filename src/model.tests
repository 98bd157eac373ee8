// A slow, plain model of the brief, for random contracts. It never reads a clause's text: it keeps
// what each clause is made of, and writes the text from that.
import random { Rng }

const term_names: List<Text> = [
  "Net", "Net Sales", "Sales Price Index", "Index", "Net's Sub-Index", "Fee", "Fees", "Fee", "Fees",
]

// The only terms that the texts have in both numbers.
fn other_number(term: Str) -> Text? {
  match term {
    "Fee" => "Fees"
    "Fees" => "Fee"
    else => none
  }
}

const definitions_with_means: List<Text> = [
  `"#" means this, `,
  `A "#" of a party shall mean this, `,
]

const definitions: List<Text> = definitions_with_means + [
  `This is known as the "#", `,
  `"#" includes this by any means, `,
  `Work (other than "#") means this, `,
]

const local_openings: List<Text> = ["In this Schedule, ", "FOR THE PURPOSES OF THIS ANNEX: "]
const other_openings: List<Text> = ["In this Part, ", "Here, in this Schedule, "]

// What a term's quotation may begin with. It's never part of the term.
const articles: List<Text> = ["", "", "", "the ", "The ", "this ", "AN ", "a "]

const phrases: List<Text> = [
  "none",
  "Net",
  "Net Sales",
  "Net Sales Price Index",
  "the Net Sales Price Index",
  "Index or Net",
  `it (see the definition of "the Net")`,
  `it (see the definition of "Index")`,
  "Net's Sub-Index",
  "a Fee",
  "the Fees",
  "a Fee or Fees",
]

const other_documents: List<Text> = [
  "paragraph # of Exhibit 1",
  "clause # of the Escrow Agreement",
  "Article # GDPR",
  "11 U.S.C. § #",
  "section # of the Companies Act",
  "paragraph (b) of the Lease",
  "Art. # GDPR",
  "Article II of the Escrow Agreement",
]

// Where a clause may be, and the schedules and parts that may be clauses too.
const places: List<Text> = [
  "", "", "Annex-1/", "Schedule-1/", "Schedule-1/Part-A/", "Schedule-1/Part-B/",
]

const headings: List<Text> = [
  "Annex-1", "Schedule-1", "Schedule-2", "Schedule-1/Part-A", "Schedule-1/Part-B",
]

const owners: List<Text> = ["", "", "", " of this Agreement", " of this Schedule", " of this Part"]

const labels: List<Text> = ["(a)", "(b)"]
const lone_items: List<Text> = ["(a)", "(a)", "(b)", "(a)(b)"]
const keywords: List<Text> = ["clause", "cl.", "Sec.", "PARA.", "PARA.", "Article", "section"]
const roman_numerals: List<Text> = ["I", "II", "III", "IV", "V"]
const first_words: List<Text> = ["item", "étape", "Item", "Étape", "(item)", "1st"]
const separators: List<Text> = [" ", "; ", ";", ":", "—"]

// What a clause says, apart from its references to this contract. `elsewhere` is a
// reference to another document, which is only words. `labels` are those of the items that are
// written inside it, each of which comes after `separator`. They come before its references, unless
// it `has_late_items`. If it `says_above`, that follows any item alone that it cites.
pub data Words {
  opening: Text,
  days: Int,
  defines: Text?,
  definition: Text,
  article: Text,
  phrase: Text,
  elsewhere: Text,
  labels: List<Text>,
  separator: Text,
  has_late_items: Bool,
  says_above: Bool,
  first_word: Text,
  is_lead_in: Bool,
}

// A reference to one number or to an item alone, or a range that runs from a number to the `last`.
// Those name a schedule if the text does, and `owner` is any words after them.
pub data Reference { first: Text, last: Text?, owner: Text = "" }

pub fn Reference.numbers(self) -> List<Text> {
  if @last is some(last) { [@first, last] } else { [@first] }
}

// `id` is written in the text too, so that no two clauses read the same.
pub data Item { id: Int, number: Text, words: Words, keyword: Text, cites: List<Reference> }
pub data Draft { items: List<Item> = [] }

// A body alone has five sections. With schedules each place has two, so that numbers recur. With
// `local_terms` there are schedules too, and most clauses have an opening.
pub type Layout = body | schedules | local_terms

pub fn any_number(edit rng: Rng, layout: Layout) -> Text {
  if layout is :body { return any_local_number(edit rng, layout) }
  if headings.get(rng.below(25)) is some(heading) { return heading }
  place = places[rng.below(places.size)]
  place + any_local_number(edit rng, layout)
}

fn any_local_number(edit rng: Rng, layout: Layout) -> Text {
  endings: List<Str> = ["", "", "", ".1", ".1", ".2", "(a)"]
  "{rng.below(if layout is :body { 5 } else { 2 }) + 1}{endings[rng.below(endings.size)]}"
}

// A number may turn out to be a sub-clause's, an item's inside a clause, or nothing's.
fn any_reference(edit rng: Rng, layout: Layout) -> Reference {
  number = any_number(edit rng, layout)
  if is_heading(number) { return Reference { first: number, last: none } }
  first = number + (labels.get(rng.below(6)) else "")
  end = place_of(first) + any_local_number(edit rng, layout) + (labels.get(rng.below(6)) else "")
  last: Text? = if rng.below(3) == 0 { end } else { none }
  owner = if place_of(first) == "" { copy owners[rng.below(owners.size)] } else { "" }
  Reference { first, last, owner }
}

// The "Schedule-1/Part-A/" of Schedule-1/Part-A/4.
pub fn place_of(number: Str) -> Text { number[..number.find_last('/').map(at => at + 1) else 0] }

pub fn local(number: Str) -> Text { number[place_of(number).size..] }

pub fn is_heading(number: Str) -> Bool { local(number)[0].is_letter() }

// The "Schedule-1/" of all that's in Schedule-1, and nothing for the body.
fn schedule_of(number: Str) -> Text {
  if number[0].is_letter() { "{number.cut('/').0}/" } else { "" }
}

// Types each apostrophe and hyphen in any of the ways that there are.
pub fn retyped(edit rng: Rng, text: Str) -> Text {
  var typed = ""
  for c in text.chars {
    ways = match c {
      '\'' => "'’"
      '-' => "-\u{2010}\u{2011}"
      else => "{c}"
    }

    typed.push_char(rng.choice(ways.char_list()) else panic("there's always a way"))
  }

  typed
}

pub fn plain(text: Str) -> Text {
  text.replace("’", "'").replace("\u{2010}", "-").replace("\u{2011}", "-")
}

pub fn any_other_document(edit rng: Rng) -> Text {
  cited = any_number(edit rng, :body)
  other_documents.get(rng.below(14))?.replace("#", cited) else "no other document"
}

pub fn any_item(edit rng: Rng, id: Int, number: Str, layout: Layout) -> Item {
  openings = local_openings + local_openings + other_openings
  words = Words {
    opening: if layout is :local_terms { openings.get(rng.below(9)) else "" } else { "" },
    days: rng.below(2),
    defines: term_names.get(rng.below(15)).map(term => retyped(edit rng, term)),
    definition: definitions[rng.below(definitions.size)],
    article: articles[rng.below(articles.size)],
    phrase: phrases.get(rng.below(14)).map(phrase => retyped(edit rng, phrase)) else "none",
    elsewhere: any_other_document(edit rng),
    labels: copy labels[..rng.below(3)],
    separator: separators[rng.below(separators.size)],
    has_late_items: rng.below(2) == 0,
    says_above: rng.below(2) == 0,
    first_word: first_words[rng.below(first_words.size)],
    is_lead_in: rng.below(4) == 0,
  }

  var cites = List<Reference>()
  while rng.below(5) < 2 { cites.push(any_reference(edit rng, layout)) }
  if lone_items.get(rng.below(12)) is some(first) { cites.push(Reference { first, last: none }) }

  Item { id, number, words, keyword: keywords[rng.below(keywords.size)], cites }
}

fn Item.spell(self, number: Str) -> Text {
  if @keyword is not "Article" | "section" { return number }
  for at, numeral in roman_numerals {
    top = "{at + 1}"
    if is_within(number, top) { return numeral + number[top.size..] }
  }

  number
}

fn Item.written(self, cited: Reference) -> Text {
  names = cited.first.split('/').filter(it => it[0].is_letter()).map(it => it.replace("-", " "))
  if is_heading(cited.first) { return names.reversed().join(" of ") }
  if cited.first.starts_with("(") and @words.says_above { return "{@keyword} {cited.first} above" }
  numbers = "{@keyword} {cited.numbers().map(number => @spell(local(number))).join(" to ")}"
  if @keyword == "PARA." and @id % 2 == 0 { return (names + [numbers]).join(", ") + cited.owner }
  ([numbers] + names.reversed()).join(" of ") + cited.owner
}

pub fn Item.text(self) -> Text {
  definition = @words.defines.map(it => @words.definition.replace("#", @words.article + it)) else ""
  cited = @cites.map(it => ", see {@written(it)} too").join("")
  ending = if @words.is_lead_in { ":" } else { "." }
  duty = "{@words.first_word} {@id} takes {@words.days} days for {@words.phrase}"
  items = @words.labels.map(label => "{@words.separator}{label} work").join("")
  under = " under {@words.elsewhere}{cited}"
  rest = if @words.has_late_items { under + items } else { items + under }
  "{@words.opening}{definition}{duty}{rest}{ending}"
}

fn Item.term(self) -> Text? { @words.defines.map(term => plain(term)) }

pub fn is_within(number: Str, outer: Str) -> Bool {
  number == outer or ["/", ".", "("].any(mark => number.starts_with(outer + mark))
}

pub fn Draft.with_id(self, id: Int) -> Item? { @items.first_where(item => item.id == id) }

pub fn Draft.numbered(self, number: Str) -> Item? {
  @items.first_where(item => item.number == number)
}

pub fn Draft.under(self, number: Str) -> Set<Int> {
  Set.of(@items.filter(item => is_within(item.number, number)).map(item => item.id))
}

// The clauses that a reference points at. For each of its numbers, `items` has any clauses that
// hold it as an item, with its label.
data Referent { ids: Set<Int>, items: List<Set<(Int, Text)>> = [Set()] }

fn Draft.referent(self, number: Str) -> Referent {
  ids = @under(number)
  if not ids.is_empty() { return Referent { ids } }
  above = @items.filter(it => is_within(number, it.number))
  holder = above.max_by(it => it.number.size) else return Referent { ids }
  item = copy number[holder.number.size..]
  var unmatched = copy item
  for label in holder.words.labels { unmatched = unmatched.replace(label, "") }
  if unmatched != "" { return Referent { ids } }
  Referent { ids: Set.of([holder.id]), items: [Set.of([(holder.id, item)])] }
}

// Numbers are in the contract's order when these are: 1, 1(a), 1(b), 1.1, 2.
fn rank(number: Str) -> List<Int> {
  parts = local(number).replace("(a)", ".-2").replace("(b)", ".-1")
  parts.split('.').map(part => part.to_int() else panic("a part is a number"))
}

// A range has what its ends point at, and everything between them. An end that names an item is
// where the clause that holds it is.
fn Draft.range(self, first: Str, last: Str) -> Referent {
  var ids = Set<Int>(), items = List<Set<(Int, Text)>>(), ends = List<List<Int>>()
  for number in [first, last] {
    end = @referent(number)
    ids.add_all(end.ids)
    items.extend(end.items)
    ends.push(rank(number.trim_suffix(end.items[0].keys().first()?.1 else "")))
  }

  ends.sort()
  beside = @items.filter(it => place_of(it.number) == place_of(first) and not is_heading(it.number))
  ids.extend(beside.filter(it => ends[0] <= rank(it.number) <= ends[1]).map(it => it.id))
  Referent { ids, items }
}

// An item alone is under the longest start of the citing clause's number that has it. One that's
// above is looked for as if that clause had no sub-clauses, and ended at the reference.
fn Draft.referent_from(self, item: Item, number: Str) -> Referent {
  if not number.starts_with("(") { return @referent(number) }
  for size in reverse 1..=item.number.size {
    start = item.number[..size]
    if not is_within(item.number, start) { continue }
    is_own = is_within(start + number, item.number) and start + number != item.number
    found = if is_own and item.words.says_above {
      earlier = if item.words.has_late_items { [] } else { copy item.words.labels }
      Draft { items: [Item { ..item, words: Words { ..item.words, labels: earlier } }] }.referent(
        start + number
      )
    } else {
      @referent(start + number)
    }

    if not found.ids.is_empty() { return found }
  }

  Referent { ids: Set() }
}

// A reference with the schedule and the part that it means, if it leaves them to its clause.
pub fn Draft.in_full(self, item: Item, cited: Reference) -> Reference {
  schedule = schedule_of(item.number)
  if schedule == "" or not cited.first[0].is_digit() { return Reference { ..cited, owner: "" } }
  part = item.number.split('/').first_where(it => it.starts_with("Part-"))
  own = if part is some(name) { "{schedule}{name}/" } else { copy schedule }
  place = match cited.owner {
    " of this Schedule" => schedule
    " of this Part" => own
    "" if item.keyword == "PARA." => {
      if cited.numbers().all(it => not @referent(own + it).ids.is_empty()) { own } else { schedule }
    }
    else => ""
  }

  Reference { first: place + cited.first, last: cited.last.map(it => place + it) }
}

// What a reference in full points at. One that names no part is looked for in every part too.
fn Draft.found(self, item: Item, cited: Reference) -> Referent {
  place = place_of(cited.first)
  has_no_part = place.count("/") == 1 and not is_heading(cited.first)
  parts: List<Str> = if has_no_part { ["", "Part-A/", "Part-B/"] } else { [""] }
  var all = Referent { ids: Set(), items: cited.numbers().map(_ => Set<(Int, Text)>()) }
  for part in parts {
    ends = cited.numbers().map(it => place + part + local(it))
    one = if ends is [first, last] { @range(first, last) } else { @referent_from(item, ends[0]) }
    all.ids.add_all(one.ids)
    for at, items in one.items { all.items[at].add_all(items) }
  }

  all
}

fn Draft.found_alone(self, item: Item, number: Str) -> Set<Int> {
  @found(item, Reference { first: number, last: none }).ids
}

fn Draft.pointed_at(self, item: Item, cited: Reference) -> Referent {
  @found(item, @in_full(item, cited))
}

fn Draft.is_local(self, item: Item) -> Bool {
  schedule_of(item.number) != ""
    and @items.any(it => is_within(item.number, it.number) and local_openings.has(it.words.opening))
}

// The terms that are defined for a schedule, or for the body.
fn Draft.terms(self, schedule: Str) -> List<Text> {
  counting = @items.filter(it => schedule_of(it.number) == schedule or not @is_local(it))
  counting.filter_map(it => it.term())
}

// The name in a definition that isn't local is no use of a local one.
fn Draft.without_its_name(self, item: Item) -> Item {
  if @is_local(item) {
    item
  } else {
    Item { ..item, words: Words { ..item.words, defines: none } }
  }
}

fn Draft.terms_used(self, item: Item) -> List<Text> {
  terms = @terms(schedule_of(item.number))
  var used = item.terms_used(terms)
  for term in @without_its_name(item).terms_used(terms) {
    other = other_number(term) else continue

    // A local term's other number uses it too, and one without "means" hides none of the
    // contract's.
    own = @own_definitions(item, term)
    counts = if own.is_empty() {
      not @own_definitions(item, other).is_empty()
    } else {
      not have_means(own)
        and @common_definitions(term).is_empty()
        and not @common_definitions(other).is_empty()
    }

    if counts { used.push_unique(other) }
  }

  used.sorted()
}

// Strikes out the longest spelling first, and then the next longest in what's left. The `former`
// terms only get the spellings that the others lack.
fn Item.terms_used(self, terms: [Text], former: [Text] = []) -> List<Text> {
  var spellings = Map<Text, Text>()
  for all in [terms, former] {
    for term in all { _ = spellings.get_or_insert(term, term) }
    for term in all {
      _ = spellings.get_or_insert(other_number(term) else continue, term)
    }
  }

  var text = plain(@text()), used = List<Text>()
  for spelling in spellings.keys().sorted_by(it => -it.size) {
    if text.contains(spelling) { used.push_unique(spellings[spelling]) }
    text = text.replace(spelling, "_")
  }

  used
}

fn Draft.lead_ins(self, item: Item) -> Set<Int> {
  above = @items.filter(it => it.id != item.id and is_within(item.number, it.number))
  is_lower_case = item.words.opening == ""
    and item.words.defines is none
    and item.words.first_word is "item" | "étape"
  parent = above.max_by(it => it.number.size)?.id
  leading = above.filter(it => it.words.is_lead_in or (is_lower_case and it.id == parent))
  Set.of(leading.map(it => it.id))
}

fn Draft.common_definitions(self, term: Str) -> List<Item> {
  @items.filter(it => it.term() == term and not @is_local(it))
}

// Those that are local to this clause's schedule.
fn Draft.own_definitions(self, item: Item, term: Str) -> List<Item> {
  @items.filter(
    it => it.term() == term and @is_local(it) and schedule_of(it.number) == schedule_of(item.number)
  )
}

fn have_means(definers: [Item]) -> Bool {
  definers.any(it => definitions_with_means.has(it.words.definition))
}

fn Draft.definitions(self, item: Item, term: Str) -> Set<Int> {
  own = @own_definitions(item, term)
  var definers = List<Item>()
  if not have_means(own) { definers.extend(@common_definitions(term)) }
  if not own.is_empty() and @terms_used(@without_its_name(item)).has(term) { definers.extend(own) }
  Set.of(definers.filter(it => it.id != item.id).flat_map(it => @under(it.number).keys()))
}

// The clauses that one relies on directly, by the words that a chain would give as the reason.
pub fn Draft.reasons(self, item: Item) -> Map<Text, Set<Int>> {
  var found = Map<Text, Set<Int>>()
  found["continues its lead-in"] = @lead_ins(item)
  for term in @terms_used(item) { found["uses \"{term}\""] = @definitions(item, term) }
  for cited in item.cites.map(it => @in_full(item, it)) {
    found["cites {cited.first}"] = @found_alone(item, cited.first)
    found["cites {cited.numbers().join(" to ")}"] = @found(item, cited).ids
  }

  found
}

// The watched clauses and their sub-clauses.
pub fn Draft.covered(self, watched: Set<Int>) -> Set<Int> {
  Set.of(@items.filter(it => watched.has(it.id)).flat_map(it => @under(it.number).keys()))
}

// For each clause, itself and all that it relies on by any number of steps.
fn Draft.reach(self) -> Map<Int, Set<Int>> {
  var reach = Map.of(@items, item => (item.id, Set.of([item.id])))
  for item in @items {
    for _, ids in @reasons(item) { reach[item.id].add_all(ids) }
  }

  for between in @items {
    further = copy reach[between.id]
    for item in @items {
      if reach[item.id].has(between.id) { reach[item.id].add_all(further) }
    }
  }

  reach
}

// What a reference says, however it's worded. Its clause may move, and it's still the same.
fn Draft.as_said(self, item: Item, cited: Reference) -> Reference {
  is_in_full = @in_full(item, cited).first == cited.first
  owner = if is_in_full { "" } else if cited.owner == " of this Part" { "part" } else { "schedule" }
  Reference { ..cited, owner }
}

// The numbers of a reference that point at nothing, as they're said and in full.
pub fn Draft.dangling(self, item: Item, cited: Reference) -> List<(Text, Text)> {
  owner = @as_said(item, cited).owner
  missing = @in_full(item, cited).numbers().filter(it => @found_alone(item, it).is_empty())
  missing.map(it => (if owner == "" { copy it } else { owner + local(it) }, copy it))
}

fn Draft.all_dangling(self, item: Item) -> List<(Text, Text)> {
  item.cites.flat_map(it => @dangling(item, it))
}

// What a clause says and what it points at, with no reference but those that point at nothing.
data Meaning {
  words: Words,
  cited: List<Referent>,
  implied: List<Set<Int>>,
  empty: List<Reference>,
}

fn Draft.meaning(self, id: Int) -> Meaning? {
  item = try @with_id(id)
  Meaning {
    words: item.words,
    cited: item.cites.map(it => @pointed_at(item, it)),
    implied: @terms_used(item).map(term => @definitions(item, term)) + [@lead_ins(item)],
    empty: item.cites
      .filter(it => @pointed_at(item, it).ids.is_empty())
      .map(it => @as_said(item, it)),
  }
}

// ## Edits

pub data Edit {
  before: Draft,
  after: Draft,
  changed: Set<Int>,
  old_reach: Map<Int, Set<Int>>,
  new_reach: Map<Int, Set<Int>>,
}

// A reference to any other kind of schedule than these is only words.
fn Draft.with_kinds(self, kinds: [Text]) -> Draft {
  var draft = self
  for edit item in draft.items {
    others = item.cites.filter(it => it.first[0].is_letter() and not kinds.has(it.first.cut('-').0))
    item.words.elsewhere.add(others.map(it => item.written(it)).join(", "))
    item.cites.retain(it => not others.has(it))
  }

  draft
}

pub fn Edit.new(old_draft: Draft, new_draft: Draft) -> Edit {
  kinds = (old_draft.items + new_draft.items).map(it => copy it.number.cut('-').0)
  before = old_draft.with_kinds(kinds)
  after = new_draft.with_kinds(kinds)
  ids = Set.of((before.items + after.items).map(it => it.id))
  changed = ids.filter(id => before.meaning(id) != after.meaning(id))
  Edit { before, after, changed, old_reach: before.reach(), new_reach: after.reach() }
}

// All that a clause relies on, in either version.
pub fn Edit.reach(self, id: Int) -> Set<Int> {
  (@old_reach.get(id) else Set<Int>()).union(@new_reach.get(id) else Set<Int>())
}

// How the line that shows a clause's change begins. It's none if the clause hasn't changed, or if
// that may only be because others were added or removed, which have lines of their own.
pub fn Edit.heading(self, id: Int) -> Text? {
  was = @before.with_id(id) else return "ADDED {(try @after.with_id(id)).number} "
  now = @after.with_id(id) else return "REMOVED {was.number} "
  if not @changed.has(id) { return none }
  old_cited = was.cites.map(it => @surviving(@before.pointed_at(was, it).ids))
  new_cited = now.cites.map(it => @surviving(@after.pointed_at(now, it).ids))
  new_reasons = @after.reasons(now)
  is_repointed = @before.reasons(was).any((reason, ids) => {
    not reason.starts_with("cites ")
      and new_reasons.get(reason) is some(new_ids)
      and @surviving(ids) != @surviving(new_ids)
  })

  has_changed = was.words != now.words or old_cited != new_cited or is_repointed
  if has_changed { "CHANGED {now.number} " } else { none }
}

fn Edit.surviving(self, ids: Set<Int>) -> Set<Int> {
  ids.filter(id => @old_reach.has(id) and @new_reach.has(id))
}

// The schedule that a clause was in. For a new one, it's what its schedule was labelled.
fn Edit.old_schedule(self, item: Item) -> Text {
  if @before.with_id(item.id) is some(was) { return schedule_of(was.number) }
  own = schedule_of(item.number)
  in_order = @after.items.sorted_by(it => {
    if is_heading(it.number) {
      ("{it.number}/", List<Int>())
    } else {
      (place_of(it.number), rank(it.number))
    }
  })

  moves = in_order
    .filter_map(
      it => @before.with_id(it.id).map(was => (schedule_of(was.number), schedule_of(it.number)))
    )
    .filter(it => it.0 != "" and it.1 != "")
  if moves.has((own, own)) { return own }
  if moves.first_where(it => it.1 == own) is some(arrival) { return arrival.0 }
  if moves.any(it => it.0 == own) { "" } else { own }
}

// The lines for a clause's newly broken references.
pub fn Edit.broken_lines(self, item: Item) -> Set<Text> {
  known = if @before.with_id(item.id) is some(was) { @before.all_dangling(was) } else { [] }
  numbers = @after.all_dangling(item).filter(it => not known.any(was => was.0 == it.0))
  defined = @after.terms(schedule_of(item.number))
  terms =
    item.terms_used(defined, @before.terms(@old_schedule(item))).filter(it => not defined.has(it))
  reasons = numbers.map(it => "cites {it.1}") + terms.map(it => "uses \"{it}\"")
  Set.of(reasons.map(reason => "BROKEN {item.number} {reason}"))
}
