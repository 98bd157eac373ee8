// Works out what each clause of one version of a contract relies on. Clauses are named here by
// their positions.
import ./citations { Citation, Found, Scope, Setting }
import ./clauses { Clause, Span, are_in_order, span_of }
import ./definitions { Definition, Reliance }
import ./items { Certainty }
import ./lead_ins
import ./numbers { Kind, Number, no_schedule }
import ./refusal { Refusal }
import ./schedules
import ./tokens

const max_dependencies = 1_000_000

// How a clause relies on others. It `continues` the lead-ins above it, such as "The Buyer shall:".
pub type Reason = cites(Text) | uses_term(Text) | continues

pub Reason is Shown {
  fn text(self) -> Text {
    match self {
      :cites(number) => "cites {number}"
      :uses_term(term) => "uses \"{term}\""
      :continues => "continues its lead-in"
    }
  }
}

// Two reasons are the same if their keys are, however a term's marks are typed.
pub fn Reason.key(self) -> Reason {
  if self is :uses_term(term) { :uses_term(tokens.with_plain_marks(term)) } else { self }
}

// The "(b)" of a citation of 4.2(b), where that's written inside the text of its holder, 4.2. A
// schedule may have a 4.2 in each of its parts.
pub data Item { holders: List<Size>, label: Text }

// A link `starts_range` if it's the 2 of "clauses 2 to 4", and names no item. A later link has the
// whole range. It has `as_written` if its reason names a schedule that the text leaves unsaid. It
// `is_shared` if its term is only written as another's spelling, which has a link too.
pub data Link {
  reason: Reason,
  targets: List<Size>,
  item: Item? = none,
  starts_range: Bool = false,
  as_written: Text? = none,
  is_shared: Bool = false,
}

// What a link is known by when its targets say nothing. Moving its clause doesn't change that.
pub fn Link.name(self) -> Reason {
  if @as_written is some(it) { :cites(it) } else { @reason.key() }
}

pub fn Link.holders(self) -> List<Size> {
  if @item is some(item) { item.holders } else { [] }
}

// A cited number that no clause has. `key` is of the number as it's written, and `name` is in full.
pub data Missing { name: Text, key: Text }

pub type Reading {
  pub readonly wording: Text,          // the clause's text without its references
  pub readonly links: List<Link>,      // its citations in order, then its terms, then its lead-ins
  pub readonly broken: List<Missing>,  // the numbers that it cites and that no clause has
  first_links: Map<Size, Size>,        // the position of the first link to each target
}
  claim are_links_to(@first_links, @links)

spec fn are_links_to(positions: Map<Size, Size>, links: [Link]) -> Bool {
  every target, at in positions { at < links.size and links[at].targets.has(target) }
}

pub fn Reading.reason_keys(self) -> Set<Reason> {
  claim every key: Reason {
    result.has(key) == @links.any(link => link.reason.key() == key)
  }

  Set.of(@links.map(link => link.reason.key()))
}

pub type Outline {
  pub readonly clauses: List<Clause>,
  pub readonly readings: List<Reading>,
  pub readonly definitions: definitions.Index,
}
  claim @readings.size == @clauses.size and are_in_order(@clauses)
  claim definitions.are_scopes(@definitions.scopes, @clauses)
  claim every at, reading in @readings {
    every link in reading.links { is_in_scope(link, at, @clauses, @definitions) }
  }

// Whether a term only leads to definitions that count for the clause at `at`, and their
// sub-clauses.
spec fn is_in_scope(link: Link, at: Int, clauses: [Clause], index: definitions.Index) -> Bool {
  :uses_term(name) = link.reason else return true
  clauses.get(at) is some(user) and any term: Text {
    leads_to(name, link.targets, index.of(term, user.number.schedule_key()), clauses)
  }
}

spec fn leads_to(name: Text, targets: [Size], all: [read Definition], clauses: [Clause]) -> Bool {
  all.size > 0 and all[0].name == name and every target in targets {
    target < clauses.size and any it in all {
      it.at < clauses.size and clauses[it.at].number.covers(clauses[target].number)
    }
  }
}

// What's needed to read a clause.
data Reader {
  clauses: [Clause],
  kinds: [Kind],
  positions: Map<Text, Size>,    // by the key of each clause's number
  lettered: List<(Text, Size)>,  // the clauses in the order that a range runs in, with their keys
  schedules: schedules.Index,
  definitions: definitions.Index,
  items: items.Index,
  room: Int,  // for more dependencies
}

// A reference to a schedule is only followed if it's of one of these kinds.
pub fn of(clauses: [Clause], kinds: [Kind], limit: Int = max_dependencies) -> Outline
    fails Refusal {
  require are_in_order(clauses)

  claim if succeeds { result.clauses == clauses }
  claim if succeeds {
    every at, clause in clauses { result.readings[at].wording == wording(clause, kinds) }
  }

  var reader = Reader {
    clauses,
    kinds,
    positions: Map.of_pairs(List.filled_by(clauses.size, at => (clauses[at].number.key, Size(at)))),
    lettered: List
      .filled_by(clauses.size, at => (lettered_key(clauses, clauses[at].number.key), Size(at)))
      .sorted(),
    schedules: schedules.Index(clauses),
    definitions: definitions.Index(clauses),
    items: items.Index(clauses),
    room: limit,
  }

  var readings = List<Reading>()
  for at in 0..clauses.size { readings.push(reader.read(at)) }
  Outline { clauses: copy clauses, readings, definitions: reader.definitions }
}

pub fn Outline.schedule(self, at: Size) -> Str { @clauses[at].number.schedule_key() }

pub fn Outline.definitions_for(self, at: Size, term: Str) -> List<read Definition> {
  from self

  @definitions.of(term, @schedule(at))
}

// Whether a definition of a term counts for the clause at this position.
pub spec fn Outline.has_term(self, at: Size, term: Text) -> Bool {
  at < @clauses.size and @definitions.of(term, @clauses[at].number.schedule_key()).size > 0
}

pub spec fn Outline.relies_on(self, at: Size, target: Size) -> Bool {
  @readings.get(at) is some(reading) and reading.links.any(link => link.targets.has(target))
}

// For each clause, those that it relies on directly.
pub fn Outline.edges(self) -> List<List<Size>> {
  claim result.size == @clauses.size
  claim every at in 0..result.size {
    every target: Size { result[at].has(target) == @relies_on(at, target) }
  }

  @readings.map(reading => reading.links.flat_map(link => link.targets))
}

// How a clause relies on one that it links to. A term is named as the definition there writes it.
pub fn Outline.reason(self, at: Size, target: Size) -> Reason {
  claim if result.key() returns key {
    at < @readings.size
      and any link in @readings[at].links { link.targets.has(target) and link.reason.key() == key }
  }

  reading = @readings[at]
  link = reading.links[reading.first_links[target]]
  :uses_term(term) = link.reason.key() else return link.reason
  name = @name_over(target, term, @schedule(at))
    else @name_over(target, term, no_schedule)
    else panic("a term links to its definitions and their sub-clauses")
  :uses_term(name)
}

// How a term is written by its nearest definition with this scope, at or above a clause.
fn Outline.name_over(self, target: Size, term: Str, scope: Str) -> Text? {
  all = @definitions.filed(term, scope)
  all[..all.partition_point(it => it.at <= target)].last_where(
    it => @clauses[it.at].number.covers(@clauses[target].number)
  )?.name
}

pub fn wording(clause: Clause, kinds: [Kind]) -> Text {
  wording_of_text(clause.text, clause.number.is_in_schedule(), kinds)
}

pub fn wording_of_text(text: Str, is_in_schedule: Bool, kinds: [Kind]) -> Text {
  citations.find(text, Setting { kinds, is_in_schedule }).wording
}

fn Reader.read(edit self, at: Size) -> Reading {
  claim @clauses == old @clauses and @kinds == old @kinds
  claim identical(@definitions, old @definitions)
  claim if succeeds and are_in_order(@clauses) {
    every link in result.links { is_in_scope(link, at, @clauses, @definitions) }
  }

  claim if succeeds {
    at < @clauses.size and result.wording == wording(@clauses[at], @kinds)
  }

  clause = @clauses[at]
  setting = Setting { kinds: @kinds, is_in_schedule: clause.number.is_in_schedule() }
  Found { citations: cited, wording: words } = citations.find(clause.text, setting)
  var links = List<Link>(), broken = List<Missing>()
  candidates = @candidates(at, cited)
  for citation in cited {
    in_full = @place_left_unsaid(clause.number, citation).map(place => citation.in_full(place))
    named = in_full else citation
    found = @cited(candidates, named)
    unsaid = words_for(citation.scope)
    if found.is_missing {
      broken.push(Missing { name: named.number.text(), key: "{unsaid}{citation.number.key}" })
    }

    links.push(Link {
      ..@link(:cites(named.name()), found.spans, found.item),
      starts_range: citation.only_starts_range() and found.item is none,
      as_written: if in_full is none { none } else { "{unsaid}{citation.name()}" },
    })
  }

  uses = @definitions.used_by(at, clause)
  for used in uses {
    invariant if are_in_order(@clauses) {
      every link in links { is_in_scope(link, at, @clauses, @definitions) }
    }

    links.push(@term_link(at, used))
  }

  links.push(@link(:continues, lead_ins.of(clause, @above(clause.number), @clauses)))
  Reading { wording: words, first_links: first_links(links), links, broken }
}

fn Reader.term_link(edit self, at: Size, used: Reliance) -> Link {
  claim if succeeds and are_in_order(@clauses) { is_in_scope(result, at, @clauses, @definitions) }

  schedule = @clauses[at].number.schedule_key()
  all = @definitions.of(used.term, schedule)

  // Naming the contract's term is no use of a local one, whose edits would then reach outside.
  others =
    all.filter(it => it.at != at and not (used.is_only_named and @definitions.is_local(it.at)))
  spans = others.map(it => span_of(@clauses, @clauses[it.at].number))
  prove if are_in_order(@clauses) {
    every span in spans {
      every target in span.start..span.end {
        target < @clauses.size and any it in all {
          it.at < @clauses.size and @clauses[it.at].number.covers(@clauses[target].number)
        }
      }
    }
  }

  Link { ..@link(:uses_term(all[0].name), spans), is_shared: used.is_shared }
}

fn first_links(links: [Link]) -> Map<Size, Size> {
  claim are_links_to(result, links)

  var found = Map<Size, Size>()
  for at, link in links {
    for target in link.targets {
      if not found.has(target) { found[target] = at }
    }
  }

  found
}

fn Reader.link(edit self, take reason: Reason, spans: [Span], take item: Item? = none) -> Link {
  claim if succeeds {
    result.reason == old reason and every target in result.targets {
      any span in spans { span.start <= target < span.end }
    }
  }

  @spend(spans.sum(span => span.end - span.start))
  Link { reason, targets: spans.flat_map(span => span.positions()), item }
}

fn Reader.spend(edit self, dependencies: Int) {
  @room -= dependencies
  if @room < 0 {
    fail Refusal(:too_large, "a contract may have {max_dependencies} direct dependencies")
  }
}

// The clauses that a number is a sub-clause of, from the nearest up.
fn Reader.above(self, number: Number) -> List<Size> {
  number.ancestor_keys().filter_map(key => @positions.get(key))
}

// ## What a citation points at

fn Reader.place_left_unsaid(self, citing: Number, citation: Citation) -> Number? {
  if citation.scope is :contract { return none }
  levels = citing.levels()
  own = schedules.place_of(levels)
  ends = [citation.number, citation.range_start else citation.range_end else citation.number]
  is_own = citation.scope is :this_part
    or (citation.scope is :nearest
      and ends.all(it => not @locate(it.inside(own), :doubtful).span.is_empty()))
  if is_own { own } else { levels.schedule }
}

// The nearest number is the schedule's if it's missing.
table words_for(scope: Scope) -> Str {
  :contract                  => ""
  :this_schedule or :nearest => "this schedule's "
  :this_part                 => "this part's "
}

// `item` and `is_missing` are about its own number, and `spans` has any range that ends there.
data Cited { spans: List<Span> = [], item: Item? = none, is_missing: Bool = true }

fn Reader.cited(edit self, candidates: Candidates, citation: Citation) -> Cited {
  last = citation.number
  first = citation.range_start else last
  if first.is_in_schedule() and last.is_in_schedule() { return @cited_in_schedules(first, last) }
  found = @referent(candidates, last, citation.range_start else citation.range_end, citation.above)
  var spans: List<Span> = [found.span]
  if citation.range_start is not none {
    start = @referent(candidates, first, last, citation.above)
    spans = @range(start, found, is_roman: numbers.is_roman_range(first, last))
  }

  Cited { spans, item: found.item, is_missing: found.span.is_empty() }
}

fn Reader.cited_in_schedules(edit self, first: Number, last: Number) -> Cited {
  own_place = schedules.place_of(last.levels())
  var cited = Cited {}, misses = 0
  for (from, to) in @schedules.ends(first, last) {
    found = @locate(to, :doubtful)
    spans: List<Span> = if from == to {
      [found.span]
    } else {
      @range(@locate(from, :doubtful), found, is_roman: numbers.is_roman_range(from, to))
    }

    if spans.all(span => span.is_empty()) { misses += 1 }
    if own_place.covers(to) and not found.span.is_empty() { cited.is_missing = false }
    if found.item is some(item) { cited.add_item(item) }
    cited.spans.append(spans)
  }

  // Looking takes as long whether or not it finds a dependency.
  if misses > 1 { @spend(misses - 1) }
  cited
}

// The labels only differ where one part has a sub-clause for another's item. The longest stands for
// them all, so that the order of the parts doesn't matter.
fn Cited.add_item(edit self, item: Item) {
  if edit @item is some(all) {
    all.holders.extend(item.holders)
    if item.label.size > all.label.size { all.label = item.label }
  } else {
    @item = item
  }
}

// ## What a number points at

// The clauses that a number stands for. If it's an item inside a clause's text, that's the clause,
// and the item is given too. `key` says where it is, or would be.
data Referent { key: Text, span: Span, item: Item? = none }

// For each relative number that a clause cites, by its key and its `above`, what it would be under
// that clause's own number, then under that less its last part, and so on.
type Candidates = Map<(Text, Size?), List<Referent>>

fn Reader.candidates(self, at: Size, cited: [Citation]) -> Candidates {
  var found = Candidates()
  if not cited.any(it => it.number.is_relative()) { return found }
  citing = @clauses[at].number
  bases = [citing] + citing.ancestors()
  for citation in cited {
    number = citation.number
    if not number.is_relative() or found.has((number.key, citation.above)) { continue }
    found[(number.key, citation.above)] = bases.map(base => @locate_under(base, citation, at))
  }

  found
}

fn Reader.referent(
  self,
  candidates: Candidates,
  number: Number,
  other_end: Number?,
  above: Size?,
) -> Referent {
  own = candidates.get((number.key, above)) else return @locate(number, :doubtful)
  other = candidates.get(((other_end else number).key, above)) else own
  ends = List.filled_by(own.size, level => (own[level].span, other[level].span))

  // A range stays within one list if it can, even if its ends are missing from that.
  level = ends.find_where(((it, end)) => not it.is_empty() and not end.is_empty())
    else ends.find_where(((it, _)) => not it.is_empty())
    else ends.find_where(((_, end)) => not end.is_empty())
    else ends.find_where(((it, end)) => not it.joined(end).is_empty())
    else 0
  own[level]
}

// A doubtful item mustn't hide the one further up that a relative number may mean.
fn Reader.locate_under(self, base: Number, cited: Citation, citing: Size) -> Referent {
  number = cited.number.under(base) else {
    end = span_of(@clauses, base).end
    return Referent { key: base.key + cited.number.key, span: Span { start: end, end } }
  }

  own = @clauses[citing].number
  if cited.above is some(end) and own.covers(number) and number.key != own.key {
    return @locate_earlier(citing, number, end)
  }

  @locate(number, :certain)
}

// Looks for a number that's under a clause in just that clause's own text, up to `end`.
fn Reader.locate_earlier(self, at: Size, number: Number, end: Size) -> Referent {
  @item_in(at, number, :certain, before: end)
    else Referent { key: @clauses[at].number.key, span: Span { start: at, end: at } }
}

// It only counts the items that are at least as certain as `needed`.
fn Reader.locate(self, number: Number, needed: Certainty) -> Referent {
  span = span_of(@clauses, number)
  if not span.is_empty() { return Referent { key: number.key, span } }
  at = @above(number).first() else return Referent { key: number.key, span }
  @item_in(at, number, needed) else Referent { key: number.key, span }
}

// A number as an item inside the text of a clause above it, if each of its labels is there.
fn Reader.item_in(
  self,
  at: Size,
  number: Number,
  needed: Certainty,
  before: Size? = none,
) -> Referent? {
  labels = number.parts[@clauses[at].number.parts.size..]
  if not labels.all(label => @items.has(at, label, needed, before)) { return none }
  Referent {
    key: @clauses[at].number.key,
    span: Span { start: at, end: at + 1 },
    item: Item { holders: [at], label: labels.join("") },
  }
}

// The clauses from one end of a range to the other. The contract's order has (ii) among the Roman
// numerals, but "(hh) to (jj)" mustn't miss it.
fn Reader.range(self, first: Referent, last: Referent, is_roman: Bool) -> List<Span> {
  if is_roman { return [first.span.joined(last.span)] }
  Span { start, end } = @among_lettered(first).joined(@among_lettered(last))
  @lettered[start..end].map(it => Span { start: it.1, end: it.1 + 1 })
}

fn Reader.among_lettered(self, referent: Referent) -> Span {
  key = lettered_key(@clauses, referent.key)
  start = @lettered.partition_point(it => it.0 < key)
  Span { start, end: start + referent.span.end - referent.span.start }
}

fn lettered_key(clauses: [Clause], key: Str) -> Text {
  numbers.key_as_lettered(key, other => {
    next = clauses.get(clauses.partition_point(clause => clause.number.key < other))
    next is some(clause) and clause.number.key.starts_with(other)
  })
}
