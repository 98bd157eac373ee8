// Finds the clauses that a citation points at, in one version of a contract. Clauses are named here
// by their positions.
import ./citations { Citation }
import ./clauses { Clause, Span, span_of }
import ./items { Certainty }
import ./numbers { Number }
import ./schedules

// The "(b)" of a citation of 4.2(b), where that's written inside the text of its holder, 4.2. A
// schedule may have a 4.2 in each of its parts.
pub data Item { holders: List<Size>, label: Text }

pub type Finder {
  clauses: [Clause],
  positions: Map<Text, Size>,    // by the key of each clause's number
  lettered: List<(Text, Size)>,  // the clauses in the order that a range runs in, with their keys
  schedules: schedules.Index,
  items: items.Index,
}

pub fn Finder.new(clauses: [Clause]) -> Finder {
  Finder {
    clauses,
    positions: Map.of_pairs(List.filled_by(clauses.size, at => (clauses[at].number.key, Size(at)))),
    lettered: List
      .filled_by(clauses.size, at => (lettered_key(clauses, clauses[at].number.key), Size(at)))
      .sorted(),
    schedules: schedules.Index(clauses),
    items: items.Index(clauses),
  }
}

// The clauses that a number is a sub-clause of, from the nearest up.
pub fn Finder.ancestors(self, number: Number) -> List<Size> {
  number.ancestor_keys().filter_map(key => @positions.get(key))
}

// ## Citations

// The schedule or the part that a citation is in, if it leaves that to the citing clause.
pub fn Finder.place_left_unsaid(self, citing: Number, citation: Citation) -> Number? {
  if citation.scope is :contract { return none }
  levels = citing.levels()
  own = schedules.place_of(levels)
  ends = [citation.number, citation.range_start else citation.range_end else citation.number]
  is_own = citation.scope is :this_part
    or (citation.scope is :nearest
      and ends.all(it => not @clause_or_item(it.inside(own), :doubtful).span.is_empty()))
  if is_own { own } else { levels.schedule }
}

// What a citation points at. `item` and `is_missing` are about its own number, and `spans` has any
// range that ends there. `misses` counts the schedules and parts that were searched in vain.
pub data Resolution {
  spans: List<Span> = [],
  item: Item? = none,
  is_missing: Bool = true,
  misses: Size = 0,
}

pub fn Finder.resolve(self, citation: Citation, candidates: Candidates) -> Resolution {
  last = citation.number
  first = citation.range_start else last
  if first.is_in_schedule() and last.is_in_schedule() { return @resolve_in_schedules(first, last) }
  other_end = citation.range_start else citation.range_end
  found = nearest_candidate(candidates, last, other_end, citation.above)
    else @clause_or_item(last, :doubtful)
  var spans: List<Span> = [found.span]
  if citation.range_start is not none {
    start = nearest_candidate(candidates, first, last, citation.above)
      else @clause_or_item(first, :doubtful)
    spans = @range(start, found, is_roman: numbers.is_roman_range(first, last))
  }

  Resolution { spans, item: found.item, is_missing: found.span.is_empty() }
}

fn Finder.resolve_in_schedules(self, first: Number, last: Number) -> Resolution {
  own_place = schedules.place_of(last.levels())
  var resolution = Resolution {}
  for (from, to) in @schedules.ends(first, last) {
    found = @clause_or_item(to, :doubtful)
    spans: List<Span> = if from == to {
      [found.span]
    } else {
      @range(@clause_or_item(from, :doubtful), found, is_roman: numbers.is_roman_range(from, to))
    }

    if spans.all(span => span.is_empty()) { resolution.misses += 1 }
    if own_place.covers(to) and not found.span.is_empty() { resolution.is_missing = false }
    if found.item is some(item) { resolution.add_item(item) }
    resolution.spans.append(spans)
  }

  resolution
}

// The labels only differ where one part has a sub-clause for another's item. The longest stands for
// them all, so that the order of the parts doesn't matter.
fn Resolution.add_item(edit self, item: Item) {
  if edit @item is some(all) {
    all.holders.extend(item.holders)
    if item.label.size > all.label.size { all.label = item.label }
  } else {
    @item = item
  }
}

// ## Full numbers

// The clauses that a number stands for. If it's an item inside a clause's text, that's the clause,
// and the item is given too. `key` says where it is, or would be.
data Referent { key: Text, span: Span, item: Item? = none }

// A number as a clause, or else as an item in the clause above it that's at least as certain as
// `needed`.
fn Finder.clause_or_item(self, number: Number, needed: Certainty) -> Referent {
  span = span_of(@clauses, number)
  if not span.is_empty() { return Referent { key: number.key, span } }
  at = @ancestors(number).first() else return Referent { key: number.key, span }
  @item_in(at, number, needed) else Referent { key: number.key, span }
}

// A number as an item inside the text of a clause above it, if each of its labels is there.
fn Finder.item_in(
  self,
  at: Size,
  number: Number,
  needed: Certainty,
  before: Size? = none,
) -> Referent? {
  labels = number.parts[@clauses[at].number.parts.size..]
  if not labels.all(label => @items.has(at, label, needed, before)) { return none }
  Referent {
    key: @clauses[at].number.key,
    span: Span { start: at, end: at + 1 },
    item: Item { holders: [at], label: labels.join("") },
  }
}

// ## Items alone, as in "paragraph (a)"

// For each relative number that a clause cites, by its key and its `above`, what it would be under
// that clause's own number, then under that less its last part, and so on.
pub type Candidates = Map<(Text, Size?), List<Referent>>

pub fn Finder.candidates(self, at: Size, cited: [Citation]) -> Candidates {
  var found = Candidates()
  if not cited.any(it => it.number.is_relative()) { return found }
  citing = @clauses[at].number
  bases = [citing] + citing.ancestors()
  for citation in cited {
    number = citation.number
    if not number.is_relative() or found.has((number.key, citation.above)) { continue }
    found[(number.key, citation.above)] = bases.map(base => @candidate_under(base, citation, at))
  }

  found
}

// Chooses among a number's candidates. It's none if the number isn't relative.
fn nearest_candidate(
  candidates: Candidates,
  number: Number,
  other_end: Number?,
  above: Size?,
) -> Referent? {
  own = try candidates.get((number.key, above))
  other = candidates.get(((other_end else number).key, above)) else own
  ends = List.filled_by(own.size, level => (own[level].span, other[level].span))

  // A range stays within one list if it can, even if its ends are missing from that.
  level = ends.find_where(((it, end)) => not it.is_empty() and not end.is_empty())
    else ends.find_where(((it, _)) => not it.is_empty())
    else ends.find_where(((_, end)) => not end.is_empty())
    else ends.find_where(((it, end)) => not it.joined(end).is_empty())
    else 0
  own[level]
}

// A doubtful item mustn't hide the one further up that a relative number may mean.
fn Finder.candidate_under(self, base: Number, cited: Citation, citing: Size) -> Referent {
  number = cited.number.under(base) else {
    end = span_of(@clauses, base).end
    return Referent { key: base.key + cited.number.key, span: Span { start: end, end } }
  }

  own = @clauses[citing].number
  if cited.above is some(end) and own.covers(number) and number.key != own.key {
    return @earlier_own_item(citing, number, end)
  }

  @clause_or_item(number, :certain)
}

// Looks for a number that's under a clause in just that clause's own text, up to `end`.
fn Finder.earlier_own_item(self, at: Size, number: Number, end: Size) -> Referent {
  @item_in(at, number, :certain, before: end)
    else Referent { key: @clauses[at].number.key, span: Span { start: at, end: at } }
}

// ## Ranges

// The clauses from one end of a range to the other. The contract's order has (ii) among the Roman
// numerals, but "(hh) to (jj)" mustn't miss it.
fn Finder.range(self, first: Referent, last: Referent, is_roman: Bool) -> List<Span> {
  if is_roman { return [first.span.joined(last.span)] }
  Span { start, end } = @among_lettered(first).joined(@among_lettered(last))
  @lettered[start..end].map(it => Span { start: it.1, end: it.1 + 1 })
}

fn Finder.among_lettered(self, referent: Referent) -> Span {
  key = lettered_key(@clauses, referent.key)
  start = @lettered.partition_point(it => it.0 < key)
  Span { start, end: start + referent.span.end - referent.span.start }
}

fn lettered_key(clauses: [Clause], key: Str) -> Text {
  numbers.key_as_lettered(key, other => {
    next = clauses.get(clauses.partition_point(clause => clause.number.key < other))
    next is some(clause) and clause.number.key.starts_with(other)
  })
}
