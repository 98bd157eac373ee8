// Finds the clauses that a citation points at, in one version of a contract. Clauses are named here
// by their positions.
import ./citations { Citation, Direction }
import ./clauses { Clause, Span, span_of }
import ./items { Certainty }
import ./numbers { Number }
import ./schedules

// The "(b)" of a citation of 4.2(b), where that's written inside the text of its holder, 4.2. A
// schedule may have a 4.2 in each of its parts.
pub data Item { holders: List<Size>, label: Text }

pub type Finder {
  clauses: [Clause],
  positions: Map<Text, Size>,    // by the key of each clause's number
  lettered: List<(Text, Size)>,  // the clauses in the order that a range runs in, with their keys
  schedules: schedules.Index,
  items: items.Index,
}

pub fn Finder.new(clauses: [Clause]) -> Finder {
  Finder {
    clauses,
    positions: Map.of_pairs(List.filled_by(clauses.size, at => (clauses[at].number.key, Size(at)))),
    lettered: List
      .filled_by(clauses.size, at => (lettered_key(clauses, clauses[at].number.key), Size(at)))
      .sorted(),
    schedules: schedules.Index(clauses),
    items: items.Index(clauses),
  }
}

// The clauses that a number is a sub-clause of, from the nearest up.
pub fn Finder.ancestors(self, number: Number) -> List<Size> {
  number.ancestor_keys().filter_map(key => @positions.get(key))
}

// ## Citations

// The schedule or the part that a citation is in, if it leaves that to the citing clause.
pub fn Finder.place_left_unsaid(self, citing: Number, citation: Citation) -> Number? {
  if citation.owner is :contract { return none }
  levels = citing.levels()
  own = schedules.place_of(levels)
  ends = [citation.number, citation.range_start else citation.range_end else citation.number]
  is_own = citation.owner is :this_part
    or (citation.owner is :nearest
      and ends.all(it => not @clause_or_item(it.inside(own), :doubtful).span.is_empty()))
  if is_own { own } else { levels.schedule }
}

// What a citation points at. `item` and `is_missing` are about its own number, and `spans` has any
// range that ends there. `misses` counts the schedules and parts that were searched in vain.
pub data Resolution {
  spans: List<Span> = [],
  item: Item? = none,
  is_missing: Bool = true,
  misses: Size = 0,
}

pub fn Finder.resolve(self, citation: Citation, candidates: Candidates) -> Resolution {
  last = citation.number
  first = citation.range_start else last
  if first.is_in_schedule() and last.is_in_schedule() { return @resolve_in_schedules(first, last) }
  other_end = citation.range_start else citation.range_end
  found = @nearest_candidate(last, other_end, citation.direction, candidates)
    else @clause_or_item(last, :doubtful)
  var spans: List<Span> = [found.span]
  if citation.range_start is not none {
    start = @nearest_candidate(first, last, citation.direction, candidates)
      else @clause_or_item(first, :doubtful)
    spans = @range(start, found, is_roman: numbers.is_roman_range(first, last))
  }

  Resolution { spans, item: found.item, is_missing: found.span.is_empty() }
}

fn Finder.resolve_in_schedules(self, first: Number, last: Number) -> Resolution {
  own_place = schedules.place_of(last.levels())
  var resolution = Resolution {}
  for (from, to) in @schedules.ends(first, last) {
    found = @clause_or_item(to, :doubtful)
    spans: List<Span> = if from == to {
      [found.span]
    } else {
      @range(@clause_or_item(from, :doubtful), found, is_roman: numbers.is_roman_range(from, to))
    }

    if spans.all(span => span.is_empty()) { resolution.misses += 1 }
    if own_place.covers(to) and not found.span.is_empty() { resolution.is_missing = false }
    if found.item is some(item) { resolution.add_item(item) }
    resolution.spans.append(spans)
  }

  resolution
}

// The labels only differ where one part has a sub-clause for another's item. The longest stands for
// them all, so that the order of the parts doesn't matter.
fn Resolution.add_item(edit self, item: Item) {
  if edit @item is some(all) {
    all.holders.extend(item.holders)
    if item.label.size > all.label.size { all.label = item.label }
  } else {
    @item = item
  }
}

// ## Full numbers

// The clauses that a number stands for. If it's an item inside a clause's text, that's the clause,
// and the item is given too. `key` says where it is, or would be.
data Referent { key: Text, span: Span, item: Item? = none }

// A number as a clause, or else as an item in the clause above it that's at least as certain as
// `needed`.
fn Finder.clause_or_item(self, number: Number, needed: Certainty) -> Referent {
  span = span_of(@clauses, number)
  if not span.is_empty() { return Referent { key: number.key, span } }
  parent = number.ancestor_keys().first_where(key => @positions.has(key))
    else return Referent { key: number.key, span }
  at = @positions[parent]
  labels = number.parts[@clauses[at].number.parts.size..]
  if @items.has(at, labels, needed) {
    @item_in(at, labels)
  } else {
    Referent { key: number.key, span }
  }
}

fn Finder.item_in(self, at: Size, labels: [Text]) -> Referent {
  Referent {
    key: @clauses[at].number.key,
    span: Span { start: at, end: at + 1 },
    item: Item { holders: [at], label: labels.join("") },
  }
}

// ## Items alone, as in "paragraph (a)"

// What an item alone would be under one number. It `is_below` if that's under the citing clause.
data Candidate { referent: Referent, is_below: Bool = false }

// For each item alone that one clause cites, by its key, what it would be at each level: under that
// clause's own number, then under that less its last part, and so on.
pub type Candidates { citing: Size, by_key: Map<Text, List<Candidate>> = Map() }

pub fn Finder.candidates(self, citing: Size, cited: [Citation]) -> Candidates {
  var found = Candidates { citing }
  if not cited.any(it => it.number.is_relative()) { return found }
  own = @clauses[citing].number
  bases = [own] + own.ancestors()
  for citation in cited {
    alone = citation.number
    if not alone.is_relative() or found.by_key.has(alone.key) { continue }
    found.by_key[alone.key] = bases.map(base => @candidate_under(base, alone, own))
  }

  found
}

// A doubtful item mustn't hide the one further up that an item alone may mean.
fn Finder.candidate_under(self, base: Number, alone: Number, citing: Number) -> Candidate {
  number = alone.under(base) else {
    end = span_of(@clauses, base).end
    return Candidate {
      referent: Referent { key: base.key + alone.key, span: Span { start: end, end } },
    }
  }

  Candidate {
    referent: @clause_or_item(number, :certain),
    is_below: number.parts.size > citing.parts.size and citing.covers(number),
  }
}

// Chooses among a number's candidates. It's none if the number isn't an item alone.
fn Finder.nearest_candidate(
  self,
  number: Number,
  other_end: Number?,
  direction: Direction,
  candidates: Candidates,
) -> Referent? {
  own = try candidates.by_key.get(number.key)
  at = candidates.citing
  spans = @spans_by_level(number, own, direction, at)
  level = if other_end is some(end) and candidates.by_key.get(end.key) is some(other) {
    level_of_range(spans, @spans_by_level(end, other, direction, at))
  } else {
    spans.find_where(it => not it.is_empty()) else 0
  }

  if direction is :anywhere or not own[level].is_below { return own[level].referent }
  if spans[level].is_empty() {
    return Referent { key: @clauses[at].number.key, span: spans[level] }
  }

  @item_in(at, number.parts[level..])
}

// With "above", all that counts of a candidate that's below is an earlier item in the citing text.
fn Finder.spans_by_level(
  self,
  alone: Number,
  all: [Candidate],
  direction: Direction,
  citing: Size,
) -> List<Span> {
  List.filled_by(all.size, level => match direction {
    :above(list_end) if all[level].is_below => {
      is_earlier = @items.has(citing, alone.parts[level..], :certain, before: list_end)
      Span { start: citing, end: if is_earlier { citing + 1 } else { citing } }
    }
    else => all[level].referent.span
  })
}

// A range stays within one list if it can, even if its ends are missing from that.
fn level_of_range(own: [Span], other: [Span]) -> Size {
  ends = List.filled_by(own.size, level => (own[level], other[level]))
  ends.find_where(((it, end)) => not it.is_empty() and not end.is_empty())
    else ends.find_where(((it, _)) => not it.is_empty())
    else ends.find_where(((_, end)) => not end.is_empty())
    else ends.find_where(((it, end)) => not it.joined(end).is_empty())
    else 0
}

// ## Ranges

// The clauses from one end of a range to the other. The contract's order has (ii) among the Roman
// numerals, but "(hh) to (jj)" mustn't miss it.
fn Finder.range(self, first: Referent, last: Referent, is_roman: Bool) -> List<Span> {
  if is_roman { return [first.span.joined(last.span)] }
  Span { start, end } = @among_lettered(first).joined(@among_lettered(last))
  @lettered[start..end].map(it => Span { start: it.1, end: it.1 + 1 })
}

fn Finder.among_lettered(self, referent: Referent) -> Span {
  key = lettered_key(@clauses, referent.key)
  start = @lettered.partition_point(it => it.0 < key)
  Span { start, end: start + referent.span.end - referent.span.start }
}

fn lettered_key(clauses: [Clause], key: Str) -> Text {
  numbers.key_as_lettered(key, other => {
    next = clauses.get(clauses.partition_point(clause => clause.number.key < other))
    next is some(clause) and clause.number.key.starts_with(other)
  })
}
