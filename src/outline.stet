// Works out what each clause of one version of a contract relies on. Clauses are named here by
// their positions.
import ./citations { Citation, Found, Owner, Setting }
import ./clauses { Clause, Span, are_in_order, span_of }
import ./lead_ins
import ./numbers { Kind, no_schedule }
import ./referents { Finder, Item }
import ./refusal { Refusal }
import ./scopes { Definition }
import ./tokens
import ./uses { Use }

const max_dependencies = 1_000_000

// How a clause relies on others. It `continues` the lead-ins above it, such as "The Buyer shall:".
pub type Reason = cites(Text) | uses_term(Text) | continues

pub Reason is Shown {
  fn text(self) -> Text {
    match self {
      :cites(number) => "cites {number}"
      :uses_term(term) => "uses \"{term}\""
      :continues => "continues its lead-in"
    }
  }
}

// Two reasons are the same if their keys are, however a term's marks are typed.
pub fn Reason.key(self) -> Reason {
  if self is :uses_term(term) { :uses_term(tokens.with_plain_marks(term)) } else { self }
}

// A link `starts_range` if it's the 2 of "clauses 2 to 4", and names no item. A later link has the
// whole range. It has `as_written` if its reason names a schedule that the text leaves unsaid. It
// `is_shared` if its term is only written as another's spelling, which has a link too.
pub data Link {
  reason: Reason,
  targets: List<Size>,
  item: Item? = none,
  starts_range: Bool = false,
  as_written: Text? = none,
  is_shared: Bool = false,
}

// What a link is known by when its targets say nothing. Moving its clause doesn't change that.
pub fn Link.name(self) -> Reason {
  if @as_written is some(it) { :cites(it) } else { @reason.key() }
}

pub fn Link.holders(self) -> List<Size> {
  if @item is some(item) { item.holders } else { [] }
}

// A cited number that no clause has. `key` is of the number as it's written, and `name` is in full.
pub data Missing { name: Text, key: Text }

pub type Reading {
  pub readonly wording: Text,          // the clause's text without its references
  pub readonly links: List<Link>,      // its citations in order, then its terms, then its lead-ins
  pub readonly broken: List<Missing>,  // the numbers that it cites and that no clause has
  first_links: Map<Size, Size>,        // the position of the first link to each target
}
  claim are_links_to(@first_links, @links)

spec fn are_links_to(positions: Map<Size, Size>, links: [Link]) -> Bool {
  every target, at in positions { at < links.size and links[at].targets.has(target) }
}

pub fn Reading.reason_keys(self) -> Set<Reason> {
  claim every key: Reason {
    result.has(key) == @links.any(link => link.reason.key() == key)
  }

  Set.of(@links.map(link => link.reason.key()))
}

pub type Outline {
  pub readonly clauses: List<Clause>,
  pub readonly readings: List<Reading>,
  pub readonly definitions: scopes.Index,
}
  claim @readings.size == @clauses.size and are_in_order(@clauses)
  claim scopes.are_scopes(@definitions.scopes, @clauses)
  claim every at, reading in @readings {
    every link in reading.links { is_in_scope(link, at, @clauses, @definitions) }
  }

// Whether a term only leads to definitions that count for the clause at `at`, and their
// sub-clauses.
spec fn is_in_scope(link: Link, at: Int, clauses: [Clause], index: scopes.Index) -> Bool {
  :uses_term(name) = link.reason else return true
  clauses.get(at) is some(user) and any term: Text {
    leads_to(name, link.targets, index.of(term, user.number.schedule_key()), clauses)
  }
}

spec fn leads_to(name: Text, targets: [Size], all: [read Definition], clauses: [Clause]) -> Bool {
  all.size > 0 and all[0].name == name and every target in targets {
    target < clauses.size and any it in all {
      it.at < clauses.size and clauses[it.at].number.covers(clauses[target].number)
    }
  }
}

// What's needed to read a clause.
data Reader {
  clauses: [Clause],
  kinds: [Kind],
  finder: Finder,
  definitions: scopes.Index,
  room: Int,  // for more dependencies
}

// A reference to a schedule is only followed if it's of one of these kinds.
pub fn of(clauses: [Clause], kinds: [Kind], limit: Int = max_dependencies) -> Outline
    fails Refusal {
  require are_in_order(clauses)

  claim if succeeds { result.clauses == clauses }
  claim if succeeds {
    every at, clause in clauses { result.readings[at].wording == wording(clause, kinds) }
  }

  var reader = Reader {
    clauses,
    kinds,
    finder: Finder(clauses),
    definitions: scopes.Index(clauses),
    room: limit,
  }

  var readings = List<Reading>()
  for at in 0..clauses.size { readings.push(reader.read(at)) }
  Outline { clauses: copy clauses, readings, definitions: reader.definitions }
}

pub fn Outline.schedule(self, at: Size) -> Str { @clauses[at].number.schedule_key() }

pub fn Outline.definitions_for(self, at: Size, term: Str) -> List<read Definition> {
  from self

  @definitions.of(term, @schedule(at))
}

// Whether a definition of a term counts for the clause at this position.
pub spec fn Outline.has_term(self, at: Size, term: Text) -> Bool {
  at < @clauses.size and @definitions.of(term, @clauses[at].number.schedule_key()).size > 0
}

pub spec fn Outline.relies_on(self, at: Size, target: Size) -> Bool {
  @readings.get(at) is some(reading) and reading.links.any(link => link.targets.has(target))
}

// For each clause, those that it relies on directly.
pub fn Outline.edges(self) -> List<List<Size>> {
  claim result.size == @clauses.size
  claim every at in 0..result.size {
    every target: Size { result[at].has(target) == @relies_on(at, target) }
  }

  @readings.map(reading => reading.links.flat_map(link => link.targets))
}

// How a clause relies on one that it links to. A term is named as the definition there writes it.
pub fn Outline.reason(self, at: Size, target: Size) -> Reason {
  claim if result.key() returns key {
    at < @readings.size
      and any link in @readings[at].links { link.targets.has(target) and link.reason.key() == key }
  }

  reading = @readings[at]
  link = reading.links[reading.first_links[target]]
  :uses_term(term) = link.reason.key() else return link.reason
  name = @name_over(target, term, @schedule(at))
    else @name_over(target, term, no_schedule)
    else panic("a term links to its definitions and their sub-clauses")
  :uses_term(name)
}

// How a term is written by its nearest definition with this scope, at or above a clause.
fn Outline.name_over(self, target: Size, term: Str, scope: Str) -> Text? {
  all = @definitions.filed(term, scope)
  all[..all.partition_point(it => it.at <= target)].last_where(
    it => @clauses[it.at].number.covers(@clauses[target].number)
  )?.name
}

pub fn wording(clause: Clause, kinds: [Kind]) -> Text {
  wording_of_text(clause.text, clause.number.is_in_schedule(), kinds)
}

pub fn wording_of_text(text: Str, is_in_schedule: Bool, kinds: [Kind]) -> Text {
  citations.find(text, Setting { kinds, is_in_schedule }).wording
}

fn Reader.read(edit self, at: Size) -> Reading {
  claim @clauses == old @clauses and @kinds == old @kinds
  claim identical(@definitions, old @definitions)
  claim if succeeds and are_in_order(@clauses) {
    every link in result.links { is_in_scope(link, at, @clauses, @definitions) }
  }

  claim if succeeds {
    at < @clauses.size and result.wording == wording(@clauses[at], @kinds)
  }

  clause = @clauses[at]
  setting = Setting { kinds: @kinds, is_in_schedule: clause.number.is_in_schedule() }
  Found { citations: cited, wording: words } = citations.find(clause.text, setting)
  var links = List<Link>(), broken = List<Missing>()
  candidates = @finder.candidates(at, cited)
  for citation in cited {
    in_full =
      @finder.place_left_unsaid(clause.number, citation).map(place => citation.in_full(place))
    named = in_full else citation
    found = @finder.resolve(named, candidates)

    // Looking takes as long whether or not it finds a dependency.
    if found.misses > 1 { @spend(found.misses - 1) }
    unsaid = words_for(citation.owner)
    if found.is_missing {
      broken.push(Missing { name: named.number.text(), key: "{unsaid}{citation.number.key}" })
    }

    links.push(Link {
      ..@link(:cites(named.name()), found.spans, found.item),
      starts_range: citation.only_starts_range() and found.item is none,
      as_written: if in_full is none { none } else { "{unsaid}{citation.name()}" },
    })
  }

  terms = uses.of(clause, at, @definitions)
  for used in terms {
    invariant if are_in_order(@clauses) {
      every link in links { is_in_scope(link, at, @clauses, @definitions) }
    }

    links.push(@term_link(at, used))
  }

  links.push(@link(:continues, lead_ins.of(clause, @finder.ancestors(clause.number), @clauses)))
  Reading { wording: words, first_links: first_links(links), links, broken }
}

// The nearest number is the schedule's if it's missing.
table words_for(owner: Owner) -> Str {
  :contract                  => ""
  :this_schedule or :nearest => "this schedule's "
  :this_part                 => "this part's "
}

fn Reader.term_link(edit self, at: Size, used: Use) -> Link {
  claim if succeeds and are_in_order(@clauses) { is_in_scope(result, at, @clauses, @definitions) }

  schedule = @clauses[at].number.schedule_key()
  all = @definitions.of(used.term, schedule)

  // Naming the contract's term is no use of a local one, whose edits would then reach outside.
  others = all.filter(
    it => it.at != at and not (used.basis is :only_named and @definitions.is_local(it.at))
  )
  spans = others.map(it => span_of(@clauses, @clauses[it.at].number))
  prove if are_in_order(@clauses) {
    every span in spans {
      every target in span.start..span.end {
        target < @clauses.size and any it in all {
          it.at < @clauses.size and @clauses[it.at].number.covers(@clauses[target].number)
        }
      }
    }
  }

  Link { ..@link(:uses_term(all[0].name), spans), is_shared: used.basis is :shared }
}

fn first_links(links: [Link]) -> Map<Size, Size> {
  claim are_links_to(result, links)

  var found = Map<Size, Size>()
  for at, link in links {
    for target in link.targets {
      if not found.has(target) { found[target] = at }
    }
  }

  found
}

fn Reader.link(edit self, take reason: Reason, spans: [Span], take item: Item? = none) -> Link {
  claim if succeeds {
    result.reason == old reason and every target in result.targets {
      any span in spans { span.start <= target < span.end }
    }
  }

  @spend(spans.sum(span => span.end - span.start))
  Link { reason, targets: spans.flat_map(span => span.positions()), item }
}

fn Reader.spend(edit self, dependencies: Int) {
  @room -= dependencies
  if @room < 0 {
    fail Refusal(:too_large, "a contract may have {max_dependencies} direct dependencies")
  }
}
