// Puts runs of numbers together into whole references, and says which of a text's words those are.
part of citations

// What a text's references depend on, apart from its words. `kinds` are those of the contract's
// schedules, and any other kind is another document.
pub data Setting { kinds: List<Kind> = [] }

// A text's references to this contract, in the order that they're written. `wording` is the rest of
// it, which renumbering leaves alone.
pub data Found { citations: List<Citation>, wording: Text }

// The bytes of a text from one offset up to another.
type Cut = (Size, Size)

// Whose numbers they're said to be, as in "clause 4 of this Agreement".
type Owner = unsaid | agreement

// `cuts` are its words that aren't wording, other than the run's own.
data Reference { run: Run, owner: Owner, start: Size, end: Size, cuts: List<Cut> }

pub fn find(text: Str, setting: Setting = Setting {}) -> Found {
  var all = List<Reference>()
  for run in take read_runs(text) { all.push(Reference(text, run)) }
  all.retain(it => it.is_ours(text, setting))
  all = joined(
    all,
    it => it.after_range_joiner(text),
    (a, b) => a.runs_on_to(b),
    (a, b) => a.extend(b),
  )

  var citations = List<Citation>(), cuts = List<Cut>()
  for reference in take all {
    cuts.append(reference.all_cuts())
    citations.append(take reference.run.list)
  }

  sort_as_written(edit citations)
  cuts.sort()
  Found { wording: without(text, cuts, citations), citations }
}

// A clause's text can't have a control character, so one marks where each citation was. Texts with
// the same wording thus have as many citations.
fn without(text: Str, cuts: [Cut], citations: [Citation]) -> Text {
  var kept = "", at = 0, marked = 0
  for (start, end) in cuts {
    kept.add(text[at..start])
    at = end
    while citations.get(marked) is some(next) and next.start < end {
      kept.push('\n')
      marked += 1
    }
  }

  kept + text[at..]
}

fn Reference.new(text: Str, take run: Run) -> Reference {
  (owner, size) = read_owner(text[run.end..], run.keyword.level()) else (Owner.unsaid, 0)
  cuts: List<Cut> = if size > 0 { [(run.end, run.end + size)] } else { [] }
  Reference { owner, start: run.keyword.start, end: run.end + size, cuts, run }
}

fn Reference.all_cuts(self) -> List<Cut> { @cuts + @run.cuts() }

fn Run.cuts(self) -> List<Cut> {
  [(@keyword.start, @keyword.end)] + @list.map(it => (it.start, it.end))
}

fn Reference.is_ours(self, text: Str, setting: Setting) -> Bool {
  rest = text[@end..]
  if @run.keyword.kind is some(kind) {
    is_elsewhere = names_another_document(rest)
      or (rest.strip_prefix(" to ") is some(name) and is_another_document(name))
    return setting.kinds.has(kind) and not (@owner is :unsaid and is_elsewhere)
  }

  last = @run.list[@run.list.size - 1]
  is_elsewhere = (@run.keyword.name is "§" | "sec" and ends_in_a_code(text[..@start]))
    or (last.number.is_relative() and is_of_something_else(text[@run.end..]))
    or (@owner is :unsaid and (names_another_document(rest) or names_an_attachment(rest)))
  not is_elsewhere
}

// Gives each reference the one that's at `next_start`, for as long as that `fits`.
fn joined(
  take all: List<Reference>,
  next_start: fn(Reference) -> Size?,
  fits: fn(Reference, Reference) -> Bool,
  join: fn(edit Reference, take Reference),
) -> List<Reference> {
  var kept = List<Reference>(), waiting = Map<Size, Size>()
  for next in take all {
    var at = kept.size
    if waiting.get(next.start) is some(earlier) and fits(kept[earlier], next) {
      at = earlier
      join(edit kept[at], next)
    } else {
      kept.push(next)
    }

    if next_start(kept[at]) is some(start) { waiting[start] = at }
  }

  kept
}

// ## Whose they are

// Reads words such as " of this Agreement", and says how much text they took. A schedule may also
// be "to" it.
fn read_owner(rest: Str, level: Level) -> (Owner, Size)? {
  name = try (after_words(rest, " of ")
    else if level is :schedule { after_words(rest, " to ") } else { none })
  if after_words(name, "this ") is some(title) {
    return (:agreement, rest.size - title.size + try agreement_title_size(title))
  }

  title = try after_words(name, "the ")
  word = first_word(title)
  if not is_agreement(word) or is_another_document(name) { return none }
  (:agreement, rest.size - title.size + word.size)
}

// How long the "Services Agreement" is that a text begins with.
fn agreement_title_size(text: Str) -> Size? {
  for token in tokens.split(text.first_bytes(max_title_size)) {
    if is_agreement(token.text) { return token.end }
    is_in_title = tokens.is_capitalized(token.text) or token.text == "-"
    if not is_in_title or read_keyword(text, token) is not none { break }
  }

  none
}

fn is_agreement(word: Str) -> Bool { word.lower_ascii() is "agreement" | "contract" }

// What follows these words, if a text begins with them in any case.
fn after_words(text: Str, words: Str) -> Str? {
  if text.first_bytes(words.size).equals_no_case_ascii(words) { text[words.size..] } else { none }
}

fn first_word(text: Str) -> Str { unicode.split_prefix_where(text, tokens.is_word_char).0 }

// ## Ranges that say their keyword again, as "clause 3 to clause 5" does

fn Reference.after_range_joiner(self, text: Str) -> Size? {
  joiner = try read_joiner(text[@end..])
  if joiner.is_range and not joiner.is_loose { @end + joiner.size } else { none }
}

fn Reference.runs_on_to(self, next: Reference) -> Bool {
  not next.run.keyword.is_plural and @run.keyword.kind == next.run.keyword.kind
}

fn Reference.extend(edit self, take next: Reference) {
  @end = next.end
  @cuts.append(next.cuts + [(next.run.keyword.start, next.run.keyword.end)])
  first_added = @run.list.size
  @run.list.append(take next.run.list)
  end_range(edit @run.list, first_added)
}
