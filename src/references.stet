// Puts runs of numbers together into whole references, such as "paragraph 4 of Schedule 2".
part of citations

const max_combinations = 25  // of lists at several levels, as in "Parts A and B of Annexes 1 and 2"

// Its `runs` go from the schedule down. `cuts` are its words that aren't wording, other than
// theirs.
data Reference {
  runs: List<Run>,
  stated_owner: StatedOwner,
  start: Size,
  end: Size,
  cuts: List<Cut>,
}

fn read_references(text: Str, setting: Setting) -> List<Reference> {
  var all = List<Reference>()
  for run in take read_runs(text) { all.push(Reference(text, run)) }
  all = nested(all, it => it.after_of(text, setting), (a, b) => a.is_of(b))
  all = nested(all, it => it.after_comma(text), (a, b) => a.leads_to(b))
  all.retain(it => it.is_ours(text, setting))
  all = join_repeats(all, text, setting)
  for edit reference in all { reference.drop_unfollowed_runs(setting) }
  all.retain(it => not it.runs.is_empty())
  all
}

fn Reference.new(text: Str, take run: Run) -> Reference {
  (stated_owner, size) =
    read_stated_owner(text[run.end..], run.keyword.level()) else (StatedOwner.unsaid, 0)
  cuts: List<Cut> = if size > 0 { [(run.end, run.end + size)] } else { [] }
  Reference { stated_owner, start: run.keyword.start, end: run.end + size, cuts, runs: [run] }
}

fn Reference.innermost(self) -> read Run { @runs[@runs.size - 1] }

fn Reference.has(self, level: Level) -> Bool { @runs.any(run => run.keyword.level() == level) }

fn Run.ends_in_an_item_alone(self) -> Bool { @list[@list.size - 1].number.is_relative() }

fn Run.direction(self, text: Str) -> Direction {
  last = @list.last_where(it => it.number.is_relative()) else return :anywhere
  end = end_of(text, last, @keyword)
  next = first_word(text[end..].trim_prefix(",").trim_start())
  if next.equals_no_case_ascii("above") { :above(end) } else { :anywhere }
}

fn Run.cuts(self) -> List<Cut> {
  [(@keyword.start, @keyword.end)] + @list.map(it => (it.start, it.end))
}

// The runs that are dropped stay in the wording.
fn Reference.drop_unfollowed_runs(edit self, setting: Setting) {
  if @has(:part) and @is_to_the_body(setting) { _ = @runs.remove(0) }  // The body has no parts.

  // One clause could otherwise cite billions of numbers. The outermost list covers them all.
  var count = 1
  for run in @runs { count *= run.list.size }
  if count > max_combinations and @runs.count(run => run.list.size > 1) > 1 { @runs.truncate(1) }
}

// Gives each reference the later one that arrives as it awaits, for as long as that `fits`.
fn joined<K: Key + Copy + Owned>(
  take all: List<Reference>,
  awaits: fn(Reference) -> K?,
  arrives_as: fn(Reference) -> K,
  fits: fn(Reference, Reference) -> Bool,
  join: fn(edit Reference, take Reference),
) -> List<Reference> {
  var kept = List<Reference>(), waiting = Map<K, Size>()
  for next in take all {
    var at = kept.size
    if waiting.get(arrives_as(next)) is some(earlier) and fits(kept[earlier], next) {
      at = earlier
      join(edit kept[at], next)
    } else {
      kept.push(next)
    }

    if awaits(kept[at]) is some(key) { waiting[key] = at }
  }

  kept
}

// ## Parts and paragraphs

// Nests each reference with the one that's at `next_start`, for as long as that `fits`.
fn nested(
  take all: List<Reference>,
  next_start: fn(Reference) -> Size?,
  fits: fn(Reference, Reference) -> Bool,
) -> List<Reference> {
  joined(all, next_start, it => it.start, fits, (a, b) => a.nest(b))
}

fn Reference.after_of(self, text: Str, setting: Setting) -> Size? {
  name = try after_words(text[@end..], " of ")
  if setting.is_in_schedule and after_words(name, "this ") is some(own) {
    return text.size - own.size
  }

  text.size - (after_words(name, "the ") else name).size
}

// Whether these read like "paragraph 4 of Part B".
fn Reference.is_of(self, next: Reference) -> Bool {
  @stated_owner is :unsaid
    and not @innermost().ends_in_an_item_alone()
    and Int(next.innermost().keyword.level()) < Int(@runs[0].keyword.level())
}

fn Reference.after_comma(self, text: Str) -> Size? {
  if text[@end..].starts_with(", ") { @end + 2 } else { none }
}

// Whether these read like "Schedule 2, paragraph 4". Any other keyword may begin a reference of its
// own, as in "Subject to Schedule 2, clause 4 applies".
fn Reference.leads_to(self, next: Reference) -> Bool {
  last = @runs.max_by(run => run.end) else panic("a reference has a run")
  first = next.innermost()
  Int(last.keyword.level()) < Int(first.keyword.level())
    and (first.keyword.level() is :part or first.keyword.is_paragraph())
    and not first.ends_in_an_item_alone()
    and next.runs.all(run => not @has(run.keyword.level()))
    and (@stated_owner is :unsaid or next.runs.size == 1)
    and match next.stated_owner {
      :unsaid => true
      :agreement => @has(:schedule)
      :schedule => not @has(:schedule)
      :part => false
    }
}

fn Reference.nest(edit self, take next: Reference) {
  @take_in_words_of(next)
  @cuts.push((@end, next.start))
  @end = next.end
  @runs.append(take next.runs)
  @runs.sort_by(run => Int(run.keyword.level()))
}

fn Reference.take_in_words_of(edit self, next: Reference) {
  @cuts.extend(next.cuts)
  if @stated_owner is :unsaid { @stated_owner = next.stated_owner }
}

// A citation for each number of the innermost run, inside each number of the others.
fn combined(take runs: List<Run>) -> List<Citation> {
  var found = List<Citation>()
  for run in take runs {
    if found.is_empty() {
      found = take run.list
    } else {
      is_list = run.list.size > 1 or found.size == 1
      found = found.flat_map(outer => run.list.filter_map(it => it.inside(outer, is_list)))
    }
  }

  found
}

// It's written where the inner number is if that `is_list`, and else where the outer one is. A
// range in both is from both starts to both ends, so it's none for one's start with the other's
// end.
fn Citation.inside(self, outer: Citation, is_list: Bool) -> Citation? {
  if @number.is_relative() { return self }
  if (@only_starts_range() and outer.range_start is not none)
      or (outer.only_starts_range() and @range_start is not none) {
    return none
  }

  Citation {
    number: @number.inside(outer.number),
    start: if is_list { @start } else { outer.start },
    end: if is_list { @end } else { outer.end },
    range_start: if (@range_start else outer.range_start) is none {
      none
    } else {
      (@range_start else @number).inside(outer.range_start else outer.number)
    },
    range_end: if (@range_end else outer.range_end) is none {
      none
    } else {
      (@range_end else @number).inside(outer.range_end else outer.number)
    },
  }
}
