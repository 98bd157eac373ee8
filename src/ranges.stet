// Joins the ends of a range that says its keyword again, as "clause 3 to clause 5" does.
part of citations

// A keyword that's said again: where it starts, and what it numbers. A range says its keyword again
// if the repeat that its first end awaits is the one that comes. That's asked of runs, since an
// "inclusive" after the second is part of it, and then of whole references, to join them.
data Repeat { start: Size, level: Level, kind: Kind? }

fn Keyword.as_repeat(self, start: Size) -> Repeat { Repeat { start, level: @level(), kind: @kind } }

// The repeat that would make a range of the numbers that end here, or a list if it `may_be_list`.
fn Keyword.awaited_repeat(self, text: Str, end: Size, may_be_list: Bool = false) -> Repeat? {
  joiner = try read_joiner(text[end..])
  goes_on = (joiner.is_range or may_be_list) and not joiner.is_loose
  if goes_on { @as_repeat(end + joiner.size) } else { none }
}

// In the body a list of parts may say its keyword again too, since the "Part A" of "Part A and Part
// B of Schedule 2" can be nothing else.
fn join_repeats(take all: List<Reference>, text: Str, setting: Setting) -> List<Reference> {
  joined(
    all,
    awaits: it => {
      keyword = it.innermost().keyword
      keyword.awaited_repeat(
        text,
        it.end,
        may_be_list: keyword.level() is :part and not setting.is_in_schedule,
      )
    },
    arrives_as: it => it.innermost().keyword.as_repeat(it.start),
    fits: (a, b) => not b.innermost().keyword.is_plural and a.shares_a_place_with(b, setting),
    join: (a, b) => a.extend(b, text),
  )
}

// Both ends have to be in one place. With the same keyword, it's enough if just one says where, as
// in "Part A to Part C of Schedule 2" or "Schedule 2, Part A to Part C".
fn Reference.shares_a_place_with(self, next: Reference, setting: Setting) -> Bool {
  first = @innermost()
  last = next.innermost()
  is_said_once =
    (@is_bare() and next.start == last.keyword.start) or (next.is_bare() and @end == first.end)
  may_share = first.keyword.name == last.keyword.name
    or (@is_to_the_body(setting) and next.is_to_the_body(setting))
  (is_said_once and may_share)
    or (@owner(setting) == next.owner(setting) and @place() == next.place())
}

fn Reference.is_bare(self) -> Bool { @runs.size == 1 and @stated_owner is :unsaid }

// The keys of the schedules and parts that its innermost numbers are in.
fn Reference.place(self) -> List<Text> {
  @runs[..@runs.size - 1].flat_map(run => run.list.map(it => copy it.number.key))
}

fn Reference.extend(edit self, take next: Reference, text: Str) {
  is_range = read_joiner(text[@end..])?.is_range == true
  @take_in_words_of(next)
  @end = next.end
  var outer = take next.runs
  last = outer.pop() else panic("a reference has a run")
  if @runs.size == 1 {
    swap(edit @runs, edit outer)
    @runs.append(outer)
  } else {
    @cuts.append(outer.flat_map(run => run.cuts()))
  }

  @cuts.push((last.keyword.start, last.keyword.end))
  edit run = @runs[@runs.size - 1]
  first_added = run.list.size
  run.end = last.end
  run.list.append(take last.list)
  if is_range { end_range(edit run.list, first_added) }
}
