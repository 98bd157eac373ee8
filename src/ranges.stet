// Joins the ends of a range that says its keyword again, as "clause 3 to clause 5" does.
part of citations

// In the body a list of parts may too, since the "Part A" of "Part A and Part B of Schedule 2" can
// be nothing else.
fn Reference.after_joiner(self, text: Str, setting: Setting) -> Size? {
  joiner = try read_joiner(text[@end..])
  may_go_on =
    joiner.is_range or (@innermost().keyword.level() is :part and not setting.is_in_schedule)
  if may_go_on and not joiner.is_loose { @end + joiner.size } else { none }
}

// Both ends have to be in one place. With the same keyword, it's enough if just one says where, as
// in "Part A to Part C of Schedule 2" or "Schedule 2, Part A to Part C".
fn Reference.runs_on_to(self, next: Reference, setting: Setting) -> Bool {
  first = @innermost()
  last = next.innermost()
  if last.keyword.is_plural or first.keyword.kind != last.keyword.kind { return false }
  if first.keyword.level() != last.keyword.level() { return false }
  is_said_once =
    (@is_bare() and next.start == last.keyword.start) or (next.is_bare() and @end == first.end)
  may_share = first.keyword.name == last.keyword.name
    or (@is_to_the_body(setting) and next.is_to_the_body(setting))
  (is_said_once and may_share)
    or (@scope(setting) == next.scope(setting) and @place() == next.place())
}

fn Reference.is_bare(self) -> Bool { @runs.size == 1 and @owner is :unsaid }

// The keys of the schedules and parts that its innermost numbers are in.
fn Reference.place(self) -> List<Text> {
  @runs[..@runs.size - 1].flat_map(run => run.list.map(it => copy it.number.key))
}

fn Reference.extend(edit self, take next: Reference, text: Str) {
  is_range = read_joiner(text[@end..])?.is_range == true
  @take_in_words_of(next)
  @end = next.end
  var outer = take next.runs
  last = outer.pop() else panic("a reference has a run")
  if @runs.size == 1 {
    swap(edit @runs, edit outer)
    @runs.append(outer)
  } else {
    @cuts.append(outer.flat_map(run => run.cuts()))
  }

  @cuts.push((last.keyword.start, last.keyword.end))
  edit run = @runs[@runs.size - 1]
  first_added = run.list.size
  run.end = last.end
  run.list.append(take last.list)
  if is_range { end_range(edit run.list, first_added) }
}
