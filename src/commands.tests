// Makes random edits to a contract, and compares the notices with what the model expects.
import random { Rng }
import server/saved_state
import ./model { Draft, Edit, Layout, Reference }
import ./samples { delete, move, number, put }

// An edit as it's being made up.
data Editing { draft: Draft, steps: List<Step> = [] }

fn Editing.put(edit self, take item: model.Item) {
  @steps.push(put(item.number, item.text()))
  @draft.items.retain(it => it.number != item.number)
  @draft.items.push(item)
}

fn Editing.move(edit self, from: Str, to: Str, keeps_references: Bool) {
  if @draft.under(from).is_empty() or not @draft.under(to).is_empty() { return }
  @steps.push(move(from, to))
  before = copy @draft
  for edit item in @draft.items { item.number = moved(item.number, from, to) }
  if not keeps_references { return }
  for was in before.items {
    item = model.Item { ..was, number: moved(was.number, from, to) }
    cites = was.cites.map(cited => {
      meant = before.in_full(was, cited)
      wanted = Reference {
        first: moved(meant.first, from, to),
        last: meant.last.map(last => moved(last, from, to)),
      }

      // A range can't be written with its ends in two places.
      is_split = wanted.numbers().any(it => model.place_of(it) != model.place_of(wanted.first))
      owner = if wanted.first[0].is_digit() { " of this Agreement" } else { "" }
      is_kept = is_split or @draft.in_full(item, cited) == wanted
      if is_kept { cited } else { Reference { ..wanted, owner } }
    })

    @put(model.Item { ..item, cites })
  }
}

// A number that this one may be moved to.
fn any_destination(edit rng: Rng, from: Str, layout: Layout) -> Text {
  loop {
    to = model.any_number(edit rng, layout)
    if number(to).level() == number(from).level() { return to }
  }
}

fn moved(text: Str, from: Str, to: Str) -> Text {
  if model.is_within(text, from) { to + text[from.size..] } else { text }
}

fn Editing.add_any_step(edit self, edit rng: Rng, new_id: Int, layout: Layout) {
  at = model.any_number(edit rng, layout)
  match rng.below(8) {
    0 if not @draft.under(at).is_empty() => {
      @steps.push(delete(at))
      @draft.items.retain(it => not model.is_within(it.number, at))
    }
    1..=4 => @move(at, any_destination(edit rng, at, layout), keeps_references: rng.below(2) == 0)
    else => @put(model.any_item(edit rng, @draft.numbered(at)?.id else new_id, at, layout))
  }
}

// Returns the id of the clause that the chain leads to.
fn check_chain(line: Str, made: Edit) -> Int {
  (kind, rest) = line.cut(' ')
  draft = if kind == "OLD-CHAIN" { made.before } else { made.after }
  steps = (rest else "").split_text(" > ").map(step => step.cut(' '))
  items = steps.map(step => draft.numbered(step.0) else panic("no such clause"))
  expect made.changed.has(items[0].id)
  for i in 1..items.size {
    reason = model.plain(steps[i].1 else "")
    expect draft.reasons(items[i]).get(reason) is some(ids) and ids.has(items[i - 1].id)
  }

  items[items.size - 1].id
}

// Every change that I rely on is shown once, and chains lead to just my clauses that are affected.
fn check_changes(lines: [Str], made: Edit, mine: Set<Int>) {
  ends = lines.filter(line => line.contains("CHAIN ")).map(line => check_chain(line, made))
  expect Set.of(ends) == mine.filter(id => made.reach(id).has_any(made.changed))
  for id in Set.of(mine.keys().flat_map(id => made.reach(id).keys())) {
    heading = made.heading(id) else continue
    expect lines.count(line => line.starts_with(heading)) == 1
    at = lines.find_where(line => line.starts_with(heading)) else panic("it was counted")
    expect lines[at..].first_where(line => line.contains("CHAIN ")) is some(chain)
      and starts_at(chain, made) == id
  }
}

fn starts_at(chain: Str, made: Edit) -> Int? {
  [kind, first, ..] = chain.words().list() else return none
  (if kind == "OLD-CHAIN" { made.before } else { made.after }).numbered(first)?.id
}

fn lines_of_kind(lines: [Str], kind: Str) -> List<Text> {
  lines.filter(line => line.starts_with("{kind} ")).map(line => model.plain(line)).sorted()
}

fn broken_lines(made: Edit, among: Set<Int>) -> List<Text> {
  items = made.after.items.filter(item => among.has(item.id))
  items.flat_map(item => made.broken_lines(item).keys()).sorted()
}

fn check_notice(lines: [Str], made: Edit, watched: Set<Int>) {
  mine = made.before.covered(watched).union(made.after.covered(watched))
  check_changes(lines, made, mine)

  relied_on = Set.of(mine.keys().flat_map(id => made.new_reach.get(id)?.keys() else []))
  broken = broken_lines(made, relied_on)
  expect lines_of_kind(lines, "BROKEN") == broken

  var renumbered = List<Text>(), unwatched = List<Text>()
  for was in made.before.items.filter(it => mine.has(it.id)) {
    match made.after.with_id(was.id) {
      some(now) => if now.number != was.number {
        renumbered.push("RENUMBERED {was.number} {now.number}")
      }
      none => if watched.has(was.id) { unwatched.push("UNWATCHED {was.number}") }
    }
  }

  expect lines_of_kind(lines, "RENUMBERED") == renumbered.sorted()
  expect lines_of_kind(lines, "UNWATCHED") == unwatched.sorted()

  is_affected = not broken.is_empty() or mine.any(id => made.reach(id).has_any(made.changed))
  kind = if is_affected { "affected" } else if renumbered.is_empty() { "" } else { "renumbered" }
  expect (lines.first()?.words().get(2) else "") == kind
}

// The rules that every save is checked against mustn't refuse a fair edit.
fn save_by_the_rules(edit saved: State, steps: [Step]) -> Text {
  var before = copy saved, tx = saved_state.fake_tx("", Moment.epoch())
  reply = save_edit(edit saved, "nina", "msa", steps)
  saved_state.run_rules(before, saved, edit tx)
  expect tx.broken_rule is none
  reply
}

data Lawyer { watched: Set<Int> = Set(), sent: Int = 0 }

fn compare_with_model(seed: u64, layout: Layout) {
  var rng = random.new(seed), saved = State.new(), before = Draft {}, next_id = 0
  var lawyers = Map<Text, Lawyer>()
  for _ in 0..20 {
    var editing = Editing { draft: before }
    for _ in 0..=rng.below(3) {
      next_id += 1
      editing.add_any_step(edit rng, next_id, layout)
    }

    made = Edit(before, editing.draft)
    reply = save_by_the_rules(edit saved, editing.steps)
    expect lines_of_kind(reply.lines(), "BROKEN")
      == broken_lines(made, Set.of(made.new_reach.keys()))
    for name in lawyers.keys() {
      edit lawyer = lawyers[name]
      (last, notice) = saved.inboxes.next(name, lawyer.sent) else (lawyer.sent, "")
      check_notice(notice.lines(), made, lawyer.watched)
      expect saved.inboxes.next(name, last) is none
      lawyer.sent = last
    }

    // Each clause has a lawyer of its own, and another who watches a third of the contract.
    before = editing.draft
    for item in before.items {
      if lawyers.has("{item.id}") { continue }
      id = existing_clause(saved, "msa", number(item.number)).id
      for name in ["{item.id}", "team {item.id % 3}"] {
        saved.watch("msa", name, id)
        lawyers.get_or_insert(name, Lawyer {}).watched.add(item.id)
      }
    }
  }
}

test "lawyers are told just what the model expects" (seed: u64) { compare_with_model(seed, :body) }

test "lawyers are told just what the model expects, with schedules" (seed: u64) {
  compare_with_model(seed, :schedules)
}

test "lawyers are told just what the model expects, with local definitions" (seed: u64) {
  compare_with_model(seed, :local_terms)
}

// A contract with no broken reference. Nor has it a range from one section to another, since
// shuffling the sections would change what's in that.
fn any_sound_contract(edit rng: Rng, layout: Layout) -> Editing {
  var made = Editing { draft: Draft {} }
  for id in 0..(if layout is :body { 12 } else { 24 }) {
    at = model.any_number(edit rng, layout)
    made.put(model.any_item(edit rng, id, at, layout))
  }

  for item in copy made.draft.items {
    cites = item.cites.filter(cited => {
      made.draft.dangling(item, cited).is_empty()
        and cited.numbers().all(it => model.local(it)[0] == model.local(cited.first)[0])
    })

    made.put(model.Item { ..item, cites })
  }

  made
}

// Makes these moves in turn, or else deletes everything and puts what they would have left.
fn expect_only_renumbering(first: Editing, moves: [(Text, Text)], is_by_put: Bool) {
  var saved = State.new(), second = Editing { draft: first.draft }
  _ = save_edit(edit saved, "nina", "msa", first.steps)
  for clause in saved.contract("msa").clauses { saved.watch("msa", "ann", clause.id) }

  for (from, to) in moves { second.move(from, to, keeps_references: true) }
  if is_by_put {
    gone = first.draft.items.map(it => number(it.number).first_part().text())
    second.steps = Set.of(gone).map(top => delete(top))
      + second.draft.items.map(item => put(item.number, item.text()))
  }

  expect save_by_the_rules(edit saved, second.steps) == "OK 2 0"
  if saved.inboxes.next("ann", 0) is some((_, notice)) {
    expect notice.starts_with("NOTICE 1 renumbered ") and not notice.contains("CHA")
  }
}

test "renumbering a whole contract changes no meaning, by MOVE or by PUT" (
  seed: u64,
  is_by_put: Bool,
) {
  var rng = random.new(seed), order: List<Int> = [1, 2, 3, 4, 5]
  rng.shuffle(edit order)
  away = List.filled_by(5, at => ("{at + 1}", "{at + 11}"))
  back = List.filled_by(5, at => ("{at + 11}", "{order[at]}"))
  expect_only_renumbering(any_sound_contract(edit rng, :body), away + back, is_by_put)
}

const relabelling: List<(Text, Text)> = [
  ("Schedule-1/Part-A", "Schedule-1/Part-C"),
  ("Schedule-1/Part-B", "Schedule-1/Part-A"),
  ("Schedule-1/Part-C", "Schedule-1/Part-B"),
  ("Schedule-1", "Schedule-7"),
  ("Annex-1", "Schedule-1"),
  ("Schedule-7", "Annex-1"),
]

test "relabelling schedules and parts, and moving the body into one, changes no meaning" (
  seed: u64,
  is_by_put: Bool,
) {
  var rng = random.new(seed)
  moves = relabelling + [("1", "Appendix-C/Part-A/5"), ("2", "Appendix-C/3")]
  expect_only_renumbering(any_sound_contract(edit rng, :schedules), moves, is_by_put)
}

test "relabelling schedules and parts that have local definitions changes no meaning" (
  seed: u64,
  is_by_put: Bool,
) {
  var rng = random.new(seed)
  expect_only_renumbering(any_sound_contract(edit rng, :local_terms), relabelling, is_by_put)
}
