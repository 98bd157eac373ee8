// Makes random edits to a contract, and compares the notices with what the model expects.
import random { Rng }
import ./model { Draft, Reference }
import ./samples { delete, move, number, put }

// An edit as it's being made up.
data Editing { draft: Draft, steps: List<Step> = [] }

fn Editing.put(edit self, take item: model.Item) {
  @steps.push(put(item.number, item.text()))
  @draft.items.retain(it => it.number != item.number)
  @draft.items.push(item)
}

fn Editing.move(edit self, from: Str, to: Str, keeps_references: Bool) {
  if @draft.under(from).is_empty() or not @draft.under(to).is_empty() { return }
  @steps.push(move(from, to))
  for edit item in @draft.items { item.number = moved(item.number, from, to) }
  if not keeps_references { return }
  for item in copy @draft.items {
    cites = item.cites.map(cited => Reference {
      first: moved(cited.first, from, to),
      last: cited.last.map(last => moved(last, from, to)),
    })

    @put(model.Item { ..item, cites })
  }
}

fn moved(text: Str, from: Str, to: Str) -> Text {
  if model.is_within(text, from) { to + text[from.size..] } else { text }
}

fn Editing.add_any_step(edit self, edit rng: Rng, new_id: Int) {
  at = model.any_number(edit rng)
  match rng.below(8) {
    0 if not @draft.under(at).is_empty() => {
      @steps.push(delete(at))
      @draft.items.retain(it => not model.is_within(it.number, at))
    }
    1..=4 => @move(at, model.any_number(edit rng), keeps_references: rng.below(2) == 0)
    else => @put(model.any_item(edit rng, @draft.numbered(at)?.id else new_id, at))
  }
}

fn check_chain(line: Str, before: Draft, after: Draft, mine: Set<Int>) {
  (kind, rest) = line.cut(' ')
  draft = if kind == "OLD-CHAIN" { before } else { after }
  steps = (rest else "").split_text(" > ").map(step => step.cut(' ').0)
  items = steps.map(step => draft.numbered(step) else panic("no such clause"))
  expect model.has_changed(items[0].id, before, after)
  for i in 1..items.size {
    expect draft.relied_on_directly(items[i]).has(items[i - 1].id)
  }

  expect mine.has(items[items.size - 1].id)
}

fn check_notice(lines: [Str], before: Draft, after: Draft, watched: Int) {
  mine = before.covered(watched).union(after.covered(watched))
  relied_on = after.relied_on(mine)
  either = before.relied_on(mine).union(relied_on)
  is_affected = either.any(id => model.has_changed(id, before, after))
  expect is_affected == lines.any(line => line.contains("CHAIN "))
  for line in lines {
    if line.contains("CHAIN ") { check_chain(line, before, after, mine) }
  }

  // Every clause with new words is shown.
  for id in either {
    if before.with_id(id)?.words == after.with_id(id)?.words { continue }
    start = match (before.with_id(id), after.with_id(id)) {
      (some(item), none) => "REMOVED {item.number} "
      (none, some(item)) => "ADDED {item.number} "
      (_, item) => "CHANGED {item?.number else ""} "
    }

    expect lines.count(line => line.starts_with(start)) == 1
  }

  var broken = Set<Text>()
  for item in after.items.filter(it => relied_on.has(it.id)) {
    known = if before.with_id(item.id) is some(was) { before.dangling(was) } else { [] }
    for cited in after.dangling(item) {
      if not known.has(cited) { broken.add("BROKEN {item.number} cites {cited}") }
    }
  }

  reported = lines.filter(line => line.starts_with("BROKEN") and line.contains(" cites "))
  expect reported.map(line => copy line).sorted() == broken.keys().sorted()
  expect (is_affected or not broken.is_empty())
    == (lines.first() is some(heading) and heading.contains(" affected "))
}

test "lawyers are told just what the model expects" (seed: u64) {
  var rng = random.new(seed), saved = State.new(), before = Draft {}, next_id = 0
  var sent = Map<Int, Int>()  // Each clause has a lawyer, who's named by its id.
  for _ in 0..20 {
    var editing = Editing { draft: before }
    for _ in 0..=rng.below(3) {
      next_id += 1
      editing.add_any_step(edit rng, next_id)
    }

    _ = save_edit(edit saved, "nina", "msa", editing.steps)
    for id in sent.keys() {
      (last, notice) = saved.inboxes.next("{id}", sent[id]) else (sent[id], "")
      check_notice(notice.lines(), before, editing.draft, id)
      expect saved.inboxes.next("{id}", last) is none
      sent[id] = last
    }

    before = editing.draft
    for item in before.items {
      if sent.has(item.id) { continue }
      saved.watch("msa", "{item.id}", existing_clause(saved, "msa", number(item.number)).id)
      sent[item.id] = 0
    }
  }
}

test "renumbering a whole contract changes no meaning, by MOVE or by PUT" (seed: u64) {
  var rng = random.new(seed), saved = State.new(), first = Editing { draft: Draft {} }
  for id in 0..12 {
    at = model.any_number(edit rng)
    first.put(model.any_item(edit rng, id, at))
  }

  // Shuffling the sections would change what's in a range that runs from one to another.
  for item in copy first.draft.items {
    dangling = first.draft.dangling(item)
    cites = item.cites.filter(cited => {
      cited.numbers().all(it => not dangling.has(it) and it[0] == cited.first[0])
    })

    first.put(model.Item { ..item, cites })
  }

  _ = save_edit(edit saved, "nina", "msa", first.steps)
  for clause in saved.contract("msa").clauses { saved.watch("msa", "ann", clause.id) }

  var second = Editing { draft: first.draft }, order: List<Int> = [1, 2, 3, 4, 5]
  rng.shuffle(edit order)
  for top in 1..=5 { second.move("{top}", "{top + 10}", keeps_references: true) }
  for at, top in order { second.move("{at + 11}", "{top}", keeps_references: true) }
  if rng.below(2) == 0 {
    gone = first.draft.items.map(it => it.number[..1])
    second.steps = Set.of(gone.map(top => copy top)).map(top => delete(top))
      + second.draft.items.map(item => put(item.number, item.text()))
  }

  expect save_edit(edit saved, "nina", "msa", second.steps) == "OK 2 0"
  if saved.inboxes.next("ann", 0) is some((_, notice)) {
    expect notice.starts_with("NOTICE 1 renumbered ") and not notice.contains("CHA")
  }
}
