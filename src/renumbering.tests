// Renumbers random contracts in which many clauses read the same, and expects every clause to stay
// the clause that it was.
import random { Rng }
import ./clauses
import ./edits { Step }
import ./model
import ./samples { contract, delete, move, number, put }

const old_sections = 4
const all_sections = 6

// `path` is a clause's place in its section, and `cites` is another clause's position in the list.
data Drawn { section: Int, path: List<Int>, words: Text, cites: Int? = none }

// A section's number, and the number of the first sub-clause at each level of it.
data Slot { top: Int, first: Int }

// A negotiator may delete everything first, write over the old numbers, send only the numbers whose
// text differs, or move whole sections and write over what's in them.
type Method = afresh | over | differences | moves

// Only the headings differ from each other.
fn any_clauses(edit rng: Rng) -> List<Drawn> {
  texts: List<Text> = ["Not used.", "The Supplier shall:", "See"]
  var drawn = List<Drawn>()
  for section in 0..all_sections {
    drawn.push(Drawn { section, path: [], words: "Heading {section}." })
    for child in 0..rng.below(4) {
      drawn.push(Drawn { section, path: [child], words: texts[rng.below(3)] })
      for item in 0..rng.below(3) {
        drawn.push(Drawn { section, path: [child, item], words: texts[rng.below(3)] })
      }
    }
  }

  old_count = drawn.count(it => it.section < old_sections)
  for edit clause in drawn {
    if clause.words == "See" { clause.cites = rng.below(old_count) }
  }

  drawn
}

fn any_slots(edit rng: Rng) -> List<Slot> {
  var slots = List<Slot>()
  for top in 1..=all_sections { slots.push(Slot { top, first: rng.between(1, 2) }) }
  rng.shuffle(edit slots)
  slots
}

fn Drawn.number(self, slots: [Slot]) -> Text {
  slot = slots[@section]
  "{slot.top}{@path.map(at => ".{slot.first + at}").join("")}"
}

fn Drawn.text(self, drawn: [Drawn], slots: [Slot]) -> Text {
  if @cites is some(at) { "See clause {drawn[at].number(slots)}." } else { @words }
}

fn renumbering(drawn: [Drawn], from: [Slot], to: [Slot], method: Method) -> List<Step> {
  var steps = List<Step>(), current = copy from
  for section in 0..old_sections {
    if method is :afresh { steps.push(delete("{from[section].top}")) }
    if method is :moves { steps.push(move("{from[section].top}", "{section + 100}")) }
  }

  if method is :moves {
    for section in 0..old_sections {
      steps.push(move("{section + 100}", "{to[section].top}"))
      current[section].top = to[section].top
    }
  }

  standing = drawn.filter(it => it.section < old_sections and method is not :afresh)
  for clause in reverse standing {
    is_reused = drawn.any(it => it.number(to) == clause.number(current))
    if not is_reused { steps.push(delete(clause.number(current))) }
  }

  for clause in drawn {
    is_there = clause.cites is none
      and standing.any(it => it.number(current) == clause.number(to) and it.words == clause.words)
    if method is :differences and is_there { continue }
    steps.push(put(clause.number(to), clause.text(drawn, to)))
  }

  steps
}

test "renumbering keeps every watch and every meaning, though clauses read the same" (
  seed: u64,
  method: Method,
) {
  var rng = random.new(seed)
  drawn = any_clauses(edit rng)
  from = any_slots(edit rng)
  to = any_slots(edit rng)
  kept = drawn.filter(it => it.section < old_sections)
  lines = kept.map(it => "{it.number(from)} {it.text(drawn, from)}")
  before = contract(lines.map(line => line[..]))
  found = samples.compare(before, renumbering(drawn, from, to, method))

  // A watch is on an id, so it goes wherever that does.
  for clause in kept {
    was = clauses.find(before.clauses, number(clause.number(from))) else panic("it was put")
    expect found.new_positions[was].map(at => found.after.clauses[at].number.text())
      == clause.number(to)
  }

  expect found.changes.all(change => change is :added(_)) and found.breakages.is_empty()
  expect found.changes.size == drawn.size - kept.size
  expect Set.of(found.after.clauses.map(clause => clause.id)).size == drawn.size
}

test "a clause that MOVE names stays itself, whatever happens to those that read like it" (
  seed: u64,
) {
  var rng = random.new(seed), spots = List.filled_by(12, i => "{i / 3 + 1}.{i % 3 + 1}")
  rng.shuffle(edit spots)
  lines = spots[..6].map(spot => "{spot} See clause 1.") + ["1 Fees", "2 Term"]
  before = contract(lines.map(line => line[..]))
  var steps = List<Step>(), moves = List<(Text, Text)>()
  for at, from in spots[..6] {
    to = spots[at + 6]
    match rng.below(4) {
      0 => steps.push(delete(from))
      1 => steps.push(put(from, "See clause 2."))
      2 => steps.push(put(to, "See clause 2."))
      else => {
        steps.push(move(from, to))
        moves.push((from, to))
        for spot in [from, to] {
          if rng.below(2) == 0 { steps.push(put(spot, "See clause {rng.between(1, 2)}.")) }
        }
      }
    }
  }

  found = samples.compare(before, steps)
  for (from, to) in moves {
    was = clauses.find(before.clauses, number(from)) else panic("it was put")
    expect found.new_positions[was].map(at => found.after.clauses[at].number.text()) == to
  }
}

// What an edit's steps have left at a number. `origin` is its position in the old version, if any.
data Tracked { number: Text, text: Text, origin: Size?, is_named: Bool = false }

test "a clause that MOVE names stays itself and shows its changes, whatever is put anywhere" (
  seed: u64,
) {
  spots: List<Str> = ["1", "1.1", "1.2", "2", "2.1", "3", "Annex-A/1"]
  texts: List<Str> = ["The fee is 100.", "The fee is 110.", "The fee is 150.", "Not used."]
  var rng = random.new(seed)
  for _ in 0..20 {
    lines = spots.filter(_ => rng.below(2) == 0).map(spot => "{spot} {texts[rng.below(4)]}")
    before = contract(lines.map(line => line[..]))
    var steps = List<Step>(), tracked = List<Tracked>()
    for at, it in before.clauses {
      tracked.push(Tracked { number: it.number.text(), text: it.text, origin: at })
    }

    for _ in 0..8 {
      step = any_step(edit rng, spots, texts)
      _ = edits.apply(before, steps + [step]) catch _ { continue }  // The number is free, or taken.
      track(edit tracked, step)
      steps.push(step)
    }

    found = samples.compare(before, steps)
    for it in tracked.filter(it => it.is_named) {
      was = it.origin else continue
      expect found.new_positions[was].map(at => found.after.clauses[at].number.text()) == it.number
      expect found.changes.any(change => change.before() == was)
        == (it.text != before.clauses[was].text)
    }
  }
}

fn any_step(edit rng: Rng, spots: [Str], texts: [Str]) -> Step {
  at = spots[rng.below(spots.size)]
  match rng.below(8) {
    0 => delete(at)
    1..=4 => move(at, spots[rng.below(spots.size)])
    else => put(at, texts[rng.below(texts.size)])
  }
}

fn track(edit tracked: List<Tracked>, step: Step) {
  match step {
    :put(at, text) => if edit tracked.first_where(it => it.number == at.text()) is some(it) {
      it.text = text
    } else {
      tracked.push(Tracked { number: at.text(), text, origin: none })
    }
    :delete(at) => tracked.retain(it => not model.is_within(it.number, at.text()))
    :move(from, to) => for edit it in tracked {
      if not model.is_within(it.number, from.text()) { continue }
      if it.number == from.text() { it.is_named = true }
      it.number = to.text() + it.number[from.text().size..]
    }
  }
}
