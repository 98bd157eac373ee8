// Says where a number in a schedule is looked for. A place is a schedule or a part. There may be
// many to look in, since a reference needn't name a paragraph's part, and may name a range of them.
import ./clauses { Clause }
import ./numbers { Levels, Number }

// A schedule or a part, and a key that it's found by.
data Entry { key: Text, place: Number }

// One version's schedules and parts, whether or not they have headings. Each list is sorted.
pub type Index {
  schedules: List<Entry>,
  parts: List<Entry>,
  by_paragraph: List<Entry>,  // by the schedule, and the first part of each paragraph's number
}

pub fn Index.new(clauses: [Clause]) -> Index {
  var schedules = Set<Entry>(), parts = Set<Entry>(), by_paragraph = Set<Entry>()
  for clause in clauses {
    if not clause.number.is_in_schedule() { continue }
    levels = clause.number.levels()
    schedule = schedule_of(levels)
    place = place_of(levels)
    schedules.add(Entry { key: schedule.key, place: schedule })
    if levels.part is not none { parts.add(Entry { key: place.key, place }) }
    if levels.clause is some(paragraph) {
      by_paragraph.add(Entry { key: paragraph_key(schedule, paragraph), place })
    }
  }

  Index { schedules: sorted(schedules), parts: sorted(parts), by_paragraph: sorted(by_paragraph) }
}

fn sorted(entries: Set<Entry>) -> List<Entry> { entries.keys().sorted_by(it => it.key[..]) }

fn schedule_of(levels: Levels) -> Number { levels.schedule else panic("it's in a schedule") }

// The part that a number is in, or else its schedule.
pub fn place_of(levels: Levels) -> Number {
  if levels.part is some(part) { part.inside(schedule_of(levels)) } else { schedule_of(levels) }
}

fn paragraph_key(schedule: Number, paragraph: Number) -> Text {
  schedule.key + paragraph.first_part().key
}

// The ends of a range in each place that may have some of it. Both numbers are in schedules, and
// have the same levels. They're the same if there's no range.
pub fn Index.ends(self, first: Number, last: Number) -> List<(Number, Number)> {
  from = first.levels()
  to = last.levels()
  (some(start), some(end)) =
    (from.clause else from.part, to.clause else to.part) else return [(first, last)]
  schedules = named(@schedules, schedule_of(from), schedule_of(to))
  places = if to.clause is none {
    schedules
  } else {
    schedules.flat_map(schedule => match (from.part, to.part) {
      (some(first_part), some(last_part)) =>
        named(@parts, first_part.inside(schedule), last_part.inside(schedule))
      else => between(
        @by_paragraph,
        paragraph_key(schedule, start),
        paragraph_key(schedule, end),
        schedule,
      )
    })
  }

  places.map(place => (start.inside(place), end.inside(place)))
}

fn named(entries: [Entry], first: Number, last: Number) -> List<Number> {
  between(entries, first.key, last.key, last)
}

// The places that are found by the keys from one to the other, in either order. It's just
// `otherwise` if there are none, so that a search that finds nothing counts for something.
fn between(entries: [Entry], first: Str, last: Str, otherwise: Number) -> List<Number> {
  start = entries.partition_point(it => it.key < first and it.key < last)
  end = entries.partition_point(it => it.key <= first or it.key <= last)
  if start == end { return [otherwise] }
  Map.of(entries[start..end], it => (copy it.place.key, it.place)).values()
}
