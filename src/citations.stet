// Finds numbered references in a clause's text, such as "clause 4.2", "paragraph (a)", "Schedule 2"
// or "Sections 3, 5 and 7 to 9". runs.stet reads each keyword's list, references.stet and
// ranges.stet join those into references, and owners.stet says whose they are.
part runs, references, ranges, owners

import ./numbers { Kind, Level, Number }
import ./titles
import ./tokens { Token, after_words, begins_with_word, first_word }

// Where an item alone may be. One that's cited as "above" isn't in a sub-clause of the citing
// clause, or in the text that comes after its list.
pub type Direction = anywhere | above(list_end: Size)

// `start` and `end` are where the number is written. If it's one end of a range, `range_start` or
// `range_end` is the other.
pub data Citation {
  number: Number,
  start: Size,
  end: Size,
  range_start: Number? = none,
  range_end: Number? = none,
  owner: Owner = :contract,
  direction: Direction = :anywhere,
}

pub fn Citation.name(self) -> Text {
  if @range_start is some(first) { "{first} to {@number}" } else { @number.text() }
}

// This citation with the schedule or the part that its owner stands for.
pub fn Citation.in_full(self, place: Number) -> Citation {
  Citation {
    number: @number.inside(place),
    start: @start,
    end: @end,
    range_start: @range_start.map(it => it.inside(place)),
    range_end: @range_end.map(it => it.inside(place)),
  }
}

pub fn Citation.only_starts_range(self) -> Bool { @range_end is not none and @range_start is none }

// What a text's references depend on, apart from its words. `kinds` are those of the contract's
// schedules, and any other kind is another document.
pub data Setting { kinds: List<Kind> = [], is_in_schedule: Bool = false }

// A text's references to this contract, in the order that they're written. `wording` is the rest of
// it, which renumbering leaves alone.
pub data Found { citations: List<Citation>, wording: Text }

// The bytes of a text from one offset up to another.
type Cut = (Size, Size)

pub fn find(text: Str, setting: Setting = Setting {}) -> Found {
  var citations = List<Citation>(), cuts = List<Cut>()
  for reference in take read_references(text, setting) {
    cuts.append(reference.cuts + reference.runs.flat_map(run => run.cuts()))
    list_owner = reference.owner(setting)
    direction = reference.innermost().direction(text)
    for citation in take combined(take reference.runs) {
      owner: Owner = if citation.number.is_relative() { :contract } else { list_owner }
      citations.push(Citation { ..citation, owner, direction })
    }
  }

  sort_as_written(edit citations)
  cuts.sort()
  Found { wording: without(text, cuts, citations), citations }
}

// Returns the numbers that a text cites in any document, in the order that they're written.
pub fn find_all(text: Str) -> List<Citation> {
  var found = List<Citation>()
  for run in take read_runs(text) { found.append(take run.list) }
  sort_as_written(edit found)
  found
}

// A caption in the middle of a list may have a list of its own.
fn sort_as_written(edit found: List<Citation>) { found.sort_by(citation => citation.start) }

// A clause's text can't have a control character, so one marks where each citation was. Texts with
// the same wording thus have as many citations.
fn without(text: Str, cuts: [Cut], citations: [Citation]) -> Text {
  var kept = "", at = 0, marked = 0
  for (start, end) in cuts {
    kept.add(text[at..start])
    at = end
    while citations.get(marked) is some(next) and next.start < end {
      kept.push('\n')
      marked += 1
    }
  }

  kept + text[at..]
}
