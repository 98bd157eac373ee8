// Words the notices for one edit. README.md describes their lines.
import ./changes { Breakage, Change, Comparison, Repointing }
import ./impact { Chain, Impact }
import ./outline { Outline }
import ./redline
import ./refusal { Refusal }

// For all of an edit's notices together, since they're saved in one change to the store.
const max_total_size = 48 << 20

// A chain leaves out a longer start than this if an earlier one has shown it. Otherwise the notice
// for a one-word edit could grow with the square of the contract's length.
const max_repeated_steps = 20

pub type Writer {
  comparison: read Comparison,
  room: Int,
  descriptions: Map<Size, Text> = Map(),  // of the changes, which many lawyers may be sent
}

pub fn Writer.new(comparison: Comparison, room: Int = max_total_size) -> Writer {
  Writer { comparison, room }
}

// Returns the lines between a notice's heading and its END.
pub fn Writer.body(edit self, found: Impact) -> Text fails Refusal {
  before = @comparison.before
  after = @comparison.after
  var body = ""
  for finding in found.findings {
    @add(edit body, @description(finding.change))
    var shown = Set<(Bool, Size)>()
    for chain in finding.chains { @add(edit body, chain_line(@comparison, chain, edit shown)) }
  }

  for breakage in found.breakages { @add(edit body, broken_line(after, breakage)) }
  for (from, to) in found.renumbered {
    @add(edit body, "RENUMBERED {before.clauses[from].number} {after.clauses[to].number}")
  }

  for at in found.unwatched { @add(edit body, "UNWATCHED {before.clauses[at].number}") }
  body
}

fn Writer.add(edit self, edit body: Text, lines: Str) {
  @room -= lines.size + 1
  if @room < 0 {
    fail Refusal(:too_large, "the edit's notices would be too long, so split it up")
  }

  body.add("{lines}\n")
}

fn Writer.description(edit self, change: Size) -> Text {
  if not @descriptions.has(change) {
    @descriptions[change] = describe(@comparison, @comparison.changes[change])
  }

  @descriptions[change]
}

fn describe(comparison: Comparison, change: Change) -> Text {
  match change {
    :added(at) => {
      clause = comparison.after.clauses[at]
      "ADDED {clause.number} {redline.changed_words("", clause.text)}"
    }
    :removed(at) => {
      clause = comparison.before.clauses[at]
      "REMOVED {clause.number} {redline.changed_words(clause.text, "")}"
    }
    :altered(before, after, repointings) => {
      old_text = comparison.before.clauses[before].text
      clause = comparison.after.clauses[after]
      words = if old_text == clause.text {
        redline.opening_words(clause.text)
      } else {
        redline.changed_words(old_text, clause.text)
      }

      details = repointings.flat_map(it => repointing_lines(comparison.after, it))
      (["CHANGED {clause.number} {words}"] + details).join("\n")
    }
  }
}

fn repointing_lines(version: Outline, repointing: Repointing) -> List<Text> {
  ["REPOINTED {repointing.reason}"]
    + repointing.lost.map(at => "LOST {outline_line(version, at)}")
    + repointing.gained.map(at => "GAINED {outline_line(version, at)}")
}

fn outline_line(version: Outline, at: Size) -> Text {
  "{version.clauses[at].number} {redline.opening_words(version.clauses[at].text)}"
}

// `shown` has the clauses in the earlier chains from the same change, and whether those were old.
fn chain_line(comparison: Comparison, chain: Chain, edit shown: Set<(Bool, Size)>) -> Text {
  version = if chain.is_old { comparison.before } else { comparison.after }
  keyword = if chain.is_old { "OLD-CHAIN" } else { "CHAIN" }
  var line = "{keyword} {version.clauses[chain.clauses[0]].number}", first_step = 1
  latest_shown = chain.clauses.find_last_where(at => shown.has((chain.is_old, at)))
  if latest_shown is some(step) and step > max_repeated_steps {
    line.add(" > …")
    first_step = step
  }

  for step in first_step..chain.clauses.size {
    at = chain.clauses[step]
    line.add(" > {version.clauses[at].number} {version.reason(at, chain.clauses[step - 1])}")
    shown.add((chain.is_old, at))
  }

  line
}

pub fn broken_line(version: Outline, breakage: Breakage) -> Text {
  "BROKEN {version.clauses[breakage.at].number} {breakage.reason}"
}
