// Words the notices for one edit. README.md describes their lines.
import ./changes { Breakage, Change, Comparison, Repointing }
import ./impact { Chain, Finding, Impact }
import ./outline { Outline }
import ./redline
import ./refusal { Refusal }

// For all of an edit's notices together, since they're saved in one change to the store.
const max_total_size = 48 << 20

// A chain leaves out a longer start than this if an earlier one has shown it. Otherwise the notice
// for a one-word edit could grow with the square of the contract's length.
const max_repeated_steps = 20

pub type Writer {
  pub readonly comparison: read Comparison,
  room: Int,
  descriptions: Map<Size, Text> = Map(),  // of the changes, which many lawyers may be sent
}
  claim every change, text in @descriptions { text == describe(@comparison, change) }

pub fn Writer.new(comparison: Comparison, room: Int = max_total_size) -> Writer {
  claim identical(result.comparison, comparison)

  Writer { comparison, room }
}

// Returns the lines between a notice's heading and its END.
pub fn Writer.body(edit self, found: Impact) -> Text fails Refusal {
  claim identical(@comparison, old @comparison)
  claim if succeeds { says(result, @comparison, found) }

  var body = Body {}
  for finding in found.findings {
    @add(edit body, @description(finding.change))
    for i, first_step in first_steps(finding.chains) {
      @add(edit body, chain_line(@comparison, finding.chains[i], first_step))
    }
  }

  for breakage in found.breakages { @add(edit body, broken_line(@comparison.after, breakage)) }
  for (from, to) in found.renumbered { @add(edit body, renumbered_line(@comparison, from, to)) }
  for at in found.unwatched { @add(edit body, unwatched_line(@comparison, at)) }
  body.text
}

// Whether a notice's body has the lines for all of an impact.
pub spec fn says(body: Str, comparison: Comparison, found: Impact) -> Bool {
  found.findings.all(it => shows(body, comparison, it))
    and every it in found.breakages { has_lines(body, broken_line(comparison.after, it)) }
    and every it in found.renumbered { has_lines(body, renumbered_line(comparison, it.0, it.1)) }
    and every at in found.unwatched { has_lines(body, unwatched_line(comparison, at)) }
}

spec fn shows(body: Str, comparison: Comparison, finding: Finding) -> Bool {
  has_lines(body, describe(comparison, finding.change)) and every i, chain in finding.chains {
    has_lines(body, chain_line(comparison, chain, first_steps(finding.chains)[i]))
  }
}

// Whether these are whole lines of the body.
spec fn has_lines(body: Str, lines: Str) -> Bool {
  opaque
  any at in 0..body.size {
    (at == 0 or body[at - 1] == '\n') and appears_at(body, lines + "\n", at)
  }
}

type Body { text: Text = "" }
  claim @text.size == 0 or @text[@text.size - 1] == '\n'

fn Writer.add(edit self, edit body: Body, lines: Str) {
  claim identical(@comparison, old @comparison)
  claim if succeeds { has_lines(body.text, lines) }
  claim every earlier: Text {
    if has_lines(old body.text, earlier) { has_lines(body.text, earlier) }
  }

  @room -= lines.size + 1
  if @room < 0 { fail too_long() }
  body.text.add("{lines}\n")
}

fn Writer.description(edit self, change: Size) -> Text {
  claim identical(@comparison, old @comparison)
  claim if succeeds { result == describe(@comparison, change) }

  if not @descriptions.has(change) {
    @check_room_for(@comparison.changes[change])
    @descriptions[change] = describe(@comparison, change)
  }

  @descriptions[change]
}

// One change's LOST and GAINED lines may come to gigabytes, so they're measured before they're
// kept.
fn Writer.check_room_for(self, change: Change) {
  :altered(_, _, repointings) = change else return
  var size = 0
  for it in repointings {
    size += (it.lost + it.gained).sum(at => outline_line(@comparison.after, at).size)
    if size > @room { fail too_long() }
  }
}

fn too_long() -> Refusal {
  Refusal(:too_large, "the edit's notices would be too long, so split it up")
}

// ## Changes

fn describe(comparison: Comparison, change: Size) -> Text {
  // A clause with a new text is shown under its new number, with the words that have changed.
  claim if comparison.changes.get(change) is some(:altered(before, after, _))
      and comparison.before.clauses.get(before) is some(was)
      and comparison.after.clauses.get(after) is some(now)
      and was.text != now.text {
    result.starts_with("CHANGED {now.number} {redline.changed_words(was.text, now.text)}")
  }

  match comparison.changes[change] {
    :added(at) => {
      clause = comparison.after.clauses[at]
      "ADDED {clause.number} {redline.changed_words("", clause.text)}"
    }
    :removed(at) => {
      clause = comparison.before.clauses[at]
      "REMOVED {clause.number} {redline.changed_words(clause.text, "")}"
    }
    :altered(before, after, repointings) => {
      old_text = comparison.before.clauses[before].text
      clause = comparison.after.clauses[after]
      words = if old_text == clause.text {
        redline.opening_words(clause.text)
      } else {
        redline.changed_words(old_text, clause.text)
      }

      details = repointings.flat_map(it => repointing_lines(comparison.after, it))
      "CHANGED {clause.number} {words}" + details.map(line => "\n{line}").join("")
    }
  }
}

fn repointing_lines(version: Outline, repointing: Repointing) -> List<Text> {
  ["REPOINTED {repointing.reason}"]
    + repointing.lost.map(at => "LOST {outline_line(version, at)}")
    + repointing.gained.map(at => "GAINED {outline_line(version, at)}")
}

fn outline_line(version: Outline, at: Size) -> Text {
  "{version.clauses[at].number} {redline.opening_words(version.clauses[at].text)}"
}

// ## Chains

// For each of one change's chains, the step from which it's spelled out.
fn first_steps(chains: [Chain]) -> List<Size> {
  claim result.size == chains.size

  // Steps are only left out up to a clause that an earlier chain has spelled out.
  claim every i, step in result { step == 1 or is_shown_earlier(chains, result, i, step) }

  var found = List<Size>(), shown = Set<(Bool, Size)>()
  for chain in chains {
    invariant every it in shown { is_spelled_out(chains, found, it.0, it.1) }

    latest = chain.clauses.find_last_where(at => shown.has((chain.is_old, at)))
    first = if latest is some(step) and step > max_repeated_steps { step } else { 1 }
    shown.extend(chain.clauses[first..].map(at => (chain.is_old, at)))
    found.push(first)
  }

  found
}

spec fn is_shown_earlier(chains: [Chain], first_steps: [Size], i: Int, step: Size) -> Bool {
  0 <= i < first_steps.size
    and chains.get(i) is some(chain)
    and chain.clauses.get(step) is some(at)
    and is_spelled_out(chains, first_steps[..i], chain.is_old, at)
}

spec fn is_spelled_out(chains: [Chain], first_steps: [Size], is_old: Bool, at: Size) -> Bool {
  any i, first in first_steps {
    chains.get(i) is some(chain)
      and chain.is_old == is_old
      and first <= chain.clauses.size
      and chain.clauses[first..].has(at)
  }
}

fn chain_line(comparison: Comparison, chain: Chain, first_step: Size) -> Text {
  keyword = if chain.is_old { "OLD-CHAIN" } else { "CHAIN" }
  "{keyword} {steps(comparison.version(chain.is_old), chain.clauses, first_step).join(" > ")}"
}

fn steps(version: Outline, way: [Size], first_step: Size) -> List<Text> {
  require 1 <= first_step <= way.size and way.all(at => at < version.clauses.size)

  // It names the changed clause, marks any gap, and then names every later clause in order, with
  // how that relies on the one before.
  claim result.size == (if first_step == 1 { 1 } else { 2 }) + way.size - first_step
  claim result[0] == version.clauses[way[0]].number.text() and (first_step == 1 or result[1] == "…")
  claim every step in first_step..way.size {
    result[result.size - way.size + step]
      == "{version.clauses[way[step]].number} {version.reason(way[step], way[step - 1])}"
  }

  var words: List<Text> = [version.clauses[way[0]].number.text()]
  if first_step > 1 { words.push("…") }
  for step in first_step..way.size {
    words.push("{version.clauses[way[step]].number} {version.reason(way[step], way[step - 1])}")
  }

  words
}

// ## Other lines

pub fn broken_line(version: Outline, breakage: Breakage) -> Text {
  "BROKEN {version.clauses[breakage.at].number} {breakage.reason}"
}

fn renumbered_line(comparison: Comparison, from: Size, to: Size) -> Text {
  "RENUMBERED {comparison.before.clauses[from].number} {comparison.after.clauses[to].number}"
}

fn unwatched_line(comparison: Comparison, at: Size) -> Text {
  "UNWATCHED {comparison.before.clauses[at].number}"
}
