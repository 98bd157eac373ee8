// Types the same random contract and edit twice, with different apostrophes and hyphens, and
// expects the same clauses to rely on each other, change and break.
import random { Rng }
import ./changes { Comparison }
import ./model { retyped }
import ./samples { contract, move, put }

const names: List<Text> = [
  "Claim", "Third-Party Claim", "Third-Party Claims", "Employer", "Employer's Claim",
  "Owners' Risk", "O'Brien Works", "Rock 'N' Roll", "Owners' Set-Off",
]

const forms: List<Text> = [
  `"#" means this.`,
  `'#' means this.`,
  `# means this.`,
  `Pay us (the "#").`,
  `"#" or "#" means it.`,
  `Pay us, called the '#'.`,
  `A "#" of the # means it.`,
  `Pay the #.`,
  `Pay all #s (and the # or #).`,
  `The #'s limit is the #.`,
]

fn any_text(edit rng: Rng) -> Text {
  var text = ""
  for at, piece in forms[rng.below(forms.size)].split('#').list() {
    if at > 0 { text.add(names[rng.below(names.size)]) }
    text.add(piece)
  }

  text
}

// The edit rewords the first clause, and moves the second under the third.
fn edited(texts: [Text]) -> Comparison {
  lines = List.filled_by(texts.size - 1, at => "{at + 1} {texts[at + 1]}")
  samples.compare(contract(lines.map(line => line[..])), [put("1", texts[0]), move("2", "3.1")])
}

fn repointed(found: Comparison) -> List<(Size, List<Size>, List<Size>)> {
  found.changes.flat_map(change => match change {
    :altered(_, at, repointings) => repointings.map(it => (at, it.lost, it.gained))
    else => []
  })
}

test "the marks that a term is typed with never decide who relies on it" (seed: u64) {
  var rng = random.new(seed), plain = List<Text>(), mixed = List<Text>()
  for at in 0..10 {
    // The ending keeps two clauses from reading the same.
    plain.push("{any_text(edit rng)} Item {at}.")
    mixed.push(retyped(edit rng, plain[at]))
  }

  expected = edited(plain)
  found = edited(mixed)
  expect found.before.edges() == expected.before.edges()
  expect found.after.edges() == expected.after.edges()
  expect repointed(found) == repointed(expected)
  expect found.breakages.map(it => it.at) == expected.breakages.map(it => it.at)
}
