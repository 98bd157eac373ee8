import ./edits { Step }
import ./samples { contract, delete, move, put }

// What these steps change and break.
fn summary(lines: [Str], steps: [Step]) -> List<Text> {
  found = samples.compare(contract(lines), steps)
  changed = found.changes.map(change => match change {
    :added(at) => "added {found.after.clauses[at].number}"
    :removed(at) => "removed {found.before.clauses[at].number}"
    :altered(_, at, repointings) => {
      "altered {found.after.clauses[at].number}{repointings.map(it => ": {it.reason}").join("")}"
    }
  })

  changed + found.breakages.map(it => "broken {found.after.clauses[it.at].number}: {it.reason}")
}

const sample: List<Str> = ["1 Pay.", "2 Deliver.", "3 See clause 2."]

test "a clause that's added, removed or reworded has changed, and one that's restated hasn't" {
  expect summary(sample, [
    delete("1"),
    put("2", "Ship."),
    put("3", "See clause 2."),
    put("4", "Law."),
  ]) == ["altered 2", "added 4", "removed 1"]
}

test "renumbering with the references kept up isn't a change" {
  expect summary(sample, [move("2", "7.1"), move("3", "2"), put("2", "See clause 7.1.")]) == []
}

test "another keyword isn't a change, and another caption or joining word is" {
  lines: List<Str> = ["1 Pay.", "2 Deliver.", "3 See clauses 1 (Fees) and 2."]
  expect summary(lines, [put("3", "See Section 1 (Fees) and § 2 of this Agreement.")]) == []
  reworded = each("See clauses 1 (Tax) and 2.", "See clauses 1 (Fees) or 2.")
  expect summary(lines, [put("3", reworded)]) == ["altered 3"]
}

test "a reference that's left behind by renumbering has changed, though its words haven't" {
  expect summary(sample, [move("2", "4"), move("1", "2")]) == ["altered 3: cites 2"]
  expect summary(sample, [move("2", "4"), move("1", "2"), put("3", "Read clause 2.")])
    == ["altered 3: cites 2"]
}

test "a reference that's pointed elsewhere has changed" {
  expect summary(sample, [put("3", "See clause 1.")]) == ["altered 3: cites 1"]
  expect summary(
    ["1 A", "2 B", "3 Clause 1 beats clause 2."],
    [put("3", "Clause 2 beats clause 1.")],
  ) == ["altered 3: cites 2: cites 1"]
  expect summary(
    ["1 Pay (a) rent or (b) tax.", "2 See clause 1(a)."],
    [put("2", "See clause 1(b).")],
  ) == ["altered 2: cites 1(b)"]
}

test "moving a clause into a cited clause or range changes the citation" {
  lines: List<Str> = ["1 A", "3 C", "5 E", "8 See clause 1.", "9 See clauses 1 to 3."]
  expect summary(lines, [move("5", "2")]) == ["altered 9: cites 1 to 3"]
  expect summary(lines, [move("5", "1.1")]) == ["altered 8: cites 1", "altered 9: cites 1 to 3"]
}

test "reordering the clauses within a range doesn't change it, even at its ends" {
  lines: List<Str> = ["1 A", "2 B", "3 C", "9 See clauses 1 to 3."]
  end = each("1", "3")
  expect summary(lines, [move(end, "7"), move("2", end), move("7", "2")]) == []
  expect summary(lines, [put("9", "See clauses 2 to 3.")]) == ["altered 9: cites 2 to 3"]
}

test "relettering a range across (z) or (ii) doesn't change it" {
  labels = samples.letters(40)
  end = each(25, 33, 34, 36)
  lines = labels[..38].map(it => "1({it}) Text {it}.") + ["9 See clauses 1(y) to ({labels[end]})."]
  moves = List.filled_by(38, i => move("1({labels[37 - i]})", "1({labels[38 - i]})"))
  kept_up = put("9", "See clauses 1(z) to ({labels[end + 1]}).")
  expect summary(lines.map(line => line[..]), moves + [kept_up]) == []
}

test "a range has changed if an end names an item of another clause" {
  lines: List<Str> = ["1 A (a) a", "2 B (a) b", "3 C (a) c", "9 See clauses 1(a) to 3(a)."]
  expect summary(lines, [move("1", "7"), move("2", "1"), move("7", "2")])
    == ["altered 9: cites 1(a)"]
  expect summary(lines, [move("3", "7"), move("2", "3"), move("7", "2")])
    == ["altered 9: cites 1(a) to 3(a)"]
  expect summary(lines, [put("9", "See clauses 1 to 3(a).")]) == ["altered 9: cites 1"]
}

test "moving a clause to another lead-in changes it, and to another heading doesn't" {
  steps = [move("1(a)", "2(a)")]
  expect summary(["1 You may:", "1(a) sublet.", "2 You may not:"], steps)
    == ["altered 2(a): continues its lead-in"]
  expect summary(["1 Rights", "1(a) You may sublet.", "2 General"], steps) == []
}

test "a citation is reported when it breaks, and not while it stays broken" {
  expect summary(sample, [delete("2")]) == ["removed 2", "broken 3: cites 2"]
  expect summary(sample, [move("2", "4")]) == ["altered 3: cites 2", "broken 3: cites 2"]
  expect summary(["1 See clause 7."], [put("1", "Read clause 7, and clause 8, yes clause 8.")])
    == ["altered 1", "broken 1: cites 8"]
  expect summary(["1 See clause 7."], [move("1", "2")]) == []
}

test "a term's uses break when it loses its last definition" {
  lines: List<Str> = [`1 "Fee" means rent.`, `2 "Late Fee" means a fine.`, "3 Pay the Late Fee."]
  expect summary(lines, [delete("2")]) == ["removed 2", `broken 3: uses "Late Fee"`]
  expect summary(lines, [put("1", `"Rent" means rent.`)]) == ["altered 1"]
  expect summary(lines, [put("2", `"Late Fees" means fines.`)]) == ["altered 2"]
}

test "swapping one mark for another changes the words, and breaks nothing" {
  lines: List<Str> = [`1 "Buyer’s Kit" means tools.`, "2 Mind the Buyer’s Kit."]
  expect summary(lines, [put("1", `"Buyer's Kit" means tools.`)]) == ["altered 1"]
  expect summary(lines, [put("2", "Mind the Buyer's Kit.")]) == ["altered 2"]
  expect summary(lines, [delete("1"), put("3", `"Buyer's Kit" means saws.`)])
    == ["added 3", "removed 1"]
}

test "dropping an article breaks nothing, though straight and curly quotation marks are mixed" {
  lines: List<Str> = [`1 "Tax", “the Fee” mean 5.`, "2 Pay (see the definition of “the Fee”)."]
  expect summary(lines, [put("1", `"Tax", “Fee” mean 5.`)]) == ["altered 1"]
}

test "a reference to a deleted item breaks, though its clause cites another's item of that label" {
  lines: List<Str> = [
    "1 Do (a) this, (b) that and (c) more.",
    "2 Pay (a) rent, (b) tax and (c) fees. See clause 1(b) and (c).",
    "3 See clause 2(c).",
  ]
  expect summary(lines, [put("2", "Pay (a) rent and (b) tax. See clause 1(b) and (c).")])
    == ["altered 2", "altered 3: cites 2(c)", "broken 3: cites 2(c)"]
}

test "swapping two parts doesn't change a reference to an item that both have" {
  lines: List<Str> = [
    "9 See paragraphs 1 to 4(b) of Annex 1.",
    "Annex-1/Part-A/1 Pay.",
    "Annex-1/Part-A/4 Pay (a) rent and (b) tax.",
    "Annex-1/Part-B/4 Do (a) this and (b) that.",
  ]
  swap = [
    move("Annex-1/Part-A", "Annex-1/Part-C"),
    move("Annex-1/Part-B", "Annex-1/Part-A"),
    move("Annex-1/Part-C", "Annex-1/Part-B"),
  ]
  expect summary(lines, swap) == []
  expect summary(lines, [put("Annex-1/Part-C/4", "Be (b) good.")]) == ["added Annex-1/Part-C/4"]
  expect summary(lines, [put("9", "See paragraphs 1 to 4(a) of Annex 1.")])
    == ["altered 9: cites Annex-1/1 to Annex-1/4(a)"]
}

test "a schedule's own broken reference isn't reported again when the schedule is relabelled" {
  text = each("See paragraph 9.", "See Part C.", "See clauses 8 to 9 of this Part.")
  lines: List<Str> = ["Annex-1/Part-A/1 {text}"]
  expect summary(lines, [move("Annex-1/Part-A", "Annex-1/Part-B"), move("Annex-1", "Exhibit-2")])
    == []
}

test "a missing paragraph is reported once, and apart from a missing clause of that number" {
  expect summary(
    ["Annex-1/1 See clause 9."],
    [put("Annex-1/1", "See clause 9, paragraph 9 and paragraph 9 of Annex 1.")],
  ) == ["altered Annex-1/1", "broken Annex-1/1: cites Annex-1/9"]
}

test "a part's paragraph that's deleted is the schedule's from then on" {
  lines: List<Str> = ["Annex-1/Part-B/1 Pay.", "Annex-1/Part-B/2 See paragraph 1."]
  expect summary(lines, [delete("Annex-1/Part-B/1")])
    == ["removed Annex-1/Part-B/1", "broken Annex-1/Part-B/2: cites Annex-1/1"]
  expect summary(lines + ["Annex-1/Part-A/1 Host."], [delete("Annex-1/Part-B/1")])
    == ["altered Annex-1/Part-B/2: cites Annex-1/1", "removed Annex-1/Part-B/1"]
}

test "a clause that moves into a schedule has changed if its paragraph is now the schedule's" {
  lines: List<Str> = ["1 Pay.", "7 See paragraph 1.", "Annex-1/1 Host."]
  moving = move("7", "Annex-1/2")
  expect summary(lines, [moving]) == ["altered Annex-1/2: cites Annex-1/1"]
  kept_up = each("See clause 1.", "See paragraph 1 of this Agreement.")
  expect summary(lines, [moving, put("Annex-1/2", kept_up)]) == []
}

// ## Local definitions

const periods: List<Str> = [
  "9 No Period is defined here.",
  `Annex-1/1 In this Annex, "Period" means a month.`,
  "Annex-1/2 Bill each Period.",
  `Annex-2/1 In this Annex, "Period" means a week.`,
  "Annex-2/2 Report each Period.",
]

fn broken(lines: [Str], steps: [Step]) -> List<Text> {
  summary(lines, steps).filter_map(line => line.strip_prefix("broken ").map(it => copy it))
}

test "a local term's uses break in just its schedule, and only once" {
  expect summary(periods, [delete("Annex-1/1")])
    == ["removed Annex-1/1", `broken Annex-1/2: uses "Period"`]
  expect broken(periods[2..], [put("Annex-1/2", "Bill a Period."), delete("Annex-2/1")])
    == [`Annex-2/2: uses "Period"`]
}

test "a use goes between a local definition and the contract's without breaking" {
  lines = periods + [`1 "Period" means a year.`, "Annex-3/2 Audit each Period."]
  expect summary(lines, [delete("Annex-1/1")])
    == [`altered Annex-1/2: uses "Period"`, "removed Annex-1/1"]
  expect summary(lines, [put("Annex-3/1", `In this Annex, "Period" means a day.`)])
    == ["added Annex-3/1", `altered Annex-3/2: uses "Period"`]
  expect broken(lines, [delete("1")]) == [`9: uses "Period"`, `Annex-3/2: uses "Period"`]
}

test "a use keeps the contract's definition beside a local one without means" {
  lines: List<Str> = [
    `1 "Fee" means 5.`,
    "9 Pay the Fee.",
    `Annex-1/1 In this Annex, "Fee" includes tax.`,
  ]
  expect summary(lines, [move("9", "Annex-1/9")]) == [`altered Annex-1/9: uses "Fee"`]
  expect summary(lines, [move("1", "Exhibit-A/1"), move("Annex-1", "Schedule-1")]) == []
}

test "a definition that's reworded to be local breaks the uses outside its schedule" {
  lines: List<Str> = ["9 Insure the Site.", `Annex-1/1 "Site" means Leeds.`, "Annex-1/2 Any Site."]
  expect summary(lines, [put("Annex-1/1", `In this Annex, "Site" means Leeds.`)])
    == ["altered Annex-1/1", `broken 9: uses "Site"`]
}

test "a use breaks when it or its local definition leaves the schedule" {
  expect broken(periods, [move("Annex-1/2", "5")]) == [`5: uses "Period"`]
  expect broken(periods, [move("Annex-1/1", "Annex-2/3")]) == [`Annex-1/2: uses "Period"`]
}

test "relabelling or swapping schedules with local definitions changes and breaks nothing" {
  away = move("Annex-1", "Exhibit-A")
  expect summary(periods, [away]) == []
  expect summary(periods, [away, move("Annex-2", "Annex-1"), move("Exhibit-A", "Annex-2")]) == []
}

test "a new clause's use is broken if its own schedule has just lost the term" {
  text = "Pay each Period."
  expect broken(periods, [delete(each("Annex-1/1", "Annex-1")), put("Annex-1/3", text)]).last()
    == `Annex-1/3: uses "Period"`

  relabelled = [move("Annex-1", "Annex-5"), put("Annex-1/3", text), put("Annex-5/3", text)]
  expect broken(periods, relabelled) == []
  expect broken(periods, relabelled + [delete("Annex-5/1")])
    == [`Annex-5/2: uses "Period"`, `Annex-5/3: uses "Period"`]

  joined = [move("Annex-1/2", "Annex-3/1"), put("Annex-3/3", text)]
  expect broken(periods + ["Annex-3/2 Host."], joined) == [`Annex-3/1: uses "Period"`]
}

test "a clause has changed if a move takes its local term away, or gives it one" {
  expect summary(periods, [move("Annex-1/2", "5")])
    == [`altered 5: uses "Period"`, `broken 5: uses "Period"`]
  expect summary(periods, [move(each("9", "Annex-1/2"), "Annex-2/3")])
    == [`altered Annex-2/3: uses "Period"`]
  expect summary(periods, [move("Annex-1/1", "1")]) == [`altered 9: uses "Period"`]
}

test "a clause has changed if a move gives its plural a local definition too, or takes that away" {
  singular = each(`2 "Fee" means 6.`, "2 Law")
  lines: List<Str> = [`1 "Fees" means 5.`, singular, `Annex-1/1 In this Annex, "Fee" means 7.`]
  expect summary(lines + ["9 Pay Fees."], [move("9", "Annex-1/9")])
    == [`altered Annex-1/9: uses "Fee"`]
  user = lines + ["Annex-1/9 Pay Fees."]
  expect summary(user, [move("Annex-1/9", "9")]) == [`altered 9: uses "Fee"`]
  expect summary(user, [move("Annex-1/1", "3")]).has(`altered Annex-1/9: uses "Fee"`)
  expect summary(user, [move("Annex-1", "Annex-2"), move("1", "Annex-2/5")]) == []

  // The words still have a definition, so nothing is broken.
  expect broken(user, [delete(each("1", "Annex-1/1"))]) == []
}

test "a clause that uses no local term moves into or out of a schedule unchanged" {
  lines = periods + [`1 "Fee" means 5.`, "2 Pay the Fee.", "Annex-1/3 Refund the Fee."]
  expect summary(lines, [move("2", "Annex-2/3"), move("Annex-1/3", "3")]) == []
}

test "a clause has changed if a move makes another term the longest" {
  lines: List<Str> = [`1 "Fee" means 5.`, `Annex-1/1 In this Annex, "Late Fee" means 7.`]
  expect summary(lines + ["9 Pay the Late Fee."], [move("9", "Annex-1/9")])
    == [`altered Annex-1/9: uses "Late Fee"`]
  expect summary(lines + ["Annex-1/9 Pay the Late Fee."], [move("Annex-1/9", "9")])
    == [`altered 9: uses "Late Fee"`, `broken 9: uses "Late Fee"`]
}

test "a term that's named after its schedule is relabelled with it, local or not" {
  definition = "{each("", "In this Annex, ")}\"Annex 1 Work\" means hosting."
  lines = ["Annex-1/1 {definition}", "Annex-1/2 Do the Annex 1 Work."]
  expect summary(lines.map(line => line[..]), [
    move("Annex-1", "Annex-2"),
    put("Annex-2/1", definition.replace("1", "2")),
    put("Annex-2/2", "Do the Annex 2 Work."),
  ]) == []
}
