// What lawyers are told through definitions that are local to a schedule.
import server/scenarios
import ./stage { chains_sent_to_ann, publish, receive, with_contract }

with scenarios

const periods: List<Str> = [
  `Schedule-2/1 In this Schedule, "Period" means a month.`,
  "Schedule-2/2 Bill each Period.",
  `Schedule-3/1 In this Schedule, "Period" means a week.`,
  "Schedule-3/2 Report each Period.",
]

test "a lawyer is told of their own schedule's definition, and not of another's" {
  with_contract(periods, ["Schedule-2/2"], () => {
    expect publish("nina", 1, ["PUT {periods[2].replace("week", "day")}"]) == "OK 2 0"
    expect receive("ann") == ""
    expect publish("nina", 2, ["PUT {periods[0].replace("month", "year")}"]) == "OK 3 0"
    expect receive("ann").lines() == [
      "NOTICE 1 affected msa 3 nina",
      `CHANGED Schedule-2/1 In this Schedule, "Period" means a [-month-]{+year+}.`,
      `CHAIN Schedule-2/1 > Schedule-2/2 uses "Period"`,
      "END",
    ]
  })
}

test "a local definition takes the place of the body's, in every part of its schedule" {
  lines: List<Str> = [
    `1 "Fee" means 5.`,
    "9 Refund the Fee.",
    `Annex-A/1 For the purposes of this Annex, "Fee" means 7.`,
    "Annex-A/Part-B/3 Pay the Fee.",
  ]
  with_contract(lines, ["9", "Annex-A/Part-B/3"], () => {
    expect publish("nina", 1, ["PUT {lines[0].replace("5", "6")}"]) == "OK 2 0"
    expect chains_sent_to_ann() == [`CHAIN 1 > 9 uses "Fee"`]
    expect publish("nina", 2, ["PUT {lines[2].replace("7", "8")}"]) == "OK 3 0"
    expect chains_sent_to_ann() == [`CHAIN Annex-A/1 > Annex-A/Part-B/3 uses "Fee"`]
  })
}

test "a definition is local if a clause above it has the opening" {
  lines: List<Str> = [
    "9 Insure the Site.",
    "Schedule-1/1 IN THIS SCHEDULE:",
    `Schedule-1/1(a) "Site" means Leeds.`,
    "Schedule-1/2 Guard the Site.",
  ]
  with_contract(lines, ["9", "Schedule-1/2"], () => {
    expect publish("nina", 1, ["PUT {lines[2].replace("Leeds", "York")}"]) == "OK 2 0"
    expect chains_sent_to_ann() == [`CHAIN Schedule-1/1(a) > Schedule-1/2 uses "Site"`]
  })
}

test "a definition counts throughout if it's in the body, or has no local opening" {
  lines: List<Str> = [
    `1 In this Schedule, "Rate" means 5.`,
    `Schedule-1/1 "Site" means Leeds in this Schedule.`,
    `Schedule-1/2 In this Part, "Term" means a year.`,
    "Schedule-2/1 The Rate, Site and Term apply.",
  ]
  with_contract(lines, ["Schedule-2/1"], () => {
    for at, (word, term) in [("5", "Rate"), ("Leeds", "Site"), ("year", "Term")] {
      expect publish("nina", at + 1, ["PUT {lines[at].replace(word, "more")}"]) == "OK {at + 2} 0"
      expect chains_sent_to_ann() == ["CHAIN {lines[at].cut(' ').0} > Schedule-2/1 uses \"{term}\""]
    }
  })
}

test "both of a schedule's local definitions of a term count" {
  lines: List<Str> = [
    "Schedule-2/4 Price each Unit.",
    `Schedule-2/Part-A/1 In this Schedule, "Unit" means a box.`,
    `Schedule-2/Part-B/1 In this Schedule, "Unit" means a crate.`,
  ]
  with_contract(lines, ["Schedule-2/4"], () => {
    expect publish("nina", 1, ["PUT {lines[1].replace("box", "bag")}"]) == "OK 2 0"
    expect chains_sent_to_ann() == [`CHAIN Schedule-2/Part-A/1 > Schedule-2/4 uses "Unit"`]
    expect publish("nina", 2, ["PUT {lines[2].replace("crate", "drum")}"]) == "OK 3 0"
    expect chains_sent_to_ann() == [`CHAIN Schedule-2/Part-B/1 > Schedule-2/4 uses "Unit"`]
  })
}

// The contract defines "Services", and Ann watches a use of it in a schedule that has this text
// too.
fn with_local_services(local: Str, scenario: fn()) {
  lines: List<Str> = [
    `1 "Services" means hosting.`,
    "Schedule-2/1 In this Schedule, {local}",
    "Schedule-2/2 Provide the Services.",
  ]
  with_contract(lines, ["Schedule-2/2"], scenario)
}

const new_services = `PUT 1 "Services" means support.`

test "a term that a local clause only quotes still has the contract's definition" {
  with_local_services(`"Extras" means any work (other than the "Services").`, () => {
    expect publish("nina", 1, [new_services]) == "OK 2 0"
    expect chains_sent_to_ann() == [`CHAIN 1 > Schedule-2/2 uses "Services"`]
  })
}

test "a local definition with includes counts beside the contract's" {
  with_local_services(`"Services" includes training.`, () => {
    expect publish("nina", 1, [new_services]) == "OK 2 0"
    expect chains_sent_to_ann() == [`CHAIN 1 > Schedule-2/2 uses "Services"`]
    expect publish("nina", 2, [`PUT Schedule-2/1 In this Schedule, "Services" includes advice.`])
      == "OK 3 0"
    expect chains_sent_to_ann() == [`CHAIN Schedule-2/1 > Schedule-2/2 uses "Services"`]
  })
}

test "a local definition with means doesn't count beside the contract's" {
  with_local_services(`"Services" means training.`, () => {
    expect publish("nina", 1, [new_services]) == "OK 2 0"
    expect receive("ann") == ""
  })
}

test "a local term's plural is a use of it, and of the contract's term that's spelled so" {
  lines: List<Str> = [
    `1 "Services" means hosting.`,
    "9 Buy the Services.",
    `Schedule-2/1 In this Schedule, "Service" means support.`,
    "Schedule-2/2 Provide the Services.",
  ]
  with_contract(lines, ["9", "Schedule-2/2"], () => {
    expect publish("nina", 1, ["PUT {lines[2].replace("support", "advice")}"]) == "OK 2 0"
    expect chains_sent_to_ann() == [`CHAIN Schedule-2/1 > Schedule-2/2 uses "Service"`]
    expect publish("nina", 2, ["PUT {lines[0].replace("hosting", "storage")}"]) == "OK 3 0"
    expect chains_sent_to_ann()
      == [`CHAIN 1 > 9 uses "Services"`, `CHAIN 1 > Schedule-2/2 uses "Services"`]
  })
}

test "a lawyer is told when an opening that's no lead-in takes a term away, or gives it back" {
  lines: List<Str> = ["9 Insure the Site.", "Annex-1 Places.", `Annex-1/1 "Site" means Leeds.`]
  with_contract(lines, ["9"], () => {
    expect publish("nina", 1, ["PUT Annex-1 In this Annex these apply."]).lines()
      == ["OK 2 1", `BROKEN 9 uses "Site"`]
    expect receive("ann").lines() == [
      "NOTICE 1 affected msa 2 nina",
      "CHANGED 9 Insure the Site.",
      `REPOINTED uses "Site"`,
      `LOST Annex-1/1 "Site" means Leeds.`,
      "CHAIN 9",
      `BROKEN 9 uses "Site"`,
      "END",
    ]

    expect publish("nina", 2, ["PUT Annex-1 In this Annex these hold."]) == "OK 3 0"
    expect receive("ann") == ""
    expect publish("nina", 3, ["PUT Annex-1 Places."]) == "OK 4 0"
    expect receive("ann").lines()[2..]
      == [`REPOINTED uses "Site"`, `GAINED Annex-1/1 "Site" means Leeds.`, "CHAIN 9", "END"]
  })
}
