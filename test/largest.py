#!/usr/bin/env python3
"""Runs the built broker on the largest contracts that it allows, and kills it along the way."""
import time

from broker import LAWYERS, Broker, Client

CLAUSES = 5000
FILLER = "The parties shall act in good faith and keep proper records of all that they do. "


def chained(first):
    """Steps that put 5,000 clauses of 2 MB in all, each of which cites the one before."""
    steps = [f'PUT {first} "Business Day" means a weekday.', f"PUT {first + 1} Pay in a Business Day."]
    return steps + [f"PUT {first + i} {FILLER * 4}{i} is subject to clause {first + i - 1}. {FILLER[:60]}"
                    for i in range(2, CLAUSES)]


def longest_chain(nina):
    nina.edit("chain", 0, chained(1))
    lawyers = [Client(name) for name in LAWYERS]
    for lawyer in lawyers:
        assert lawyer.ask(f"WATCH chain {CLAUSES}").startswith("OK 1 ")
        assert lawyer.ask("LISTEN") == "OK"

    nina.edit("chain", 1, ['PUT 1 "Business Day" means a holiday.'])
    for lawyer in lawyers:
        heading, words, chain = lawyer.notice()
        assert heading == "NOTICE 1 affected chain 2 nina"
        assert words == 'CHANGED 1 "Business Day" means a [-weekday-]{+holiday+}.'
        assert chain.count(" > ") == CLAUSES - 1
        assert lawyer.ask("ACK 1") == "OK"

    nina.edit("chain", 2, ["DELETE 1"] + [step.replace("weekday", "holiday") for step in chained(2)])
    for lawyer in lawyers:
        assert lawyer.notice() == ["NOTICE 2 renumbered chain 3 nina", "RENUMBERED 5000 5001"]


def most_relative(nina):
    """2 MB of ranges of items alone, each of which is looked for at eleven levels and not found."""
    text = "clauses (0)" + "".join(f"-({item})" for item in range(1, 4700))
    nina.edit("relative", 0, [f"PUT {i}{'.1' * 10} {text}" for i in range(64)], f"OK 1 {64 * 4700}")
    nina.edit("relative", 1, ["PUT 99 Law"])

    # Each of these sees other items before it, so none can use another's search.
    nina.edit("above", 0, [f"PUT {i}{'.1' * 10} {'§(a) above ' * 2700}" for i in range(64)], "OK 1 64")
    nina.edit("above", 1, ["PUT 99 Law"])


def densest_schedules(nina):
    """Up to a million citations of schedules, beside 2,400 of those and 2,400 parts of the first."""
    places = [f"PUT Annex-{i}/1 a" for i in range(2, 2400)]
    places += [f"PUT Annex-1/Part-{i}/{i} b" for i in range(1, 2400)]
    numbers = ",".join(["2"] * 5000)
    for name, text in [
        ("parts", "paragraphs " + "7," * 7500 + "7 of Annex 1"),
        ("combinations", "§1,1,1,1,1 of Annex 2,2,2,2,2 " * 400),
        ("too-many", f"§{numbers} of Parts {numbers} of Annexes {numbers}"),
        ("spelled-out", "§7 to " * 1000 + "§7 of Annex 1"),
    ]:
        nina.edit(name, 0, places + [f"PUT {i} {text}" for i in range(64)])
        assert Client(LAWYERS[4]).ask(f"WATCH {name} 0").startswith("OK")
        nina.edit(name, 1, ["PUT Annex-1/Part-7/7 c", "PUT Annex-2/1 d"])

    # Each of these is looked for in every schedule or part, and found in none.
    alike = [f"PUT Annex-0/Part-{i}/1 e" for i in range(100)]
    for text in ["§9 of Annexes 2 to 2399 " * 1200, "§1(a)" + ",(b)" * 7900 + " of Annex 0"]:
        nina.edit("fruitless", 0, places + alike + [f"PUT {i} {text}" for i in range(64)], "ERR too-large")


def most_local(nina):
    """2,400 schedules with a term of their own beside 170,000 of the contract's, and then one
    schedule with as many local terms, whose 2,400 paragraphs each move to another."""
    def terms(i):
        return "(" + " ".join(f'"T{i}x{j}"' for j in range(2850)) + ")"

    count = 2400
    steps = [f"PUT {i} {terms(i)}" for i in range(60)]
    for i in range(count):
        steps += [f'PUT Annex-{i}/1 In this Annex, "Period" means {i} days.',
                  f"PUT Annex-{i}/2 Bill T0x{i} each Period."]
    nina.edit("local", 0, steps)
    assert Client(LAWYERS[5]).ask("WATCH local Annex-7/2").startswith("OK")
    nina.edit("local", 1, ["DELETE 0", "DELETE Annex-7/1"], f"OK 2 {count + 1}")

    steps = ["PUT Exhibit-A In this Exhibit these apply."]
    steps += [f"PUT Exhibit-A/1.{i} {terms(i)}" for i in range(60)]
    nina.edit("scattered", 0, steps + [f"PUT Exhibit-A/2.{i} Bill T0x{i}." for i in range(count)])
    assert Client(LAWYERS[5]).ask("WATCH scattered Exhibit-A").startswith("OK")
    nina.edit("scattered", 1, [f"MOVE Exhibit-A/2.{i} Annex-{i}/1" for i in range(count)], f"OK 2 {count}")


def most_named(nina):
    """Each of 5,000 clauses is moved, and given the words of the next."""
    nina.edit("named", 0, [f"PUT {i} {FILLER * 4}{i}" for i in range(CLAUSES)])
    lawyer = Client(LAWYERS[5])
    assert lawyer.ask("WATCH named 7").startswith("OK")
    nina.edit("named", 1, [f"MOVE {i} {CLAUSES + i}" for i in range(CLAUSES)]
              + [f"PUT {CLAUSES + i} {FILLER * 4}{i + 1}" for i in range(CLAUSES)])
    assert lawyer.ask("WATCHES named") == "OK 2 1" and lawyer.line().startswith(f"{CLAUSES + 7} ")


def most_dependencies(nina):
    nina.edit("web", 0, [f"PUT 1.{i} Item {i} follows clause 1." for i in range(1000)])
    for name in LAWYERS:
        assert Client(name).ask("WATCH web 1.7").startswith("OK")
    nina.edit("web", 1, ["PUT 1.5 Item five follows clause 1."])
    nina.edit("web", 2, ["PUT 2 See clause 1."], "ERR too-large")


def longest_notice(nina):
    """One lawyer watches all of a chain of 5,000."""
    steps = [f"PUT 1.{i} Item {i} follows clause 1.{i - 1}." for i in range(2, CLAUSES)]
    nina.edit("whole", 0, ["PUT 1 All", "PUT 1.1 Start."] + steps)
    lawyer = Client(LAWYERS[1])
    assert lawyer.ask("WATCH whole 1").startswith("OK")
    nina.edit("whole", 1, ["PUT 1.1 Begin."])
    assert lawyer.ask("ACK 3") == "OK" and lawyer.ask("LISTEN") == "OK"
    assert sum(line.startswith("CHAIN") for line in lawyer.notice()) == CLAUSES - 1


def largest_notices(nina):
    """Every lawyer watches 2 MB of new text, which has to be published in parts."""
    nina.edit("bulk", 0, ["PUT 1 All"])
    for name in LAWYERS:
        assert Client(name).ask("WATCH bulk 1").startswith("OK")
    steps = [f"PUT 1.{i} {i} {FILLER * 390}" for i in range(64)]
    nina.edit("bulk", 1, steps, "ERR too-large")
    nina.edit("bulk", 1, steps[:15])


def most_repointed(nina):
    """Each of one clause's 3,000 ranges loses or gains 1.8 MB of one-word clauses."""
    ranges = "PUT 9000 clauses " + ",".join(f"1-{end}" for end in range(1001, 4001))
    for count in [60, 160]:
        for start, end, broken in [(1, 9999, 3000), (9999, 1, 3001)]:
            name = f"repointed.{count}.{start}"
            steps = [f"PUT {start}.{i} {i}{'w' * (1_800_000 // count)}" for i in range(count)]
            nina.edit(name, 0, steps + [ranges], f"OK 1 {broken}")
            assert Client(LAWYERS[3]).ask(f"WATCH {name} 9000").startswith("OK")
            nina.edit(name, 1, [f"MOVE {start} {end}"], "ERR too-large the edit's notices")


def busiest_clause(nina):
    """3,900 chains for each lawyer end in a clause with a million dependencies. It mustn't matter
    which of its references they come through."""
    times = []
    for name, cited in [("first", "2" + ",1" * 990), ("last", "1," * 990 + "2")]:
        nina.edit(name, 0, [f"PUT 1.{i} a{i}" for i in range(1000)]
                  + [f"PUT 2.{i} b{i}" for i in range(3900)] + [f"PUT 3 clauses {cited}"])
        for lawyer in LAWYERS:
            assert Client(lawyer).ask(f"WATCH {name} 3").startswith("OK")
        began = time.monotonic()
        nina.edit(name, 1, [f"PUT 2.{i} c{i}" for i in range(3900)])
        times.append(time.monotonic() - began)
    assert max(times) < 10 * min(times) + 5, times


def most_twins(nina):
    """Sections that are 12 deep, and differ only in their headings, all move down by one."""
    def sections(first):
        return [f"PUT {first + i}{'.1' * depth} {FILLER * 5 if depth else f'Heading {i}.'}"
                for i in range(CLAUSES // 12 - 1) for depth in range(12)]

    nina.edit("twins", 0, sections(1))
    lawyer = Client(LAWYERS[2])
    assert lawyer.ask(f"WATCH twins 7{'.1' * 11}").startswith("OK")
    nina.edit("twins", 1, [step.replace("Heading", "New") for step in sections(1)[:12]] + sections(2))
    assert lawyer.ask("WATCHES twins") == "OK 2 1" and lawyer.line().startswith(f"8{'.1' * 11} ")


def main():
    with Broker() as broker:
        nina = Client("nina")
        for check in [longest_chain, most_relative, densest_schedules, most_local,
                      most_dependencies, longest_notice, largest_notices, most_repointed,
                      busiest_clause, most_twins, most_named]:
            check(nina)

        broker.restart()
        lawyer = Client(LAWYERS[0])
        assert lawyer.ask("READ chain") == f"OK 3 {CLAUSES}"
        assert [lawyer.line() for _ in range(CLAUSES)][0] == '2 "Business Day" means a holiday.'
        assert lawyer.ask("LISTEN") == "OK"
        assert lawyer.notice()[0] == "NOTICE 2 renumbered chain 3 nina"

        broker.stop()


main()
