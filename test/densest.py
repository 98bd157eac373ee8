#!/usr/bin/env python3
"""Runs the built broker on full-sized contracts that are made of nothing but terms or references."""
from broker import LAWYERS, Broker, Client

PLURALS = "".join(f" {word} as" for word in ["at", "by", "for", "in", "of", "on", "to"])


def densest_texts(nina):
    """Contracts of 2 MB in the largest clauses, made of nothing but terms or references."""
    nested = " ".join(f'"{" ".join("A" * size)}" means x.' for size in range(1, 17))
    for name, first, text in [
        ("terms", nested, lambda i: "A " * 16000),
        ("citations", "x", lambda i: "clauses " + "1," * 15000 + "1"),
        ("items", "x", lambda i: "clauses 1" + ".1" * 10 + "(a)" + ",(b)" * 7900),
        ("documents", "x", lambda i: "§9 (a) of the A A A A A A Agreement " * 860),
        ("marks", '"A’s-B" means x.', lambda i: "A's\u2011B " * 4000),
        ("articles", "x", lambda i: '("' + "The " * 7900 + f'T{i}")'),
        ("lists", "x", lambda i: ", ".join(f'a "T{i}x{j}"' for j in range(2200)) + " mean x."),
        ("plurals", "x", lambda i: "(" + " ".join(f'"T{i}x{j}s{PLURALS}"' for j in range(580)) + ")"),
        ("inclusive", "x", lambda i: "§§1-1, inclusive, and 1 per " * 1050),
        ("figures", "x", lambda i: "ten(1)ten (1)" * 2400),
        ("definitions", "x", lambda i: "(" + " ".join(f'"T{i}x{j}"' for j in range(2900)) + ")"),
    ]:
        nina.edit(name, 0, [f"PUT 1 {first}"] + [f"PUT {i} {text(i)}" for i in range(2, 66)],
                  "OK 1 128" if name == "items" else None)
        lawyer = Client(LAWYERS[0])
        assert lawyer.ask(f"WATCH {name} 2").startswith("OK")
        nina.edit(name, 1, [f"PUT 1 {first} More."])


def most_shared(nina):
    """60,000 local terms whose plurals the contract defines, and 500 definitions of one term that
    count beside a local one, for 1,400 clauses that every lawyer watches."""
    def terms(i, ending):
        return " ".join(f'"T{i}x{j}{ending}"' for j in range(2400))

    steps = ["PUT Annex-1 In this Annex these apply."]
    for i in range(25):
        steps += [f"PUT {i} ({terms(i, 's')})", f"PUT Annex-1/1.{i} ({terms(i, '')})",
                  f"PUT Annex-1/2.{i} " + terms(i, "s").replace('"', "")]
    nina.edit("shared", 0, steps)
    assert Client(LAWYERS[5]).ask("WATCH shared Annex-1/2.7").startswith("OK")
    nina.edit("shared", 1, ["MOVE Annex-1/2 99"])

    steps = [f'PUT {i} "Fee" includes {i}.' for i in range(500)]
    steps += ['PUT Annex-1/1 In this Annex, "Fee" includes tax.', "PUT Annex-1/2 All"]
    nina.edit("beside", 0, steps + [f"PUT Annex-1/2.{i} Pay Fee {i}." for i in range(1400)])
    for name in LAWYERS:
        assert Client(name).ask("WATCH beside Annex-1/2").startswith("OK")
    nina.edit("beside", 1, ['PUT 7 "Fee" includes rent.'])


def main():
    with Broker():
        nina = Client("nina")
        densest_texts(nina)
        most_shared(nina)


main()
