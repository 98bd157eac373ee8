#!/usr/bin/env python3
"""Lets notices pile up unread in a broker that has 256 MB of memory."""
from broker import LAWYERS, Broker, Client

MEMORY = "256M"
ITEMS = 4000
LONG = "F" + "e" * 400

# Each contract's term, its other clauses, and the text and the chain of item #.
CONTRACTS = {
    "msa": ("Fee", [], "Pay the Fee for item #.", 'CHAIN 1 > 2.# uses "Fee"'),
    "long": (LONG, [f"PUT 3 Pay the {LONG}."], "See clause 3 for item #.",
             f'CHAIN 1 > 3 uses "{LONG}" > 2.# cites 3'),
}


def pile_up(contract, lawyers, edits):
    """Each edit gives each lawyer a chain to every item."""
    term, others, text, _ = CONTRACTS[contract]
    nina = Client("nina")
    items = [f"PUT 2.# {text}".replace("#", str(i)) for i in range(1, ITEMS + 1)]
    nina.edit(contract, 0, [f'PUT 1 "{term}" means 0.', "PUT 2 Items."] + items + others)
    for name in lawyers:
        assert Client(name).ask(f"WATCH {contract} 2").startswith("OK")
    for version in range(1, edits + 1):
        reply = nina.ask(f'EDIT {contract} {version}\nPUT 1 "{term}" means {version}.\nCOMMIT')
        assert reply == f"OK {version + 1} 0", (version, reply)


def read_back(contract, name, numbers):
    term, _, _, chain = CONTRACTS[contract]
    chains = [chain.replace("#", str(i)) for i in range(1, ITEMS + 1)]
    lawyer = Client(name)
    assert lawyer.ask("LISTEN") == "OK"
    for n in numbers:
        heading = f"NOTICE {n} affected {contract} {n + 1} nina"
        words = f'CHANGED 1 "{term}" means [-{n - 1}-]{{+{n}+}}.'
        assert lawyer.notice() == [heading, words] + chains, n
    assert lawyer.ask(f"WATCHES {contract}").endswith(" 1"), "there was another notice"


def main():
    with Broker(MEMORY) as broker:
        pile_up("msa", LAWYERS[:4], 600)
        broker.restart()
        read_back("msa", LAWYERS[0], range(1, 601))

        # One lawyer's notices come to 400 MB, so no request may hold them all.
        name = LAWYERS[4]
        pile_up("long", [name], 250)
        broker.restart()
        read_back("long", name, range(1, 251))
        assert Client(name).ask("ACK 251").startswith("ERR missing")
        read_back("long", name, range(1, 251))
        assert Client(name).ask("ACK 240") == "OK"
        broker.restart()
        read_back("long", name, range(241, 251))
        read_back("msa", LAWYERS[3], range(1, 601))


main()
