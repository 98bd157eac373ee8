#!/usr/bin/env python3
"""Opens data folders that earlier brokers saved.

saved-in-memory is from the last broker to keep its notices in memory.

- "list" is at version 4. Its 9 cites 1(y) to (aa), and lawyer0 watches that. The three edits after
  the first reworded 1(y), and she has acknowledged the first of their notices.
- "forms" has "4 Pay." and "5 See paragraph (z), Article X and Article IV.", which lawyer1 watches.
- "web" has "1 All", and 1.0 to 1.999, which are all "See Article I."

saved-with-article is from the last broker to take an article for part of a term.

- "msa" has '1 This is made with Acme Ltd ("the Supplier").' and "9 The Supplier shall deliver.",
  which lawyer0 watches.

saved-before-schedules is from the last broker to have no schedules.

- "msa" has "7 See Schedule 1 and Exhibit C.", "8 See Schedule 1 to the Companies Act." and "9 See
  paragraph 2 of Schedule 1 of the Escrow Agreement.", which lawyer0 watches.
- "old" is at version 2. Its 102 is "Prices.", and its 9 is "Pay the sums in clause 102.", which
  lawyer1 watches. He hasn't acknowledged the notice that 102 was "Rates." before.
"""
import os
import tarfile

from broker import LAWYERS, Broker, Client


def listen(name):
    lawyer = Client(name)
    assert lawyer.ask("LISTEN") == "OK"
    return lawyer


def has_no_notice(lawyer):
    """A notice would come before this reply."""
    return lawyer.ask("ACK 0") == "OK"


def keeps_notices():
    ann = listen(LAWYERS[0])
    for n, words in [(2, "[-Penalties-]{+Damages+}."), (3, "[-Damages-]{+Fines+}.")]:
        heading = f"NOTICE {n} affected list {n + 1} nina"
        assert ann.notice() == [heading, f"CHANGED 1(y) {words}", "CHAIN 1(y) > 9 cites 1(y)"]
    assert has_no_notice(ann) and has_no_notice(listen(LAWYERS[1]))


def reads_afresh(nina):
    """The new readings reach old watches, and are no change by themselves."""
    assert nina.ask("READ list") == "OK 4 7"
    assert [nina.line().split()[0] for _ in range(7)] == "1(a) 1(b) 1(y) 1(z) 1(aa) 1(bb) 9".split()
    assert Client(LAWYERS[0]).ask("ACK 3") == "OK"
    ann, bob = listen(LAWYERS[0]), listen(LAWYERS[1])
    nina.edit("list", 4, ["PUT 1(b) Levies.", "PUT 1(bb) Dues."])
    nina.edit("forms", 1, ["PUT 6 Law"])
    assert has_no_notice(ann) and has_no_notice(bob)

    nina.edit("list", 5, ["PUT 1(z) Fees."])
    nina.edit("forms", 2, ["PUT 4 Pay now."])
    assert ann.notice()[::2] == ["NOTICE 4 affected list 6 nina", "CHAIN 1(z) > 9 cites 1(y) to 1(aa)"]
    assert bob.notice()[::2] == ["NOTICE 1 affected forms 3 nina", "CHAIN 4 > 5 cites 4"]


def mends_web(nina):
    """Now that "Article I" is followed, this contract has too many dependencies."""
    nina.edit("web", 1, ["PUT 2 Law"], "ERR too-large")
    nina.edit("web", 1, ["DELETE 1.0"])


def finds_supplier(nina):
    ann = listen(LAWYERS[0])
    nina.edit("msa", 1, ["PUT 5 Law"])
    assert has_no_notice(ann)

    nina.edit("msa", 2, ['PUT 1 This is made with Acme Inc ("the Supplier").'])
    assert ann.notice() == ["NOTICE 1 affected msa 3 nina",
                            'CHANGED 1 This is made with Acme [-Ltd-]{+Inc+} ("the Supplier").',
                            'CHAIN 1 > 9 uses "Supplier"']
    assert nina.ask("EDIT msa 3\nDELETE 1\nCOMMIT") == "OK 4 1"
    assert nina.line() == ann.notice()[-1] == 'BROKEN 9 uses "Supplier"'


def follows_schedules(nina):
    ann, bob = listen(LAWYERS[0]), listen(LAWYERS[1])
    assert bob.notice() == ["NOTICE 1 affected old 2 nina", "CHANGED 102 [-Rates-]{+Prices+}.",
                            "CHAIN 102 > 9 cites 102"]
    assert has_no_notice(ann) and has_no_notice(bob)

    nina.edit("msa", 1, ["PUT Schedule-1/2 Uptime is 99%."])
    assert ann.notice() == ["NOTICE 1 affected msa 2 nina", "ADDED Schedule-1/2 {+Uptime is 99%.+}",
                            "CHAIN Schedule-1/2 > 7 cites Schedule-1"]
    assert nina.ask("EDIT msa 2\nPUT 10 See Schedule 3 and Annex 3.\nCOMMIT") == "OK 3 1"
    assert nina.line() == "BROKEN 10 cites Schedule-3"

    nina.edit("old", 2, ["DELETE 102", "PUT Schedule-2 Prices.", "PUT 9 Pay the sums in Schedule 2."])
    assert has_no_notice(ann) and has_no_notice(bob)


def unpack(name):
    """Goes into a new folder, whose ./data is the saved one."""
    os.mkdir(name)
    os.chdir(name)
    with tarfile.open(os.path.join(os.path.dirname(__file__), f"{name}.tar.gz")) as saved:
        saved.extractall()


def main():
    unpack("saved-in-memory")
    with Broker() as broker:
        keeps_notices()
        broker.restart()
        keeps_notices()
        reads_afresh(Client("nina"))
        mends_web(Client("nina"))

    unpack("saved-with-article")
    with Broker():
        finds_supplier(Client("nina"))

    unpack("saved-before-schedules")
    with Broker():
        follows_schedules(Client("nina"))


main()
