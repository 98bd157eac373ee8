# Clauses Changed From Afar

A one-word change to a definition can alter a clause forty pages away. This broker tells a lawyer when that happens to a clause of theirs.

Negotiators publish edits to a contract over TCP, and lawyers watch the clauses that they're responsible for. The broker finds the defined terms and numbered references in the text, and follows them through any number of steps. It sends each affected lawyer one notice, with the changed words, the chain that leads to their clause, and any newly broken references. Renumbering that leaves every reference pointing at the same text isn't reported as a change of meaning.

## Try it
Build the broker, and start it with two people. Nina is a negotiator, and Ann is a lawyer.

    stet build
    TOKENS=nina:nina-0123456789abcdef,ann:ann-0123456789abcdef NEGOTIATORS=nina \
      tmp/main --listen 127.0.0.1:7400 --data "$(mktemp -d)"

Once it says that it's listening, run the rest in bash, in a second terminal. Any line client would do as well, such as `nc`. First Nina connects, and publishes a contract called msa:

    exec 3<>/dev/tcp/127.0.0.1/7400
    printf '%s\n' 'LOGIN nina-0123456789abcdef' 'EDIT msa 0' \
      'PUT 1.1 "Business Day" means any day but a Sunday.' \
      'PUT 4.2 Invoices are due in 10 Business Days.' \
      'PUT 9.1 The Supplier may terminate if clause 4 is breached.' \
      'COMMIT' >&3
    head -n 2 <&3

Ann connects too, watches clause 9.1, and listens for notices:

    exec 4<>/dev/tcp/127.0.0.1/7400
    printf '%s\n' 'LOGIN ann-0123456789abcdef' 'WATCH msa 9.1' 'LISTEN' >&4
    head -n 3 <&4

Nina changes one word of the definition, in an edit to version 1, and Ann reads what arrives:

    printf '%s\n' 'EDIT msa 1' 'PUT 1.1 "Business Day" means any day but a holiday.' 'COMMIT' >&3
    head -n 4 <&4

Ann's clause doesn't mention a Business Day, but it cites a clause that does, so she is sent this:

    NOTICE 1 affected msa 2 nina
    CHANGED 1.1 "Business Day" means any day but a [-Sunday-]{+holiday+}.
    CHAIN 1.1 > 4.2 uses "Business Day" > 9.1 cites 4
    END

The broker keeps that notice, and sends it again whenever she listens, until she replies `ACK 1`.

## What's proved, and what's only tested
**Reading a clause's text is only tested.** That's how the broker finds definitions, terms and references, and what each points at. If it misreads a clause, a lawyer can miss a change, and no proof rules that out.

Starting from what was read, these are proved:
- An edit is only saved along with a notice for each lawyer whose clause it affects, by any number of steps, even where references go in a circle.
- That notice has a line for each such change, and for each reference that their clause relies on and that was found to be newly broken. Its chains follow references that were read from the text.
- If an edit adds, removes and rewords no clause, and each reference and term still points at the same text, nobody is told of a change of meaning.
- Where terms that were found overlap, one only loses to another that's at least as long.
- Only a negotiator can edit, and only on top of the version that they name.

Other things are only tested too. They include signing in, who counts as a negotiator, telling apart clauses that read the same, marking the changed words, sending the notices, and surviving a crash. [The proofs in full](#the-proofs-in-full) gives each rule's exact terms.

To check the proofs and run all of the tests, run `stet prove --thorough` and then `stet test --thorough --scripts`.

## Known limits
The broker follows set forms of words, and misreads some everyday drafting. The limits that can cost a lawyer a notice come first. [What it finds in the text](#what-it-finds-in-the-text) gives the forms that are followed, and a few more that aren't.

1. **An amount can be read as a clause.** "Clause 4 to 30 Business Days" and "clause 4 to 5 million euros" are taken for ranges. That brings false chains and `BROKEN` lines, and a change to such an amount can pass for renumbering, with no notice.
2. **Some definitions define nothing,** so their users aren't told. Examples are `"A" and "B" each have the meaning` or `shall have the respective meanings`, `Notice to Proceed means`, `U.S. Person means`, `Fee. Fee means`, `Business Day: a weekday`, `In this Schedule, Period means` or `"Period" is`, `«Fee»`, `"[Rate]"` and `“ Fee ”`.
3. **Some uses of a term aren't found.** "Cargoes" and "Indices" aren't plurals, and a term that's defined in capitals misses "PARTIES" for "PARTY" and "Business Day" for "BUSINESS DAY". A ligature such as "ﬁ" hides a term, and `‘Sellers’ Solicitors’` only defines "Sellers".
4. **A quoted term can be taken for a definition.** After `(other than the "Services")`, deleting the real definition gives no `BROKEN` line. A paragraph that begins `"Fee" is payable` doesn't rely on its schedule's local "Fee".
5. **Some references aren't followed,** such as "Clause(s) 3", "clause [3]", "Schedule No. 2" and `Exhibit "A"`. Nor is the lead-in `[The Supplier shall not:]`, or "clause 3 of the Prohibited Act" where that's a defined term. "Paragraphs (a) to (c), inclusive of VAT" is ignored, though "paragraphs (a) to (c) above, inclusive of VAT" is followed.
6. **Some lists end early.** Only the 3 is cited by "neither clause 3 nor 4", "clauses 3 [and 4]", "clauses 3 up to and including 5" and "Sections 3 “Fees”, 4". A caption of over 100 bytes also ends its list.
7. **Some references point at the wrong text.** "Clauses 3 to 5, inclusive of Schedule 2" cites the schedule's paragraphs, and "Section 2 above" in an Exhibit cites the body. "Section 4 (a)" cites all of 4, so swapping its items goes unreported. "SECTION 4(B)" misses 4(b), "Sections 4.1-3" misses 4.2, and "Section 4.0" misses 4.1. A bare "(a) above" is taken for an item of its own clause, and hides the (a) that "paragraph (a)" means there.
8. **Reordering a list is only renumbering,** even if it's an order of precedence.
9. **Some notices are false alarms.** "Schedule 1 – 24/7 Support" and "Section 5-1401" are ranges, "shall schedule 2 meetings" and "Section 4 of ERISA" are references to this contract, and "Los Angeles" uses "Loss". Changing a sub-clause's first word from "clause" to "Section" can cut it from its lead-in, which is reported as a change. So is renumbering clauses that read the same and have no parent, if you only `PUT` the texts that differ.
10. **Once memory is full,** `READ` or an edit of a large contract may lose its connection with no reply, even if the edit only deletes.

## Reference
The rest of this page is for looking things up. NOTES.md has the rules that must always hold, and the finest points.

- [Requests](#requests) and [Notices](#notices) give the protocol.
- [Running a broker](#running-a-broker) and [Sizes](#sizes) are for whoever looks after one.
- [What it finds in the text](#what-it-finds-in-the-text), [Schedules](#schedules) and [Which clause is which](#which-clause-is-which) say how a contract and its edits are read.
- [The proofs in full](#the-proofs-in-full) says what is proved, checked and tested.

### Requests
A request is a line of UTF-8, and gets `OK …` or `ERR code detail`.

| Request | Reply | Notes |
|-|-|-|
| `LOGIN token` | `OK name` | It has to come first. |
| `READ contract` | `OK version n`, and n clauses | It lists the contract's clauses. |
| `EDIT contract version`, steps, `COMMIT` | `OK version n`, and n `BROKEN` lines | A new contract is at version 0. `ABORT` in place of `COMMIT` drops the edit. |
| `WATCH contract number` | `OK version opening-words` | It covers sub-clauses, and follows the clause when it's renumbered. |
| `UNWATCH contract number` | `OK` | It ends a watch. |
| `WATCHES contract` | `OK version n`, and n clauses | It lists the clauses that you watch. |
| `LISTEN` | `OK` | Unacknowledged notices follow, and then new ones, between replies. |
| `ACK n` | `OK` | It forgets your notices up to n. Send it before `LISTEN` to skip those you've seen. |

An edit's steps are `PUT number text`, `DELETE number` and `MOVE from to`, each on its own line. They run in order, all or none, and get one reply. `DELETE` and `MOVE` take sub-clauses along. The broker never rewrites a reference, so when you renumber, `PUT` the citing clauses in the same edit.

Wherever a number goes, so may [a schedule, a part or a paragraph](#schedules). To renumber and reword in one edit, `MOVE` each clause, so that the broker knows [which is which](#which-clause-is-which).

The codes are `bad`, `denied`, `missing`, `taken`, `stale` (the contract is at another version), `too-large`, `busy`, `down` (the save failed) and `unknown`. After `down` or no reply, it's safe to send an edit again: if it was saved, you get `stale`.

### Notices
A notice runs from `NOTICE n kind contract version author` to `END`. Its kind is `affected`, or `renumbered` if no meaning has changed.

| Line | Says |
|-|-|
| `CHANGED`, `ADDED` or `REMOVED number words` | A clause that yours relies on, or your own, with `[-old-]{+new+}` words. The text's own brackets, braces and backslashes get a backslash. |
| `REPOINTED reference`, then `LOST` and `GAINED number words` | A reference in that clause now points at other text. |
| `CHAIN number > number how > …` | How that change leads to your clause. A lone `…` stands for the start of an earlier chain. |
| `OLD-CHAIN …` | The same for a chain that the edit cut, by the old numbers. |
| `BROKEN number reference` | That clause newly cites a number that isn't there, or uses a term that has lost its definition. |
| `RENUMBERED old new` | A clause of yours has a new number. |
| `UNWATCHED number` | A clause that you watched was removed. |

### Running a broker
TOKENS has a `name:token` for each person, and real tokens should be random. NEGOTIATORS names those who may edit. Everything is saved in ./data, or the folder that `--data` names. There's no encryption, so beyond one machine put it behind a TLS tunnel.

When a lawyer leaves, end their watches and acknowledge their notices before you withdraw their token. Sign in with it, `UNWATCH` what `WATCHES` lists in each contract, and then `ACK` the last notice that `LISTEN` brings. Otherwise their notices go on growing until the disk is full.

The first start on data from a broker that kept notices in memory moves them to disk. That broker can't open the folder afterwards, so copy it first if you may want to go back. Nor can a broker from before schedules read a contract that has one.

### Sizes
A contract may have 5,000 clauses, 2 MiB of text and a million direct dependencies, and a clause 32 KiB. Where a number is looked for in several parts or schedules, each fruitless search after the first counts as a dependency. An edit may have 20,000 steps, 4 MiB of text and 48 MiB of notices. An edit to a full-sized contract with 100 watchers takes about a quarter of a second, and the densest text that we tried took about 10 seconds and up to 1 GB of memory. Other writes wait meanwhile. Contracts and watches are kept in memory as well as on disk, and when that's full, edits get `down` or lose their connection.

Waiting notices are kept on disk, and only its size limits them. While an edit is being saved, its own notices take about four times their size in memory. So with `STET_MEMORY=256M`, an edit with over about 12 MB of notices may be cut off unsaved. The store also holds up to 350 MB of the disk in reserve.

### What it finds in the text
- **Definitions:** `"Fee" means …`, `"Fee", "Rate" and "Tax" have the meanings …` and the like, `(the "Supplier")`, and a clause that begins `"Fee" …` or `Fee means …`. A term has up to 16 words and marks. A capitalized term in quotation marks is also defined:
  - after "called", "known as" or "referred to as", perhaps with "the", "this", "a" or "an". Only the first term after those is, and "referred to herein as" doesn't count.
  - if "means" (but not "means of") or "shall mean" follows it, as in `An "Affiliate" of a party means`. There may be up to twelve words between, and no full stop, semicolon or other quotation. The point of "4.2" isn't a full stop, but that of "Ltd." or "cl." is.
- **An article in the quotation marks:** `("the Supplier")` is read as `("Supplier")`, in every form of definition and mention. So the term is found after any article or none, lines name it `"Supplier"`, and the article doesn't count towards its length. Adding or dropping the article is a change of words, but breaks no use. The articles are "the", "this" and "an", in any case, and a small "a", and a capitalized word has to follow. So `"A Shares"`, `"the goods"` and `"the 2020 Plan"` keep their first word, and are only found with it. So does `The Goods means …`, which has no quotation marks.
- **An article before the quotation marks** gives the same terms, as in `the "Buyer" and the "Seller" mean`, but for two cases. `"The Goods" are …` begins its clause with a quotation and so is a definition, while `The "Goods" are …` isn't. And `"Tax", "the Fee"` is a list, while `"Tax", the "Fee"` is only one if another term follows.
- **Mentions:** `(see the definition of "Fee")` and `(within the meaning of "Fee")` are uses, and not definitions.
- **Uses of a term:** whole words in the same case, or its plural, singular, possessive or capitals. The longest term wins. Within a term, ' and ’ are the same mark, and so are -, U+2010 and U+2011. A chain names the term as its definition writes it. The text is kept as it was put, so swapping one mark for another is still a change of words.
- **Plurals:** a term may be plural or singular on its last word, or on the word before "at", "by", "for", "in", "of", "on" or "to", as in "Changes in Law". A term that ends in "(s)", such as "Product(s)", is also used by its singular and its plural. The longest term still wins, and lines name it as its definition writes it. Irregular plurals, such as "Children", aren't found.
- **References:** clause, section, article, paragraph, §, or cl., Sec., Art. or para. with its full stop, in any case and singular or plural, and a number such as 4, 12A or 4.2(b)(iii), with lists and ranges: `clauses 3, 5 and 7 to 9` or `SECTION 3 THROUGH SECTION 5`. Commas around a range's "inclusive" make no difference to what's cited, or to whose document it is. A reference covers sub-clauses. Its keyword isn't wording, so changing "clause 4" to "Section 4" changes no meaning.
- **Amounts:** a number with a unit ends a list, and isn't cited, as in `clause 4 to 500 per month`. But if the list's keyword is plural, "per" or "working" doesn't cut off the number or label before it, except in "per cent", "working day" and "working hour", and their plurals. So `Schedules 1 and 2 per month` cites both.
- **Roman numerals:** after Article, Section, Art. or Sec., a numeral in capitals from I to XXXIX is that number, so `Article IV.2` gives `cites 4.2`. A clause's own number is always put in digits.
- **An item alone:** `paragraph (a) above` or `sub-clauses (b)(i) to (iii)`. In 4.2(b), "(a)" is the first there is of 4.2(b)(a), 4.2(a) and 4(a), as a clause or as an item inside one's text. If "above" follows it or its list, it passes over the citing clause's sub-clauses, and over the items that come later in its text. Lines name it as in `cites (a)`. It's ignored if "of" follows, other than "of this", so `paragraph (a) of clause 4` cites just 4. Its label is a number, one or two letters, a repeated letter or a Roman numeral, so `this clause (below)` and `clause(s)` cite nothing.
- **Figures:** digits in parentheses directly after a number in words, as in "one (1)" or "twenty-one (21)", are never an item.
- **Lead-ins:** a sub-clause relies on a clause above it that ends in a colon or a dash. If it begins with a lower-case letter, it also relies on its parent, however that ends. So "Sell the goods" or "30 days later" needs the colon.
- **The order of labels:** (aa) to (zz) come after (z), and (aaa) after those, in either case. (ii), (iii), (xx) and (xxx) are listed among the Roman numerals. But a range takes (ii) for a doubled letter if the same list has (hh), and likewise the other three, unless both of its ends are Roman numerals. Other labels, such as (ab), are in alphabetical order.

It doesn't follow "the previous clause", "clause IV", "Article XL" or "para 4".

A reference, with its whole list or range and any captions, is to **another document** when:
- it names a kind of schedule that neither version of the edit has: `paragraphs 2 and 7 (Rates) of Part B of Schedule 1`, in a contract with only Annexes or none
- it's "of" a schedule with no label: `paragraph 2 of the Schedule`
- "of the" follows it, and then a title of two or more capitalized words that ends in Agreement or Contract: `clause 4 of the Escrow Agreement`
- "GDPR" or "UK GDPR" follows it directly, or "U.S.C." or "C.F.R." comes directly before its § or Sec.
- it names a statute: `section 1159 of the Companies Act`
- it names a schedule that's "of" or "to" such an agreement or a statute: `Schedule 1 to the Companies Act`

Such a reference relies on no clause and is never broken. Its number is part of the wording, so changing it changes the clause. Every other reference is to this contract, unless it's an item alone that's ignored. So a contract has to call itself "this …" or "the Agreement": `clause 4 of this Services Agreement` is followed, and `clause 4 of the Services Agreement` isn't.

### Schedules
A schedule is numbered `Schedule-2`, a part `Schedule-2/Part-B`, and their paragraphs `Schedule-2/4.1(a)` and `Schedule-2/Part-B/4`. Each is a clause like any other, and a sub-clause of what comes before its slash. To watch a whole schedule, it needs a clause of its own, such as `PUT Schedule-2 Prices.`

The kinds are Annex, Appendix, Attachment, Exhibit and Schedule. A label is a whole number of up to six digits, a capital letter or a Roman numeral up to XXXIX. It's kept as written, so Annex-IV isn't Annex-4. `READ` lists the body, and then the kinds in that order. Numbers come before other labels, which are ordered as items are, and a schedule's own paragraphs come before its parts.

`MOVE` takes a schedule to a schedule, a part to a part, and a clause or paragraph to a clause or paragraph. Any other is `bad`. A clause can still become a schedule if you `DELETE` it and `PUT` its text there.

These references are followed, with captions, lists and ranges at each level. A kind or "Part" may be in any case, or plural.

| Written | Cites |
|-|-|
| Schedule 2 | `Schedule-2` |
| Part B of Schedule 2, or Schedule 2, Part B | `Schedule-2/Part-B` |
| paragraph 4 of Schedule 2, or Schedule 2, paragraph 4 | `Schedule-2/4`, which is the 4 of every part too |
| paragraph 4 of Part B of Schedule 2, or Schedule 2, Part B, paragraph 4 | `Schedule-2/Part-B/4` |

| Written inside a schedule | Is |
|-|-|
| Part B, or paragraph 4 of Part B | that schedule's |
| paragraph 4, or para. 4 | the citing part's if that has a 4, and else the schedule's |
| clause 4, or any other keyword | the body's |
| any of those, and then "of this Schedule" (or its kind), "of this Part" or "of this Agreement" | whose it says |

A reference relies on just what it names, with sub-clauses, and is broken if that's missing.

Relabelling schedules, parts or paragraphs is renumbering, and so is moving a clause into or out of a schedule. The part and the schedule that a reference names aren't wording, so "clause 7" may become "paragraph 1 of Schedule 3". Its captions are wording.

The forms have these limits:
- Any keyword may come before "of", but only "paragraph" or "para." after the comma. `Schedule 2, clause 4` cites all of Schedule 2 and the body's 4. So, in the body, do `Schedule 2 paragraph 4` and `paragraph 4 in Schedule 2`.
- A list that says its keyword again is two references. In the body, `paragraph 3 and paragraph 4 of Schedule 2` cites clause 3, so write `paragraphs 3 and 4`. But `Part A and Part B of Schedule 2` is followed there, and `paragraph 3 to paragraph 5 of Schedule 2` anywhere.
- A range stays within one kind of schedule. If its ends are in different places, as in `clause 3 to paragraph 5 of Schedule 2`, only the ends are cited.
- Lists at several levels, as in `paragraphs 1 and 2 of Schedules 3 and 4`, may make 25 numbers, and a range counts as two. Past that, the reference cites all of its outermost list, and its other numbers are wording.
- `Schedule 2A`, `Schedule 2.1` and `Exhibit A-1` have no label that can be published, so they're other documents. `Sch. 2` and `Schedule-2` aren't followed in a text.
- Schedules don't nest, so `Annex 1 to Schedule 2` cites Annex-1 and Schedule-2.

#### Local definitions
A definition in a schedule is local if its clause, or one that it's a sub-clause of, begins with either of these:
- `In this Schedule`
- `For the purposes of this Schedule`

They may be in any case, and any kind may stand for "Schedule". No other opening counts, not even "In this Part", "In this clause" or "For the purpose of this Schedule". Nor do those two in the body, or after a heading in the same clause. Every definition that isn't local counts throughout the contract.

A local definition counts only in its own schedule, with all of its parts. If the schedule has two of the same term, both count. Lines name a local term as they name any other.

It takes the place of the contract's definition only if it defines that term with "means" or "mean". Any other local definition, such as one in parentheses or with "includes" or "has the meaning", counts beside the contract's.

In its schedule, a local term's plural or singular is a use of it even if the contract defines that form. Both definitions then count, so "the Services" may rely on a local "Service" and on the contract's "Services".

So a move into or out of a schedule is more than renumbering if it gives a term another definition, or leaves it with none. The clause that uses the term is then `REPOINTED`, and in the second case `BROKEN` too.

### Which clause is which
Besides using `MOVE`, you can renumber by putting the old texts under their new numbers. Clauses that read the same, apart from their references, are then told apart by their parent: those under the same parent as before, wherever it has gone, are the same clauses, in order, if it has as many of them as before. Any that are left are paired in order, if as many are left as before. That has a limit. If you reorder such clauses under one parent, change how many it has, or both renumber and reword the parent, the broker may not know which is which, and may report a change or end a watch. To be sure, `MOVE` each of them.

A clause that a `MOVE` names stays that clause, unless the edit then deletes it, whatever words are put there or elsewhere. The sub-clauses that it takes along are matched by their words, as above.

**With no `MOVE`, a watch follows its old words, even if two clauses were really reworded at once.** If one edit raises a fee from 100 to 110, and another clause's from 110 to 150, the second clause's watch goes to the first, and its lawyer is only told of a renumbering. The same happens if an edit rewords a clause and puts its old words in a new one. To prevent that, `MOVE` each clause to its own number, or make two edits.

### The proofs in full
**Reading a clause's text is only tested, and every proof below starts from what was read.** That covers finding definitions, uses of terms, references, ranges, items and lead-ins, what each points at, which references are to other documents, and which marks are the same. It also covers a clause's *wording*, which is its text without its references. So if the broker misreads a clause, a lawyer can miss a change, and no proof rules that out. [Known limits](#known-limits) has examples.

How numbers are ordered and nested is only tested too, and that's what keeps a schedule's paragraph apart from any other of its number. The proofs take the store's tables on trust, and don't rule out a panic. An edit that panics saves nothing.

#### Proved
**Which clause is which.** A watch stays with its clause, so the broker has to match each old clause with a new one.
- No two clauses are taken for the same old one, and a clause is only taken for another that has the same wording.
- A clause that's on record as named by a `MOVE` stays that clause, whatever words are put there or elsewhere.
- If an edit deletes or writes over any other clause and puts its wording under another number, that's the same clause, as long as no other in either version has that wording, and no `MOVE` named the clause that has it now.
- An edit made only of `MOVE`s keeps every clause and its text.
- Saving keeps every watch whose clause is kept.

*Only tested:* that each step does what it says, keeping track of which clauses the steps wrote or named, and telling apart clauses that read the same.

**What has changed.**
- Plain renumbering changes nothing and breaks nothing, so nobody gets an `affected` notice. It's plain if no clause is added, removed or reworded, each reference points at the same text, and each clause uses the same terms, and has the same ones defined for it. A reference that was already broken has to stay as it's written.
- A clause counts as changed if it was added, removed or reworded, or if one of its references now takes in or leaves out a clause that's in both versions. It also does if it gains or loses a term because an unchanged definition starts or stops counting for it, or for a plural or singular that it has.
- Otherwise, a clause never counts as changed if its wording, and what its references point at, are the same.
- A cited number counts as broken when it first points at nothing, and not again while it's written the same and stays broken.
- A term only counts as broken if it was defined for that clause and no longer is. That isn't proved for a clause that the edit added.
- Where terms that were found in a clause overlap, no word counts for two. One only loses to an overlapping term that's at least as long.

*Only tested:* that every use of a term that has lost its definition counts as broken.

**Local definitions.**
- A definition in a schedule is local if its clause, or one that it's a sub-clause of, has one of the two openings. No other is.
- A use of a term only leads to definitions that count throughout the contract or are local to its own schedule, and to their sub-clauses. Such a sub-clause may itself hold another schedule's local definition.
- If its schedule has a local definition of the term with "means" or "mean", a use leads to none that isn't local. If it hasn't, every definition that was found for the whole contract counts there.

*Only tested:* recognizing the openings, which definitions have "means" or "mean", which terms share a spelling, and that a use leads to every definition that counts.

**Who is told.** A lawyer's clauses are those that they watch, and their sub-clauses. An edit is only saved along with one notice for each lawyer who is owed any of these:
- every change that leads to one of their clauses by any number of steps, in the old version or the new, and a chain to each of their clauses that's affected
- every newly broken reference that their clauses rely on
- each new number of their clauses, and each watched clause that was removed

If the edit breaks no reference, nobody else gets a notice. Each step of a chain is a reference that was read from the text, and the chain starts at the change that it's listed for. The search ends, even where references go in a circle.

*Only tested:* that a lawyer isn't sent a broken reference that they don't rely on.

**What a notice says.** It has a line for each thing that the lawyer is owed. A chain names its clauses in order, each with its reference to the one before. It only leaves out steps up to a clause that an earlier chain spelled out. A reworded clause is shown under its new number, with a comparison of its old and new text.

*Only tested:* that the comparison marks the right words, that every other line has the right numbers and words, that the heading has the right contract, version and author, the order of the lines, and that there are no others.

**Saving.**
- Only `EDIT` can save a contract, only for a negotiator, and only on top of the version that it names.
- A saved edit raises the version by one, so it can't be saved twice.
- `EDIT`, `WATCH` and `UNWATCH` keep every waiting notice. `ACK` forgets none but one's own, up to that number.

*Only tested:* that a valid request isn't refused, sign-in and who counts as a negotiator, that `READ` gives the contract that the notices describe, sending the notices, that a large `ACK` goes on until all of its notices have gone, that waiting notices don't fill memory, and that edits and notices survive crashes together.

#### Checked at run time
Every save is refused unless:
- each lawyer gets at most one notice, and none is rewritten
- a lawyer gets a notice if a clause that they watch was itself removed, renumbered or reworded. For the clauses that it relies on, that's proved and isn't checked again.
- a clause only changes along with its contract's version, and a new one has an id that was never used

Each edit also checks that both versions' clauses are in order, which the proof about watches rests on.

#### How it's tested
Random edits are compared with a plain model, for what each notice shows, its chains and their reasons, and what's broken, renumbered or unwatched. Those contracts have terms, their plurals and mentions of them, articles inside quotation marks, ranges, items inside a clause, items cited alone and "above", Roman numerals, lead-ins, schedules with parts and local definitions, and references to other documents. Random contracts are also renumbered, are moved into schedules and have their marks retyped, and changed words are read back. Races and disk faults are simulated, test/largest.py and test/densest.py run the largest inputs through the built program, and test/backlog.py leaves more notices waiting than fit in its memory. test/upgrade.py opens folders that earlier brokers saved.
