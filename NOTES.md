# Notes

## Open questions
None.

## Rules that must always hold
1. If my clause depends on an edit, through any number of steps and any schedule, I'm told, with the changed words and a chain that really leads to my clause.
2. I get one notice for an edit, however many ways it reaches my clauses, and even if the references go in a circle.
3. Where defined terms overlap, the longest wins, plurals included.
4. Renumbering that leaves every reference pointing at the same text is never reported as a change of meaning, and ends no watch. That includes relabelling a schedule, and moving a clause into or out of one. README.md gives the limit for clauses that read the same.
5. If an edit breaks a reference that my clause relies on, I'm told, and I'm not told again while it stays broken.
6. An edit is saved whole, along with its notices, or not at all. A notice is kept whole until I acknowledge it, and stops nobody's edit while the disk has room.
7. Only a negotiator can change a contract, and never on top of a version that they haven't seen.
8. A reference to another document never gives a chain or a BROKEN line, and a change to its number is never taken for renumbering.
9. Which apostrophe or hyphen a term is typed with never decides who relies on it.
10. Whether the article is inside or outside a term's quotation marks never decides who relies on it. README.md gives the two exceptions.
11. No reference or watch confuses a schedule's paragraph with a clause, or another schedule's paragraph, of the same number.
12. No clause outside a schedule uses one of that schedule's local definitions.
13. A watch stays with a clause that a MOVE names, and I'm shown any change to its words.

## Other rules
### Connections and contracts
- **Access.** Everyone with a token may read and watch every contract, so parties that mustn't see each other's contracts need a broker each. A negotiator may watch too, and is told of their own edits. A watch needs a clause with exactly that number.
- **Closing.** The connection is closed after a failed LOGIN, an unknown command, or a line or an edit that's too long. It's also closed if a notice can't be read from the disk, and the notice is kept. Blank lines after LOGIN are ignored. A client that has signed in may stay silent forever, except for ten minutes at most inside an edit.
- **Contracts.** A contract's name is up to 64 of a-z, 0-9, "-", "_" and ".". It can be emptied, but not removed. In a clause's text, each run of white space becomes one space, accents are composed, and invisible characters are refused.
- **Saved contracts** are read by today's rules in both versions of an edit, so a new rule by itself gives no notice or BROKEN line. If that puts one over the limit on dependencies, its next edit has to bring it back under.
- **Numbers.** 4.02 and 4.2 are the same number. So are Schedule-2 and Schedule-02, but not Schedule-II. A number has up to 12 parts besides its schedule and Part, and one edit may move clauses 100,000 times. Roman numerals are in order up to (xxxix), and from (xl) on they're in alphabetical order among the letters.

### Notices
- **Who is told.** A lawyer is only told of a plain renumbering if one of their own clauses got a new number. A clause that an edit moves into or out of a watched one counts as theirs for all of that edit. The negotiator who made an edit is told of all the references that it broke.
- **What's shown.** A clause is the unit of change, so an edit to one of its definitions reaches the users of them all, unless each has a sub-clause. A notice shows a change once, with eight words on each side. It has a chain for each change and for each affected clause, and not for every pair.
- **Sending.** A notice keeps its number each time that it's sent. An ACK of over 4 MiB of notices is saved in batches, oldest first, so if it gets `down` or no reply some may be left, and it's safe to send again. An edit whose own notices are too long is refused, even if it's one word and can't be split.

### Which clause is which, and what has changed
- **What a MOVE names** is the clause that has exactly its first number at that step, even if the edit has already written over it. If 4 has no clause of its own, `MOVE 4 5` only takes 4.1 along. A clause that the edit itself added is matched by its words, though it's then moved.
- **Parents.** A clause's parent is the nearest clause that it's a sub-clause of, and those with none count as having the same one. A clause that's moved without its parent isn't paired by parent, and if it keeps its wording it's never taken for another. A sub-clause that reads the same as another can be renumbered without being put, so when two headings are swapped, the "Not used." under each goes with its heading.
- **A reference has changed** if it ends up at another clause, even one that reads the same, or if a clause moves into or out of what it cites. Reordering within that is no change, unless an end of the range then names an item of another clause. A lead-in is a reference, so moving a sub-clause out from under one is a change. Without a lead-in it's renumbering, even if "Unlimited." goes from under "Supplier's liability" to under "Buyer's liability".
- **A broken reference is known by how it's written.** If a missing 4.7 is rewritten as a missing 5.7, that's a change, and newly broken. A broken item alone, "paragraph 9" or "Part C" isn't reported again when its clause moves, but is once it's rewritten to name a schedule. A contract's first schedule of a kind brings no BROKEN lines for the others of that kind that it already cites.

### Terms
- **Defining.** Terms in a list share a later "means", as in `A "Parent" or "Owner" of a party means`, and the words before it are counted by the spaces between them. With no quotation marks, only "means" or "shall mean" in lower case defines a term. A name that begins like an article loses it too, so `"An Post"` and `"the An Post"` both define "Post".
- **Quotation marks.** Either apostrophe may be a single quotation mark, but one that's joined to the word before it opens no quotation. Nor does a straight double mark, if a “ comes before its end.
- **A mention** may be plural, have "the", "this", "a" or "an", and list several terms, as in `(see the definitions of "Fee" and "Rate")`. It only loses the rule about parentheses, so `the definition of "Fee" in clause 3 means that …` is a definition.
- **Plurals.** Only one word of a term changes its number at a time. A word such as "in" or "of" has to be in lower case in the definition, and only the first of each counts. An "(s)" may also come before one, as in "Statement(s) of Work".
- **Ties.** Of two overlapping terms with as many characters, the one that starts first wins. A term as it's defined, or in capitals, beats another's plural, but for the shared spellings below. If both "Product" and "Product(s)" are defined, "Product" and "Products" use the first.
- **A use relies on** each definition that counts where it's written, and on their sub-clauses. If they write the term with different marks, a chain names it as the one that it comes from does, and other lines as the first does.
- **A use is broken** if its term had a definition that counted for that clause, and now has none, so a phrase that was never defined there isn't. Words that use two terms are only broken once neither is defined. A new clause is judged by what counted in its schedule, under the label that the schedule had, and a schedule that's put together from several others goes by the first clause that came.

### Local definitions
- **An opening** is whole words, whatever follows them, and a schedule's or a part's own clause may have it. So "In this Schedule 2" and "In this Schedule and Annex A" are local to their own schedule, and "In this Scheduled outage" isn't. A sub-clause only relies on the opening above it if that's a lead-in. Rewriting "In this Schedule" as "In this Annex" is a change of words, and relabelling doesn't need it.
- **A definition has "means"** if that, "mean", "shall mean" or "will mean" follows its term or its list, or if a later "means" or "shall mean" defines it. A later one doesn't count if just one of the two is in parentheses, or if it comes after a defining phrase, as in `(other than the "Fee") means` and `"Fee" includes tax paid by any means`.
- **Shared spellings.** A local term without "means" takes no spelling from the contract's. So if a schedule has a local "Fee" and the contract defines "Fees", then there "Fees" uses both, and so does "Fee" unless the local term has "means". If the schedule defines "Fees" itself, that's no use of its "Fee", unless that "Fees" has no "means" and the contract defines "Fee" too.
- **Outside its schedule** a local term is only words, so a local "Late Fee" doesn't hide "Fee" there. A clause outside may still rely on a local definition's text: by citing it, through a paragraph that uses it, or as a sub-clause of a definition that isn't local. If a schedule also defines the term, or its plural, for the whole contract, that definition only relies on the local one if its clause has the term more than once.
- **Gaining or losing a term** makes a clause `REPOINTED` if a definition with the same words starts or stops counting for it, by a move or because an opening is put above that. The term no longer points at the same text, so rule 4 doesn't apply. If the definition is itself reworded, that's the change.

### References
- **Where a list ends.** A number that may or may not go on with a list is cited, so that no lawyer misses a change. So "(a) sue under clause 4(a), or (b) leave" cites 4(b), and "under clause 1, 4 copies" cites 4. But a list ends before a number that's followed by a month, thousands or a code, as in "to 30 June", "to 2,500" or "and 11 U.S.C.", and one that begins in digits ends before "I". It only goes on past a semicolon, an em dash, "above", "below" or "hereof" if its keyword is plural, and then only with a whole number. After a plural keyword, "per centum" and "working week" aren't units.
- **A lone item in a list** takes the place of the last one in its own style, so "4(a)(i) and (b)" cites 4(b), and "4(a)(i) and (ii)" cites 4(a)(ii).
- **Ranges.** "Clause 3 to clause 5" is a range, even in "the reference in clause 3 to clause 5". With the same keyword, "clause 2 to clause 5 of Schedule 1" is all the schedule's once the contract has a Schedule, but "clause 4 to clause 5 of the Escrow Agreement" cites our 4. An "inclusive" is part of its range, though its commas are wording.
- **A range's ends** are looked up together. In 1(m)(ii), "paragraphs (i) to (k)" is 1(i) to 1(k), though "(i)" by itself would be 1(m)(i). If no level has both ends, each is looked up by itself. Inside a part, a range of paragraphs is the part's if that has both ends, and else the schedule's. An end that names an item takes in all of the text that holds it.
- **A caption** is up to 100 bytes in parentheses, which may be nested, and a number may have several. A reference inside one is judged by itself, so in the body "paragraph 2 (except paragraph 2.1) of Schedule 1" relies on clause 2.1, whoever's schedule that is.
- **Items inside a text.** A reference to 4.2(b) is good if "(b)" is written inside 4.2's text, other than joined to a word or a number as in "7(b)", and it then relies on all of that text. The "(b)" of "clause 7(a) or (b)" only counts if words follow it and the text has an earlier item, whichever document that clause is in. Even then only a full reference finds it, and an item alone looks further up. The "(b)" of "paragraph (b)" or of "paragraph (a), or (b)" never counts, even if that reference is ignored.
- **A number in words** is a cardinal in any case, or "dozen", and its figure needn't agree with it. An ordinal isn't one, so "shall first (1) give notice" has an item.
- **"Above"** may be in any case, and come after a caption, an "inclusive" or a comma. It also passes over 4(b)(i) for a "(b)(i) above" in 4(b), and the item is broken if there's no other. "Paragraph (a) and paragraph (b) above" is two references, so only the second is above.
- **Whose a number is.** "Of the Agreement", "of this Contract" and "of this Services Agreement" are read as "of this Agreement" is. "Of this Schedule" is the citing clause's schedule, whichever kind it says, and so is "of this Part" outside a part. In the body, both mean the body. None of those is wording. "Subparagraph" is read as "paragraph" is.
- **What's left unfollowed beside a schedule.** "Paragraph (a) of Schedule 2" cites just Schedule-2. In the body, a "Part B" of no schedule is only words, and "clause 4 of Part B" cites 4. So a clause that has one is reworded by moving into a schedule, and needs a MOVE to keep its watches.
- **Titles of other documents** count only as README.md capitalizes them. An agreement's may have "and", "of" or "&" in it, but not just before its last word, and it runs to the last capitalized word, so "the Total Contract Price" isn't one. A statute's is capitalized words, "and" and "of", up to Act, Code, Directive, GDPR or Regulation, so "the Source Code" is one even if the contract defines it. After "of the", an Act's may also have marks, years, "at", "with" and "etc.". "Section 4 of Part 2 of the Companies Act" is the statute's, but "GDPR Art. 28" and "GDPR Article 28" are our 28.
- **An abbreviation** is a keyword even at the end of a sentence, so "the art." cites a number that begins the next.
