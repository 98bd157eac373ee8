# Notes

## Open questions
None.

## Rules that must always hold
1. If my clause depends on an edit, through any number of steps and any schedule, I'm told, with the changed words and a chain that really leads to my clause.
2. I get one notice for an edit, however many ways it reaches my clauses, and even if the references go in a circle.
3. Where defined terms overlap, the longest wins, plurals included.
4. Renumbering that leaves every reference pointing at the same text is never reported as a change of meaning, and ends no watch. That includes relabelling a schedule, and moving a clause into or out of one. README.md gives the limit for clauses that read the same.
5. If an edit breaks a reference that my clause relies on, I'm told, and I'm not told again while it stays broken.
6. An edit is saved whole, along with its notices, or not at all. A notice is kept whole until I acknowledge it, and stops nobody's edit while the disk has room.
7. Only a negotiator can change a contract, and never on top of a version that they haven't seen.
8. A reference to another document never gives a chain or a BROKEN line, and a change to its number is never taken for renumbering. A reference inside its caption is judged by itself: in the body, "paragraph 2 (as varied by clause 4) of Schedule 1" relies on clause 4, and "paragraph 2 (except paragraph 2.1) of Schedule 1" on clause 2.1, whoever's schedule that is.
9. Which apostrophe or hyphen a term is typed with never decides who relies on it.
10. Whether the article is inside or outside a term's quotation marks never decides who relies on it. README.md gives the two exceptions.
11. No reference or watch confuses a schedule's paragraph with a clause, or another schedule's paragraph, of the same number.
12. No clause outside a schedule uses one of that schedule's local definitions.
13. A contract with no local definition gets the same answers as before definitions could be local.
14. A watch stays with a clause that a MOVE names, and I'm shown any change to its words.

## Other rules
- A lawyer is only told of a plain renumbering if one of their own clauses got a new number. The notice is then of the kind `renumbered`, and names no change.
- A lead-in is a reference. A sub-clause relies on the words above it that end in a colon or a dash, such as "The Supplier shall not:", and on its parent if it begins in lower case. So moving it out from under them is a change of meaning.
- A lawyer hears of newly broken references in their own clauses, and in any clause that those rely on. The negotiator who made the edit is told of them all.
- An edit makes one numbered notice for a lawyer. Until they acknowledge it, each new connection is sent it again, under the same number.
- An ACK of over 4 MiB of notices is saved in batches, oldest first. If it gets `down` or no reply, some may be left, and it's safe to send again.
- Nothing limits the notices of a lawyer who has left, and withdrawing their token ends no watch.
- If a notice can't be read from the disk, the lawyer's connection is closed, and the notice is kept.
- An edit whose own notices are too long is refused, even if it's one word and can't be split, as when 100 lawyers each watch 4,900 clauses that are eight steps from it.
- Everyone with a token may read and watch every contract, so parties that mustn't see each other's contracts need a broker each.
- A clause is the unit of change. If one holds several definitions, an edit to any reaches the users of them all, so give each definition a sub-clause.
- A term relies on each definition that counts where it's used, and on their sub-clauses. If they write it with different marks, a chain names it as the one that it comes from does, and other lines as the first does.
- A term is defined with "means" or "mean" if that, "shall mean" or "will mean" follows it or its list, or if a later "means" or "shall mean" defines it. But a later one doesn't count if just one of the two is in parentheses, or if it comes after a defining phrase such as "includes". So `(other than the "Fee") means` and `"Fee" includes tax paid by any means` count beside the contract's "Fee". One local definition with "means" is enough to take the contract's place.
- A local opening is whole words, whatever follows them. So "In this Schedule 2" and "In this Schedule and Annex A" are local to their own schedule, and "In this Scheduled outage" isn't. A schedule's or a part's own clause may have the opening.
- A sub-clause only relies on the opening above it if that's a lead-in. Rewriting "In this Schedule" as "In this Annex" is a change of words, and relabelling doesn't need it.
- If a local "Fee" has "means" and the contract defines "Fees", then in that schedule "Fees" uses both and "Fee" just the local term. A local term without "means" takes no spelling from the contract's, so there "Fee" uses both too. If the schedule defines "Fees" itself, that's no use of its "Fee", unless that "Fees" has no "means" and the contract defines "Fee" too.
- Words that use two terms are only broken once neither is defined.
- Outside its schedule a local term is only words, so a local "Late Fee" doesn't hide "Fee" there, and is never broken there.
- A clause outside a schedule may still rely on the text of a local definition: by citing it, through a paragraph that uses it, or as a sub-clause of a definition that isn't local.
- A use is broken if its term had a definition that counted for that clause, and now has none. A new clause is judged by what counted in its schedule, under the label that the schedule had. A schedule that's put together from several others goes by the first clause that came.
- A clause is `REPOINTED` if it gains or loses a term because a definition with the same words starts or stops counting for it, as when an opening is put above that. If the definition is itself reworded, that's the change.
- Gaining or losing a local term by a move is a change of meaning, since the term no longer points at the same text, so rule 4 doesn't apply. The clause is `REPOINTED`, and `BROKEN` too if the term is left with no definition.
- If a schedule defines a term both locally and for the whole contract, the second definition only relies on the first if its clause has the term more than once. The same goes for a local "Fee" and the whole contract's "Fees". If its name alone counted, each edit to the local one would reach the term's users outside the schedule.
- Terms in a list share a later "means", as in `A "Parent" or "Owner" of a party means`. The words before it are counted by the spaces between them.
- A mention may be plural, have "the", "this", "a" or "an", and list several terms, as in `(see the definitions of "Fee" and "Rate")`.
- A mention only loses the rule about parentheses, so `the definition of "Fee" in clause 3 means that …` is a definition.
- A name that begins like an article loses it too, so `"An Post"` and `"the An Post"` both define "Post".
- Either apostrophe may be a single quotation mark, but one that's joined to the word before it opens no quotation. Nor does a straight double mark, if a “ comes before its end.
- Of two overlapping terms with as many characters, the one that starts first wins. A term as it's defined, or in capitals, beats another's plural, other than as above for a local term.
- Only one word of a term changes its number at a time. A word such as "in" or "of" has to be in lower case in the definition, and only the first of each counts. An "(s)" may also come before one, as in "Statement(s) of Work". If both "Product" and "Product(s)" are defined, "Product" and "Products" use the first.
- A capitalized phrase that was never defined isn't a broken reference.
- A reference to 4.2(b) is good if "(b)" is written inside 4.2's text, other than joined to a word or a number as in "7(b)". It then relies on all of that text. The "(b)" of "clause 7(a) or (b)" only counts if words follow it and the text has an earlier item, whichever document that clause is in. Even then only a full reference finds it, and an item alone looks further up. The "(b)" of "paragraph (b)" or of "paragraph (a), or (b)" never counts, even if that reference is ignored.
- A number in words is a cardinal in any case, or "dozen", and its figure needn't agree with it. An ordinal isn't one, so "shall first (1) give notice" has an item.
- A number ends a list of references, and isn't part of it, if it's followed by a unit, a month, thousands or a code: "clause 4 to 30 days", "to 30 June", "to 2,500" or "and 11 U.S.C.". After a plural keyword, "per centum" and "working week" aren't units. A list that begins in digits doesn't go on with "I", as in "under Section 4, I agree".
- A number that may or may not go on with a list is cited, so that no lawyer misses a change. So "(a) sue under clause 4(a), or (b) leave" cites 4(b), "under clause 1, 4 copies" cites 4, and "clause 4 to clause 5 of the Escrow Agreement" cites our 4.
- A list only goes on past a semicolon, an em dash, "above", "below" or "hereof" if its keyword is plural, and then only with a whole number.
- "Clause 3 to clause 5" is a range, even in "the reference in clause 3 to clause 5", so that no lawyer misses a change. An "inclusive" is part of its range, so "2 to 5 inclusive of Schedule 1" is the schedule's. So is "clauses 2 to 5, inclusive of Schedule 1", with just one comma, and "paragraphs (a) to (c), inclusive of VAT" is ignored, though "paragraphs (a) to (c) above, inclusive of VAT" is followed. The commas are still wording.
- A lone item in a list takes the place of the last one in its own style, so "4(a)(i) and (b)" cites 4(b), and "4(a)(i) and (ii)" cites 4(a)(ii).
- A range's ends are looked up together. In 1(m)(ii), "paragraphs (i) to (k)" is 1(i) to 1(k), though "(i)" by itself would be 1(m)(i). If no level has both ends, each is looked up by itself.
- "Above" may be in any case, and come after a caption, an "inclusive" or a comma. It also passes over 4(b)(i) for a "(b)(i) above" in 4(b), and the item is broken if there's no other. "Paragraph (a) and paragraph (b) above" is two references, so only the second is above.
- An item alone that can't be found is broken under its label, so it isn't reported again when its clause moves. Nor is a broken "paragraph 9" or "Part C" that leaves its schedule unsaid, though it's another reference once it's rewritten to name one.
- "Subparagraph" is read as "paragraph" is.
- "Of the Agreement", "of this Contract" and "of this Services Agreement" are read as "of this Agreement" is. None of those is wording, nor is "of this Schedule" or "of this Part".
- "Of this Schedule" is the citing clause's schedule, whichever kind it says. Outside a part, so is "of this Part". In the body, both mean the body.
- In the body, a "Part B" of no schedule is only words, and "clause 4 of Part B" cites 4. So a clause that has one is reworded by moving into a schedule, and needs a MOVE to keep its watches.
- Only "paragraph" and "para." go on after a schedule's comma. "Schedule 2, clause 4" cites all of Schedule 2 and the body's 4, as "Subject to Schedule 2, clause 4 applies" needs.
- A contract's first schedule of a kind brings no BROKEN lines for the others of that kind that it already cites, since they're missing from both versions.
- The caption of a part or a schedule is wording, like any caption. So rewriting "clause 7" as "paragraph 1 of Schedule 3 (Audit)" is a change of words.
- "Paragraph 2 to paragraph 5 of Schedule 1" is all the schedule's, if the keyword is the same. So "the reference in clause 2 to clause 5 of Schedule 1" doesn't cite the body's 2, once the contract has a Schedule.
- Inside a part, a range of paragraphs is the part's if that has both ends, and else the schedule's.
- "Section 4 of Part 2 of the Companies Act" is the statute's.
- An item alone stays one beside a schedule, so "paragraph (a) of Schedule 2" cites just Schedule-2.
- A caption is up to 100 bytes in parentheses, which may be nested. A number may have several.
- The names of statutes and other agreements count only as README.md capitalizes them. A title may have "and", "of" or "&" in it, but not just before its last word. It runs to the last capitalized word, so "the Total Contract Price" isn't one.
- "GDPR Art. 28" is our 28, as "GDPR Article 28" is, and a sentence that ends in "the art." cites a number that begins the next.
- A statute's title is capitalized words, "and" and "of", up to Act, Code, Directive, GDPR or Regulation. After "of the", an Act's may also have marks, years, "at", "with" and "etc.".
- "The Source Code" is a statute, as the Bankruptcy Code is, even if the contract defines it.
- Moving a clause into or out of a cited clause or range changes the citing clause's meaning. Reordering within it doesn't, unless an end of the range then names an item of another clause. An end that names an item takes in all of the text that holds it.
- Text that an edit deletes or writes over, and puts unchanged under another number, is the same clause renumbered, whatever clauses or schedules it cites, unless a MOVE names either clause.
- A MOVE names the clause that has exactly its first number at that step, even if the edit has already written over it. If 4 has no clause of its own, `MOVE 4 5` only takes 4.1 along. A clause that the edit itself added is matched by its words, though it's then moved.
- A sub-clause that reads the same as another can be renumbered without being put. When two headings are swapped, the "Not used." under each goes with its heading.
- Swapping two sub-clauses between headings is renumbering, even if "Unlimited." goes from under "Supplier's liability" to under "Buyer's liability". One that begins in lower case has a lead-in, and so changes.
- A broken reference that's renumbered is another one. If a missing 4.7 is rewritten as a missing 5.7, that's a change, and newly broken.
- A clause's parent is the nearest clause that it's a sub-clause of. The clauses that have none count as having the same parent. A clause that's moved without its parent isn't paired by parent, and if it keeps its wording it's never taken for another.
- A reference that ends up at another clause has changed, even if that clause reads the same.
- When an edit changes several clauses, a notice has a chain for each change and for each affected clause, and not for every pair. A change is shown once.
- Changed words are shown with eight words on each side.
- A clause that an edit moves into or out of a watched one counts as the lawyer's for all of that edit.
- A watch needs a clause with exactly that number. A negotiator may watch too, and is told of their own edits.
- In a clause's text, each run of white space becomes one space, accents are composed, and invisible characters are refused.
- 4.02 and 4.2 are the same number. So are Schedule-2 and Schedule-02, but not Schedule-II. A number has up to 12 parts besides its schedule and Part, and one edit may move clauses 100,000 times.
- Roman numerals are in order up to (xxxix). From (xl) on, they're in alphabetical order among the letters.
- A contract's name is up to 64 of a-z, 0-9, "-", "_" and ".". A contract can be emptied, but not removed.
- A saved contract is read by today's rules in both versions of an edit, so a new rule by itself gives no notice or BROKEN line. If that puts it over the limit on dependencies, its next edit has to bring it back under.
- The connection is closed after a failed LOGIN, an unknown command, or a line or an edit that's too long. Blank lines after LOGIN are ignored. A client that has signed in may stay silent forever, except for ten minutes at most inside an edit.
