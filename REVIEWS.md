# Reviews

## 2027-01-09, of 931b000

### What I tried
I read the code and its claims, and sent the built broker:
- about 100 small contracts, with everyday drafting, local definitions, moves and renumbering
- 40,000 random edits made of tangled references and quotation marks, with no panic
- a stranger, an edit by a lawyer, an edit cut short, and a second broker on the same folder, which were all refused
- 30,000 edits from four connections at once, across six stops and kills. None was lost or saved twice, and the lawyer had one notice for each.
- each data file cut in half. The broker either refused to start, or had the latest version and the lawyer's notices that I checked.
- full-sized rewrites and 20,000 moves, which took up to 4 s. One word took 18 s when 100 lawyers each watched all of a chain of 5,000 clauses.

### Bugs, worst first
Each is a new contract. Ann begins watching after the first edit, and watches 9 unless it says otherwise.

**1. A term that's only quoted in a local clause cuts its schedule off from the real definition.**
- Input: `1 "Services" means hosting.`, `Schedule-2/1 In this Schedule, "Extras" means any work (other than the "Services") that is ordered.` and `Schedule-2/2 Provide the Services.` Ann watches Schedule-2/2. Change "hosting" to "support", and then `DELETE 1`.
- Right: `CHAIN 1 > Schedule-2/2 uses "Services"`, and then BROKEN lines (rules 1 and 5). The schedule only defines "Extras". That's what happens without the quotation marks around the second term.
- Did: no notice for either edit, and no BROKEN line. The same goes for `(as "Services" is defined in the Agreement)`. Without the opening, she's told of both edits, but there's still no BROKEN line.

**2. Common plurals and singulars of a term reach nobody.**
- Input: `1 "Change in Law" means a new statute.` and `9 The Supplier bears the cost of all Changes in Law.` Reword 1, and then delete it.
- Right: a chain to 9, and then `BROKEN 9 uses "Change in Law"`. README.md says that a term's plural or singular is a use, and "Statements of Work" is one.
- Did: no notice for either edit, and no BROKEN line. Rewording also gave no notice for `"Request for Proposal"` used as "Requests for Proposal", `"Product(s)"` as "Product" and "Products", `"Child"` as "Children", `"Cargo"` as "Cargoes", `"Index"` as "Indices", `"PARTY"` as "PARTIES", or `"SERVICES"` as "SERVICE".

**3. Commas around "inclusive" cut a reference short.**
- Input: clauses 3, 4, 5 and 7, and `9 Sections 3 through 5, inclusive, and 7 survive.` Reword 7, and then delete it.
- Right: `CHAIN 7 > 9 cites 7`, and then `BROKEN 9 cites 7`, as without the commas. NOTES.md says that an "inclusive" is part of its range.
- Did: no notice for either edit, and no BROKEN line.
- Also, with `9 Paragraphs 3 to 5, inclusive, of Schedule 2 apply.`, rewording the body's 4 gave `CHAIN 4 > 9 cites 3 to 5` (against rule 11), and deleting Schedule-2/5 gave no BROKEN line. And `9 Sections 170 to 177, inclusive, of the Companies Act apply.` gave `BROKEN 9 cites 170` and `BROKEN 9 cites 177` (against rule 8).

**4. Some definitions in the forms that README.md gives define nothing.**
- Input: `1 "Controller" and "Processor" shall have the respective meanings given in the GDPR.` and `9 The Processor keeps records.` Change "GDPR" to "CCPA".
- Right: `CHAIN 1 > 9 uses "Processor"`, as with "have the meanings". README.md promises that form "and the like".
- Did: no notice. Nor was there one with "each have the meaning".
- Also, rewording or deleting `1 Notice to Proceed means a letter.` gave `9 Start on the Notice to Proceed.` no notice or BROKEN line, though it's a clause that begins like `Fee means …`. "Notice of Award" works, but "Request for Proposal" and "U.S. Person" don't.

**5. "30 Business Days" is read as clause 30.**
- Input: `4 Pay in 5 days.`, `7 Law.` and `9 The Buyer may extend the time in clause 4 to 30 Business Days.` Reword 7.
- Right: no BROKEN line and no notice, as with "30 days" or "30 Working Days". NOTES.md says that a number followed by a unit isn't part of a list.
- Did: `BROKEN 9 cites 30` on publishing, and then `CHAIN 7 > 9 cites 4 to 30`. Likewise `Under clause 4, 10 Business Days’ notice is due.` gave `BROKEN 9 cites 10`.

**6. A term in single quotation marks is cut at its apostrophe, so the longest term doesn't win.**
- Input: `1 ‘Sellers’ means A and B.`, `2 ‘Sellers’ Solicitors’ means Smith LLP.`, `8 The Sellers give the warranties.` and `9 Pay the Sellers’ Solicitors.` Ann watches 8 and 9. Change "Smith" to "Jones", and then `DELETE 2`.
- Right: just `CHAIN 2 > 9 uses "Sellers’ Solicitors"`, and then a BROKEN line for 9 (rules 3 and 5), as with double quotation marks.
- Did: `CHAIN 2 > 8 uses "Sellers"` and `CHAIN 2 > 9 uses "Sellers"`, and then no BROKEN line.

**7. With a space before its item, a reference can point at other text unnoticed.**
- Input: `4(a) Pay 5.`, `4(b) Pay 900.` and `9 Section 4 (a) applies.` Swap 4(a) and 4(b) with three MOVEs.
- Right: `REPOINTED cites 4(a)`, as for "Section 4(a)". No reader takes that "(a)" for a caption.
- Did: no notice. If the same edit rewrites 9 as "Section 4 (b)", which is plain renumbering, she's told that 9 has changed (against rule 4).

**8. A word that isn't a term's singular counts as a use.**
- Input: `1 "Loss" means X.` and `9 The courts of Los Angeles decide.` Reword 1.
- Right: no notice, since "Los" isn't a form of "Loss".
- Did: `CHAIN 1 > 9 uses "Loss"`.

### For the owner to decide
Each of these follows README.md or NOTES.md, or is a form that they don't promise. I saw each happen, and each could hurt a lawyer.

1. **Should a watch follow its old words when two clauses are reworded at once?** Ann watches `Schedule-3/1 In this Schedule, "Period" means a week.` One edit changes Schedule 2's "month" to "week", and Schedule 3's "week" to "day". She only gets `RENUMBERED Schedule-3/1 Schedule-2/1`, in a notice that says no meaning has changed, and hears of no later edit to Schedule 3's definition. The same happens when two prices go from 100 and 110 to 110 and 150, when "Unlimited." and "Capped at 100." are swapped between the parties, and when her "Not used." gets an indemnity while another clause becomes "Not used.".
2. **Should a local definition that builds on the contract's still rely on it?** After `In this Schedule, "Services" includes training.` or `… "Services" has the meaning given in the Agreement.`, that schedule's users of the term aren't told when the contract's definition changes.
3. **Should more definitions count?** These define nothing, so their users aren't told of edits: `In this Schedule, Period means …`, `In this Schedule, "Period" is …`, `Fee. Fee means …`, `Business Day: a weekday`, `referred to herein as the "Supplier"`, and `«Fee» means …`. And `"BUSINESS DAY" means …` doesn't reach "Business Day".
4. **Should more references be followed?** No notice comes through "clause 4 of the Services Agreement" when that's this contract, "paragraph 2 of the Schedule" when there's only one, "Section 2 above" for an Exhibit's own 2, "Clause(s) 3 and 4", "clause IV", "para 4", "the previous clause", or "under paragraph (a) of any breach". Only the 3 is cited by "neither clause 3 nor 4", `Sections 3 “Fees”, 4 “Tax” and 7`, and "clauses 3 up to and including 5". Inside Schedule 3, "Subject to Schedule 2, paragraph 1 applies" cites Schedule 2's paragraph.
5. **Should a lead-in need a colon?** Changing `4 The Supplier shall not` to `4 The Supplier may` gives the watcher of `4.1 Sell the goods.` no notice.
6. **Two of the open questions in NOTES.md lose notices.** An edit to a local "Fee" doesn't reach "Pay the Fees" in its schedule if the contract defines "Fees". Nor does it reach `"Fee" is payable monthly.` there, which is read as a definition for the whole contract.
7. **Should a local definition reach outside as a sub-clause?** With `Schedule-2/1 "Fee" means 5.` and `Schedule-2/1(a) In this Schedule, "Fee" means 7.`, changing the 7 gives `CHAIN Schedule-2/1(a) > 9 uses "Fee"`. That reads as a breach of rule 12.
8. **Are these false alarms acceptable?** `Definitions. In this Schedule, …` isn't local, so it brings the very notices that the ticket complained of. "Shall schedule 2 meetings" cites Schedule 2. "Section 4 of ERISA" cites our 4, and "paragraph 3 and paragraph 4 of Schedule 2" our 3.

## 2027-01-09, of 210ef97

The code is as it was for the review above, so its bugs are still open. I looked where it didn't.

### What I tried
I read the code, and sent the built broker:
- about 110 small contracts, with edits that move and reword at once, text that looks like an item or an amount, pasted text, and named gaps that the last review left
- about 2,500 random insertions that renumber clauses which read the same. `MOVE`, and putting every text, were always right. Putting just the texts that differ found bug 5.
- about 600 random rewordings, whose marked words all read back as both texts. Rewriting 60 of the longest clauses took up to 4 s.
- CRLF, bad UTF-8, a last line cut short, a mistyped `COMMIT`, and clauses at and over the limit
- 3,000 edits while one lawyer listened on four connections, of which two acknowledged and one stalled. The three that read had every notice once, in order.
- failing disk writes and then a kill, and a data folder that was reached through a link, or replaced or removed while in use. No edit got `OK` while the disk failed or the folder was gone. Filling the memory found bug 7.

### Bugs, worst first
Each is a new contract. Ann begins watching after the first edit, and watches 9 unless it says otherwise.

**1. A clause that's moved and reworded can lose its watch to another, with no notice.**
- Input: `4 The fee is 100.` and `5 The fee is 110.` Ann watches 5. One edit is `MOVE 5 6`, `MOVE 4 5`, `PUT 5 The fee is 110.` and `PUT 6 The fee is 150.`
- Right: `CHANGED 6` from 110 to 150, and `RENUMBERED 5 6` (rule 1). NOTES.md says "To renumber and reword a clause in one edit and keep its watches, use MOVE". That works if the new 5 says 120.
- Did: no notice at all, and none for a later edit to 6. Her watch is now on the old 4, whose own watcher gets `REMOVED 4` and `UNWATCHED 4`. The last review's first question is about edits with no `MOVE`, but here the negotiator has said which clause is which.
- Also, with Ann watching `4 Liability is capped at 100.`, one edit moves it to 5, raises the cap to 900, and puts the old words at Annex-A/1. She only got `RENUMBERED 4 Annex-A/1`, in a notice that says no meaning has changed.

**2. The "(1)" of "one (1) day" is taken for an item, and hides the one that's cited.**
- Input: `4(1) Pay 5.` and `4(2) Subject to subsection (1), give one (1) day's notice.` Ann watches 4(2). Reword 4(1), and then delete it.
- Right: `CHAIN 4(1) > 4(2) cites (1)`, and then `BROKEN 4(2) cites (1)` (rules 1 and 5), as with "one day's notice". NOTES.md counts any label that isn't joined to a word, but no reader takes this one for an item.
- Did: no notice for either edit, and no BROKEN line. The same goes for `4(b) Paragraph (a) applies, but if (a) above is void, leave.` And deleting 4(2) from under `4 Give two (2) days' notice to:` gave `9 Clause 4(2) applies.` a notice, but no BROKEN line.

**3. "Per" or "working" after a list drops its last reference.**
- Input: Schedule-1, Schedule-2 and `9 Pay the fees in Schedules 1 and 2 per month.` Reword Schedule-2, and then delete it.
- Right: `CHAIN Schedule-2 > 9 cites Schedule-2`, and then `BROKEN 9 cites Schedule-2`, as with "each month". NOTES.md says that a number that may go on with a list is cited.
- Did: no notice for either edit, and no BROKEN line. Rewording also gave none for the 4.2 of "clauses 4.1 and 4.2 per user", or the B of "Exhibits A and B working with the Buyer", which can't be an amount.

**4. An amount in a lawyer's own clause can change unnoticed.**
- Input: `4 The cap is 1 million.`, `5 Law.` and `9 The Buyer may raise the cap in clause 4 to 5 million euros.` One edit has `MOVE 5 6`, and changes 9 to "6 million euros".
- Right: `CHANGED 9`, with the two amounts (rule 1).
- Did: no notice. It takes a coincidence of numbers, but no `MOVE`: with just 4 and 9, changing "50 million" to "9 million" gave none either.

**5. Renumbering by `PUT` is reported as a change, if clauses that read the same have no parent.**
- Input: `3 Not used.`, `4 Not used.` and `9 Clause 3 is reserved.` Insert a clause by putting just the texts that differ: `PUT 3 New.`, `PUT 5 Not used.` and `PUT 9 Clause 4 is reserved.`
- Right: no notice (rule 4). README.md pairs such clauses in order, and none of its limits applies. NOTES.md says that those with no parent count as having the same one. It works under a heading, or with a needless `PUT 4 Not used.`
- Did: `CHANGED 9` and `REPOINTED cites 4`. A watcher of 3 and 4 gets just `RENUMBERED 3 5`, so the two watches swap clauses. The same happens to 4.2 and 4.3 if there's no clause 4.

**6. A ligature, as in text pasted from a PDF, hides a term.**
- Input: `1 "Conﬁdential Information" means x.`, whose "ﬁ" is U+FB01, and `9 Keep Confidential Information secret.` Reword 1, and then delete it.
- Right: a chain to 9 and then a BROKEN line, or else a refusal of the text, as for an invisible character. The two look the same.
- Did: it took the text, and gave no notice or BROKEN line. Likewise for "Aﬃliate" in the use.

**7. Once memory is full, a large contract can't be read or cut down.**
- Input: with `STET_MEMORY=256M`, publish contracts of 5,000 clauses and 1.9 MB until one gets `down`, which the 93rd does. Then `READ` one, or edit it with just `DELETE 1`.
- Right: the clauses, and `OK` or `down`. README.md only says that edits get `down`.
- Did: the connection was reset with no reply, for both, and for an edit that deletes every clause. It was the same after a restart. Nothing was lost that I saw.

**8. A title that begins with a number makes a range of schedules.**
- Input: Schedule-1, Schedule-2 and `9 Provide the support in Schedule 1 – 24/7 Support.` Reword Schedule-2.
- Right: no BROKEN line and no notice, since 9 only cites Schedule 1.
- Did: `BROKEN 9 cites Schedule-24`, and then `CHAIN Schedule-2 > 9 cites Schedule-1 to Schedule-24`. With its own heading as `Schedule 1 - 2027 Prices`, a schedule's watcher is likewise told of edits to later schedules.

**9. Changing just a keyword can be reported as a change of meaning.**
- Input: `4 Pay.`, `9 Survival` and `9.1 clause 4 survives.` Ann watches 9.1. Change "clause" to "Section".
- Right: no notice. README.md says that this very edit changes no meaning.
- Did: `CHANGED 9.1` and `REPOINTED continues its lead-in`.

### For the owner to decide
Each of these follows README.md or NOTES.md, or is a form that they don't promise. I saw each happen.

1. **Should "paragraph (a) above" skip its own clause's items?** The watcher of `4(b) Subject to paragraph (a) above, the Buyer may (a) sue or (b) leave.` isn't told when 4(a) is reworded or deleted. Nor is the watcher of a 4(j) that cites "paragraph (i) above" and has sub-clauses (i) and (ii).
2. **Is reordering a list always just renumbering?** Under `4 In a conflict, this order applies:`, swapping "the Order Form" and "the Terms" reverses which prevails. A watcher of 4, and of a clause that cites it, only gets a `renumbered` notice. Swapping 4(a) and 4(b) gives "Paragraph (a) of clause 4 applies" no notice.
3. **Should a watch follow a copy of its old words?** If one edit raises Schedule 2's price and keeps the old one in a new Schedule 4, the watcher only gets `RENUMBERED Schedule-2/1 Schedule-4/1`.
4. **Should a defined term be taken for a statute?** "Give notice under clause 3 of the Prohibited Act" doesn't rely on clause 3, though the contract defines "Prohibited Act".
5. **Should an item be found in capitals?** `EXCEPT UNDER SECTION 4(B), NO PARTY IS LIABLE.` gets `BROKEN 9 cites 4(B)`, and then no notice when 4(b) changes.
6. **Should drafting marks be read through?** No notice comes through "clause [3]", the 4 of "clauses 3 [and 4]", `"[Rate]" means`, `“ Fee ” means`, or the lead-in `[The Supplier shall not:]`.
7. **Should more references be followed?** No notice comes through "Schedule No. 2", "Sch. 2", `Exhibit "A"`, the 4.2 of "Sections 4.1-3", or the 4.1 under "Section 4.0". A caption of over 100 bytes ends its list. And "Section 5-1401 of the General Obligations Law", which is common in New York contracts, cites every clause from 5 on.
8. **Are these refusals acceptable?** A price list of 1,001 paragraphs that each say "this Schedule 1" can't be published, as it's over the million dependencies. And when 100 lawyers each watch 4,900 clauses, a one-word edit eight steps away is told to "split it up".
