# Reviews

## 2027-01-09, of 931b000

### What I tried
I read the code and its claims, and sent the built broker:
- about 100 small contracts, with everyday drafting, local definitions, moves and renumbering
- 40,000 random edits made of tangled references and quotation marks, with no panic
- a stranger, an edit by a lawyer, an edit cut short, and a second broker on the same folder, which were all refused
- 30,000 edits from four connections at once, across six stops and kills. None was lost or saved twice, and the lawyer had one notice for each.
- each data file cut in half. The broker either refused to start, or had the latest version and the lawyer's notices that I checked.
- full-sized rewrites and 20,000 moves, which took up to 4 s. One word took 18 s when 100 lawyers each watched all of a chain of 5,000 clauses.

### Bugs, worst first
Each is a new contract. Ann begins watching after the first edit, and watches 9 unless it says otherwise.

**1. A term that's only quoted in a local clause cuts its schedule off from the real definition.**
- Input: `1 "Services" means hosting.`, `Schedule-2/1 In this Schedule, "Extras" means any work (other than the "Services") that is ordered.` and `Schedule-2/2 Provide the Services.` Ann watches Schedule-2/2. Change "hosting" to "support", and then `DELETE 1`.
- Right: `CHAIN 1 > Schedule-2/2 uses "Services"`, and then BROKEN lines (rules 1 and 5). The schedule only defines "Extras". That's what happens without the quotation marks around the second term.
- Did: no notice for either edit, and no BROKEN line. The same goes for `(as "Services" is defined in the Agreement)`. Without the opening, she's told of both edits, but there's still no BROKEN line.

**2. Common plurals and singulars of a term reach nobody.**
- Input: `1 "Change in Law" means a new statute.` and `9 The Supplier bears the cost of all Changes in Law.` Reword 1, and then delete it.
- Right: a chain to 9, and then `BROKEN 9 uses "Change in Law"`. README.md says that a term's plural or singular is a use, and "Statements of Work" is one.
- Did: no notice for either edit, and no BROKEN line. Rewording also gave no notice for `"Request for Proposal"` used as "Requests for Proposal", `"Product(s)"` as "Product" and "Products", `"Child"` as "Children", `"Cargo"` as "Cargoes", `"Index"` as "Indices", `"PARTY"` as "PARTIES", or `"SERVICES"` as "SERVICE".

**3. Commas around "inclusive" cut a reference short.**
- Input: clauses 3, 4, 5 and 7, and `9 Sections 3 through 5, inclusive, and 7 survive.` Reword 7, and then delete it.
- Right: `CHAIN 7 > 9 cites 7`, and then `BROKEN 9 cites 7`, as without the commas. NOTES.md says that an "inclusive" is part of its range.
- Did: no notice for either edit, and no BROKEN line.
- Also, with `9 Paragraphs 3 to 5, inclusive, of Schedule 2 apply.`, rewording the body's 4 gave `CHAIN 4 > 9 cites 3 to 5` (against rule 11), and deleting Schedule-2/5 gave no BROKEN line. And `9 Sections 170 to 177, inclusive, of the Companies Act apply.` gave `BROKEN 9 cites 170` and `BROKEN 9 cites 177` (against rule 8).

**4. Some definitions in the forms that README.md gives define nothing.**
- Input: `1 "Controller" and "Processor" shall have the respective meanings given in the GDPR.` and `9 The Processor keeps records.` Change "GDPR" to "CCPA".
- Right: `CHAIN 1 > 9 uses "Processor"`, as with "have the meanings". README.md promises that form "and the like".
- Did: no notice. Nor was there one with "each have the meaning".
- Also, rewording or deleting `1 Notice to Proceed means a letter.` gave `9 Start on the Notice to Proceed.` no notice or BROKEN line, though it's a clause that begins like `Fee means …`. "Notice of Award" works, but "Request for Proposal" and "U.S. Person" don't.

**5. "30 Business Days" is read as clause 30.**
- Input: `4 Pay in 5 days.`, `7 Law.` and `9 The Buyer may extend the time in clause 4 to 30 Business Days.` Reword 7.
- Right: no BROKEN line and no notice, as with "30 days" or "30 Working Days". NOTES.md says that a number followed by a unit isn't part of a list.
- Did: `BROKEN 9 cites 30` on publishing, and then `CHAIN 7 > 9 cites 4 to 30`. Likewise `Under clause 4, 10 Business Days’ notice is due.` gave `BROKEN 9 cites 10`.

**6. A term in single quotation marks is cut at its apostrophe, so the longest term doesn't win.**
- Input: `1 ‘Sellers’ means A and B.`, `2 ‘Sellers’ Solicitors’ means Smith LLP.`, `8 The Sellers give the warranties.` and `9 Pay the Sellers’ Solicitors.` Ann watches 8 and 9. Change "Smith" to "Jones", and then `DELETE 2`.
- Right: just `CHAIN 2 > 9 uses "Sellers’ Solicitors"`, and then a BROKEN line for 9 (rules 3 and 5), as with double quotation marks.
- Did: `CHAIN 2 > 8 uses "Sellers"` and `CHAIN 2 > 9 uses "Sellers"`, and then no BROKEN line.

**7. With a space before its item, a reference can point at other text unnoticed.**
- Input: `4(a) Pay 5.`, `4(b) Pay 900.` and `9 Section 4 (a) applies.` Swap 4(a) and 4(b) with three MOVEs.
- Right: `REPOINTED cites 4(a)`, as for "Section 4(a)". No reader takes that "(a)" for a caption.
- Did: no notice. If the same edit rewrites 9 as "Section 4 (b)", which is plain renumbering, she's told that 9 has changed (against rule 4).

**8. A word that isn't a term's singular counts as a use.**
- Input: `1 "Loss" means X.` and `9 The courts of Los Angeles decide.` Reword 1.
- Right: no notice, since "Los" isn't a form of "Loss".
- Did: `CHAIN 1 > 9 uses "Loss"`.

### For the owner to decide
Each of these follows README.md or NOTES.md, or is a form that they don't promise. I saw each happen, and each could hurt a lawyer.

1. **Should a watch follow its old words when two clauses are reworded at once?** Ann watches `Schedule-3/1 In this Schedule, "Period" means a week.` One edit changes Schedule 2's "month" to "week", and Schedule 3's "week" to "day". She only gets `RENUMBERED Schedule-3/1 Schedule-2/1`, in a notice that says no meaning has changed, and hears of no later edit to Schedule 3's definition. The same happens when two prices go from 100 and 110 to 110 and 150, when "Unlimited." and "Capped at 100." are swapped between the parties, and when her "Not used." gets an indemnity while another clause becomes "Not used.".
2. **Should a local definition that builds on the contract's still rely on it?** After `In this Schedule, "Services" includes training.` or `… "Services" has the meaning given in the Agreement.`, that schedule's users of the term aren't told when the contract's definition changes.
3. **Should more definitions count?** These define nothing, so their users aren't told of edits: `In this Schedule, Period means …`, `In this Schedule, "Period" is …`, `Fee. Fee means …`, `Business Day: a weekday`, `referred to herein as the "Supplier"`, and `«Fee» means …`. And `"BUSINESS DAY" means …` doesn't reach "Business Day".
4. **Should more references be followed?** No notice comes through "clause 4 of the Services Agreement" when that's this contract, "paragraph 2 of the Schedule" when there's only one, "Section 2 above" for an Exhibit's own 2, "Clause(s) 3 and 4", "clause IV", "para 4", "the previous clause", or "under paragraph (a) of any breach". Only the 3 is cited by "neither clause 3 nor 4", `Sections 3 “Fees”, 4 “Tax” and 7`, and "clauses 3 up to and including 5". Inside Schedule 3, "Subject to Schedule 2, paragraph 1 applies" cites Schedule 2's paragraph.
5. **Should a lead-in need a colon?** Changing `4 The Supplier shall not` to `4 The Supplier may` gives the watcher of `4.1 Sell the goods.` no notice.
6. **Two of the open questions in NOTES.md lose notices.** An edit to a local "Fee" doesn't reach "Pay the Fees" in its schedule if the contract defines "Fees". Nor does it reach `"Fee" is payable monthly.` there, which is read as a definition for the whole contract.
7. **Should a local definition reach outside as a sub-clause?** With `Schedule-2/1 "Fee" means 5.` and `Schedule-2/1(a) In this Schedule, "Fee" means 7.`, changing the 7 gives `CHAIN Schedule-2/1(a) > 9 uses "Fee"`. That reads as a breach of rule 12.
8. **Are these false alarms acceptable?** `Definitions. In this Schedule, …` isn't local, so it brings the very notices that the ticket complained of. "Shall schedule 2 meetings" cites Schedule 2. "Section 4 of ERISA" cites our 4, and "paragraph 3 and paragraph 4 of Schedule 2" our 3.
