# Notes

## Open questions
SPEC.md is a short brief. These are the readings that the program takes, for the owner to confirm.
- **Is a lawyer told of a plain renumbering at all?** Only if one of their own clauses got a new number. The notice is then of the kind `renumbered`, and names no change.
- **Is a lead-in a reference?** Here it is. A sub-clause relies on the words above it that end in a colon or a dash, such as "The Supplier shall not:". So moving it out from under them is a change of meaning.
- **Which newly broken references does a lawyer hear of?** Those in their own clauses, and in any clause that those rely on. The negotiator who made the edit is told of them all.
- **What does "once" mean when a connection drops?** An edit makes one numbered notice for a lawyer. Until they acknowledge it, each new connection is sent it again, under the same number.
- **Who may see what?** Everyone with a token may read and watch every contract, so parties that mustn't see each other's contracts need a broker each.

## Rules that must always hold
1. If my clause depends on an edit, through any number of steps, I'm told, with the changed words and a chain that really leads to my clause.
2. I get one notice for an edit, however many ways it reaches my clauses, and even if the references go in a circle.
3. Where defined terms overlap, the longest wins.
4. Renumbering that leaves every reference pointing at the same text is never reported as a change of meaning.
5. If an edit breaks a reference that my clause relies on, I'm told, and I'm not told again while it stays broken.
6. An edit is saved whole, along with its notices, or not at all. A notice is kept until I acknowledge it.
7. Only a negotiator can change a contract, and never on top of a version that they haven't seen.
