# Reviews

## 2027-01-09, at 6fe0560
Two small bugs, and five gaps for the owner. No wrong figure, lost data or panic was found, and nobody could change what isn't theirs.

The inputs below use `three_farms` in src/proposals.tests, which is the plan in the ticket's cases, with W9 as this week. "The proposal" is the one for every farm, which moves ana's A1 to W14, her A2 to W17, and bea's B1 to W11.

### What was tried
- **The built server:** a visitor, each role against the ranks above it, odd names and addresses, repeated and unknown ids, a kill and a restart, a second server on the same data, and a data file cut short.
- **Large plans:** three random ones of 2,000 to 8,000 blocks, each drafted at 13 capacities, in 0.34 seconds at most. The last draft of each agreed with a separate count. Every farm then accepted at once and took its part back, which restored every block.
- **The page:** double clicks, a lost reply, going offline, a session that ends during a question, changes from another device during a question or a form, Undo, forms restored after the plan or the week had changed, numbers typed in a Spanish browser, a formula as a name in the download, long questions on a phone, and random steps.

### Bugs
1. **A grower is told that a losing part relies on neighbors' moves, when there are none.**
   - Input: the planner sends a proposal that asks only ana, and then sets the capacity to 0 for W16 to W29. ana opens her plan, and presses "Accept…".
   - Right answer: it says that her part loses 200 more crates, and doesn't put that down to neighbors. Hers is the only part, so nobody's answer can make up the loss.
   - What it did: the card and the question both say "Your part alone loses 200 more crates, since it relies on your neighbors' moves." That invites her to accept and wait for them. The card's figures are right (1,900, 2,100 and 2,100), but the question has only that sentence.
2. **A planner's yes sends a proposal, though another was sent during the question.**
   - Input: with no proposal open, a planner drafts and presses "Send proposal…". While that question is open, a second planner sends the proposal, ana declines, and the second planner closes it. The first then presses "Send".
   - Right answer: a refusal. NOTES.md says that sending is "refused if a proposal has been sent since the planner was asked".
   - What it did: it was sent with no warning, and ana is asked again for the moves that she has just declined. No block moves, so the harm is small.

### For the owner to decide
1. **May a grower work out where a neighbor has been asked to move?** You've allowed that for a neighbor's answer, but NOTES.md still says that a grower never learns "another farm's moves or answer". With the proposal waiting, bea adds a block of 100 hectares, reads "If every waiting farm does", and deletes the block. For W9 to W18 she gets 60,000, 60,300, 60,400, 60,200, 60,200, 60,200, 60,100, 60,000, 59,800 and 59,700. The chart shows ana's two harvests, and the only planting weeks for them that fit those figures are W14 and W17. ana hasn't answered, and may yet decline. With more neighbors, the figures give away only their crates together.
2. **Should a farm that can't answer count as waiting?** The planner sends the proposal, and disables ana. bea is still shown 400 "if every waiting farm does", though accepting leaves 1,400 for as long as ana is locked out. The planner's card for ana just says "Waiting". NOTES.md says that disabling changes no figure, so this looks deliberate.
3. **Should taking back warn about a block that may be in the ground?** bea accepts a move of B1 from W12 to W9 (`moved_earlier` in src/way_back.tests), and doesn't mark it as planted. In W10 she takes her part back. The question offers "B1: plant 3 weeks later", with no word that its week has passed, and its crates then move in everyone's plan. A suggestion or a draft would leave that block alone. NOTES.md allows this, and the block's own form does the same.
4. **Should closing a proposal say that it ends taking back?** bea accepts and ana declines, so 1,400 crates go unpicked where 1,300 did. The planner's question says only that unanswered farms can no longer answer, and "Moves that were accepted stay". After a yes, bea has no "Take back…", and no record of B1's old week.
5. **Should names that look the same be refused?** "La Rocina" and the same with two spaces are both accepted, and read alike in the chart's key. So is "ana (you)" with a zero-width space after it, which gives ana's key two entries that read "ana (you)". README.md admits the invisible character, but the extra space could be a slip of the finger.
