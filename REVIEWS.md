# Reviews

## 2027-01-09, at 6fe0560
Two small bugs, and five gaps for the owner. No wrong figure, lost data or panic was found, and nobody could change what isn't theirs.

The inputs below use `three_farms` in src/proposals.tests, which is the plan in the ticket's cases, with W9 as this week. "The proposal" is the one for every farm, which moves ana's A1 to W14, her A2 to W17, and bea's B1 to W11.

### What was tried
- **The built server:** a visitor, each role against the ranks above it, odd names and addresses, repeated and unknown ids, a kill and a restart, a second server on the same data, and a data file cut short.
- **Large plans:** three random ones of 2,000 to 8,000 blocks, each drafted at 13 capacities, in 0.34 seconds at most. The last draft of each agreed with a separate count. Every farm then accepted at once and took its part back, which restored every block.
- **The page:** double clicks, a lost reply, going offline, a session that ends during a question, changes from another device during a question or a form, Undo, forms restored after the plan or the week had changed, numbers typed in a Spanish browser, a formula as a name in the download, long questions on a phone, and random steps.

### Bugs
1. **A grower is told that a losing part relies on neighbors' moves, when there are none.**
   - Input: the planner sends a proposal that asks only ana, and then sets the capacity to 0 for W16 to W29. ana opens her plan, and presses "Accept…".
   - Right answer: it says that her part loses 200 more crates, and doesn't put that down to neighbors. Hers is the only part, so nobody's answer can make up the loss.
   - What it did: the card and the question both say "Your part alone loses 200 more crates, since it relies on your neighbors' moves." That invites her to accept and wait for them. The card's figures are right (1,900, 2,100 and 2,100), but the question has only that sentence.
2. **A planner's yes sends a proposal, though another was sent during the question.**
   - Input: with no proposal open, a planner drafts and presses "Send proposal…". While that question is open, a second planner sends the proposal, ana declines, and the second planner closes it. The first then presses "Send".
   - Right answer: a refusal. NOTES.md says that sending is "refused if a proposal has been sent since the planner was asked".
   - What it did: it was sent with no warning, and ana is asked again for the moves that she has just declined. No block moves, so the harm is small.

### For the owner to decide
1. **May a grower work out where a neighbor has been asked to move?** You've allowed that for a neighbor's answer, but NOTES.md still says that a grower never learns "another farm's moves or answer". With the proposal waiting, bea adds a block of 100 hectares, reads "If every waiting farm does", and deletes the block. For W9 to W18 she gets 60,000, 60,300, 60,400, 60,200, 60,200, 60,200, 60,100, 60,000, 59,800 and 59,700. The chart shows ana's two harvests, and the only planting weeks for them that fit those figures are W14 and W17. ana hasn't answered, and may yet decline. With more neighbors, the figures give away only their crates together.
2. **Should a farm that can't answer count as waiting?** The planner sends the proposal, and disables ana. bea is still shown 400 "if every waiting farm does", though accepting leaves 1,400 for as long as ana is locked out. The planner's card for ana just says "Waiting". NOTES.md says that disabling changes no figure, so this looks deliberate.
3. **Should taking back warn about a block that may be in the ground?** bea accepts a move of B1 from W12 to W9 (`moved_earlier` in src/way_back.tests), and doesn't mark it as planted. In W10 she takes her part back. The question offers "B1: plant 3 weeks later", with no word that its week has passed, and its crates then move in everyone's plan. A suggestion or a draft would leave that block alone. NOTES.md allows this, and the block's own form does the same.
4. **Should closing a proposal say that it ends taking back?** bea accepts and ana declines, so 1,400 crates go unpicked where 1,300 did. The planner's question says only that unanswered farms can no longer answer, and "Moves that were accepted stay". After a yes, bea has no "Take back…", and no record of B1's old week.
5. **Should names that look the same be refused?** "La Rocina" and the same with two spaces are both accepted, and read alike in the chart's key. So is "ana (you)" with a zero-width space after it, which gives ana's key two entries that read "ana (you)". README.md admits the invisible character, but the extra space could be a slip of the finger.

## 2027-01-09, at 19be4b4
A second look at the same code, where the first review didn't go. Three small bugs, and six gaps for the owner. No wrong figure, lost data or panic was found. The findings above weren't tried again.

This used the built server and a real Chromium, with W1 of 2027 as this week. The variety gives 100, 300 and 200 crates a hectare, from 2 weeks after planting. "The ticket's plan" is the one in its cases.

### What was tried
- **Accounts:** invitations that are sent again, disabled or promoted, odd addresses, old links and sessions after a new password, two admins demoting each other at once, a role that changes under an open page, and someone else signing in over an ended session.
- **Running it:** an ADMIN_EMAIL that's already an account's, no mail settings, a relay that's down until a restart, a missing or linked data folder, and both samples of old data. With a limit on file size standing in for a full disk, the save was refused and all 6,571 earlier ones were kept.
- **The page:** the forms for blocks, capacity and varieties, two people editing one record, typed numbers in an English browser, nine tabs, and a restart under an open page. With 20 farms and 428 blocks, also sorting, searching, the download's sums and a phone's width.
- **Drafts:** 36 of 2,000 blocks, with spiky harvests and capacities. The slowest took 0.37 seconds.
- **Not tried:** backups and the Dockerfile, since this machine lacks the tool that `stet deploy docker` needs, and any browser but Chromium.

### Bugs
1. **The planner is told that it will take more capacity or more allowed weeks, when it needs neither.**
   - Input: the capacity is 600 for W1 to W21, and there are three blocks of 2 hectares. cruz's is in W2, with no other week allowed. bea's is in W3, and may go up to W6. ana's is in W5, and may go up to W8. 600 crates are unpicked. The planner opens the plan.
   - Right answer: it says only that no single shift helps. Moving bea's block to W4 and ana's to W6, which both allow, leaves 0 unpicked. README.md admits that a set of moves may save more.
   - What it did: "No single shift would help. It will take more capacity, or growers allowing more planting weeks", with a link to change the capacity. A planner who believes it may pay for machines that aren't needed.
2. **An account with an ñ in its address's domain can be one that Chromium can't sign in to.**
   - Input: a planner invites x@peña.es by calling `people/invite` with just that text. The grower sets a password by the link, and types the same address and password into the sign-in form in Chromium.
   - Right answer: they're signed in, or else the invitation is refused.
   - What it did: "Those details don't match an account." Chromium's field gives the address as x@xn--pea-8ma.es, which the server takes for another. Inviting from Chromium saves that second spelling, so through the page this needs a browser that sends the address as typed. I had none to try.
3. **Names that begin with an accent or an Ñ come after Z.**
   - Input: varieties called Ávila, Fortuna and Zafiro, and farms called Álamo, Ñora and Zarza.
   - Right answer: that order. The table of blocks does put Álamo first and Zarza last.
   - What it did: Varieties has Fortuna, Zafiro, Ávila. The chart's key has Zarza, Álamo, Ñora.

### For the owner to decide
1. **Should a draft look for two moves that only help together?** In the plan of bug 1 it has no moves, and leaves all 600 crates unpicked, where two shifts of one week save every one. NOTES.md allows that, but it's the kind of case that a proposal is for, and no screen says that a better one may exist.
2. **Should a draft warn about weeks with no capacity entered?** The capacity is 400 for W1 to W7 only. ana has 1 hectare in W7, allowed from W3, and bea has 1 hectare in W3. The draft moves ana's into bea's week, with 600 unpicked before and 200 after. Once 400 is entered for the later weeks, that move has lost 200 crates where none would have been. The plan has a warning for this. The draft and its question don't, beyond "Not entered" under the chart.
3. **Should inviting an address again say what it replaces?** Inviting "Finca Uno" and then "Finca Dos" at one address, as for an owner of two farms, says "The invitation is on its way" both times. Finca Uno is then gone, and its link is dead. Likewise, an admin who sends a planner's invitation again makes them a grower, unless they choose the role again.
4. **Should a removed admin's invitations still work?** An admin invites a second address of their own as an admin, and is then disabled. The link still works, and makes them an admin again. People lists the invitation, but not who sent it, and the question before disabling doesn't mention it.
5. **Should a grower be warned before they put their own part out of date?** With the ticket's proposal waiting, ana renames A2 to "A 2". The form doesn't mention the proposal, and her part can then only be declined, unless she guesses that the old name brings it back. bea's "If every waiting farm does" goes from 400 to 1,400. Taking the suggestion on ana's plan ends her part too, with no question.
6. **Should the forms for a block and for the capacity guard against these two slips?**
   - In the ticket's plan, ana edits A1, presses Up and then Down in "Planting week", and saves. Its week is the same, but its allowed weeks have shrunk from W3–W6 to W3 alone, and the suggestion that saved 500 crates is gone.
   - A planner presses "Change" on W1–W21, sets "Through" to W10, and saves. It says "The capacity has been set", and the row is still W1–W21. Shortening a season takes a second entry, of 0.
