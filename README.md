# Strawberry Peak

One planting plan for the strawberry farms that share a picking fleet. The planner enters the fleet's weekly capacity and each variety's crates. Growers enter their blocks, each with the weeks that it could be planted in. The app stacks all the harvests on one chart, marks the crates that would go unpicked, and offers each grower the shift that saves the most, to preview, take or undo. [NOTES.md](NOTES.md) has the rules.

Under Proposal, a planner drafts the whole season's shifts at once, for the farms that they choose, and sends them. Each farm then finds its part at the top of its plan, and accepts or declines all of it. No mail is sent. A draft stops when no single block could do better, so another set of moves may sometimes save more.

While the proposal is open, a grower who accepted can take their part back. That returns its blocks to their old weeks, and keeps any other changes to them. It leaves out a block that's been deleted, moved again or marked as planted, or whose old week has passed or is no longer allowed.

A grower is never sent a neighbor's answer, but can sometimes work it out, and that's all right. Their figures change when a neighbor answers, and the warning on suggestions goes with the last answer. With only two parts, that gives it away. Nor are they sent a neighbor's moves, but a grower who adds trial blocks and watches their part's figures can work those out too, even before the neighbor answers.

Under People, disabling an account locks its owner out and keeps them out of new drafts, and their crop still counts. If the farm has left, a planner then takes it out of the plan. Enabling the account puts it back.

Disabling or demoting someone also disables each unaccepted invitation that they sent and could no longer send. To restore one, enable it and invite that address again. An invitation from before the app recorded senders has none, and stays as it is until it's sent again. Nor is an account touched once it has accepted. So after removing an admin, look through People for either kind.

A name is refused if another account has it, ignoring capitals and spaces at either end, or if it ends in "(you)". Names that only look alike aren't caught, such as "ana" and "aná", or one with a Cyrillic "а" or an invisible character in it. Accounts that already shared a name keep it, and an admin from the server's settings is always called "Admin". People tells those apart by their addresses.

## Starting it

    ADMIN_EMAIL=you@example.com ADMIN_PASSWORD=a-long-password stet run

Sign in at http://127.0.0.1:8080, enter a variety and the capacity, and invite a grower under People. The invitation's link is printed in the terminal. Only growers have blocks, so open it in a private window. The server also starts with no settings, but nobody can sign in until it has an admin. Any admin can demote or disable any other.

`stet test` runs the tests, and `stet prove` the proofs. The tests need Node 22.15 or later.

## What's proved
In this list, a block is *planted* only if its grower has marked it so, and a new week beginning counts as a change.

- **The count.** A block's crates are its variety's, scaled by its area to the nearest crate, in the right weeks after planting. The unpicked total is each week's crop above that week's capacity, so spare capacity never makes up for another week.
- **The plan that the server sends.** It has each of the next 156 weeks once, in order, with that week's capacity. Every saved block is counted once, under its own farm, unless that farm is out of the plan. The worst week is the earliest of those that lose the most, and no week with a crop is left out of those that are shown.
- **The suggestions that the server sends.** None moves a block that's planted or whose week has passed, or goes outside the weeks that its grower allows, from this one to a year ahead. Each saves at least one crate, and just as many as it says. No allowed week of that block saves more. A tie goes to the week nearest the planned one, and then to the earlier. A grower gets one for each of their blocks that can save anything, and a planner gets the best of each other farm's. The largest saving is first.
- **Taking a suggestion.** It's taken if the block is the grower's own and is as they saw it, and this is still its best shift, with the same saving. Otherwise it's refused, and nothing changes. It changes that block's week and nothing else, so never the weeks that its grower allows. The plan then loses fewer crates by just the saving that was offered.
- **Previews.** A grower's preview of a new block, a changed one or a shift shows each farm's weekly crates, and the capacity, as they'll be once it's saved, if nothing else changes meanwhile. The preview of any suggestion saves just what the suggestion says.
- **A draft.** It moves only the asked farms' blocks, within a suggestion's limits. Its figures and its chart are right, both for the plan as it is and with every move made. That's proved of the function that makes a draft. Passing it the planner's choice of farms, and sending back its answer, are only tested. So is which weeks it chooses, and that it saves anything.
- **A proposal.** Sending or closing one moves no block. Once it's sent, every part is waiting, and is for a farm that the planner chose. If they're all accepted, in any order and with nothing else changing, none is refused, and just as many crates go unpicked as the draft said. That the parts have the same moves as the planner saw is only tested.
- **A stale yes to sending.** It's refused if any proposal has been sent since the planner was asked, even one that's been closed. That goes by a count which every proposal raises and nothing lowers. That the page sends back the count from its question, and that a fresh yes goes through, are only tested.
- **Answering.** A grower can accept a part just when it's their own and is waiting. That makes all of its moves and no other, and a refusal changes nothing. It never moves a planted block, or goes outside the weeks that its grower allows, or into a week that has passed. Declining moves nothing, and neither answer can be given twice.
- **Taking a part back.** A grower can take a part back just when it's their own and is accepted, at least one block can go back, and the moves are still those in the question. That makes all of those moves, and changes no other block, no other part, and nothing in a block but its week. A refusal changes nothing. It never moves a planted block, or goes outside the weeks that its grower allows, or into a week that has passed. The part can't then be answered or taken back again.
- **The question before taking back.** It has just the blocks that can go back, and both of its figures are right. If it has any and nothing changes meanwhile, a yes isn't refused. If nothing has changed since the part was accepted, and none of its old weeks has passed, taking it back leaves every block as it was before.
- **A proposal's figures.** A grower is sent only their own part. It's shown as waiting just when it's unanswered, its blocks are as they were sent, none of its old or new weeks has passed, and its farm is in the plan. Its three figures are right, and its preview is the plan with only their own moves made. The planners' three figures are right too. A disabled account's part can still be waiting, and then counts in those figures.
- **Saving.** If adding, changing, marking or deleting a block succeeds, or setting the capacity does, it has changed what was asked and nothing else. A block that's added or changed has no crates beyond the plan's last week, whatever becomes of its variety.
- **Disabling and leaving.** Disabling an account changes nothing that the plan, a suggestion or a sent proposal's figures are made from. Taking a farm out, or enabling its account to put it back, changes no block and no other farm. Taking it out removes just as many crates as the planner agreed to.
- **Names.** An account may keep the name that it has. Any other is refused just when another account has it, or it ends in "(you)". That's proved of the function that saves a name. That invitations and changes of name go through it is only tested.
- **Every change to the saved data,** including any that's added later. Growers change only their own blocks. A planted block keeps its week and its variety until it's reopened or deleted. Every block has a variety. Only a planner changes a variety, the capacity or someone else's name, takes a farm out of the plan, or sends or closes a proposal. A part is only marked as accepted by a change that makes all of its moves. One that marks it as taken back does nothing to the blocks but return some of that part's to their old weeks. No account is given a name that another has, except a new one that adds itself as "Admin", as an admin from the server's settings does.
- **A neighbor's privacy.** A grower's chart, suggestions, list of blocks and form for a block show nothing of a neighbor's block but its crates in each week. Any other block with the same crates would give the same replies and refusals, whatever its name, area, variety, weeks or mark as planted. This doesn't cover what a grower is shown of a proposal.

### Where the proofs stop
- They begin with who is calling and which week it is, and suppose that a grower whose farm is out of the plan can't call. They end at the server's reply, or at the function that makes a preview or a draft. They don't cover what the page passes to a preview, or what it draws.
- They're about calls that return, and so say nothing of one that panics. They take the store's word for how its tables and indexes work, and `unicode.name_key`'s for which names are the same.
- The privacy proof covers the four queries that are listed in src/privacy.stet. A proposal does reveal more. The figure "If every waiting farm does" depends on the neighbors' moves, and both it and the warning on suggestions depend on whether their parts are waiting. The proof also says nothing of requests that save something, of timing, or of how many blocks a farm has. An id begins with the time that it was made, so the plan's reply shows when each farm was invited.

## What's checked on every call
- A block's planting week is among its allowed weeks.
- A farm is only out of the plan while its account is disabled.
- An invitation whose sender is known is disabled, unless that sender could still send it, or someone who restored it could. Recording who they are is only tested.
- A part that's been sent only changes when its own grower first answers it, or takes it back once it's accepted. It has no block twice.
- Every block's grower has a name. The plan finds its farms by their names, so the proofs about totals and savings rest on this. It's proved that no change breaks it, but only because adding a block and withdrawing an invitation test it first. A release won't start on data that breaks it.

The compiler checks that only src/access.stet and the store's rules look inside a saved block or part.

## What's only tested
- Which week it is in Spain, and each week's number and dates. That includes seasons that cross New Year, with and without a week 53.
- That a valid block, variety or capacity is accepted, and that one which breaks a limit in NOTES.md is refused.
- That a disabled account is locked out, which planners may take which farms out, and how many of the crates that leave are planted.
- Which invitations stop with their sender, that the question names just those, and that they then let nobody in.
- That a draft leaves each movable block in its best week, saves as much as the best single shift, is the same each time, and leaves out disabled accounts.
- That a draft is sent just when it has moves and drafting again gives the same ones and the same figures. Also the planners' list of parts, which answer a part is shown with, and the reason that's given for one that's out of date.
- The list of blocks that can't go back with a part, and the reason that's given for each.
- That a refused invitation sends no mail, and that changing a variety saves what was typed.
- That data from the app's first version opens, with its disabled farms out of the plan and its names as they were. test/before_leaving/ has a sample. Also that a part which an earlier version saved as accepted can be taken back, as in test/before_taking_back/, and that an invitation with no known sender stays, as in test/before_senders/.
- Several people acting at once, and crashes. The gate tries about ten orders of each race, and `stet test src/names.tests --for 1m --only races` tries thousands for one in that file.
- That a visitor sees nothing, and that no other request sends a grower a neighbor's blocks or part.
- Accounts, the order of the farms, the lists of varieties and capacities, and all of the page.

src/plain_model.tests also compares the running server with a plain list of blocks, over drawn steps. src/plain_accounts.tests does the same for accounts and invitations, and src/allowed_weeks.tests for the weeks in a block's form.

## Reading the code
- share/ has the types and the counting that both sides use. Start with harvest.stet and outlook.stet.
- src/ is the server. state.stet has the data and its rules, access.stet says who sees what, and shifts.stet is the search. invitations.stet says which invitations stop with their sender.
- A proposal is drafted and sent in src/proposals.stet, with the search in flattening.stet, and is answered or taken back in answers.stet. moves.stet says whether a part is out of date, and way_back.stet which of its blocks can go back.
- src/forecast.stet and promises.stet say what the saved rows come to, for the claims to use. They never run, and nor do previews.stet, privacy.stet or the lemmas in src/proofs/.
- site/src/ is the page, which starts in app.stet.
- test/largest_plan.py runs the built server on 2,000 blocks. A draft for that many took 0.01 to 0.1 seconds in the plans that were tried, and sending one holds up other saves for as long. Taking back 200 moves took under 0.01 seconds, and stopping 1,000 invitations about 0.01.

The page uses Stet's look, data tables, dialogs, menus, tabs, toasts, tooltips, list keys, drafts, avatars and icons. Stet has no part for charts, so those are drawn here. These parts might have fitted, and were left:
- range_slider, for a block's allowed weeks. A thumb is hard to put on one week of 53, and a select names each week's date.
- data_table's grid, for the capacity and a variety's crates. Capacity is set for a run of weeks at once, and a variety is one row of numbers that's saved whole.
- combobox, for weeks and varieties. Both are short or ordered lists, which suit a phone's own select.
- combobox's MultiSelect, for the farms to ask. They all start ticked, and a disabled one has to show why it isn't.
- data_table, for a part's moves. They're a few lines in a card, worded as a suggestion is, with nothing to sort or filter.
- zoomable, for the chart, which fits its width and has a table beside it.

## Putting it online
For a hosting service, run `stet release --verify --target x86_64-linux-gnu` and then `stet deploy docker`, which adds a Dockerfile and out/backup. Ship everything in out/, and give it these settings. `stet doc DEPLOY BACKUPS` has the rest.
- HOST=0.0.0.0 serves other machines, and PORT is 8080 by default. HOSTS lists the names that people call it by, separated by commas, such as plan.example.com. The server refuses any other, apart from an address or a local name such as localhost.
- STET_BEHIND_PROXY=https says that a proxy in front of it handles TLS. With no proxy, as on a local network, set it to `none`. Passwords and cookies then travel unencrypted.
- DATA is the folder that it saves in, which has to be on a disk that lasts. After the first start, set DATA_THERE=1, so that it won't start empty if that disk is missing. Back it up with `out/backup --from FOLDER --to NEW_FOLDER`, and never with cp.
- ADMIN_EMAIL and ADMIN_PASSWORD add an admin. Use an address that's yours, since its mail can reset the password. If no admin can sign in, a new address adds another.
- SMTP is the mail relay's HOST:PORT, and SMTP_LOGIN is user:password@HOST if it needs a login. MAIL_FROM is the sender's address, and SITE_URL is where a mail's links lead. Without these nobody can be invited. On your own machine, SMTP=log prints the mail instead.
