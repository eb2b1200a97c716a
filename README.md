# Strawberry Peak

Strawberry Peak is one planting plan for the strawberry farms that share a picking fleet. It stacks all of their harvests on one chart, marks the crates that the fleet won't be able to pick, and finds the change of planting week that saves the most.

- **A planner** works for the picking service. They enter the fleet's weekly capacity and each variety's crates, and invite the growers.
- **A grower** has the account of one farm. They enter its blocks, each with the weeks that it could be planted in, and only they can move one.
- **An admin** is a planner who also gives out roles.

## Trying it
Start the server in this folder:

    ADMIN_EMAIL=you@example.com ADMIN_PASSWORD=a-long-password stet run

1. Open http://127.0.0.1:8080, and sign in with that address and password.
2. Under Varieties, press "Add a variety". Name it Fortuna, with 2 weeks from planting to the first crates. Press "Remove the last week" until three weeks are left, enter 100, 300 and 200 crates a hectare, and press "Add variety".
3. Under Capacity, set "Through" to ten weeks after this one, enter 400 crates a week, and press "Set capacity".
4. Under People, invite Ana, at ana@example.com, as a grower. Her link is printed in the terminal. Open it in a private window, choose a password, and sign in as her.
5. Under Blocks, add North, with 1 hectare. Leave its planting week as this one, and set "Latest" to three weeks later. Then add South, with 1 hectare, and leave all of its weeks as they are.
6. Open Plan. It shows **1,200 crates expected and 200 unpicked.** The two blocks give 200, 600 and 400 crates in three weeks, and the fleet can pick only 400 of the 600.
7. Ana's best shift is **"North: plant 2 weeks later", which saves 200 crates.** Press its "Move to" button, and the plan says "Every crate gets picked".

To move several farms' blocks together, a planner drafts a *proposal* and sends it. No mail goes out, and nothing moves yet. Each farm finds its *part* at the top of its plan, and accepts or declines all of it. A grower who accepted can take their part back while the proposal is open.

When a farm leaves, a planner disables its account under People, and then takes it out of the plan. Its crop counts until that second step, and enabling the account puts it back. [NOTES.md](NOTES.md) has the other rules.

## Limits
- The page is in English, and its weeks go by the clock in mainland Spain. A farm can have 200 blocks. Planting can be planned 52 weeks ahead, and capacity three years ahead.
- A draft moves one block at a time, so it misses moves that only help together.
- A week with no capacity entered picks nothing. The plan warns of that, but a draft doesn't, so enter the whole season's capacity first. To shorten a season, set its last weeks to 0, since an earlier "Through" leaves them as they were.
- A grower can sometimes work out a neighbor's answer or proposed moves, by watching their own part's figures.
- Any change to a block in a waiting part, even a new name or taking a suggestion, puts the part out of date, and the grower isn't asked first. Undoing the change brings the part back.
- A disabled farm's part still counts as waiting, though nobody can answer it.
- Taking a part back moves a block whose week has passed, with no warning, unless it's marked as planted. Closing the proposal ends taking back, and the planner's question doesn't say so.
- Inviting an address again replaces its earlier invitation's name, role and link, with no warning.
- Removing an admin doesn't stop the accounts that have accepted their invitations, or invitations from before the app recorded senders. Look through People for both.
- Names that only look alike count as different, such as "La Rocina" with one space and with two. Outside the table of blocks, a name that begins with an accent or an Ñ is listed after Z.
- If an address with an ñ in its domain is invited from another browser, its owner may not be able to sign in with Chromium, which spells that domain differently.
- If two devices both change a block's allowed weeks, its form can show a week as a raw number, such as 2992.

## What's proved
`stet prove` proves these for every input. A block is *planted* only if its grower has marked it so. A move is *allowed* if its block isn't planted, and the new week is one that its grower allows and that hasn't passed.

- **The count.** A block's crates are its variety's, scaled by its area to the nearest crate. The plan has each of the next 156 weeks with its capacity, and counts every block once, unless its farm is out of the plan. Each week's unpicked crates are counted by themselves. The worst week is the earliest that loses the most, and no week with a crop is hidden.
- **Suggestions.** Each is allowed, saves just what it says, and is its block's best week, with ties settled as NOTES.md says. A grower gets one for every block that can save a crate, and a planner gets each farm's best, with the largest saving first. Taking one works just when it still holds, and changes only that block's week.
- **Previews.** A grower's preview of a block, a shift or a part shows the plan as it will be once that's saved, if nothing else changes.
- **Proposals.** A draft makes only allowed moves of the asked farms' blocks, and its figures and chart are right. Sending or closing moves no block, and a yes to sending is refused if another proposal has been sent since the question. If every part is accepted, in any order and with nothing else changing, just as many crates go unpicked as the draft said.
- **Answers.** A grower is sent only their own part, and its figures are right, as are the planners'. They can accept it just while it's waiting, which makes all of its moves, each of them allowed, and no others. Declining moves nothing, and no answer can be given twice.
- **Taking back.** The question has just the blocks that can go back, and its figures are right. A yes makes all of those moves, which are allowed, or none. If nothing has changed since accepting, and no old week has passed, every block is then as it was.
- **Saving.** Saving a block or the capacity changes what was asked and nothing else. Disabling an account changes nothing in the plan, and taking a farm out removes just as many crates as the planner agreed to.
- **Every change to the saved data,** including any that's added later. Growers change only their own blocks. A planted block keeps its week and its variety, and every block has a variety. Only a planner changes a variety, the capacity or someone else's name, takes a farm out, or sends or closes a proposal. No account is given another's name, except an admin from the server's settings.
- **A neighbor's privacy.** A grower's chart, suggestions, list of blocks and form for a block reveal nothing of a neighbor's block but its weekly crates. That doesn't cover proposals, saves, timing, how many blocks a farm has, or when it was invited, which its id shows.

The proofs take as given who is calling, which week it is, that a farm which is out of the plan can't call, and that Stet's store and its comparison of names work. They end at the server's reply, or at the function that makes a preview or a draft, and say nothing of a call that panics.

These rules are checked on every call instead:
- A block's planting week is among its allowed weeks.
- Every block's grower has a name, which the proofs about totals rest on.
- A farm is only out of the plan while its account is disabled.
- An invitation whose sender is known is disabled, unless they or whoever restored it could still send it.
- A part only changes when its own grower first answers it, or takes it back once it's accepted.

## What's only tested
`stet test` runs the tests, which need Node 22.15 or later. They alone cover:
- all of the page, including the example above, and what the page passes to a preview or sends back with a yes;
- which week it is, and each week's number and dates;
- that a valid block, variety or capacity is accepted, that one beyond a limit is refused, and that a variety is saved as it was typed;
- which weeks a draft chooses, that it saves anything, that it's given the planner's choice of farms, and that the moves that are sent are those that the planner saw;
- the planners' list of parts, and the reasons that are given for a part that's out of date or a block that can't go back;
- who may take which farm out, how many of its crates are planted, and the order and content of the other lists;
- signing in, being locked out, roles, mail, who sent an invitation and which ones stop with them, and that invitations and changes of name go through the proved check on names;
- that a visitor sees nothing, and that no other request sends a grower a neighbor's blocks or part;
- several people acting at once, crashes, and data that earlier versions saved.

Some tests also compare the running server and a block's form with plain models, over drawn steps. test/largest_plan.py runs the built server on 2,000 blocks, for which a draft or the suggestions take about a tenth of a second or less.

## Putting it online
For a hosting service, run `stet release --verify --target x86_64-linux-gnu` and then `stet deploy docker`, which adds a Dockerfile and out/backup. Ship everything in out/, and give it these settings. `stet doc DEPLOY BACKUPS` has the rest.
- HOST=0.0.0.0 serves other machines, and PORT is 8080 by default. HOSTS lists the names that people call it by, separated by commas, such as plan.example.com. The server refuses any other, apart from an address or a local name such as localhost.
- STET_BEHIND_PROXY=https says that a proxy in front of it handles TLS. With no proxy, as on a local network, set it to `none`. Passwords and cookies then travel unencrypted.
- DATA is the folder that it saves in, which has to be on a disk that lasts. After the first start, set DATA_THERE=1, so that it won't start empty if that disk is missing. Back it up with `out/backup --from FOLDER --to NEW_FOLDER`, and never with cp.
- ADMIN_EMAIL and ADMIN_PASSWORD add an admin, who is called "Admin" even if that name is taken. Nobody can sign in until there's one. Use an address that's yours, since its mail can reset the password. If no admin can sign in, a new address adds another, and any admin can demote or disable any other.
- SMTP is the mail relay's HOST:PORT, and SMTP_LOGIN is user:password@HOST if it needs a login. MAIL_FROM is the sender's address, and SITE_URL is where a mail's links lead. Without these nobody can be invited. On your own machine, SMTP=log prints the mail instead.

## Reading the code
- share/ has the types and the counting that both sides use. Start with harvest.stet and outlook.stet.
- src/ is the server. state.stet and rules/ have the data and its rules, and access.stet says who may see and do what.
- src/shifts.stet is the search for a suggestion, and flattening.stet the one for a draft. Both take a block's weeks from leeway.stet. A proposal is sent in proposals.stet, and is answered or taken back in answers.stet.
- src/forecast.stet and promises.stet say what the saved rows come to, for the claims to use. They never run, and nor do previews.stet, outcomes.stet, privacy.stet or the lemmas in src/proofs/.
- src/helpers/ has the steps and the sample plans that the tests share.
- site/src/ is the page, which starts in app.stet.

The page uses Stet's look, data tables, dialogs, menus, tabs, toasts, tooltips, list keys, drafts, avatars and icons. Stet has no part for charts, so those are drawn here. These parts might have fitted, and were left:
- range_slider, for a block's allowed weeks. A thumb is hard to put on one week of 53, and a select names each week's date.
- data_table's grid, for the capacity and a variety's crates. Capacity is set for a run of weeks at once, and a variety is one row of numbers that's saved whole.
- combobox, for weeks and varieties. Both are short or ordered lists, which suit a phone's own select.
- combobox's MultiSelect, for the farms to ask. They all start ticked, and a disabled one has to show why it isn't.
- data_table, for a part's moves. They're a few lines in a card, worded as a suggestion is, with nothing to sort or filter.
- zoomable, for the chart, which fits its width and has a table beside it.
