# Notes

## Open questions
- What should become of an invitation when an admin raises its role above what its sender could send, as by making a planner's invited grower an admin? For now that counts as restoring it, so its link keeps working, and it stops if either of them is removed. The other way would be to disable it until an admin sends it again.

## Rules that must always hold
Who may see and do what:
- Only people who have been invited can sign in, and a visitor sees nothing of the plan.
- Everyone who is signed in sees the capacity, the varieties and each farm's crates in each week.
- Neighbors see only a farm's name and its weekly crates. Of a proposal, a grower is sent their own part, its figures and whether any part is waiting. They're never sent a neighbor's moves or answer, but may sometimes work either out.
- A grower adds blocks, and sees their own blocks and the suggestions for them.
- A planner sees the blocks and the best suggestion of every farm in the plan, and invites and disables growers. An admin is a planner who also gives out roles.
- Only a planner changes the capacity or a variety, or drafts, sends or closes a proposal.
- Growers change only their own blocks. Not even a planner or an admin changes them, or takes a suggestion, answers a proposal or takes a part back for them.

Accounts:
- Disabling an account never changes a crate, a total or a suggestion that anyone else sees. The one exception is that a new draft can't ask it.
- An invitation whose sender is known lets nobody in once that sender could no longer send it, unless someone who may has since restored it.
- A farm is out of the plan only while its account is disabled, and only because a planner took it out.
- No invitation or change of name gives an account a name that another has, even when two arrive at once.

The count:
- A week's unpicked crates are its crop less its capacity, and never fewer than none.
- Spare capacity never carries over to another week.
- Every block is counted once, unless its farm is out of the plan.

Suggestions:
- A suggestion never moves a planted block.
- A suggestion never goes outside the weeks that its grower allows, or into a week that has passed.
- A suggestion saves at least one crate, and just as many as it says.
- No other allowed shift of one of that grower's blocks saves more than the first suggestion.
- A suggestion moves nothing until its grower takes it, and one that's out of date is refused.
- Taking a suggestion changes that block's week, and nothing else.
- A preview shows what the plan would show once the change is saved.

Proposals:
- If every part is accepted, in any order, and nothing else changes, just as many crates go unpicked as the draft said.
- A proposal moves a block only when its own grower accepts or takes back their part, and then makes all of the moves that they were shown, or none.
- A proposal never moves a planted block, or goes outside the weeks that its grower allows, or into a week that has passed. That goes for taking a part back too.
- Taking a part back changes nothing in a block but its week.
- If nothing has changed since a part was accepted, taking it back leaves every block as it was before. A block's old week passing counts as a change.
- A yes to sending is refused if any proposal has been sent since the question, even one that's been closed again.
- At most one proposal is open, and each part is answered at most once. One that's accepted is taken back at most once.

Saved data:
- A block's planting week is always among the weeks that its grower allows.
- Weeks that a grower only passes through in "Planting week" never change what's saved.
- A block keeps its week and its variety for as long as it's marked as planted.
- Every block has a variety, so a variety that's in use can't be deleted.
- Every block's grower has a name.

## Other rules
- A week runs from Monday to Sunday, by the clock in mainland Spain, and has its ISO number. In a list of weeks, or as the worst one, it also has its year if it's a year or more ahead. So do both ends of a range that's as long.
- The plan looks forward. Its chart and its totals begin with this week.
- A variety's crates are per hectare, and each block has an area.
- A week with no capacity entered picks nothing. Its whole crop counts as unpicked, and the plan says why.
- A saving is for all the farms together. The app doesn't say whose fruit is left in a week that's over capacity.
- No suggestion moves a block whose week has passed, even if it isn't marked as planted.
- A shift moves one block's planting week, and never changes its variety. Of weeks that save as much, the nearest to the planned one wins, and then the earlier.
- A suggestion is out of date if its block, its week or its saving has changed since the grower saw it.
- A screen that says that no shift helps says it of a single shift only, and adds that several moves together still might. More capacity or more allowed weeks are never said to be needed. If no crate is unpicked, it says that instead.
- On a phone the best shift is above the chart, unless the reader's own part of a proposal is waiting. The worst week is given with its Monday's date.
- A planner drafts a proposal for the farms that they choose. By default that's every farm in the plan that has a block, apart from those whose accounts are disabled, which are never asked. Every farm in the plan still counts, and drafting changes nothing.
- A draft moves only the asked farms' blocks, within a suggestion's limits. With its other moves made, each of their movable blocks is in the week that leaves the fewest crates unpicked, with ties settled as for a shift.
- A draft saves at least as much as those farms' best single shift, though it needn't be the best possible. The same plan and farms always give the same draft. For 2,000 blocks it takes a few seconds at most.
- Sending is refused if the draft has no moves, or if drafting again would give other moves, or other unpicked crates before or after. It moves no block, and sends no mail.
- A proposal is open until any planner closes it or sends another. Both ask first, end its parts, and undo nothing. So both are refused if a proposal has been sent since the planner was asked.
- Each farm with moves has its part at the top of its plan, with the crates unpicked now, if only this farm accepts, and if every waiting farm does. Those follow the plan. Its preview has only that farm's moves.
- A part that loses crates by itself says so, on its card and in the question before accepting, and gives no cause. It adds how many crates are saved if every waiting farm accepts, or that none are. It can still be accepted.
- The grower accepts or declines all of their part, after a question, and sees their answer until the proposal ends. The question before accepting says that it can be taken back.
- While the proposal is open, a grower can take back a part that they accepted. Its blocks go back to the weeks that they had before, and keep any other changes. Neighbors aren't told, and their parts stay as they are.
- Taking back leaves out a block that's been deleted, or isn't in the week that the part gave it. It also leaves out, by name and with the reason, one that's marked as planted, or whose old week has passed or is no longer allowed. Such a block stays where it is, and the others go back. One that isn't marked does go back from a week that has passed, as it could by hand. With none left there's nothing to take back, and the part stays accepted.
- Taking back asks first, with each move back and its date, and the crates unpicked now and afterward. If more would be lost it says so, and the grower can still go on. It's refused if the blocks to move, or their weeks, are no longer those in the question. Other figures, or a block's new name or area, don't stop it.
- A part that's been taken back isn't waiting, and can't be accepted, declined or taken back again.
- An unanswered part is out of date, and not waiting, while one of its blocks is gone or differs in any way from when it was sent, a move's old or new week has passed, or its farm is out of the plan. It then says why, and can only be declined. Nothing else puts it out of date.
- Planners see each part's moves, and whether it's waiting, accepted, declined, taken back or out of date. They see the crates unpicked if all goes as drafted, now, and if every waiting farm accepts.
- While any part is waiting, suggestions warn that they don't allow for the proposal.
- A planting can be planned from this week to 52 weeks ahead. A block can be entered as already planted, up to 104 weeks back.
- A block can be marked as planted once its week has come. Its grower can reopen it, to correct it or to plan its next crop.
- A block holds one crop, so a new week replaces the crates that are in the ground. A grower who reopens one that has crates still to be picked is warned first, and told to add another block.
- Whenever the week chosen in a block's form is among those that its grower last allowed, the form shows those. They're the saved ones, unless the grower has since set "Earliest" or "Latest". A week outside them is the only one allowed, for as long as it's chosen. That holds through a reload too.
- What's entered in the form for a block or a variety stays on that device until it's saved or canceled, even through a sign-out. Only that account is shown it.
- Capacity can be set from this week to three years ahead.
- A variety's first crates come 1 to 52 weeks after planting, and its harvest lasts up to 52 weeks. Changing it changes the forecast for every block that has it, planted or not.
- No two varieties have the same name, and nor do two blocks of one farm. Capitals, and spaces at either end, make no difference to a name, but accents do. A farm has at most 200 blocks.
- One account is one farm, and people can change their own name. Planners can't add blocks, but a grower who is made a planner keeps theirs.
- An invitation or a change of name is refused if another account has that name, compared as varieties' are. Every account counts, whatever its role, and even if it's only invited, disabled or out of the plan. So is a name that ends in "(you)". The refusal shows beside the name and gives no address. Nothing is saved, and no mail is sent.
- An account may always keep the name that it has, or change its capitals, and its invitation can be sent again under it. That goes for a name that was saved before these rules too, even if it's shared or ends in "(you)".
- An admin who comes from the server's settings is always added, as "Admin", even if that name is taken.
- Disabling an account signs the person out and keeps them out. Their blocks still count, and planners still see them and their best shift. The question before disabling says that the crop stays.
- When an account is disabled or demoted, each unaccepted invitation that it sent and could no longer send is disabled too, just as if by hand. Its sender is whoever last sent it. Restoring the sender doesn't restore it. It can be enabled, and has a link again once it's sent again. One from before senders were recorded stays as it is.
- The question before disabling names the invitations that will stop. One that's sent during the question stops too, and doesn't hold up the yes.
- Someone who enables an invitation that its sender couldn't send, or raises its role that high, has restored it. Until it's sent again, it's also disabled if they lose the right to send it and its sender still has none. A planner never disables an invitation above a grower's, even by disabling its sender.
- Whoever may disable an account may, once it's disabled, take its farm out of the plan. They're first told how many crates will leave, from this week on, and how many of those are in blocks marked as planted. It's refused if either figure has changed since.
- A farm that's out of the plan is in no chart, total, suggestion or list of blocks, and People marks it. Its blocks stay saved, so their varieties still can't be deleted. Enabling its account puts it back.
- An account that was disabled before those were two steps starts as out of the plan.
- On a grower's chart, no neighbor has the grower's own color. Neighbors' colors may repeat.
- An invitation can be withdrawn until it's accepted, which ends its link and frees its address and its name. After that the account can only be disabled.
- The page is in English.
