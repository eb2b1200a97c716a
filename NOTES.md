# Notes

## Rules that must always hold
Who may see and do what:
- Only people who have been invited can sign in, and a visitor sees nothing of the plan.
- Everyone who is signed in sees the capacity, the varieties, and each farm's name and weekly crates.
- A grower also sees their own blocks and suggestions. Of a proposal, they're sent their own part, its figures and whether any part is waiting, but never a neighbor's moves or answer.
- A planner sees the blocks and the best suggestion of every farm in the plan, and invites and disables growers. An admin is a planner who also gives out roles.
- Only a planner changes the capacity or a variety, or drafts, sends or closes a proposal.
- Only a grower adds blocks, and growers change only their own. Not even a planner or an admin changes them, or takes a suggestion, answers a proposal or takes a part back for them.

Accounts:
- Disabling an account never changes a crate, a total or a suggestion that anyone else sees. The one exception is that a new draft can't ask it.
- An invitation whose sender is known lets nobody in once that sender could no longer send it, unless someone who may has since restored it.
- A farm is out of the plan only while its account is disabled, and only because a planner took it out.
- No invitation or change of name gives an account a name that another has, even when two arrive at once.

The count:
- A week's unpicked crates are its crop less its capacity, and never fewer than none. Spare capacity never carries over to another week.
- Every block is counted once, unless its farm is out of the plan.
- A preview shows what the plan would show once the change is saved.

Suggestions and proposals:
- No suggestion, proposal or taking back moves a planted block, goes outside the weeks that its grower allows or into a week that has passed, or changes anything in a block but its week.
- A suggestion saves at least one crate, and just as many as it says. No other allowed shift of one of that grower's blocks saves more than their first suggestion.
- A block only moves when its own grower takes a suggestion, or accepts or takes back their part. All of the moves that they were shown are then made, and no others, or else none is.
- A yes is refused if what it rests on has changed since the person was shown it. For each kind of yes, that is:
  - taking a suggestion: its block, its week and its saving;
  - sending a draft: the moves that drafting again would give, and the unpicked crates before and after;
  - sending or closing a proposal: that none has been sent since, even one that's been closed again;
  - taking a part back: the blocks to move and their weeks, but not the figures, or a block's name or area;
  - taking a farm out of the plan: the crates that will leave, and how many of those are planted.
- If every part is accepted, in any order, and nothing else changes, just as many crates go unpicked as the draft said.
- If nothing has changed since a part was accepted, taking it back leaves every block as it was before. A block's old week passing counts as a change.
- At most one proposal is open. Each part is answered at most once, and one that's accepted is taken back at most once, which is final.

Saved data:
- A block's planting week is always among the weeks that its grower allows.
- Weeks that a grower only passes through in "Planting week" never change what's saved.
- A block keeps its week and its variety for as long as it's marked as planted.
- Every block has a variety, so a variety that's in use can't be deleted.
- Every block's grower has a name.

## Other rules
The plan:
- A week runs from Monday to Sunday, and has its ISO number. In a list of weeks, or as the worst one, it also has its year if it's a year or more ahead. So do both ends of a range that's as long.
- The chart and the totals begin with this week. The worst week is given with its Monday's date.
- A saving is for all the farms together. The app doesn't say whose fruit is left in a week that's over capacity.
- No suggestion or draft moves a block whose week has passed, even if it isn't marked as planted. Of weeks that save as much, the nearest to the planned one wins, and then the earlier.
- A screen that says that no shift helps says it of a single shift only, and adds that several moves together still might. More capacity or more allowed weeks are never said to be needed. If no crate is unpicked, it says that instead.
- On a phone the best shift is above the chart, unless the reader's own part of a proposal is waiting.
- On a grower's chart, no neighbor has the grower's own color. Neighbors' colors may repeat.

Blocks and varieties:
- A block can be entered as already planted, up to 104 weeks back, or be marked as planted once its week has come. Its grower can reopen it, to correct it or to plan its next crop.
- A block holds one crop, so a new week replaces the crates that are in the ground. A grower who reopens one that has crates still to be picked is warned first, and told to add another block.
- Whenever the week chosen in a block's form is among those that its grower last allowed, the form shows those. They're the saved ones, unless the grower has since set "Earliest" or "Latest". A week outside them is the only one allowed, for as long as it's chosen. That holds through a reload too.
- What's entered in the form for a block or a variety stays on that device until it's saved or canceled, even through a sign-out. Only that account is shown it.
- A variety's first crates come 1 to 52 weeks after planting, and its harvest lasts up to 52 weeks. Changing it changes the forecast for every block that has it, planted or not.

Proposals:
- A draft asks the farms that the planner chooses, which by default is every farm in the plan that has a block. One whose account is disabled is never asked. Every farm in the plan still counts.
- With a draft's other moves made, each movable block of an asked farm is in the week that leaves the fewest crates unpicked. The draft saves at least as much as those farms' best single shift, and is always the same for the same plan and farms. For 2,000 blocks it takes a few seconds at most.
- A draft with no moves can't be sent. A proposal is open until any planner closes it or sends another. Both ask first, end its parts, and undo nothing.
- A grower's part shows the crates unpicked now, if only this farm accepts, and if every waiting farm does. Those follow the plan. Its preview has only that farm's moves.
- A part that loses crates by itself says so, on its card and in the question before accepting, and gives no cause. It adds how many crates are saved if every waiting farm accepts, or that none are.
- Accepting and declining each ask first, and the grower sees their answer until the proposal ends. The question before accepting says that it can be taken back.
- An unanswered part is out of date, and not waiting, just while one of its blocks is gone or differs in any way from when it was sent, a move's old or new week has passed, or its farm is out of the plan. It then says why, and can only be declined.
- Taking back asks first, with each move back and its date, the crates unpicked now and afterward, and a warning if more would be lost. It leaves out a block that's been deleted, or isn't in the week that the part gave it. It also leaves out, by name and with the reason, one that's marked as planted, or whose old week has passed or is no longer allowed. With none left there's nothing to take back, and the part stays accepted.
- Planners see each part's moves, and whether it's waiting, accepted, declined, taken back or out of date. They see the crates unpicked if all goes as drafted, now, and if every waiting farm accepts.
- While any part is waiting, suggestions warn that they don't allow for the proposal.

Names:
- No two varieties have the same name, and nor do two blocks of one farm, or two accounts. Capitals, and spaces at either end, make no difference to a name, but accents do.
- People can change their own name. An invitation or a change of name is refused if the name ends in "(you)", or if any other account has it, even one that's only invited, disabled or out of the plan. The refusal shows beside the name and gives no address, and no mail is sent.
- An account may always keep the name that it has, change its capitals, or be invited again under it, even if older data or the server's settings gave it one that would be refused.

Accounts and invitations:
- A grower who is made a planner keeps their blocks.
- Disabling an account signs the person out and keeps them out. Planners still see their blocks and their best shift, and the question before disabling says that the crop stays.
- Whoever may disable an account may then take its farm out of the plan, after a question that gives the crates that will leave, from this week on. The farm is then in no chart, total, suggestion or list of blocks, and People marks it. Its blocks stay saved, so their varieties still can't be deleted. An account that the app's first version saved as disabled starts as out of the plan.
- An invitation can be withdrawn until it's accepted, which ends its link and frees its address and its name. After that the account can only be disabled.
- When an account is disabled or demoted, each unaccepted invitation that it was the last to send, and could no longer send, is disabled too. The question before disabling names them, and one that's sent during the question stops too, without holding up the yes. A planner never disables an invitation above a grower's in this way.
- Restoring a sender doesn't restore their invitations. A disabled invitation can be enabled, and has a link again once it's sent again.
- Enabling an invitation that its sender couldn't send counts as restoring it, and so does raising its role above what its sender could send. Until it's sent again, it's then also disabled if whoever restored it loses the right to send it, and its sender still has none.
