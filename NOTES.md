# Notes

## Open questions
The brief is silent on these. Each says what the app does today.

- **Are a variety's crates for a block, or for an area?** Blocks differ in size, so the planner enters crates per hectare, and each block has an area. A block of 1 hectare gives exactly the planner's figures.
- **Whose crates does a suggestion save?** Everyone's together. The app doesn't say whose fruit is left in a week that's over capacity, since the brief doesn't say whom the fleet serves first.
- **What's the capacity of a week that the planner hasn't filled in?** Nothing. Its whole crop counts as unpicked, and the plan says why.
- **Is a block planted once its week has passed?** Only its grower can say so. But it may be in the ground, so no suggestion moves it.
- **Can a block's next crop be planned while this one is still being picked?** A block holds one crop, so giving it a new week replaces the crates that are in the ground, in everyone's plan. The app allows that, since it looks just like correcting a mistake. It warns the grower, and says to add another block. The alternative is for a block to hold several plantings.
- **How much of a farm do its neighbors see?** Its name and its crates in each week, which the chart needs. From those they could guess a small farm's variety and planting week, but not which other weeks it allows.
- **May two farms have the same name?** They may, and growers choose their own. So one could pass for a neighbor on the chart, in the download and in a planner's lists of blocks and shifts. Only People tells them apart, by their addresses. The alternative is to refuse a name that's taken, or to let only planners name a farm.
- **Does a disabled farm's crop still need picking?** The app supposes not, and drops even its planted blocks. So disabling an account just to lock it for a while makes the plan look better than it is. The alternative is a separate step for a farm that leaves.
- **Should the page be in Spanish?** It's in English, as the brief is.

## Rules that must always hold
Who may see and do what:
- Only people who have been invited can sign in, and a visitor sees nothing of the plan.
- Everyone who is signed in sees the capacity, the varieties and each farm's crates in each week.
- A grower adds blocks, and sees their own blocks and the suggestions for them.
- A planner sees every block and every farm's best suggestion, and invites and disables growers. An admin is a planner who also gives out roles.
- Only a planner changes the capacity or a variety.
- Growers change only their own blocks. Not even a planner or an admin changes them, or takes a suggestion for them.

The count:
- A week's unpicked crates are its crop less its capacity, and never fewer than none.
- Spare capacity never carries over to another week.
- Every block of a farm that hasn't left is counted once.

Suggestions:
- A suggestion never moves a planted block.
- A suggestion never goes outside the weeks that its grower allows, or into a week that has passed.
- A suggestion saves at least one crate, and just as many as it says.
- No other allowed shift of one of that grower's blocks saves more than the first suggestion.
- Nothing moves until the grower takes a suggestion, and one that's out of date is refused.
- Taking a suggestion changes that block's week, and nothing else.
- A preview shows what the plan would show once the change is saved.

Saved data:
- A block's planting week is always among the weeks that its grower allows.
- A block keeps its week and its variety for as long as it's marked as planted.
- Every block has a variety, so a variety that's in use can't be deleted.
- Every block's grower has a name.

## Other rules
- A week runs from Monday to Sunday, by the clock in mainland Spain, and has its ISO number. In a list of weeks, or as the worst one, it also has its year if it's a year or more ahead. So do both ends of a range that's as long.
- The plan looks forward. Its chart and its totals begin with this week.
- A shift moves one block's planting week, and never changes its variety. Of weeks that save as much, the nearest to the planned one wins, and then the earlier.
- A suggestion is out of date if its block, its week or its saving has changed since the grower saw it.
- A planting can be planned from this week to 52 weeks ahead. A block can be entered as already planted, up to 104 weeks back.
- A block can be marked as planted once its week has come. Its grower can reopen it, to correct it or to plan its next crop. If it has crates still to be picked, they're warned first.
- Choosing a week outside a block's allowed ones makes that the only allowed week, until the grower widens them again.
- What's entered in the form for a block or a variety stays on that device until it's saved or canceled, even through a sign-out. Only that account is shown it.
- Capacity can be set from this week to three years ahead.
- A variety's first crates come 1 to 52 weeks after planting, and its harvest lasts up to 52 weeks. Changing it changes the forecast for every block that has it, planted or not.
- No two varieties have the same name, and nor do two blocks of one farm. A farm has at most 200 blocks.
- One account is one farm, and people can change their own name. Planners can't add blocks, but a grower who is made a planner keeps theirs.
- A disabled grower's blocks leave the plan until they're enabled again. They stay saved, so their varieties still can't be deleted.
- An invitation can be withdrawn until it's accepted, which ends its link and frees its address. After that the account can only be disabled.
