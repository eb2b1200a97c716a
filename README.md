# Strawberry Peak

One planting plan for the strawberry farms that share a picking fleet. The planner enters the fleet's weekly capacity and each variety's crates. Growers enter their blocks, each with the weeks that it could be planted in. The app stacks all the harvests on one chart, marks the crates that would go unpicked, and offers each grower the shift that saves the most, to preview, take or undo. [NOTES.md](NOTES.md) has the rules and the open questions.

## Starting it

    ADMIN_EMAIL=you@example.com ADMIN_PASSWORD=a-long-password stet run

Sign in at http://127.0.0.1:8080, enter a variety and the capacity, and invite a grower under People. The invitation's link is printed in the terminal. Only growers have blocks, so open it in a private window. The server also starts with no settings, but nobody can sign in until it has an admin. Any admin can demote or disable any other.

`stet test` runs the tests, and `stet prove` the proofs. The tests need Node 22.15 or later.

## What's proved
- **The count.** A block's crates are its variety's, scaled by its area to the nearest crate, in the right weeks after planting. The unpicked total is each week's crop above that week's capacity, so spare capacity never makes up for another week.
- **The search for a shift.** It never moves a block that's planted or whose week has passed, and stays within the weeks that the grower allows, from this one to a year ahead. Each shift saves at least one crate, and just as many as it says. No allowed shift of any block that it was given saves more than the first, and if it finds none, none would save anything.
- **Every change to the saved data,** including any that's added later. Growers change only their own blocks. A planted block keeps its week and its variety until it's reopened. Every block has a variety. Only a planner changes a variety or the capacity, or takes a farm out of the plan.

A block's planting week is checked against its allowed weeks on every call. The compiler checks that only src/access.stet and the store's rules look inside a saved block.

## What's only tested
- Gathering the right blocks, capacity and week for the count and the search, and breaking ties between weeks.
- Taking a suggestion: that it saves the shift that was offered, and refuses one that's out of date, even when several growers act at once or the server crashes.
- That a visitor sees nothing, and a neighbor can't tell a block's name or its allowed weeks.
- Accounts, and all of the page, including its previews.

## Reading the code
- share/ has the types and the counting that both sides use. Start with harvest.stet and outlook.stet.
- src/ is the server. state.stet has the data and its rules, access.stet says who sees what, and shifts.stet is the search.
- site/src/ is the page, which starts in app.stet.
- test/largest_plan.py runs the built server on 2,000 blocks.

The page uses Stet's look, data tables, dialogs, menus, tabs, toasts, tooltips, avatars and icons. Stet has no part for charts, so those are drawn here. These parts might have fitted, and were left:
- range_slider, for a block's allowed weeks. A thumb is hard to put on one week of 53, and a select names each week's date.
- data_table's grid, for the capacity and a variety's crates. Capacity is set for a run of weeks at once, and a variety is one row of numbers that's saved whole.
- combobox, for weeks and varieties. Both are short or ordered lists, which suit a phone's own select.
- zoomable, for the chart, which fits its width and has a table beside it.

## Putting it online
For a hosting service, run `stet release --verify --target x86_64-linux-gnu` and then `stet deploy docker`, which adds a Dockerfile and out/backup. Ship everything in out/, and give it these settings. `stet doc DEPLOY BACKUPS` has the rest.
- HOST=0.0.0.0 serves other machines, and PORT is 8080 by default. HOSTS lists the names that people call it by, separated by commas, such as plan.example.com. The server refuses any other, apart from an address or a local name such as localhost.
- STET_BEHIND_PROXY=https says that a proxy in front of it handles TLS. With no proxy, as on a local network, set it to `none`. Passwords and cookies then travel unencrypted.
- DATA is the folder that it saves in, which has to be on a disk that lasts. After the first start, set DATA_THERE=1, so that it won't start empty if that disk is missing. Back it up with `out/backup --from FOLDER --to NEW_FOLDER`, and never with cp.
- ADMIN_EMAIL and ADMIN_PASSWORD add an admin. Use an address that's yours, since its mail can reset the password. If no admin can sign in, a new address adds another.
- SMTP is the mail relay's HOST:PORT, and SMTP_LOGIN is user:password@HOST if it needs a login. MAIL_FROM is the sender's address, and SITE_URL is where a mail's links lead. Without these nobody can be invited. On your own machine, SMTP=log prints the mail instead.
