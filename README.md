# Homework Pileup

A term plan for one grade. The coordinator lists the combinations of subjects that students take, and sets a nightly homework limit. Teachers place their big assignments, and the app spreads the minutes over the school nights and charts each group's evenings. While choosing a due date, a teacher sees who would be overloaded and the nearest date that fits. Work that goes over the limit waits for the coordinator's approval. [NOTES.md](NOTES.md) has the rules and the open questions.

## Starting it
    ADMIN_EMAIL=you@example.com ADMIN_PASSWORD=… stet run --watch

Open http://127.0.0.1:8081, and sign in with those details as the first coordinator. Under Setup, add a term, subjects and groups, and under People, invite the teachers. `stet run` prints their invitations instead of mailing them. Any coordinator can demote or disable another.

    stet prove --thorough
    stet test --thorough --scripts    # needs Node 22.15 or later, and Python 3
    stet accept                       # records the saved types, after they change

## What's proved, and what's tested
**Proved, for every input:**
- An assignment that has a school night is spread so that its minutes add up exactly. Its nights differ by a minute at most, the earliest get the leftovers, and no other night gets any.
- A group's load on a night is the sum of the work in its subjects.
- The planner gives a warning exactly when some group's night would end up over the limit and heavier than it is now.
- A suggested due date fits, no day of the term that fits is nearer, and one is suggested whenever one exists.

**Proved, for every change that the server can make:**
- Nobody moves or rewrites someone else's assignment, except that a coordinator can put on the calendar just what its teacher asked for. Only its teacher or a coordinator removes one.
- Only a coordinator marks work as approved, declines a request, or changes the terms, limits, subjects and groups.

**Checked on every save, but not proved:** no unapproved assignment takes a group over the limit or further over it, every assignment has a school night in its term, and a subject that's in use exists.

**Only tested:**
- Which dates are school nights, how a tie between due dates is broken, and which groups and nights a warning names.
- That the proved functions are given the right rows, and that allowed work is really saved.
- That requests stay secret. The one function through which exports read them is proved to answer only for their teacher or a coordinator, but that it's given the real user is tested.
- Everything on the page, and what happens with races, stale screens, lost replies and restarts.

## The code
- share/ has the arithmetic, which both sides use. Read work.stet, load.stet and planner.stet, in that order.
- src/ is the server. state.stet has the saved data, rules.stet what every change has to keep to, and access.stet who may do what. Most of its .tests files open the real page against the real server.
- site/ is the page, which starts in site/src/app.stet.

The page uses Stet's look, data tables, dialogs, toasts, tabs, tooltips and comboboxes. Stet has no part for charts, so those and the calendar of due dates are drawn here. The heat map isn't an extra/data_table, since it has a column for every night, has nothing to sort, and has to line up with the bar chart.

## Putting it online
For a hosting service, run `stet release --verify --target x86_64-linux-gnu` and then `stet deploy docker`, which adds a Dockerfile and out/backup. Ship everything in out/, and give it these settings. `stet doc DEPLOY BACKUPS` has the rest.
- HOST=0.0.0.0 serves other machines, and PORT is 8080 by default. HOSTS lists the names that people call it by, separated by commas, such as notes.example.com or a router's nas.lan or nas.fritz.box. The server refuses any other, apart from an address or a local name such as localhost.
- STET_BEHIND_PROXY=https says that a proxy in front of it handles TLS. With no proxy, as on a local network, set it to `none`. Passwords and cookies then travel unencrypted.
- DATA is the folder that it saves in, which has to be on a disk that lasts. After the first start, set DATA_THERE=1, so that it won't start empty if that disk is missing. Back it up with `out/backup --from FOLDER --to NEW_FOLDER`, and never with cp.
- ADMIN_EMAIL and ADMIN_PASSWORD add a coordinator. Use an address that's yours, since its mail can reset the password. If no coordinator can sign in, a new address adds another.
- SMTP is the mail relay's HOST:PORT, and SMTP_LOGIN is user:password@HOST if it needs a login. MAIL_FROM is the sender's address, and SITE_URL is where a mail's links lead.
