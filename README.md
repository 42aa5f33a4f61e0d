# Homework Pileup

A term plan for one grade. The coordinator lists the combinations of subjects that students take, and sets a nightly homework limit. Teachers place their big assignments, and the app spreads the minutes over the school nights and charts each group's evenings. While choosing a due date, a teacher sees who would be overloaded and the nearest date that fits. They can also set single nights, or have the work fitted around the busy ones. Work that goes over the limit waits for the coordinator's approval. The editor and Approvals list the requests that are waiting for the same nights, of which a teacher sees only their own. [NOTES.md](NOTES.md) has the rules and the open questions.

## Starting it
    ADMIN_EMAIL=you@example.com ADMIN_PASSWORD=… stet run --watch

Open http://127.0.0.1:8081, and sign in with those details as the first coordinator. Under Setup, add a term, subjects and groups, and under People, invite the teachers. `stet run` prints their invitations instead of mailing them. Any coordinator can demote or disable another. A name that's in use is refused, but one that's spelled with look-alike letters, such as a Cyrillic А for an A, isn't caught.

    stet prove --thorough
    stet test --thorough --scripts    # needs Node 22.15 or later, and Python 3
    stet accept                       # records the saved types, after they change

## What's proved, and what's tested
**Proved of the arithmetic, for every input:**
- The school nights are exactly the term's dates that are on a ticked weekday and in no break, and likewise the school days.
- An assignment that has a school night is spread so that its minutes add up exactly. None is negative, whatever is set and whichever nights the term has. A set night gets just what's set, unless the term has left no unset night for the rest. The unset nights differ by a minute at most, the earliest dates get the leftovers, and no other night gets any.
- The load that's worked out for the heat map is, for each group and night, the sum of the term's work in that group's subjects.
- Dates and set nights are accepted exactly when NOTES.md allows them, including those of work that has begun. A save keeps the settings from today on that are within its dates, and work that's on the calendar can always be renamed.
- What fitting fills in needs no approval. It keeps the subject, the dates and the total, and each school night from today on either keeps its setting or is set to its room. Fitting is only refused if no sharing of the total over those nights has room, with no set night raised, and then at least as many minutes are too many as it says.
- A warning names exactly the groups and nights that would end up over the term's limit and heavier than they are now, with their totals. For a change of subject, that's compared with the calendar without the assignment.
- The nights that are worked out for a group's form are exactly those from today on that would be over the term's limit and heavier than now, with their totals.
- A request's start becomes today exactly when NOTES.md says, and nothing else about it changes but the nights that have gone. The days that are worked out for the editor's note are exactly the term's days on which it would have a night left, allowed dates and minutes that add up.
- A suggested due date fits, no date that fits is nearer, a tie goes to the later, and one is suggested whenever one exists.
- A suggested later start is the first school day from which the same subject, minutes and number of days fit, with the settings that it would keep, and one is found whenever one exists.
- Of the requests that the page is sent, "Also waiting for these nights" has exactly those that share a night with the work, apart from its own, in the order that they came. Each line has that request's minutes on the shared nights.

**Proved, for every change that the server can make,** and also checked on every save:
- Saving an assignment never takes a group over the limit or further over it, unless a coordinator is approving a request that was waiting for just that work, and is then gone. Only the nights that have gone may differ, and a passed start, by becoming today. A change to the setup still can overload a group (see NOTES.md).
- Without such an approval, work that changes subject has no minutes on a night that's over the limit for a group that takes it.
- No assignment or request is saved with a start in the past, unless it keeps begun work's start, its subject and the minutes of its nights that have gone. That goes by the time of the save, whatever time a mutation uses.
- No teacher's save and no approval adds minutes to a night that has gone. A change to a term still can.
- No assignment's set minutes exceed its total.
- Nobody moves or rewrites someone else's assignment, except by such an approval. Only its teacher or a coordinator removes one.
- Only a coordinator marks work as approved, declines a request, or changes the terms, limits, subjects and groups.
- No assignment is left outside its term or with no school night, and no term or subject is removed while an assignment or a group uses it.

**Proved of today's queries and mutations:**
- The plan that's sent to the page has the saved term, every group and each of the term's assignments. The planner that's made from it is the one that the server judges a save by, as long as the rows and the date haven't changed.
- A new assignment is accepted exactly when its term and subject exist, its dates and set nights are allowed, and it either fits or has a reason. It's saved as it was entered, apart from the settings that NOTES.md has a save drop or add, on the calendar if it fits and otherwise as a request, and no other assignment changes. The same goes for an edit, once it's been found to be the teacher's own, not stale, and sent with the latest reply.
- A teacher's edit, withdrawal or removal is refused unless it comes with the latest reply to their request, if there is one.
- An approval saves the work that the coordinator saw, with the start and the settings that they saw, and only while its overloads are those that they saw.
- A removal takes off just the assignment that was seen, along with any request to change it.
- A page of requests has ten at most.
- The requests that are sent to be pencilled in are exactly those of the term that the reader may see and that could be approved today. Each has its teacher, its title, and the nightly minutes of the work that an approval would save.
- No request makes any difference to the plan, from which the page works out its charts, warnings, suggested dates and fits, or to the overloads that the server judges a save by.
- Whether a colleague has a request, and what it says, makes no difference to what a teacher gets from the calendar, the editor, its list of what's also waiting, their own requests or the menu's counts, even in a refusal.

**Where the proofs stop.** They cover calls that don't panic. They trust Stet's store and sign-in, and take "today" from a function that's only tested. They end at the values that the page is given, and don't cover what it draws. A query that's added later needs its own proof in src/secrecy.stet, and a mutation that replaces or removes a teacher's request has to call `access.check_reply_was_seen`.

**Checked on every save, but not proved:** a request has the same teacher as its assignment, only a coordinator sets someone else's name, and nobody takes a name that's in use.

**Only tested:**
- That today is the date in the term's time zone, and that terms don't overlap.
- That a teacher's own work is found for an edit, that a rename keeps an approval, and that allowed approvals, refusals, withdrawals, removals and setup changes go through.
- That fitting sets no more nights than it has to, that work fits once it loses the minutes that were too many, and what becomes of a setting on a holiday.
- The wording of the editor's note, the other work that a warning names, and an assignment's pace.
- That each request is on some page of its list, in the right order, and the order of those that are also waiting.
- The warning that a change to a term would overload a group, and that a group's form is sent the work of every term that hasn't ended.
- That the lists of requests show a moved start whenever there is one, and the count in a teacher's menu.
- That a teacher's request is found when its reply is checked, that each reply has its own id, and that the page sends back the reply that it shows.
- That no mutation gives a request away.
- Everything on the page, including which plan and assignment it hands to the planner, and the totals of the stacked bars, which it adds up itself.
- Races, stale screens, lost replies and restarts.

src/long_runs.tests draws runs of 200 steps over about a month, and after each step compares the server with the plain model in src/model.tests. src/races.tests sends calls at the same moment, and checks that some order of them in that model explains the outcome.

## The code
- share/ has the arithmetic, which both sides use. Read slots.stet, work.stet, load.stet, settling.stet, planner.stet and fitting.stet, in that order. pencilling.stet finds the requests that want the same nights. Their longer lemmas are in share/proofs/.
- src/ is the server. state.stet has the saved data, rules.stet what every change has to keep to, and access.stet who may do what. placing.stet judges work by the saved rows, and its lemmas are in src/proofs/, beside the proofs that pencilled requests count for nothing. Most of its .tests files open the real page against the real server.
- site/ is the page, which starts in site/src/app.stet.

The page uses Stet's look, data tables, dialogs, toasts, tabs, tooltips, comboboxes, page buttons and saved drafts. Stet has no part for charts, so those and the calendar of due dates are drawn here. The heat map isn't an extra/data_table, since it has a column for every night, has nothing to sort, and has to line up with the bar chart. Nor is an assignment's list of nights, which is one row of figures that wraps, nor what's also waiting, which is a list of phrases in a fixed order.

## Putting it online
For a hosting service, run `stet release --verify --target x86_64-linux-gnu` and then `stet deploy docker`, which adds a Dockerfile and out/backup. Ship everything in out/, and give it these settings. `stet doc DEPLOY BACKUPS` has the rest.
- HOST=0.0.0.0 serves other machines, and PORT is 8080 by default. HOSTS lists the names that people call it by, separated by commas, such as notes.example.com or a router's nas.lan or nas.fritz.box. The server refuses any other, apart from an address or a local name such as localhost.
- STET_BEHIND_PROXY=https says that a proxy in front of it handles TLS. With no proxy, as on a local network, set it to `none`. Passwords and cookies then travel unencrypted.
- DATA is the folder that it saves in, which has to be on a disk that lasts. After the first start, set DATA_THERE=1, so that it won't start empty if that disk is missing. Back it up with `out/backup --from FOLDER --to NEW_FOLDER`, and never with cp.
- ADMIN_EMAIL and ADMIN_PASSWORD add a coordinator. Use an address that's yours, since its mail can reset the password. If no coordinator can sign in, a new address adds another.
- SMTP is the mail relay's HOST:PORT, and SMTP_LOGIN is user:password@HOST if it needs a login. MAIL_FROM is the sender's address, and SITE_URL is where a mail's links lead.
