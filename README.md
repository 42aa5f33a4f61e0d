# Homework Pileup

A term plan for one grade. The coordinator lists the combinations of subjects that students take, and sets a nightly homework limit. Teachers place their big assignments, and the app spreads the minutes over the school nights and charts each group's evenings. While choosing a due date, a teacher sees who would be overloaded and the nearest date that fits. They can also set single nights, or have the work fitted around the busy ones. Work that goes over the limit waits for the coordinator's approval. While a change to it waits, work can still be renamed at once, unless that change is to another subject. Then only the request is renamed. The editor and Approvals list the requests that are waiting for the same nights, of which a teacher sees only their own. [NOTES.md](NOTES.md) has the rules and the open questions.

## Starting it
    ADMIN_EMAIL=you@example.com ADMIN_PASSWORD=… stet run --watch

Open http://127.0.0.1:8081, and sign in with those details as the first coordinator. Under Setup, add a term, subjects and groups, and under People, invite the teachers. `stet run` prints their invitations instead of mailing them. Any coordinator can demote or disable another.

A new name is refused if it's in use, ignoring case, spaces and invisible characters, or if it has a control character or one that overrides the direction of its text. That doesn't catch look-alike letters, such as a Cyrillic А for an A, or a symbol or an accent that a font draws faintly or not at all. Names are compared in the order that they're typed, so one with right-to-left letters or marks can still be drawn like another. Names that were saved before these checks stay as they are, so look through People once.

    stet prove --thorough
    stet test --thorough --scripts    # needs Node 22.15 or later, and Python 3
    stet accept                       # records the saved types, after they change

## What's proved, and what's tested
A night is *set* if its teacher chose its minutes, and has *gone* once it's before today. Its *room* is the most that an assignment could have there with no approval. A *request* asks to go over the limit, and a *reply* is a coordinator's reason for declining one.

**Proved of the arithmetic, for every input:**
- The school nights are exactly the term's dates that are on a ticked weekday and in no break, and likewise the school days.
- An assignment's nightly minutes add up exactly to its total. None is negative, and all fall on its own school nights. The unset nights differ by a minute at most, and the earliest get the leftovers.
- A set night gets just what's set, unless a change to the term has left no unset night for the rest.
- The heat map's figure for each group and night is the sum of the term's work in that group's subjects.
- Dates and set nights are accepted exactly when NOTES.md allows them, including those of work that has begun. A save keeps the settings from today on that are within its dates.
- Work on the calendar always passes the checks on its dates, its minutes and the limit if only its title changes.
- What fitting fills in needs no approval. It keeps the subject, the dates and the total. Each school night from today on is either left as it was or set to its room.
- Fitting is only refused if the total can't fit on those nights without raising a set night. The number of minutes that it then calls too many is never overstated.
- A warning has exactly the groups and nights that would end up over the limit and heavier than they are now, with their totals. Work that changes subject is judged as new work.
- A group's form warns of exactly the nights from today on that would be over the limit and heavier than now, with their totals.
- A waiting request's start becomes today exactly when NOTES.md says. Nothing else about it changes, apart from the nights that have gone.
- The editor's note about a late approval goes by exactly the term's days on which the request would still have a night left, allowed dates and minutes that add up.
- A suggested due date fits, no date that fits is nearer, a tie goes to the later, and one is found whenever one exists.
- A suggested later start is the first school day from which the same work fits in the same number of days, and one is found whenever one exists.
- "Also waiting for these nights" has exactly those of the requests from the server that share a night with the work, apart from its own. Each line has that request's minutes on the shared nights, and the lines keep the server's order.

**Proved, for every change that the server can make,** and also checked on every save:
- Saving an assignment never takes a group over the limit or further over it, unless a coordinator is approving a waiting request. A change to the setup still can overload a group (see NOTES.md).
- An approval uses up its request, and saves just what was asked for, except that a passed start may become today and the nights that have gone may differ.
- Without an approval, work that changes subject has no minutes on a night that's over the limit for a group that takes it.
- No assignment or request is given a start in the past, though a request that has one may take a new title. Begun work may keep its start, if it also keeps its subject and the minutes of its nights that have gone.
- No teacher's save and no approval adds minutes to a night that has gone. A change to a term still can.
- No assignment's set minutes exceed its total.
- Nobody moves or rewrites someone else's assignment, except by approving their request. Only its teacher or a coordinator removes one.
- Only a coordinator marks work as approved, declines a request, or changes the terms, limits, subjects and groups.
- No assignment is left outside its term or with no school night, and no term or subject is removed while an assignment or a group uses it. A request doesn't hold up either removal.

**Proved of the calls that the server has now:**
- The page is sent the saved term, every group and each of the term's assignments. From those it works out the same overloads and allowed dates as the server, as long as the data and the date haven't changed. Only the server refuses a removed subject, or a new setting on a holiday.
- A new assignment is accepted exactly when its term and subject exist, its dates and set nights are allowed, and it either fits or has a reason. It goes on the calendar if it fits, and otherwise becomes a request.
- It's saved as it was entered, apart from the settings that NOTES.md has a save drop or add, and no other assignment changes.
- Both of those go for an edit too, if the work is the teacher's own, hasn't changed since they opened it, and has no reply or reason that they haven't seen. The exception is a new title for a request whose assignment is on the calendar.
- If that request is for the same subject, and is sent back with its work and its reason as they're saved, the save goes through once any reply has been seen, and the calendar takes the title. Nothing else there changes, unless the request now fits and takes the assignment's place. One that can't be approved takes the title and nothing more. That the editor's moved start also counts as unchanged is only tested.
- While a request stays off the calendar, its title only gets there by a save that keeps the subject, the due date, the total and the settings from today on that were asked for. The start is the same too, or has moved to today.
- A request's reason is only replaced by a save that names it as the one that was seen.
- A teacher's edit, withdrawal or removal is refused unless it comes with the latest reply to their request, if there is one.
- An approval saves the work that the coordinator saw, and only while its overloads are those that they saw.
- A removal takes off just the assignment that was seen, along with any request to change it.
- A page of requests has ten at most.
- Of the requests that are found for a reader, the server sends "Also waiting for these nights" exactly those of the term that could be approved today. Each has its teacher, its title, and the nightly minutes that an approval would save. Finding them is only tested.
- No request makes any difference to the data behind the page's charts, warnings, suggested dates and fits, or to whether a save needs approval.
- Whether a colleague has a request, and what it says, makes no difference to what a teacher gets from the calendar, the editor, its list of what's also waiting, their own requests or the menu's counts, even in a refusal.

**Where the proofs stop.** They cover calls that don't panic. They trust Stet's store and sign-in, and take "today" from a function that's only tested. They end at the values that the page is given, and don't cover what it draws. A query that's added later needs its own proof in src/secrecy.stet, and a mutation that replaces or removes a teacher's request has to call `access.check_reply_was_seen`.

**Checked on every save, but not proved:** a request has the same teacher as its assignment, only a coordinator sets someone else's name, and no new name is in use or has a control character.

**Only tested:**
- That today is the date in the term's time zone, and that terms don't overlap.
- That a teacher's own work is found for an edit, that renaming work with no request keeps its approval, and that allowed approvals, refusals, withdrawals, removals and setup changes go through.
- That fitting sets no more nights than it has to, and what becomes of a setting on a holiday.
- That work can be fitted once it loses the minutes that were too many, as long as its set nights are within the new total.
- The wording of the editor's note, the other work that a warning names, and a spread's summary, such as "4 nights of 25–26 min".
- That every request that a reader may see is found, that each is on some page of its list, and the order of those lists and of "Also waiting for these nights".
- The warning that a change to a term would overload a group, and that a group's form is sent the work of every term that hasn't ended.
- That the lists of requests show a moved start whenever there is one, and the count in a teacher's menu.
- That a teacher's request is found when its reply is checked, that each reply has its own id, and that the page sends back the reply that it shows.
- That no call which saves something reveals a colleague's request.
- That a typed reason stays with its own unfinished assignment, that the page names the reason that it showed, and that an unfinished edit comes back on a later day.
- Everything on the page, including which term and assignment it hands to the proved arithmetic, and the totals of the stacked bars, which it adds up itself.
- Races, stale screens, answers that the network loses, and restarts.

src/long_runs.tests draws runs of 200 steps over about a month, and after each step compares the server with the plain model in src/model.tests. src/races.tests sends calls at the same moment, and checks that some order of them in that model explains the outcome.

## The code
- share/ has the arithmetic, which both sides use. Read slots.stet, work.stet, load.stet, settling.stet, planner.stet and fitting.stet, in that order. pencilling.stet finds the requests that want the same nights. Their longer lemmas are in share/proofs/.
- src/ is the server. state.stet has the saved data, rules.stet what every change has to keep to, and access.stet who may do what. placing.stet judges work by the saved rows, and its lemmas are in src/proofs/, beside the proofs that pencilled requests count for nothing. Most of its .tests files open the real page against the real server.
- site/ is the page, which starts in site/src/app.stet. An unfinished assignment is one of Stet's saved drafts. In site/src/assignments/, reasons.stet and moved_start.stet say why its reason and its moved start are kept outside that.

The page uses Stet's look, data tables, dialogs, toasts, tabs, tooltips, comboboxes, page buttons and saved drafts. Stet has no part for charts, so those and the calendar of due dates are drawn here. The heat map isn't an extra/data_table, since it has a column for every night, has nothing to sort, and has to line up with the bar chart. Nor is an assignment's list of nights, which is one row of figures that wraps, nor what's also waiting, which is a list of phrases in a fixed order.

## Putting it online
For a hosting service, run `stet release --verify --target x86_64-linux-gnu` and then `stet deploy docker`, which adds a Dockerfile and out/backup. Ship everything in out/, and give it these settings. `stet doc DEPLOY BACKUPS` has the rest.
- HOST=0.0.0.0 serves other machines, and PORT is 8080 by default. HOSTS lists the names that people call it by, separated by commas, such as notes.example.com or a router's nas.lan or nas.fritz.box. The server refuses any other, apart from an address or a local name such as localhost.
- STET_BEHIND_PROXY=https says that a proxy in front of it handles TLS. With no proxy, as on a local network, set it to `none`. Passwords and cookies then travel unencrypted.
- DATA is the folder that it saves in, which has to be on a disk that lasts. After the first start, set DATA_THERE=1, so that it won't start empty if that disk is missing. Back it up with `out/backup --from FOLDER --to NEW_FOLDER`, and never with cp.
- ADMIN_EMAIL and ADMIN_PASSWORD add a coordinator. Use an address that's yours, since its mail can reset the password. If no coordinator can sign in, a new address adds another.
- SMTP is the mail relay's HOST:PORT, and SMTP_LOGIN is user:password@HOST if it needs a login. MAIL_FROM is the sender's address, and SITE_URL is where a mail's links lead.
