# Homework Pileup

Homework Pileup is a web app that keeps a grade's big assignments from landing on the same evenings. A coordinator lists the combinations of subjects that students take, and sets a nightly homework limit. Teachers enter their assignments, and the app spreads the minutes over the school nights and charts each group's load. A teacher who is choosing a due date sees who would be overloaded, and the nearest date that fits. Work that goes over the limit waits for the coordinator's approval.

## Trying it
Start an empty server from this folder, and open http://127.0.0.1:8081 once it's built. It saves in data/, so move that away first if you've run it before.

    ADMIN_EMAIL=you@example.com ADMIN_PASSWORD=a-long-password stet run --watch

In these steps, *Monday* is the first Monday after today, and *Friday* is four days after that.

1. Sign in with that address and password. You're the first coordinator.
2. Under Setup, press "Add a term". Name it Trial, and have it run from Monday to the Friday of the week after. Make the nightly limit 60, leave the rest as it is, and save it. It has homework from Monday to Thursday, so that's eight nights.
3. Add the subjects Art and English. Then add two groups: Artists, 12 students who take both, and Writers, 20 who take only English.
4. Under Assignments, press "New assignment". Enter Sketchbook, 120 minutes of Art, due on Friday. Its start is already Monday, and the editor says "It comes to 4 nights of 30 min." Press "Put on the calendar".
5. Under People, invite Ann at ann@example.com. No mail is sent, and her link is printed in your terminal. Open it in a private window, choose a password, and sign in as her.
6. As Ann, enter a new assignment: Essay, 150 minutes of English, due on Friday. That's 38, 38, 37 and 37 minutes a night. Writers have time for it but Artists don't, so the editor shows this, with your own dates:

       This would overload 1 group.
       Artists (12 students): 4 nights over, reaching 68 min on Mon, …
       Also that night: Coordinator's “Sketchbook” (30 min)
       It has 30 minutes too many to fit around other work.
       The nearest due date that fits is Tue, …

7. Press "Use Tue, …", which is the Tuesday of the second week. The editor now says "This needs no approval. It comes to 5 nights of 30 min." Press "Put on the calendar".
8. Under Calendar, Artists have 60, 60, 60, 60 and 30 minutes on the first five nights, and Writers have 30 on each.

A teacher whose date can't move has three other choices:
- They can *set* single nights, by choosing those nights' minutes.
- They can have the work *fitted*, which sets each busy night to its *room*: the most that the work could have there with no approval, for every group that takes it.
- They can make a *request* to go over the limit, with a reason. A coordinator approves it under Approvals, or declines it with a *reply*. The editor and Approvals list the other requests that are waiting for the same nights, of which a teacher sees only their own.

A night has *gone* once it's before today, and work has *begun* once it's on the calendar and its start has passed. [NOTES.md](NOTES.md) has the rules for all of these.

## What's proved, and what's only tested
### The brief's promises
These are proved. The last two hold for every change that the server can make, and are also checked on every save.
- **An assignment's nightly minutes add up exactly to its total.** None is negative, and all fall on its own school nights. The unset nights differ by a minute at most, and the earliest get the leftovers.
- **The heat map has each group's real load.** Its figure for a night is the sum of the term's work in that group's subjects.
- **A warning names just who would be overloaded.** It has exactly the groups and nights that would end up over the limit and heavier than now, with their totals. Work that changes subject is judged as new work.
- **The suggested due date is the nearest that fits,** and one is found whenever one exists.
- **Teachers can't move one another's work.** Nobody rewrites someone else's assignment except by approving their request, and only its teacher or a coordinator removes it.
- **Only a coordinator can let an assignment take a group over the limit,** or further over it, and only by approving a waiting request. A change to the setup can still overload a group.

The proofs end at the values that the page works out. All that it draws is only tested, including which term and assignment it hands to the proved arithmetic, and the totals of the stacked bars. So are races, stale screens, lost answers and restarts. The proofs cover calls that don't panic, trust Stet's store and sign-in, and take "today" from a function that's only tested.

### Choosing dates and nights
**Proved.** The school days and nights are exactly the term's ticked weekdays outside its breaks. Dates and set nights are accepted exactly when NOTES.md allows them, and a set night gets just what's set unless a change to the term has left no unset night for the rest. A suggested later start is the first school day from which the same work fits in as many days, and one is found whenever one exists. While the data and the date stay the same, the page finds the same overloads and allowed dates as the server, though only the server refuses a removed subject or a new setting on a holiday.

What fitting fills in needs no approval, keeps the subject, the dates and the total, and leaves each night to come as it was or at its room. It's only refused if the total can't fit without raising a set night, and it never overstates the minutes that are too many.

**Only tested.** Tests show that fitting sets no more nights than it has to, and that work can be fitted once it loses the minutes that were too many, if its set nights are within the new total. They also cover settings on holidays, the other work that a warning names, and a summary such as "4 nights of 25–26 min".

### Saving, renaming and removing work
**Proved.** A new assignment is accepted exactly when its term and subject exist, its dates and set nights are allowed, and it either fits or has a reason. It goes on the calendar if it fits, and otherwise becomes a request. It's saved as it was entered, apart from the settings that NOTES.md has a save drop or add, and no other assignment changes. The same goes for an edit of one's own work, apart from the rename below, if the work hasn't changed since it was opened and has no unseen reply or reason. A removal takes off just the assignment that was seen, and any request to change it.

No teacher's save and no approval adds minutes to a gone night, or gives work a new start in the past. Work on the calendar always passes the checks on its dates, its minutes and the limit if only its title changes. If a change in the same subject has been asked for, a save that alters only the request's title renames the work on the calendar, once any reply has been seen. Nothing else there changes, unless the request now fits and takes the assignment's place. While a request stays off the calendar, no other save gets its title there.

**Only tested.** Tests show that a teacher's own work is found for an edit, that renaming work with no request keeps its approval, and that a start which has moved by itself doesn't stop a rename. They also show that allowed removals go through, that unfinished entries come back, and that a typed reason stays with its own assignment.

### Requests and approvals
**Proved.** Only a coordinator approves or declines. An approval uses up its request, and saves the work that the coordinator saw, only while its overloads are those that they saw. That's what was asked for, except that a passed start becomes today exactly when NOTES.md says, and the gone nights may differ. Without an approval, work that changes subject has no minutes on a night that's over the limit for its students. The editor's note about a late approval goes by exactly the days on which the request would still have a night left, allowed dates and minutes that add up.

A teacher's edit, withdrawal or removal is refused unless it comes with the latest reply, and a reason is only replaced by a save that names it as seen. No request affects the data behind the charts, warnings, suggested dates and fits, or whether a save needs approval. Of the requests that are found for a reader, "Also waiting for these nights" has exactly the others that could be approved today and share a night with the work, each with the minutes that an approval would put on those nights. A page of requests has ten at most.

**Only tested.** Finding a reader's requests is only tested, and so are the order and the paging of their lists, the moved starts that those show, the menu's counts and the wording of the editor's note. Tests also show that allowed approvals, refusals and withdrawals go through, that each reply has its own id, and that the page sends back the reply and the reason that it showed. That a request has the same teacher as its assignment is checked on every save, but isn't proved.

### Privacy, names and the setup
**Proved.** A colleague's request makes no difference to what a teacher gets from the calendar, the editor, its list of what's also waiting, their own requests or the menu's counts, even in a refusal. Only a coordinator changes the terms, limits, subjects and groups. No assignment is left outside its term, with no school night, or with more set minutes than its total, and no term or subject is removed while an assignment or a group uses it. From the work that it's sent, a group's form warns of exactly the nights to come that would be over the limit and heavier than now.

**Only tested.** Tests show that no call which saves something reveals a colleague's request, that terms don't overlap, and that allowed changes to the setup go through. They also cover the warning in a term's form, and the work that a group's form is sent. Two rules are checked on every save, but aren't proved: only a coordinator sets someone else's name, and no new name is in use or has a control character.

## Known limits
**The chart can lose track of work that has begun.**
- A new holiday can move minutes that are still to do onto gone nights, and a later due date leaves them there.
- A new start begins the work afresh, so the nights that students have done leave the chart. That can come from a suggested later start or from a late approval, and neither warns of it.

**The editor and the setup's forms can mislead.**
- "This needs no approval" can be followed by a refusal, if a set night has become a holiday meanwhile. So can a term's "You can still save it", if the change leaves some work with no night.
- Cutting the minutes that are "too many" isn't enough if the set nights then exceed the total.
- A teacher isn't warned of a colleague's waiting request, since requests are private.
- A break in the wrong year is saved and looks right, but takes no nights away.
- The editor is slow for year-long work in a very large grade. With 100 groups, 171 assignments and 350 requests, a change froze it for 2 to 9 seconds.

**Approvals leaves some things out.**
- A card doesn't give the title or the subject of the work that it would replace, or the settings that were asked for on nights that have since gone.
- Lapsed requests come first, and a coordinator can only clear them by declining each one.
- "Also waiting" orders titles by their character codes, so "Étude" follows "Zoo", and "Part 10" comes before "Part 2".

**Renaming doesn't always reach the calendar.**
- While a change to another subject is waiting, only the request is renamed.
- If a title was changed along with the work, saving it again doesn't send it to the calendar. Its teacher has to save another title, and then the one that they want.

**Names and accounts need watching.**
- The check on new names doesn't catch look-alike letters, such as a Cyrillic А for an A, or a symbol or an accent that a font draws faintly or not at all. Names are compared in the order that they're typed, so one with right-to-left letters or marks can still be drawn like another. Names that were saved before the check stay as they are, so look through People once.
- Any coordinator can demote or disable another. The invitations that a disabled coordinator sent still work, and a disabled teacher's requests stay in Approvals with no sign that they've left.

## The code
- share/ has the arithmetic, which both sides use. Read slots.stet, work.stet, load.stet, settling.stet, planner.stet and fitting.stet, in that order. pencilling.stet finds the requests that want the same nights, which the code calls *pencilled*. The longer lemmas are in share/proofs/.
- src/ is the server. state.stet has the saved data, rules.stet what every change has to keep to, and access.stet who may do what. assignments.stet saves a teacher's work, and renaming.stet renames it while a change is waiting. placing.stet judges work by the saved rows, and says what approving a request would save. Its lemmas are in src/proofs/, beside the proofs that pencilled requests count for nothing.
- site/ is the page, which starts in site/src/app.stet. An unfinished assignment is one of Stet's saved drafts. site/src/reasons/typed_reasons.stet and site/src/assignments/moved_start.stet say why its reason and its moved start are kept outside that.

Most of the .tests files in src/ open the real page against the real server, and walkthrough.tests follows the example above. long_runs.tests draws runs of 200 steps over about a month, and after each step compares the server with the plain model in model.tests. races.tests sends calls at the same moment, and checks that some order of them in that model explains the outcome.

    stet prove --thorough
    stet test --thorough --scripts    # needs Node 22.15 or later, and Python 3
    stet accept                       # records the saved types, after they change

The page uses Stet's look, data tables, dialogs, toasts, tabs, tooltips, comboboxes, page buttons and saved drafts. Stet has no part for charts, so those and the calendar of due dates are drawn here. The heat map isn't an extra/data_table, since it has a column for every night, has nothing to sort, and has to line up with the bar chart. Nor is an assignment's list of nights, which is one row of figures that wraps, nor what's also waiting, which is a list of phrases in a fixed order.

## Putting it online
For a hosting service, run `stet release --verify --target x86_64-linux-gnu` and then `stet deploy docker`, which adds a Dockerfile and out/backup. Ship everything in out/, and give it these settings. `stet doc DEPLOY BACKUPS` has the rest.
- HOST=0.0.0.0 serves other machines, and PORT is 8080 by default. HOSTS lists the names that people call it by, separated by commas, such as notes.example.com or a router's nas.lan or nas.fritz.box. The server refuses any other, apart from an address or a local name such as localhost.
- STET_BEHIND_PROXY=https says that a proxy in front of it handles TLS. With no proxy, as on a local network, set it to `none`. Passwords and cookies then travel unencrypted.
- DATA is the folder that it saves in, which has to be on a disk that lasts. After the first start, set DATA_THERE=1, so that it won't start empty if that disk is missing. Back it up with `out/backup --from FOLDER --to NEW_FOLDER`, and never with cp.
- ADMIN_EMAIL and ADMIN_PASSWORD add a coordinator. Use an address that's yours, since its mail can reset the password. If no coordinator can sign in, a new address adds another.
- SMTP is the mail relay's HOST:PORT, and SMTP_LOGIN is user:password@HOST if it needs a login. MAIL_FROM is the sender's address, and SITE_URL is where a mail's links lead.
