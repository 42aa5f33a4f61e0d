# Notes

README.md explains the words *set*, *gone*, *begun*, *fitted*, *room*, *request* and *reply*.

## Rules that always hold
1. An assignment's nightly minutes add up exactly to its total. None is negative. Its unset nights differ by a minute at most, and the leftover minutes go to the earliest.
2. Every assignment lies inside its term, and has at least one school night. A subject or a term isn't removed while a group or an assignment uses it.
3. Nobody moves or rewrites someone else's assignment, or puts one in their name. Only its teacher or a coordinator removes it.
4. No assignment takes a group over the nightly limit, or further over it, unless a coordinator approves it. Work that changes subject never lands on a night that's over the limit for its students without a new approval.
5. Only a coordinator approves or declines a request. An approval answers one that's waiting, uses it up, and lets off only that one save. It puts on the calendar just what the teacher asked for, except that a passed start may become today, and that settings for gone nights give way to the calendar.
6. Only a coordinator changes the terms, their limits, the subjects and the groups.
7. No teacher's save and no approval adds minutes to a gone night. Work never starts in the past, except that begun work may keep its start and subject. It then keeps the minutes of its gone nights.
8. Fitting is offered whenever the nights have room, and what it fills in needs no approval.
9. A request, its reason and its reply are seen only by its teacher and the coordinators.
10. A request changes no chart, warning, suggested date or fit of other work, and never makes work need approval. Where it's listed as also waiting, its minutes are just those that approving it today would put on the shared nights.
11. A teacher's save never erases a reply that they haven't been shown, and never replaces a newer reason unseen.
12. A teacher can always rename their work on the calendar, unless they've asked to change its subject.
13. Until an unfinished assignment is saved, canceled or discarded, its entries come back or can be read, apart from settings for gone nights and a reason erased by a sign-out. A reason is only sent with the assignment that it was typed for.
14. Nobody takes or is given a name that someone else has, ignoring case, spaces and invisible characters. The blank U+2800 counts as a space. No new name has a control character, or one from U+202A to U+202E or U+2066 to U+2069. A name that's already saved may be kept.

## Other rules

### People
- Accounts are by invitation. A visitor can sign in or reset their password, and sees nothing else.
- A teacher sees the terms, subjects and groups, and every assignment on the calendar, night by night. They may enter any number of assignments and requests, in any subject, and may withdraw a request.
- A coordinator can do what a teacher can, and manages the accounts. They may approve their own assignment, but ask first, like anyone else.
- Deleting an invitation ends its link and frees its name. Someone who's disabled can't sign in, and their work stays under their name. Once they're enabled, their old password works again.

### Terms, subjects and groups
- Terms don't overlap, and last a year at most. The coordinator ticks each term's school nights, and a new term starts with Monday to Thursday. "Today" is the date in the term's time zone.
- Subjects and groups belong to the grade, so an old term is charted with today's groups. Work in a subject that no group takes needs no approval, and is in no chart.
- A change to a term is refused if it would leave an assignment outside the term, or with no school night.
- A change to the setup that overloads a group is saved after its form has warned of it. The server doesn't check that the warning was seen. The assignments stay, the calendar shows those nights in red, and no teacher is told.
- A group's form lists, with their totals, that group's nights in every term, from today on, that would be over the limit and heavier than now. For a new group, that's all that are over.

### Dates and nights
- An assignment's nights run from its start date up to the night before it's due. It's due on a school day, though it may keep a due date on which a later change to the term has left no school.
- A teacher can set any of their assignment's nights, from today on, to 0 or more minutes, and clear it again. The rest of the total is spread over the unset nights. Set minutes can't exceed the total, and must equal it if every night is set. A new setting for any other day is refused, and so is a night that's set twice.
- Changing a date drops the settings outside the new dates, and the suggested dates and the due date picker allow for that. A date that's being typed drops nothing until the teacher leaves its field or saves.
- Begun work keeps its gone nights as if they were set. Its due date, total and other nights may change, up or down, and are judged against the limit as usual. A due date that would cut off a gone night's minutes is refused. A new start date begins it afresh, and a new subject needs one.
- While a change to the term takes a set night away, the setting still counts toward the total, and its minutes go to the unset nights. Those are spread again even if they have gone. If none is left, work on the calendar spreads the minutes that have no night over all its nights, on top of what's set, with leftovers to the earliest. A request in that state can't be approved or asked for again until its settings add up.

### Warnings, suggested dates and fitting
- A night that's exactly at the limit isn't over it. A change of subject is judged as new work is, against the calendar without that assignment.
- In the editor and in Approvals, a warning names the other work on each group's worst night, with its teacher and minutes. Of equally heavy nights, that's the earliest.
- The suggested due date is the nearest one that fits, earlier or later. Of two that are equally near, it's the later. If none fits, the app looks for the first later school day on which the work could start, with the same number of days. Where fitting is offered, the editor still suggests dates, but doesn't say that no due date fits.
- Fitting sets each night that's over its room to that room, spreads the rest again, and repeats until none is over. If that can't work, the editor says how many minutes too many there are.
- Fitting only fills in the form, so saved nights never move because a colleague's work changed. It keeps the dates, the total and the other settings. It clears those for nights that the term has taken away only if the total can't cover them.

### Requests and approvals
- A request needs a reason. It stays off the calendar until it's approved or saved again, even if there's room for it by then. If it's a change to an assignment, that stays where it was meanwhile.
- An approval covers one subject, pair of dates and total, and the set nights. Renaming the assignment keeps it. Any other edit drops it, and only needs a new one under rule 4.
- A request can't be approved once it has no school night left or its subject has been removed, or while its dates aren't allowed or its minutes don't add up. An approval is also refused if the start, the gone nights or the overload have changed since the coordinator saw them.
- A waiting request whose start has passed keeps that start if its assignment has the same start and subject, and its gone nights keep what the calendar has. Any other starts today, and drops its settings for gone nights. The editor opens it with the new start. Its teacher and the coordinator see what was asked for, with the overloads and the chart for what would now be saved.
- Beside the reason, the editor says after which day an approval would move the start. It always gives the last day on which one could be given, and any earlier days on which it couldn't.
- A teacher who changes or withdraws a declined request, or removes its assignment, discards the coordinator's reply. If rule 11 refuses that, what they typed stays.
- Removing an assignment or a term also removes the requests for it.
- Requests are listed ten at a time: for a coordinator by the start that was asked for, and for their teacher in the order that the work was first entered. A teacher's menu counts their declined requests, and their waiting ones that can't be approved.

### Also waiting for these nights
- The editor and each card in Approvals list the waiting requests that the reader may see and that share a night with this work. A night is shared if it's today or later, both have minutes on it, and some group takes both subjects. The list leaves out requests that are declined or can't be approved, and this assignment's own. With nothing to list, there's no heading.
- Each line has the teacher, the title and that request's minutes on the shared nights, added up, and in full even if it changes work that's on the calendar. The lines go by the start that was asked for, then by title, ignoring case, and then in the order that the work was first entered.
- The editor has that list whenever its dates and minutes are allowed, overload or not, and keeps it up with the form and the requests. The card of a request that can't be approved has none, since it would put no minutes on any night.

### Renaming
- A save that changes a request's title but not its work renames the assignment on the calendar at once, if that has the same subject. A start that has moved by itself, or a new reason, isn't a change to the work. A title that's changed with the work waits for the approval, even if the request is saved again later.
- A rename saves the request again like any other edit, so a declined one is asked for again, and one that now fits goes on the calendar with no approver. One that can't be approved, or was declined and can't be asked for as it is, only takes the title, and keeps its reason and its reply. If such a request has nothing on the calendar, or comes with a new reason, the save is refused.

### Unfinished entries
- An unfinished assignment, term or group is kept on the device until it's saved, canceled or discarded, even overnight or through a sign-out. When an edit comes back, a start that the teacher hadn't changed is where it would be with no unfinished edit, and settings for gone nights are dropped. One that can't be put back is listed, with each set night's date and minutes, and with its reason.
- A typed reason is kept, brought back and discarded with the one unfinished assignment that it was typed beside, though a sign-out erases it. If the saved reason has changed since the teacher began typing theirs, the editor shows both, and asking for approval is refused until they choose.
- A reason that an earlier release left on the device is shown under the field until it's erased, and is never sent.
