# Notes

## Open questions
- **Should renaming a request that now fits put its work on the calendar?** It does here, as any save of it would, and the button says "Put on the calendar". The ticket says both that a rename changes nothing else on the calendar, and that the request otherwise fares as it did.
- **Should a title that was changed along with the work be able to reach the calendar before the approval?** Saving that request again doesn't send it there. Its teacher has to save another title, and then the one that they want.

## Who may do what
- **A visitor** can sign in or reset their password, and sees nothing else. Accounts are by invitation.
- **A teacher** sees the terms, subjects and groups, and every assignment on the calendar. They add, change and remove their own assignments, ask for approval, and withdraw what they've asked.
- **A coordinator** can do what a teacher can. They also set up terms, limits, subjects and groups, approve or decline requests, remove any assignment, and manage accounts.

## Rules that always hold
1. An assignment's nightly minutes add up exactly to its total. None is negative. Its unset nights differ by a minute at most, and the leftover minutes go to the earliest.
2. Every assignment lies inside its term, and has at least one school night.
3. Nobody moves or rewrites someone else's assignment, or puts one in their name. An approval puts on the calendar just what its teacher asked for, except that a passed start may become today, and that its settings for nights that have gone give way to the calendar.
4. Only its teacher or a coordinator removes an assignment.
5. No assignment takes a group over the nightly limit, or further over it, unless a coordinator approves it. An approval answers a request that is waiting, uses it up, and lets off only that one save. Work that changes subject never lands on a night that's over the limit for its students without a new approval.
6. Only a coordinator approves or declines a request.
7. Only a coordinator changes the terms, their limits, the subjects and the groups.
8. A request, its reason and its reply are seen only by its teacher and the coordinators.
9. A subject or a term isn't removed while a group or an assignment uses it.
10. Nobody takes or is given a name that someone else has, ignoring case, spaces and invisible characters. The blank U+2800 counts as a space. No new name has a control character, or one from U+202A to U+202E or U+2066 to U+2069. A name that's already saved may be kept.
11. Work never starts in the past, except that begun work may keep its start and subject. It then keeps the minutes of its nights that have gone.
12. A teacher's save never erases a reply that they haven't been shown.
13. No teacher's save and no approval adds minutes to a night that has gone.
14. Fitting is offered whenever the nights have room, and what it fills in needs no approval.
15. A pencilled request, which is one that's listed as also waiting, changes no chart, warning, suggested date or fit, and never makes work need approval.
16. A pencilled request's minutes are just those that approving it today would put on the shared nights.
17. A reason is only sent with the assignment that it was typed for, and never replaces a newer one unseen.
18. Until an unfinished assignment is saved, canceled or discarded, its entries come back or can be read, apart from settings for nights that have gone and a reason erased by a sign-out.
19. A teacher can always rename their work on the calendar, unless they've asked to change its subject.

## Other rules
- The coordinator ticks each term's school nights, and a new term starts with Monday to Thursday. An assignment's nights run from its start date up to the night before it's due.
- A coordinator may approve their own assignment, but asks first, like anyone else. They may remove a teacher's work, but not move it.
- There's no cap on how many assignments or requests a teacher enters.
- A night that's exactly at the limit isn't over it.
- An assignment is due on a school day, and can't start in the past. "Today" is the date in the term's time zone. An assignment may keep a due date on which a later change to the term has left no school.
- A teacher can set any of their assignment's nights, from today on, to 0 or more minutes, and clear it again. The rest of the total is spread over the unset nights. Set minutes can't exceed the total, and must equal it if every night is set. A new setting for any other day is refused, and so is a night that's set twice.
- A setting counts toward the total even while the term has taken its night away. Fitting clears such settings only if the total can't cover them.
- Changing a date drops the settings outside the new dates, and the suggested dates and the due date picker allow for that. A date that's being typed drops nothing until the teacher leaves its field or saves.
- Everyone can read an assignment's minutes night by night, from its spread in the table.
- A night's room is the most that the work could have there with no approval, for every group that takes it. Fitting sets each night that's over its room to that room, spreads the rest again, and repeats until none is over. It keeps the dates, the total and the other settings, and only fills in the form. If that can't work, the editor says how many minutes too many there are. Saved nights never move because a colleague's work changed.
- Begun work that keeps its start and subject keeps the minutes of its nights that have gone, as if they were set. Its due date, total and other nights may change, up or down, and are judged against the limit as usual. A due date that would cut off a gone night's minutes is refused. A new start date begins it afresh, and a new subject needs one.
- In the editor and in Approvals, a warning names the other work on each group's worst night, with its teacher and minutes. Of equally heavy nights, that's the earliest.
- The suggested due date is the nearest one that fits, earlier or later. Of two that are equally near, it's the later. If none fits, the app looks for the first later school day on which it could start, with the same number of days. Where fitting is offered, the editor still suggests dates, but doesn't say that no due date fits.
- A request needs a reason, and doesn't count toward anyone's load. If it's a change to an assignment, that stays where it was until the change is approved.
- A waiting request whose start has passed keeps that start if its assignment has the same start and subject, and the gone nights keep what the calendar has. Any other starts today, and drops its settings for nights that have gone. Its teacher and the coordinator see what was asked for, with the overloads and the chart for what would now be saved.
- Beside the reason, the editor says after which day an approval would move the start. It always gives the last day on which one could be given, and any earlier days on which it couldn't. It opens a request whose start has moved with the new start.
- A request can't be approved once it has no school night left, while its dates aren't allowed or its minutes don't add up, or if its start, its gone nights or its overload have changed since the coordinator saw it.
- If a change to the term leaves a request only set nights, which fall short of its total, it can't be approved or asked for again until they add up. Only work that's on the calendar gets the missing minutes on top of what's set.
- The editor and each card in Approvals list, under "Also waiting for these nights", the waiting requests that the reader may see and that share a night with this work. So a teacher's list has only their own. A night is shared if it's today or later, both have minutes on it, and some group takes both subjects. With nothing to list, there's no heading.
- Each line has the teacher, the title and that request's minutes on the shared nights, added up. The lines go by the start that was asked for, then by title, ignoring case, and then in the order that the work was first entered.
- That list counts a request as an approval would save it today, in full even if it changes work that's on the calendar. It leaves out those that are declined or can't be approved, and this assignment's own.
- The editor has that list whenever its dates and minutes are allowed, overload or not, and keeps it up with the form and the requests. The card of a request that can't be approved has none, since it would put no minutes on any night.
- A teacher's menu counts their declined requests, and their waiting ones that can't be approved.
- Requests are listed ten at a time: for a coordinator by the start that was asked for, and for their teacher in the order that the work was first entered.
- A teacher who changes or withdraws a declined request, or removes its assignment, discards the coordinator's reply. That's refused unless the latest reply was on their screen, and what they typed stays.
- An approval covers one subject, pair of dates and total, and the set nights. Renaming the assignment keeps it. Any other edit drops it, and only needs a new one under rule 5.
- A save that changes a request's title but not its work renames the assignment on the calendar too, if that has the same subject. A start that has moved by itself, or a new reason, isn't a change to the work. A title that's changed with the work waits for the approval, even if the request is saved again later.
- Such a rename saves the request again like any other edit, so a declined one is asked for again, and one that now fits goes on the calendar. One that can't be approved, or was declined and can't be asked for as it is, only takes the title, and keeps its reason and its reply. If it has nothing on the calendar, or comes with a new reason, that save is refused.
- A change of subject is judged as new work is, against the calendar without that assignment.
- Removing an assignment or a term also removes the requests for it.
- Terms don't overlap, and last a year at most. Subjects and groups belong to the grade, so an old term is charted with today's groups.
- A change to the setup that overloads a group is saved after its form has warned of it. The server doesn't check that the warning was seen. The assignments stay, the calendar shows those nights in red, and no teacher is told.
- A group's form lists, with their totals, that group's nights in every term, from today on, that would be over the limit and heavier than now. For a new group, that's all that are over.
- A change to a term is refused if it would leave an assignment outside the term, or with no school night.
- While a change to the term takes a set night away, its minutes go to the unset nights. If none is left, the minutes that have no night are spread over all the assignment's nights, on top of what's set, with leftovers to the earliest. Such a change spreads unset nights again even if they have gone.
- An unfinished assignment, term or group is kept on the device until it's saved or canceled, even through a sign-out.
- An unfinished edit comes back on a later day. A start that the teacher hadn't changed is where it would be with no unfinished edit, and settings for nights that have gone are dropped. One that can't be put back is listed, with each set night's date and minutes, and with its reason.
- A typed reason belongs to the one unfinished assignment that it was typed beside. It's kept, brought back and discarded with that, and a sign-out erases it. One that an earlier release left on the device is shown under the field until it's erased, and is never sent.
- If the saved reason has changed since the teacher began typing theirs, the editor shows both, and asking for approval is refused until they choose.
- Any teacher may set work in any subject.
