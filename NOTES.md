# Notes

## Open questions
- **What if a late approval of more time would add minutes to a night that has gone?** Work from March 1 was due on March 3, its teacher asks for March 9, and that's approved on March 4. Those dates are allowed as they stand, but March 3 would gain minutes, which rule 3 forbids. So it starts on March 4 with its whole total, like any other late request, and both people are shown that. The alternative is that it can't be approved.

## Who may do what
- **A visitor** can sign in or reset their password, and sees nothing else. Accounts are by invitation.
- **A teacher** sees the terms, subjects and groups, and every assignment on the calendar. They add, change and remove their own assignments, ask for approval, and withdraw what they've asked.
- **A coordinator** can do what a teacher can. They also set up terms, limits, subjects and groups, approve or decline requests, remove any assignment, and manage accounts.

## Rules that always hold
1. An assignment's nightly minutes add up exactly to its total. Its nights differ by a minute at most, and the leftover minutes go to the earliest.
2. Every assignment lies inside its term, and has at least one school night.
3. Nobody moves or rewrites someone else's assignment, or puts one in their name. An approval puts on the calendar just what its teacher asked for, except that a passed start becomes today. It never adds minutes to a night that has gone.
4. Only its teacher or a coordinator removes an assignment.
5. No assignment takes a group over the nightly limit, or further over it, unless a coordinator approves it. An approval answers a request that is waiting, uses it up, and lets off only that one save. Work that changes subject never lands on a night that's over the limit for its students without a new approval.
6. Only a coordinator approves or declines a request.
7. Only a coordinator changes the terms, their limits, the subjects and the groups.
8. A request, its reason and its reply are seen only by its teacher and the coordinators.
9. A subject or a term isn't removed while a group or an assignment uses it.
10. Nobody takes or is given a name that someone else has, ignoring case, spaces and invisible characters. People who already share a name may keep it.
11. Work never starts in the past, except that begun work may be renamed or eased.
12. A teacher's save never erases a reply that they haven't been shown.

## Other rules
- The coordinator ticks each term's school nights, and a new term starts with Monday to Thursday. An assignment's nights run from its start date up to the night before it's due.
- A coordinator may approve their own assignment, but asks first, like anyone else. They may remove a teacher's work, but not move it.
- There's no cap on how many assignments or requests a teacher enters.
- A night that's exactly at the limit isn't over it.
- An assignment is due on a school day, and can't start in the past. "Today" is the date in the term's time zone. An assignment may keep a due date on which a later change to the term has left no school.
- Once its start date has passed, an assignment can be renamed, given more time or given fewer minutes. For any other change it needs a new start date, since the extra work would otherwise be counted on nights that have gone.
- The suggested due date is the nearest one that fits, earlier or later. Of two that are equally near, it's the later. If none fits, the app looks for the first later school day on which it could start, with the same number of days.
- A request needs a reason, and doesn't count toward anyone's load. If it's a change to an assignment, that stays where it was until the change is approved.
- A waiting request whose start has passed is for the same title, subject, due date and total, starting today. Its teacher and the coordinator see both starts, with the overloads and the chart for the new one. Begun work that's only eased keeps its start, as long as no night that it would gain has gone.
- Beside the reason, the editor says after which day an approval would move the start, or else couldn't be given. It opens a request whose start has moved with the new start.
- A request can't be approved once it has no school night left or its dates aren't allowed, or if its start or its overload has changed since the coordinator saw it.
- A teacher's menu counts their declined requests, and their waiting ones that can't be approved.
- Requests are listed ten at a time: for a coordinator by the start that was asked for, and for their teacher in the order that the work was first entered.
- A teacher who changes or withdraws a declined request, or removes its assignment, discards the coordinator's reply. That's refused unless the latest reply was on their screen, and what they typed stays.
- An approval covers one subject, pair of dates and total. Renaming the assignment keeps it. Any other edit drops it, and only needs a new one under rule 5.
- A change of subject is judged as new work is, against the calendar without that assignment.
- Removing an assignment or a term also removes the requests for it.
- Terms don't overlap, and last a year at most. Subjects and groups belong to the grade, so an old term is charted with today's groups.
- A change to the setup that overloads a group is saved after its form has warned of it. The server doesn't check that the warning was seen. The assignments stay, the calendar shows those nights in red, and no teacher is told.
- A group's form lists, with their totals, that group's nights in every term, from today on, that would be over the limit and heavier than now. For a new group, that's all that are over.
- A change to a term is refused if it would leave an assignment outside the term, or with no school night.
- An unfinished term or group is kept on the device until it's saved or canceled, even through a sign-out.
- Any teacher may set work in any subject.
