# Reviews

The six bugs below have since been fixed. The cases for the owner still stand, except that a teacher's "Also waiting" list is settled as it is.

## 2027-01-08, at aa965ea

The cases use the small school in src/school.tests, and start on Monday, March 1. The limit is 60, and nights run from Monday to Thursday. "Essay" is Ann's 280 minutes of English from March 1, due March 5, unless a case says otherwise.

**Tried in scenes:** Approvals left open over midnight, an edit that crosses an approval, a reply or another tab's save, a lost reply, drafts after a reload and a day later, holidays added to begun work and under an open form, dates from year 1 to 9999, odd names, inviting an address that's in use, and random clicks. **On the built server, with Chromium:** a stranger's calls, 20 saves racing for a night with room for 3, `kill -9` and a restart, double clicks on Approve and on Fit, the list of waiting requests failing to load, and a year-long term with 100 groups.

I found no wrong sum, no overload that a teacher could save unapproved, no leak of a request, and no wrong line under "Also waiting for these nights".

### Bugs, worst first
1. **A teacher can take a colleague's name by adding an invisible character.**
   - Input: under Your account, Bo saves the name "Ann" followed by U+2800 (a blank), or U+202E (right-to-left override) followed by "nnA".
   - Right: both are refused. Rule 10 in NOTES.md ignores invisible characters, and neither name uses the look-alike letters that README.md excepts.
   - Seen: both are saved. In Chromium, the Assignments table then gives the teacher of Bo's work as "Ann", just as it does for her own. A name with U+0001 or U+007F at its end is accepted too.
2. **The nights that were set in an unfinished edit are lost overnight.**
   - Input: Essay is waiting. Ann opens it, changes the due date to March 9, sets March 3 to 25 and March 4 to 100, and leaves without saving or canceling. She opens it again on March 2.
   - Right: her entries are back, or at least can be read. NOTES.md keeps an unfinished assignment until it's saved or canceled.
   - Seen: the form has none of her changes. Above it is "These couldn't be put back: Due date 2027-03-09, Set, Set", and the only button is Discard. Neither the nights nor their minutes are shown anywhere.
3. **An unfinished assignment's reason is erased, or replaced, by another assignment's.**
   - Input: Ann fills in a new assignment of 280 minutes from March 15, due March 19, types a reason, and leaves. On March 2 she puts a 20-minute quiz on the calendar, opens New assignment again, and presses "Continue here".
   - Right: the reason comes back with the rest. NOTES.md only has a sign-out erase it.
   - Seen: all the rest comes back, and the reason is blank, with no word of it.
   - Likewise with two new assignments in two tabs. The second's form starts with the first's reason. Once she types over that, a reload of the first tab shows the first assignment with the second's reason, ready to send.
4. **Work on the calendar can't be renamed while a change to it is waiting.**
   - Input: Ann has "Esay" on the calendar with 200 minutes, and has asked to raise it to 280. She presses Edit on its row in the table, corrects the title, and saves.
   - Right: the calendar says "Essay". NOTES.md says that renaming is always allowed, and README.md said that work on the calendar can always be renamed.
   - Seen: only the request is renamed. Everyone still sees "Esay", and it stays so after the request is declined and withdrawn. If she tries on March 5, when the request has lapsed, the save is refused with "Every night is set or has gone, so they have to add up to the total."

### For the owner to decide
The first four follow NOTES.md, but could hurt.
- **A new holiday moves work that's still to do onto nights that have gone.** Essay is on the calendar with 120 minutes, 30 a night. On March 3, Cora makes March 3 and 4 snow days, and March 1 and 2 become 60 each. Ann extends it to March 15, and it's saved as 60, 60, 0, 0. The hour that students still owe is on no night to come, so colleagues can fill those nights to the limit.
- **A late approval can forget nights that students have done.** Essay is on the calendar with 200 minutes from March 2, due March 9. On March 1, Ann asks for 350 from March 1. Approved on March 4, it puts 175 on each of March 4 and 8, and the 50 on each of March 2 and 3 leave the chart.
- **A teacher isn't warned of a colleague's waiting request,** which is the open question in NOTES.md.
- **The editor can say "This needs no approval" of work that's then refused.** Ann sets March 4 to 10 in a new assignment, and Cora makes that day a holiday before she saves. The refusal names the night, and comes at the foot of the form, below the charts.
- **Cutting the minutes that are "too many" isn't always enough.** Bo has 60 of Art on March 2. Ann enters 200 for Essay with March 2 set to 190, and is told that it has 20 too many. At 180 she's told that the set nights exceed the total, and isn't offered a fit.
- **"Also waiting" orders titles by their character codes,** so "Étude" comes after "Zoo", and "Part 10" before "Part 2".
- **The editor is slow for year-long work in a very large grade.** With homework every night, 100 groups, 171 assignments and 350 requests, a change to the due date or the minutes froze the page for 2 to 9 s. In a 100-day term with 20 groups, it took under 0.5 s.

### What's called proved
README.md said that the requests sent for "Also waiting" are proved to be exactly those that the reader may see. In a scratch copy I hid every colleague's request from coordinators, and `stet prove` still passed, though the tests failed. README.md now says that finding them is only tested. Its sentences on renaming, on minutes too many, and on the page agreeing with the server are corrected too, for the cases above.

## 2027-01-08, at a352239

This looks where the review above didn't, with the same school and the same Essay. No code has changed since, so its four bugs still stand.

**Tried in scenes:** one teacher on two devices, two people on one device, two coordinators editing one term or group, drafts for another term or for removed work, a demotion with Approvals open, a reply that arrives behind "Withdraw?", odd time zones, addresses and night minutes, and ADMIN_EMAIL set to a member's address. I also renamed, fitted and took suggested dates in 162 mixes of begun work, set nights and holidays, and each saved what the editor showed. **On the built server:** an upgrade from the data of 6968562, 60 races of two coordinators demoting each other, invitations that were sent again or disabled, a mail relay that's down over a restart, and data files cut short. **In Chromium:** a phone's width, and fitting nine months of work for 8 groups. I didn't try README.md's release, Docker or backup steps.

I found no wrong sum, unapproved overload or leaked request, and lost no saved assignment.

### Bugs, worst first
1. **An abandoned reason silently replaces a newer one that was sent from another device.**
   - Input: Essay is waiting. At school, Ann presses Change, types the reason "Because the", and goes to Calendar. At home, she changes the reason to "The board moved the deadline", and sends it. Back at school, she presses Change, makes it 270 minutes, and presses "Ask for approval".
   - Right: the reason that she sent stays, or she's asked which to keep. The title does ask in the same case, with "This changed to … while you were editing".
   - Seen: her list shows the new reason, but the form has "Because the", with no word that it's an old draft or that the reason has changed. The save goes through, Cora gets "Because the", and the reason that was sent is gone.
   - A reason also outlasts Discard. Ann fills in a new assignment with a reason, reloads, and presses Discard. The next one that needs approval has that reason filled in.
2. **The editor promises a late approval on days when there can't be one.**
   - Input: Ann enters 280 minutes of English from March 8, due March 15. Its last night is March 9, because of the break. She asks for approval, and Cora looks on March 10.
   - Right: the note says that it can't be approved after March 9. NOTES.md has the editor say "on which days one couldn't be given", and it does say so if the start is March 9.
   - Seen: the whole note is "If it's approved after Mon, Mar 8, it will start on the day of the approval, with the same due date and total." On March 10, five days before it's due, the card says "Can't be approved". The note for work from March 1, due March 8, likewise gives no last day, though that's March 4.

### For the owner to decide
- **A suggested later start wipes the nights that students have done, and the editor doesn't say so.** Essay is on the calendar with 200 minutes. On March 3, Bo adds 20 of Biology from March 3, due March 5, and 120 of Art from March 8, due March 15. Ann raises hers to 210, and the only suggestion is "Use Mar 15 – Mar 19". That's saved at once as 53, 53, 52, 52. The 100 minutes of March 1 and 2 leave the chart, and are set again.
- **A card in Approvals doesn't name the work that it would replace.** Ann has Essay on the calendar with 200 minutes, and asks to make it "Mural", 280 of Art. The card says "On the calendar now: 200 min from Mon, Mar 1, due Fri, Mar 5", and neither "Essay" nor "English" is on the screen. Approving it takes Essay off the calendar.
- **Lapsed requests bury the ones that can still be answered.** Ann has ten requests from March 1, due March 2. On March 3, Bo asks for that night. Cora's menu counts 11, and her first page has only the ten that can't be approved. She can only clear them by declining each with a reason.
- **A break in the wrong year is saved, and looks right.** Cora enters the field trip as March 10 to 12 of 2026. The calendar's heading still says "Field trip: Mar 10 – Mar 12", but March 10 and 11 are now homework nights.
- **Disabling someone leaves what they began.** A disabled coordinator's invitation still works, so one that they sent to a second address of their own makes them a coordinator again. It does show under People. A disabled teacher's request stays in Approvals, with no sign that they've left.
- **A card can leave out the set nights that were asked for.** Ann asks for Essay with March 1 set to 220. On March 2, Cora sees "Asked for: 280 min from Mon, Mar 1" and a chart of 94, 93, 93, but not that Ann wanted only 20 on each of those nights.
- **The term's form can say "You can still save it" of a change that's then refused.** Ann has 240 of Art from March 15, due March 19, and Bo has a quiz whose only night is March 16. Cora moves the break to March 16.
