# Reviews

## January 8, 2027, at afb29a6

### Bugs

**1. A note that was written for one owner is sent to the next.**
- Input: Ann starts "Search" and "Billing" with 2 on Monday, and posts 2 on both on Tuesday. Lea, a lead, opens the agenda and types "Ann has been unwell." as the note on Search. Ann hands Search to Bo. Eleven minutes later, Lea ticks off Billing, and then Search.
- Right answer: the tick on Search is refused once, and no note is saved. NOTES.md says "A tick is refused if the task was handed over after the lead saw it, so that a note doesn't go to someone it wasn't written for."
- What it did: the tick was saved at the first press. Bo's stand-up shows "Ann has been unwell.", and Ann can't read it. The only sign beforehand was that the card and the note's label named Bo, over the text typed for Ann. It is stopped if the wait is nine minutes, or if Search is ticked first.
- The same happens with no long wait. Lea types the note and ticks off Billing, and her network drops. Ann hands Search over, and Lea presses Undo on Billing as the network returns. Her tick on Search then gives Bo the note.

**2. Cancel deletes dates that its question didn't name.**
- Input: Ann books March 8 to 10. Lea presses Cancel, and is asked "Cancel Ann's leave from Mon, Mar 8?". Ann changes the booking to March 22 to 26. Lea presses "Cancel it".
- Right answer: nothing is cancelled, and Lea is told that the booking has changed, as she would be on saving a change. She agreed to cancel leave from March 8, and there no longer is any. No document gives this rule for Cancel, but nobody meant to remove March 22 to 26.
- What it did: it deleted March 22 to 26, with no message. It does the same if Lea's page was offline during the change, so that her list never showed the new dates.

### For the owner to decide
README.md or NOTES.md names each of these gaps. Each was tried, and could hurt someone.
- **Cancelled leave hides a slip.** Ann books March 2 to 31, starts a task with 3 on March 1, cancels the leave, and posts 3 every day. On Friday it says "Gained 18 days", and isn't on the agenda.
- **So does a typo that was ticked off.** Ann posts 22, is ticked off, corrects it to 3, and keeps posting 3. On Friday it says "Gained 16 days since discussed", and isn't on the agenda.
- **Leave keeps a task that nobody is working on off the agenda.** If Ann is disabled with leave booked to March 31, her task says "Level" and "Back Thu, Apr 1", and isn't under "Gone quiet". A task that's handed to someone on leave stays "Level" too.
- **An honest countdown can look bad.** Leave that's booked mid-task shows as "Slipped 5 days". And 3, 2, 2, 1, with the first 2 posted on a day off, is level but "Stuck at almost done".
- **A sick day that's booked a day late** is refused, and stays missing for good.
- **A form doesn't notice a change that was changed back,** though the ticket refuses any change since it opened. And leave that has begun can't be moved, only cancelled and booked again.
- **Bo can pass for Ann,** with a Cyrillic A or a zero-width space in his name.
- **A lead can take Ann's task, post on it and hand it back.** Ann is then refused for that day.
- **A second 0 rewrites the closed list.** A task that was done on time became "3 days late", and a dropped one became "Done".
- **A wrong clock.** Setting it back a day let Ann rewrite Monday's post on Tuesday. One booking under a clock that was a week fast left the team on March 8, with four days missing.

### What else was tried
None of this showed a bug.
- In scenes: forms left open over midnight, a reload and Back; a hand-over, a drop or a disabling behind an open form; changing a booking across a crash or a slow request; inviting taken, disabled and higher-ranked addresses; an ADMIN_EMAIL that a member has; odd names and time zones; browsers in other zones; paging and sorting 46 bookings; and a task that's 400 days old.
- In pictures, at desktop and phone widths: the longest titles, sentences and holiday names. A holiday named with 80 Ws pushes the list's other columns out of view.
- On the built server: a visitor's queries, 261 one-day bookings, 210 of the largest tasks from eight callers at once, and a kill and restart. Just 200 tasks were saved, each query took under 40 ms, and the replies were the same after the restart.

## January 8, 2027, a second look, at 4e53580

No new bug was found. The code hasn't changed, so the two above are still open.

### For the owner to decide
Each of these was seen, and breaks no rule in SPEC.md or NOTES.md, but could hurt someone.
- **Handing a task over before leave hides its slip for the length of that leave.** Ann books March 3 to 31, starts a task with 3 on March 1, and hands it to Bo on March 2. Bo posts 3 every weekday. On March 26 it says "Gained 2 days", and the agenda says "Nothing to talk over". README.md warns of this for leave that's cancelled, but not for a hand-over, where everyone has acted honestly.
- **A disabled admin's invitation still works.** Zed invites a second address of his as an admin, and is then disabled. Two days later he uses the link, and is an admin again. So whoever removes him has to find that invitation on People and delete it too.
- **"Took" counts the days that a task was closed, even those on leave.** Ann starts a task with 2 on March 1, finishes it on March 3, and is on leave from March 8 to 19. She reopens it with 1 on March 22, and finishes it the next day. It was open for three working days, but the closed list, which is "in working days", says that it took 16.
- **Someone else can retitle Ann's finished work.** A lead takes over a task that Ann closed, and renames it "Broke the build". The closed list shows that title as closed by Ann.
- **A new team that's west of UTC can start a day ahead.** At 5 pm on Monday in Los Angeles, a lead sets that zone for a team with no tasks. The stand-up stays on Tuesday, so Ann's first post is dated Tuesday, and on Tuesday morning she can only correct it.
- **The board is slow long before the limit in NOTES.md.** Chromium drew it in 1 second with 200 open tasks, 4 with 1,000, 17 with 5,000 and 41 with 10,000. The server still sent it in 0.4 seconds with 60,000.

### What else was tried
None of this showed a bug.
- Long histories on the built server: three years of 30 people with 80,000 posts, leave and ticks, and a year of 200 tasks that never close. A copy with a settable day wrote the data. Each screen's query took under 0.1 seconds, and with the three years, the board drew in under 2.
- In Chromium, against the built server: typing a note while the agenda reorders; repeated Enter; a rename, a disabling or a hand-over behind an open select; a session that ends behind the Change form; a demotion with a note on the screen; Back after signing out; an invitation from link to sign-in; markup and control characters in posts; nine browser languages; and sorting and searching 500 closed tasks. Search doesn't match the words "late", "On time" or "Holiday", though the tables show them.
- In scenes: a note that was typed before a hand-over, and then Back, a link, a reload, or a closed or hidden tab; one person in two tabs; odd numbers and addresses; a full disk; a power cut; a mail relay that's down through a restart; and an expired invitation.
- On the built server: about 3,400 requests that each had one odd field, with no 500; two admins disabling or demoting each other at once, 60 times; data from the first release, with one of its tabs still open; a second server on the same data; and a journal that was cut short, damaged, missing or reached through a link.

Backups weren't tried, since this copy of Stet lacks the tool that `stet deploy docker` needs.
