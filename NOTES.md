# Notes

## Open questions
There are none.

## Rules that always hold
One server is one team, and people get in only by invitation.

| Who | May see | May do |
|-|-|-|
| A visitor, or someone who's been disabled | Nothing of the team's | Nothing to the team's work |
| A member | Every task, post and chart, when a task was discussed, and everyone's time off | Add tasks of their own, post on them, rename them and hand them over, and book, change or cancel their own leave |
| A lead | That, the agenda, every discussion's note and everyone's email address | That, tick tasks off, hand over anyone's task, book, change or cancel holidays and others' leave, set the time zone, and invite or disable members |
| An admin | What a lead sees | What a lead does, and give out roles |

1. Only a task's owner can post its estimate, and only in their own name.
2. An earlier day's post can't be rewritten or removed, and a skipped day can't be filled in. Once anyone has posted or ticked on a later day, setting the clock back doesn't change that.
3. Nobody can replace someone else's post, even after taking over the task.
4. Changing the time zone never reopens a day that has closed. Once the team has a task, it can't move to a zone where today's stand-up has already closed. Moving east still brings midnight closer.
5. Slip is counted in whole weekdays, from the finish date that was implied at the last discussion, or else by the first post. A drop implies no finish date, so it never counts as that post.
6. A closed weekday on which an open task got no post shows as off if it was a day off for whoever owned the task when it ended, and otherwise as missing. A weekend never shows as either.
7. The agenda has the open tasks that have slipped most. None is left off for one that has slipped less.
8. Only a lead can tick a task off, and only at the finish date that they were shown.
9. An earlier day's discussion can't be changed or undone.
10. A discussion's note is only for the leads and whoever owned the task then.
11. A task is never deleted. Only its owner can change it, except that a lead can hand it over.
12. A task is open just while its latest post has days left.
13. Rewording a post doesn't change what became of its task. So to mark as done a task that was dropped today, its owner corrects the post to an estimate, and then to 0.
14. Nobody can start a task once they've posted on 200 that day. That never stops a post on a task that they already have.
15. An open task that's marked almost done has slipped, or is on the agenda under "Stuck at almost done", or still has exactly the finish date that was last discussed.
16. Handing over a closed task never changes what the closed list says of it.
17. No change of name and no invitation makes two accounts share a name that they didn't share before. README.md has the limits of that.
18. Booking, changing a booking, cancelling or handing over never moves a saved post's finish date, or changes whether a closed day shows as missing or off.
19. Only a lead can book, change or cancel a holiday, or someone else's leave.
20. Someone who counts down by one each working day, posts on no day off and keeps their task never slips, so long as their days off haven't changed since its first post.
21. No weekday is ever in two of one person's leave bookings, or in two holidays.
22. A refused change leaves the booking just as it was.
23. A note that was typed for one owner never reaches another without the lead being stopped first.
24. No invitation can be accepted once its sender has been disabled or demoted. README.md has the limits of that.
25. Cancel only removes a booking that has the dates that the person was shown.

## Other rules that a user would notice
- A day ends at midnight in the team's time zone, which is UTC until a lead sets it.
- A form that's given a taken name says so, and keeps what was typed. A refused invitation makes no account, sends no mail and leaves any earlier link working.
- A task starts with its first post, and has at most one post a day. Today's can be corrected, and isn't missing until the day has ended.
- A title has up to 80 characters, a sentence or a note up to 280, and an estimate is 0 to 250 days.
- Posting 0 closes a task as done, and its owner can also close it as dropped. A new estimate reopens it, and the days in between aren't missing. Its slip is still counted from its last discussion or first post.
- Correcting a task's first post isn't a slip, and dropping a task takes the place of that day's post. If that was its first, slip is counted from the estimate that reopens it.
- Of two tasks that have slipped equally, the one that has waited longer for a discussion comes first.
- Only a task that has slipped, or is on the agenda's "Stuck at almost done" or "Well ahead", can be ticked off. Each such tick is a discussion. Any lead can undo a tick on the day that it was made, which deletes its note.
- A tick is refused once if the task was handed over after the lead saw it, however long they wait and whatever else they press. The form keeps what was typed, and they can then tick again. After a reload or Back, a note that was typed before a hand-over is only quoted, and isn't put back in the form.
- A task can only be handed to someone who has accepted their invitation and isn't disabled. If it already has today's post, they start at the next stand-up.
- A task is marked "almost done" once its posts have said one or two days left over three or more weekdays, not counting those that show as off. A discussion doesn't clear that.
- The agenda's "Stuck at almost done" has every such task that hasn't slipped, except one whose finish date is the one last discussed. The one that's been almost done longest is first, and of two that tie, the older task. A quiet one is under "Gone quiet" too. The board's filter of that name has all the tasks that are marked.
- "Well ahead" comes after that list, and is hidden when it's empty. It has every open task that has gained five or more days, unless it's on the stuck list. The biggest gain is first, and of two that tie, the older task. Each shows its gain and both finish dates.
- The agenda says "Nothing to talk over" only when no task has slipped and both of those lists are empty.
- A task is quiet while it has missing days since its latest post, and the count is of those. So one that was quiet before its owner's leave stays quiet through it.
- The list of closed tasks has the latest 500. Older ones keep their addresses.
- That list's "Took" counts the weekdays that ended with the task open, leaving out those that show as off. "Finished" compares the day that it last closed with its first estimate, so it does count the days that it was closed.
- That list and its filter name whoever made the post that closed the task, done or dropped. A closed task can be handed over, so that someone else can reopen it. The other screens name its present owner.
- A date outside the year of today's stand-up shows its year. A chart's day axis names the months.

### Time off
- A person's days off are their leave and the team's holidays, and their other weekdays are working days. They may still post on a day off.
- "Time off" lists every booking that hasn't ended, soonest first, by its first and last weekday. Leave has no reason, and a holiday has a name of up to 80 characters. A lead can book leave for anyone who could be handed a task.
- A booking includes its first and last date, and weekends in it are ignored. It's refused whole if it has no weekday, includes a closed day, or has a last date more than 365 days after today's stand-up, even if that date is on a weekend. So is leave that shares a weekday with that person's other leave, and a holiday that shares one with another holiday. The form says why, and keeps what was typed.
- Cancelling frees a booking's days from today on. Its closed days stay. If either date differs from what the list showed when Cancel was pressed, nothing is cancelled, and the person is told that the booking has changed.
- Whoever may cancel a booking may change its dates, unless it has ended or is a disabled person's leave. It stays the same person's, or keeps its name. The new dates are checked as a new booking's are, except for the days that it already has, and have to keep its closed days. The form says why they're refused, and keeps what was typed.
- A change is refused if the booking has been cancelled since its form was opened, or no longer has the dates that the form opened with. It stays refused until the form is opened afresh. Saving the dates that a booking already has is fine.
- An estimate uses up its author's working days from the post's day on, and finishes on their next working day after those. A 0 or a drop keeps its own day. A post and its preview say how many days off they allow for.
- That date is fixed when the post is saved, and worked out again only if it's corrected. Slip and lateness stay in weekdays, so leave that's booked or lengthened mid-task is a slip at the next post.
- A day that shows as off doesn't count towards "Days missing", "almost done" or the closed list's "Took". A day off that has a post does count towards the last two. The history says "Away", or the holiday's name if it was one, even during leave.
- While its owner is off today, an open task says when they're back, which is their next working day. It's left out of "still to post" and "No post yet today". Their own stand-up then says "You're off today".

### The owner's decisions, and their limits
- **A correction doesn't move the date that was discussed.** So it can put a task back on the agenda, or show it as having gained. If Ann types 22 for 2, is ticked off and corrects it, her task won't slip for four weeks, unless a lead undoes that tick on the day or ticks it off again. It's under "Well ahead" for that, while its gain is five days or more.
- **A lead may take over anyone's task,** since a leaver's would otherwise stay open for good. So a lead can take Ann's task, post on it in their own name and hand it back, and she can't post on it that day. Hand-overs aren't shown, and need no consent.
- **A lead can cancel a leaver's leave,** since nobody else could take it off the list. They can't book for a leaver, or change their dates.
- **A change can't take closed days out of a booking that has begun,** since that would turn them from off to missing, against rule 18. So such a booking keeps its first day, and can end no sooner than the last closed day. To move the rest of it, cancel it and book again.
- **A form that's out of date is accepted if it has just the dates that someone else saved,** since it undoes nothing.
- **A booking, a change of its dates, a cancellation or a hand-over closes the days before it,** as a post does, or setting the clock back would let one change what a closed day shows. So one that's saved under a fast clock also keeps the team on that day.
- **A weekend's post is Monday's,** so Saturday's words can be rewritten until Monday ends. Friday's posts close when Friday does.
- **If the server's clock is wrong,** today never goes back before the day of the team's latest post, tick, booking, change of dates, cancellation, hand-over or change of time zone.
  - If the clock is set back before any of those is saved on a new day, the day before reopens, and its posts can be rewritten.
  - If one is saved while the clock is days fast, the team stays on that day until the real date catches up or a backup is restored, and the days in between are missing.
- **One person may start 200 tasks a day** (rule 14). There's no limit on the total, and a lead can only clear junk by taking over and dropping each task. The board and the agenda stop loading at some tens of thousands of open tasks.
- **"Two days left" on Monday means Wednesday.** The work takes Monday and Tuesday, and is ready by Wednesday's stand-up. So 0 means done.
- **A closed task can get a second 0.** Its owner can post 0 on it again on a later day, which moves the day that it closed and how late it was. The closed list then names that post's author, so that Bo can't add days to Ann's record.
- **The agenda has five slipped tasks.** When one is ticked off, the next moves up.
- **A task doesn't slip while its owner says nothing,** since only a post implies a finish date. The agenda lists the quiet ones separately.
