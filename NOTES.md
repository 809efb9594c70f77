# Notes

## Rules that always hold

1. One server is one team, people get in only by invitation, and each may see and do only what this table gives them.

| Who | May see | May do |
|-|-|-|
| A visitor, or someone who's been disabled | Nothing of the team's | Nothing to the team's work |
| A member | Every task, post and chart, when a task was discussed, everyone's time off, and the notes of discussions at which they owned the task | Start tasks, post on, rename and hand over their own, and book, change or cancel their own leave |
| A lead | That, the agenda, every note and everyone's email address | That, tick tasks off, hand over anyone's task, book, change or cancel holidays and others' leave, set the time zone, and invite or disable members |
| An admin | What a lead sees | What a lead does, and give out roles |

2. Only a task's owner can post on it, and only in their own name. Nobody can replace someone else's post, even after taking over the task.
3. The past stays as it was. An earlier day's post or discussion can't be added, changed or removed, and once anyone has posted or ticked on a later day, setting the clock back doesn't change that. No booking, change of dates, cancellation or hand-over moves a saved finish date, or changes whether a closed day shows as missing or off. Nor does handing over a closed task change what the closed list says of it.
4. Changing the time zone never reopens a day that has closed. Once the team has a task, it can't move to a zone where today's stand-up has already closed. Moving east still brings midnight closer.
5. Slip is counted in whole weekdays, from the finish date that was implied at the last discussion, or else by the first post that isn't a drop.
6. Someone who counts down by one each working day, posts on no day off and keeps their task never slips, so long as their days off haven't changed since its first post.
7. A closed weekday on which an open task got no post shows as off if it was a day off for whoever owned the task when it ended, and otherwise as missing. A weekend never shows as either.
8. No slipped task is left off the agenda for one that has slipped less. An open task that's marked almost done has slipped, or is under "Stuck at almost done", or still has exactly the finish date that was last discussed.
9. Nobody decides on what they haven't seen. A task is only ticked off at the finish date that the lead was shown, a note that was typed for one owner never reaches another without the lead being stopped first, and Cancel only removes the dates that were shown.
10. A task is never deleted, and is open just while its latest post has days left.
11. Rewording a post doesn't change what became of its task. So to mark as done a task that was dropped today, its owner corrects the post to an estimate, and then to 0.
12. Nobody can start a task once they've posted on 200 that day. That never stops a post on a task that they already have.
13. No weekday is in two of one person's leave bookings, or in two holidays. A refused change leaves a booking just as it was.
14. No change of name or invitation makes two accounts come to share a name, within the limits in README.md.
15. No invitation can be accepted once its sender has been disabled or demoted, within the limits in README.md.

## Other rules that a user would notice

The owner has decided on those that are marked †, knowing their limits.

### Days

- A day ends at midnight in the team's time zone, which is UTC until a lead sets it. Friday's posts close when Friday does, and a weekend's post is Monday's, so it can be rewritten until Monday ends. †
- Today never goes back before the day of the team's latest post, tick, booking, change of dates, cancellation, hand-over or change of time zone. † So if one is saved while the clock is days fast, the team stays on that day until the real date catches up or a backup is restored, and the days in between are missing.
- A date outside the year of today's stand-up shows its year. A chart's day axis names the months.

### Tasks and posts

- A task starts with its first post, and has at most one post a day. Today's can be corrected, and isn't missing until the day has ended. Correcting a task's first post isn't a slip.
- A title or a holiday's name has up to 80 characters, a sentence or a note up to 280, and an estimate is 0 to 250 days.
- An estimate uses up its author's working days from the post's day on, and finishes on their next working day after those. So 2 on Monday means Wednesday, and 0 means done. † A 0 or a drop keeps its own day. The date is only worked out again if the post is corrected.
- An owner can also close a task as dropped, which takes the place of that day's post. A new estimate reopens a closed task. The days in between aren't missing, and its slip is still counted by rule 5.
- A task can only be handed to someone who has accepted their invitation and isn't disabled. If it already has today's post, they start at the next stand-up. A closed task can be handed over too, so that someone else can reopen it.
- A lead may take over anyone's task, since a leaver's would otherwise stay open for good. † So a lead can take Ann's task, post on it in their own name and hand it back, and she can't post on it that day. Hand-overs aren't shown, and need no consent.
- There's no limit on the total of tasks, and a lead can only clear junk by taking over and dropping each one. † The board takes seconds to draw with 1,000 open tasks, and it and the agenda stop loading at some tens of thousands.

### The agenda

- Of two tasks that have slipped equally, the one that has waited longer for a discussion comes first. When one of the five is ticked off, the next moves up. †
- A task is marked "almost done" once its posts have said one or two days left over three or more weekdays. A discussion doesn't clear that.
- "Stuck at almost done" has every such task that hasn't slipped, except one whose finish date is the one last discussed. The longest stuck is first, or of two that tie, the older task. The board's filter of that name has all the tasks that are marked.
- Only a task that has slipped, is on that list or is well ahead can be ticked off, and the agenda says "Nothing to talk over" only when there's none. Each tick is a discussion, and a blank note isn't saved. Any lead can undo a tick on the day that it was made, which deletes its note.
- A tick is refused once if the task was handed over after the lead saw it, however long they wait and whatever else they press. They can then tick again. After a reload or Back, a note that was typed before a hand-over is only quoted, and isn't put back in the form.
- A correction doesn't move the date that was discussed, so it can put a task back on the agenda or show it as having gained. † If Ann types 22 for 2, is ticked off and corrects it, her task won't slip for four weeks, unless a lead undoes that tick on the day or ticks it off again.
- A task doesn't slip while its owner says nothing. † It's under "Gone quiet" while it has missing days since its latest post, and the count is of those. It stays there through its owner's leave, and can be on another list too.

### The closed list

- It has the latest 500 closed tasks. Older ones keep their addresses.
- "Took" counts the weekdays that ended with the task open. "Finished" compares the day that it last closed with its first estimate, so it does count the days that it was closed.
- The list and its filter name whoever made the post that closed the task, and the other screens name its present owner, who can still rename it.
- An owner can post 0 again on a closed task on a later day, which moves the day that it closed and how late it was. † The list then names that post's author.

### Bookings and days off

- A person's days off are their leave and the team's holidays, and their other weekdays are working days. They may still post on a day off.
- "Time off" lists every booking that hasn't ended, soonest first, by its first and last weekday. Leave has no reason. A lead can book leave for anyone who could be handed a task, and can cancel a disabled person's leave but not change it. †
- A booking includes its first and last date, and weekends in it are ignored. It's refused whole if it has no weekday, includes a closed day, overlaps as in rule 13, or has a last date more than 365 days after today's stand-up, even if that date is on a weekend.
- A change of dates is checked as a new booking is, except for the days that the booking already has. It keeps its person or name, and if it has begun, can end no sooner than the last day that has closed. † Cancelling frees its days from today on.
- A post and its preview say how many days off they allow for. Slip and lateness stay in weekdays, so leave that's booked or lengthened mid-task is a slip at the next post.
- A day that shows as off doesn't count towards "Days missing", "almost done" or "Took", but a day off that has a post counts towards the last two. The history says "Away", or the holiday's name if it was one, even during leave.
- While its owner is off today, an open task says when they're back, which is their next working day. It's left out of "still to post" and "No post yet today", and their own stand-up says "You're off today".

### Refusals

- A form that's refused for a taken name, a booking's dates or a task's new owner says why, and keeps what was typed.
- A refused invitation makes no account, sends no mail and leaves any earlier link working.
