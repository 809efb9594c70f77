# Still Two Days Left

A daily stand-up for one team. Each morning, people post a sentence about each of their open tasks and the working days that it still needs. The app draws the finish date that every post implies, so a healthy task stays level and one that's always "two days left" climbs. The lead gets an agenda of the five tasks that have slipped most since they were last discussed, of those that are stuck at almost done without slipping, and of those that are well ahead, and ticks them off. Finish dates allow for leave and holidays. [NOTES.md](NOTES.md) has the rules, and the owner's decisions with their limits.

## Starting it

    ADMIN_EMAIL=you@example.com ADMIN_PASSWORD=choose-a-long-one stet run

Open http://127.0.0.1:8080 and sign in with those. Give your name on your account's page, and on People, set the team's time zone and invite the others. With no mail settings, `stet run` prints each invitation's link, as the built server does with SMTP=log. The server also starts with no settings at all, but nobody can sign in until it's been given an admin. Admins give out roles, and can demote or disable each other.

    stet prove --thorough             # proves the claims
    stet test --thorough --scripts    # runs the tests, which need Node 22.15 or later and Chromium
    stet accept                       # records the saved types, after they change

## Well ahead

A task that has gained days can stall for as many before it slips, as when its estimate allowed for leave and it was then handed over. So the agenda lists a gain of five or more days under "Well ahead", and once a lead has ticked it off, slip counts from the new date. A smaller gain can still hide up to four days. So can a larger one that nobody ticks off before it has shrunk to four.

## Invitations

Disabling or demoting someone deletes the invitations that they sent and nobody has accepted, as Delete on People does. Enabling or promoting them again doesn't bring those back, but the people can be invited afresh. That has limits:

- An invitation's sender is whoever sent it last. Changing an invited person's role doesn't make you its sender.
- Accepted invitations stay. So look on People for accounts that the person had already let in.
- Invitations from before the release that began saving senders stay too, unless they've been sent again since. Delete those by hand.

Older data opens as it was. Once an invitation has been sent, going back to a release from before that takes a backup.

## Names

A change of name or an invitation is refused if it would give someone the name of another account, even an invited or disabled one. Capitals, spaces at the ends and repeated spaces are ignored. That has limits:

- Names that are already shared stay. Either person can keep theirs, or change to a free one.
- A name never stops an admin being added from the server's settings, so several can be called "Admin".
- Letters that merely look alike count as different, such as a Latin and a Cyrillic A. So does a name with an accent or an invisible character added.
- A name is free once its holder changes it, or their invitation is withdrawn. Posts always show their author's present name.

## Time off

People book their leave on "Time off", and leads book the team's holidays. Either can be changed or cancelled there until it ends. An estimate skips its author's days off, and one that has no post shows as off instead of missing. That has limits:

- Nobody approves leave.
- Booking leave and then shortening or cancelling it pads an estimate, since the post keeps the finish date that allowed for it. The next post then shows a gain, which is under "Well ahead" if it's five days or more.
- A sick day must be booked before it closes. After that it stays missing.
- A booking that has begun keeps its closed days, so only its last day can be changed.
- A form is out of date if the booking's dates differ from those that it opened with. So it doesn't notice a change that was changed back, and nor does Cancel.

Older data opens as it was. Once a booking or a hand-over has been saved, going back to a release from before time off takes a backup.

## What's proved

The proofs are about the server. They take Stet's store and sign-in on trust, and say nothing about panics or the page. "Today" is the day that the server works out from its clock, and working it out is only tested. If the clock is set back before anyone has posted, ticked, booked, changed a booking, cancelled or handed over on a new day, the day before opens again. NOTES.md says what a fast clock does. Below, "a lead" includes an admin.

### Every change that's saved

All of these are proved (src/state.stet). All but those marked † are also checked as each change is saved.

- Only a task's owner can post on it, in their own name. No post is removed, and nobody can replace someone else's. A lead can make themselves the owner first (NOTES.md).
- Only today's posts, ticks and notes can be written, and only today's ticks and notes removed.
- No change moves today back, even a change of time zone. Once the team has a task, none moves it forward either.
- † Once anyone has posted or ticked on a day, no earlier day's post or tick is added, changed or removed, whatever the clock does. What the first release saved is covered once a newer release has saved a post or tick on that data's last day, or later.
- Only a lead can tick a task off, change the time zone or set someone else's name.
- No two accounts come to share a name, except when an admin is added from the settings. Which spellings count as one name is only tested.
- A tick records the finish date that was last posted. Its note is saved for whoever owns the task at that moment, never passes to anyone else, and is deleted if the tick is undone.
- A task is never deleted. Only its owner can change it, except that a lead can hand it over. Nobody starts one after posting on 200 that day.
- Rewording a post never turns a dropped task into a done one, or the reverse.
- A task is open just while its latest post has days left. A new release also checks this of all the saved data before it starts.
- Only a lead can book, change or cancel a holiday, or someone else's leave. No closed day is booked or freed.
- No weekday is in two of one person's leave bookings, or in two holidays. A new release checks this too before it starts.
- A booking, a change of its dates, a cancellation or a hand-over moves no post's finish date. It closes the days before it, as a post does.
- † No change alters whether a task's closed day shows as missing or as off.
- † A post's finish date allows for the days off that its author has when it's saved. A 0 or a drop finishes on its own day.

### A task's figures

These are proved of the code that works them out (src/cards.stet, src/progress.stet, with the definitions in src/history.stet). That each screen is sent them unchanged, and for the right day, is only tested. The exceptions are the agenda's dates, its slips and how long its stuck tasks have been almost done, which are proved as they're sent.

- A task's finish date and status are its latest post's. Its slip is counted from the finish date at its last discussion, or else from that of its first post that isn't a drop.
- A weekday before today shows as missing or off just when the task was open and got no post. It's off if it was a holiday, or if the owner recorded for that day was on leave, and otherwise it's missing. That a hand-over records the new owner from that very day is only tested.
- A task is marked almost done just when its latest posts have all said one or two days left over three or more weekdays, not counting those that show as off. The number shown is the length of that stretch.
- The day that someone is "Back" is their next working day, and there's none unless they're off today (src/days_off.stet). Which tasks show it is only tested.
- Someone who counts down by one each working day, and posts on no day off, gets the same finish date every time while their days off stay the same.
- Someone who counts down as fast as the weekdays go by never ends up later than their first estimate, unless a later post allows for more days off.
- Each weekday counts as one day, and a weekend as none (share/workdays.stet).

### The agenda and the closed list

- The agenda has up to five open tasks that have slipped, with the worst first. One is only left off for five that have slipped at least as much (src/agenda.stet). Of two on it that tie, the one that has waited longer is first (src/ranking.stet).
- "Stuck at almost done" has just the open tasks that are almost done, haven't slipped and don't have the finish date that was last discussed. The longest stuck is first. That the older of two that tie is first is only tested.
- "Well ahead" has just the open tasks that have gained five or more days and aren't stuck. The biggest gain is first. That the older of two that tie is first is only tested.
- No task is on any of those lists twice, so long as the store lists each open task once, which is only tested.
- Each task on the closed list has no days left in its latest post, and is listed under that post's author. Its first estimate and lateness are those of its posts, and "Took" is the weekdays since that estimate that ended with the task open and don't show as off. Handing it over doesn't change its row (src/closed_tasks.stet). That the list then has the same tasks in the same order is only tested.

### What a request does

These are proved of a request as it reaches the server. That the page sends what the person really saw is only tested. So is that it stops a note that was typed for an earlier owner.

- An owner's first post of the day is accepted, unless the task already has a later one. That post, a new task and a drop are each saved as they were sent. A correction has its finish date worked out again, but that it saves what was typed is only tested (src/standup.stet).
- A lead whose screen is up to date can tick off any open task that has slipped or is under "Stuck at almost done" or "Well ahead", and no other. A tick is only saved if the task still has the finish date and the owner that the request names, and its note is saved as it was sent. It can be undone on that day and no other (src/agenda.stet).
- A name is only refused as taken if another account has it (src/names.stet).

The next four are about time off (src/time_off.stet). That the right people are let through to book, change or cancel is only tested, apart from the rule about leads above. So is finding the last weekday of dates that end on a weekend.

- A booking is saved just when it has a weekday, has no closed day, ends within 365 days of today, and doesn't overlap that person's other leave or, for a holiday, another holiday.
- New dates for a booking are accepted just when it hasn't ended, and they have a weekday, end within 365 days, neither add nor free a closed day, and make no such overlap. They're also refused if the booking no longer has the dates that the form opened with, unless they're the ones that it has now. That no other form is refused as out of date is only tested.
- A refused change alters nothing. One that's saved gives the booking the weekdays that were sent, and keeps its person or name.
- A booking that hasn't ended is cancelled just when it still has both of the dates that the request names, and the caller may book it. It then has no days left from today on, and a refusal alters nothing. Booking, changing and cancelling each touch no other booking.

### Notes

- A note can be read by leads and the person it's saved for, and by nobody else (src/access.stet).
- Nobody else can tell that there is one from their stand-up, the board, a task's page or the closed list, or from a refusal of those (src/privacy.stet). Other requests are only tested for that, and how long a reply takes isn't covered.

## What's checked as it runs

The proofs take a task's last discussion to be the one with the greatest id. That each new tick gets such an id is checked at every change, but not proved. That an admin from the settings is added in an admin's own change, which the rule about names relies on, is checked as they're added.

These are also checked at every change: that a new invitation records who sent it, and that no recorded sender is disabled or has a lower role than they sent it with. That their unaccepted invitations are really deleted, and no others, is only tested.

## What's only tested

Quiet tasks, which of two tied tasks is left off the agenda, which tasks the other screens list, the posts that a chart is sent, the list of bookings, whom a lead can book for, that a disabled person's leave can't be changed, holidays' names, and the days off that a preview is sent. So are accounts and invitations, that only leads see the agenda and visitors see nothing, and that valid requests are accepted, apart from those above. So is everything on the page, including where each chart's dots and skipped days go.

src/history.tests compares the server with a plain diary over generated weeks, with drops, hand-overs, leave, holidays, changes to their dates, restarts and a clock that goes both ways. src/agenda.tests draws what can happen between typing a note and ticking, and src/people.tests draws invitations, role changes and disablings. Scenes also try stale screens, people acting at once, lost replies, midnight, weekends and crashes. Those with people acting at once try only a few orders. Two open data that earlier builds saved, which is in test/data. The search for requests that break a rule never gets as far as setting a password from a mailed link, so only scenes try that.

## The code

Start with src/rows.stet and src/state.stet, which have the data and its rules, and src/access.stet, which says who may see and do what. src/routes.stet lists the files that the page calls. The page starts in site/src/app.stet.

The page uses Stet's look, data table, dialogs, toasts, tooltips, combobox, avatars and icons. The chart is drawn by hand, since Stet has no part for one. The board's filters aren't tabs, since each is a count that narrows one list, and a task's three actions fit without a menu, as do a booking's two. People and a task's history are plain lists, which need none of the data table's sorting or paging. A person is picked from a plain select, for leave as for a hand-over.

## Putting it online
Stet's pages are experimental, and `stet doc KNOWN.pages` lists their known bugs.

For a hosting service, run `stet release --verify --target x86_64-linux-gnu` and then `stet deploy docker`, which adds a Dockerfile and out/backup. Ship everything in out/, and give it these settings. `stet doc DEPLOY BACKUPS` has the rest.
- HOST=0.0.0.0 serves other machines, and PORT is 8080 by default. HOSTS lists the names that people call it by, separated by commas, such as notes.example.com or a router's nas.lan or nas.fritz.box. The server refuses any other, apart from an address or a local name such as localhost.
- STET_BEHIND_PROXY=https says that a proxy in front of it handles TLS. With no proxy, as on a local network, set it to `none`. Passwords and cookies then travel unencrypted.
- DATA is the folder that it saves in, which has to be on a disk that lasts. After the first start, set DATA_THERE=1, so that it won't start empty if that disk is missing. Back it up with `out/backup --from FOLDER --to NEW_FOLDER`, and never with cp.
- ADMIN_EMAIL and ADMIN_PASSWORD add an admin. Use an address that's yours, since its mail can reset the password. If no admin can sign in, a new address adds another.
- SMTP is the mail relay's HOST:PORT, and SMTP_LOGIN is user:password@HOST if it needs a login. MAIL_FROM is the sender's address, and SITE_URL is where a mail's links lead.
