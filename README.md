# Still Two Days Left

A daily stand-up for one team. Each morning, people post a sentence about each of their open tasks and the working days that it still needs. The app draws the finish date that every post implies, so a healthy task stays level and one that's always "two days left" climbs. The lead gets an agenda of the five tasks that have slipped most since they were last discussed, and of those that are stuck at almost done without slipping, and ticks them off. Finish dates allow for leave and holidays. [NOTES.md](NOTES.md) has the rules, and the owner's decisions with their limits.

## Starting it

    ADMIN_EMAIL=you@example.com ADMIN_PASSWORD=choose-a-long-one stet run

Open http://127.0.0.1:8080 and sign in with those. Give your name on your account's page, and on People, set the team's time zone and invite the others. With no mail settings, `stet run` prints each invitation's link, as the built server does with SMTP=log. The server also starts with no settings at all, but nobody can sign in until it's been given an admin. Admins give out roles, and can demote or disable each other.

    stet prove --thorough             # proves the claims
    stet test --thorough --scripts    # runs the tests, which need Node 22.15 or later and Chromium
    stet accept                       # records the saved types, after they change

## Names

A change of name or an invitation is refused if it would give someone the name of another account, even an invited or disabled one. Capitals, spaces at the ends and repeated spaces are ignored. That has limits:

- Names that are already shared stay. Either person can keep theirs, or change to a free one.
- A name never stops an admin being added from the server's settings, so several can be called "Admin".
- Letters that merely look alike count as different, such as a Latin and a Cyrillic A. So does a name with an accent or an invisible character added.
- A name is free once its holder changes it, or their invitation is withdrawn. Posts always show their author's present name.

## Time off

People book their leave on "Time off", and leads book the team's holidays. Either can be changed or cancelled there until it ends. An estimate skips its author's days off, and one that has no post shows as off instead of missing. That has limits:

- Nobody approves leave.
- Booking leave and then shortening or cancelling it pads an estimate, since the post keeps the finish date that allowed for it.
- A sick day must be booked before it closes. After that it stays missing.
- A booking that has begun keeps its closed days, so only its last day can be changed.
- A form is out of date if the booking's dates differ from those that it opened with. So it doesn't notice a change that was changed back.

Older data opens as it was. Once a booking or a hand-over has been saved, going back to a release from before time off takes a backup.

## What's proved

These are proved for every change that the server can save, and are checked again as it's saved, apart from the one about the clock and the last two (src/state.stet):

- Only a task's owner can post on it, in their own name. No post is removed, and nobody can replace someone else's. A lead can make themselves the owner first (NOTES.md).
- Only today's posts, ticks and notes can be written, and only today's ticks and notes removed. No change, including one of time zone, moves today back, or on once the team has a task.
- Whatever the clock does, no post or tick from before the day of the team's latest one is added, changed or removed. On data that the first release saved, that starts with the next post or tick that's dated no earlier than those.
- Only a lead or an admin can tick a task off, change the time zone or set someone else's name.
- No two accounts come to share a name, except when an admin is added from the settings. Which spellings count as one name is only tested.
- A tick records the finish date that was last posted. Its note is saved for whoever owns the task then, never passes to anyone else, and is deleted if the tick is undone.
- A task is never deleted. Only its owner can change it, except that a lead or an admin can hand it over. Nobody starts one after posting on 200 that day.
- Rewording a post never turns a dropped task into a done one, or the reverse.
- A task is open just while its latest post has days left. A new release also checks that of all the rows before it starts.
- Only a lead or an admin can book, change or cancel a holiday, or someone else's leave. No closed day is booked or freed.
- No weekday is in two of one person's leave bookings, or in two holidays. A new release also checks that of all the rows before it starts.
- A booking, a change of its dates, a cancellation or a hand-over changes no post, and so moves no post's finish date. It also closes the days before it.
- No change alters whether a task's closed day shows as missing or as off.
- A post is saved with the finish date that its author's working days give at that moment. A 0 or a drop keeps its own day.

These are proved of what the server works out from its saved rows. src/history.stet has the definitions.

- A task's finish date and status are its latest post's. Its slip is counted from its last discussion's finish date, or else that of its first post that isn't a drop, and those are the date and the day that the agenda is given to print (src/cards.stet).
- Just the weekdays before today on which a task was open and got no post show as missing or off. Each is off if it was a holiday, or leave of the owner that's saved for that day, and otherwise it's missing and is listed once (src/cards.stet, src/progress.stet). That a new owner's leave counts from the day of the hand-over is only tested.
- A task is marked almost done just when its latest posts have all said one or two days left over three or more weekdays that don't show as off, and the count is the length of that stretch (src/cards.stet).
- The agenda has up to five open tasks that have slipped, with the worst first. One is only left off for five that have slipped at least as much. None is on it twice, as long as the store lists each open task once, which is only tested (src/agenda.stet). Of two on it that tie, the one that has waited longer is first (src/ranking.stet).
- The agenda's "Stuck at almost done" has just the open tasks that are almost done, haven't slipped and don't have the finish date that was last discussed. The longest is first, and ties go by id. None is there twice, on the same condition as above (src/agenda.stet). That an older task has a lesser id is only tested.
- An owner's first post of the day is accepted and saved as it was sent, unless the task already has a later one. A new task and a drop are saved as they were sent too, and a correction as its reply says, with its finish date worked out again (src/standup.stet). A lead whose screen is up to date can tick off any open task that has slipped or is on that list, and no other task can be ticked off. A tick is only saved with the finish date, the owner and the note that they sent, and can be undone on that day and no other (src/agenda.stet).
- Each task on the closed list has no days left in its latest post, and is listed under that post's author. Its first estimate and lateness are those of its posts, and "Took" leaves out the days that show as off. Handing a task over doesn't change its row there (src/closed_tasks.stet). That the list then has the same tasks in the same order is only tested.
- A name is only refused as taken if another account has it (src/names.stet).
- Once the caller and the person have been let through, a booking is saved just when it has a weekday, has no closed day, ends within 365 days and overlaps none of its own kind. A cancelled one has no days left from today on, and neither change touches another booking (src/time_off.stet). Finding the last weekday of a booking that ends on a weekend is only tested.
- A refused change of dates alters nothing. One that's saved gives that booking the weekdays that were sent, keeps its person or name, and touches no other. It never replaces dates other than those that the form sent as seen. Once the caller and the form have been let through, new dates are accepted just when the booking hasn't ended, and they have a weekday, end within 365 days, neither add nor free a closed day, and add none that's taken (src/time_off.stet). Who is let through is only tested, apart from the rule about leads above.
- The day that's worked out for someone's return is their next working day, and there's none unless they're off today (src/days_off.stet). Which tasks show it is only tested.
- Someone who counts down by one each working day, and posts on no day off, gets the same finish date every time while their days off stay the same (src/history.stet). Someone who counts down as fast as the weekdays go by never ends up later than their first estimate, unless a later post allows for more days off (src/progress.stet). Each weekday counts as one day, and a weekend as none (share/workdays.stet).
- A note can be read by leads, admins and the person it's saved for, and by nobody else (src/access.stet). Adding, changing or removing one makes no difference to the stand-up, board, task page or closed list that another member is sent, or to a refusal of those (src/privacy.stet). Other routes are only tested for that, and timing isn't covered.

The first three of those are proved of the functions that make a task's card. That a query sends those cards unchanged, and makes them for the right day, is only tested, apart from the agenda's dates and slips, and how long its stuck tasks have been almost done. The proofs take Stet's store and sign-in on trust. Nothing is proved about panics. Which day it is comes from the server's clock, and working it out is only tested. So if that's set back before anyone has posted, ticked, booked, changed a booking, cancelled or handed over on a new day, the day before opens again. NOTES.md says what a fast clock does.

## What's checked as it runs

The proofs take a task's last discussion to be the one with the greatest id. That each new tick gets such an id is checked at every change, but not proved. That an admin from the settings is added in an admin's own change, which the rule about names relies on, is checked as they're added.

## What's only tested

Quiet tasks, which of two tied tasks is left off the agenda, which tasks the other screens list, the posts that a chart is sent, the list of bookings, whom a lead can book for, that a disabled person's leave can't be changed, holidays' names, and the days off that a preview is sent. So are accounts and invitations, that only leads see the agenda and visitors see nothing, and that valid requests are accepted, apart from those above. So is everything on the page, including where each chart's dots and skipped days go.

src/history.tests compares the server with a plain diary over generated weeks, with drops, hand-overs, leave, holidays, changes to their dates, restarts and a clock that goes both ways. Scenes also try stale screens, people acting at once, lost replies, midnight, weekends and crashes. Those with people acting at once try only a few orders. One opens data that the build before time off saved, which is in test/data. The search for requests that break a rule never gets as far as setting a password from a mailed link, so only scenes try that.

## The code

Start with src/rows.stet and src/state.stet, which have the data and its rules, and src/access.stet, which says who may see and do what. src/routes.stet lists the files that the page calls. The page starts in site/src/app.stet.

The page uses Stet's look, data table, dialogs, toasts, tooltips, combobox, avatars and icons. The chart is drawn by hand, since Stet has no part for one. The board's filters aren't tabs, since each is a count that narrows one list, and a task's three actions fit without a menu, as do a booking's two. People and a task's history are plain lists, which need none of the data table's sorting or paging. A person is picked from a plain select, for leave as for a hand-over.

## Putting it online
Stet's pages are experimental, and `stet doc KNOWN.pages` lists their known bugs.

For a hosting service, run `stet release --verify --target x86_64-linux-gnu` and then `stet deploy docker`, which adds a Dockerfile and out/backup. Ship everything in out/, and give it these settings. `stet doc DEPLOY BACKUPS` has the rest.
- HOST=0.0.0.0 serves other machines, and PORT is 8080 by default. HOSTS lists the names that people call it by, separated by commas, such as notes.example.com or a router's nas.lan or nas.fritz.box. The server refuses any other, apart from an address or a local name such as localhost.
- STET_BEHIND_PROXY=https says that a proxy in front of it handles TLS. With no proxy, as on a local network, set it to `none`. Passwords and cookies then travel unencrypted.
- DATA is the folder that it saves in, which has to be on a disk that lasts. After the first start, set DATA_THERE=1, so that it won't start empty if that disk is missing. Back it up with `out/backup --from FOLDER --to NEW_FOLDER`, and never with cp.
- ADMIN_EMAIL and ADMIN_PASSWORD add an admin. Use an address that's yours, since its mail can reset the password. If no admin can sign in, a new address adds another.
- SMTP is the mail relay's HOST:PORT, and SMTP_LOGIN is user:password@HOST if it needs a login. MAIL_FROM is the sender's address, and SITE_URL is where a mail's links lead.
