# Still Two Days Left

This is a daily stand-up for one team, which shows the work that stays almost finished all week. Each morning, people post a sentence about each of their open tasks and the working days that it still needs. The app draws the finish date that every post implies, so a healthy task stays level and one that's always "two days left" climbs. The lead gets an agenda of the five tasks that have slipped most, and ticks each one off after talking it over. [NOTES.md](NOTES.md) has the detailed rules.

## A first stand-up

Start the server, with an address and a password for its first admin. Nobody can sign in until it has one.

    ADMIN_EMAIL=you@example.com ADMIN_PASSWORD=choose-a-long-one stet run

An admin is also a lead, so you can play both parts.

1. Open http://127.0.0.1:8080, and sign in with that address and password.
2. Under "Start a task", enter the task "Search", a sentence about it and 2 days left, and press "Add task". It's marked "Level". If today is Monday, it finishes on Wednesday.
3. At the next stand-up, post 2 days left again. Search now finishes a day later, and is marked "Slipped 1 day". A stand-up ends at midnight UTC, and a weekend belongs to Monday's.
4. Open "Agenda", where Search is at +1, and press "Tick off". It moves to "Talked over today", and its slip now counts from the new date.

If you'd rather not wait a day, this starts a server on a simulated clock, takes the same steps and prints what the screen shows after each. Its last step says "slip now counts from Thu, Mar 4".

```sh
stet eval src/main.stet <<'END'
tab = signed_in("admin").open_tab("/")
  tab.type("Task", "Search"); tab.type("Where does it stand?", "Nearly there."); tab.type("Days left", "2"); tab.click("Add task")
    wait(24h); tab.reload(); fill_in(tab, "Search", "One more edge case.", "2"); tab.click("Post")
      tab.click("Agenda")
        tab.click("Tick off Search")
END
```

For a real team, give your name on your account's page. Then go to People, set the team's time zone and invite the others. With no mail settings, `stet run` prints each invitation's link, as the built server does with SMTP=log. Admins give out roles, and can demote or disable each other.

## Features and their limits

**Well ahead.** A task that has gained days can stall for as many before it slips. So after "Stuck at almost done", the agenda lists every other open task that has gained five or more, if there are any. Each shows its gain and both finish dates, and the biggest gain is first, or of two that tie, the older task. Once a lead ticks it off, slip counts from the new date. A smaller gain can still hide up to four days, and so can a larger one that shrinks to four before anyone ticks it off.

**Invitations.** Disabling or demoting someone deletes the invitations that they sent and nobody has accepted. Enabling or promoting them again doesn't bring those back, but the people can be invited afresh.

- An invitation's sender is whoever sent it last. Changing an invited person's role doesn't make you its sender.
- Accepted invitations stay, so look on People for accounts that the person had already let in.
- Invitations from before senders were saved stay too, unless they've been sent again. Delete those by hand.

**Names.** A change of name or an invitation is refused if another account has that name, even an invited or disabled one. Capitals, spaces at the ends and repeated spaces are ignored.

- Names that are already shared stay. Either person can keep theirs, or change to a free one.
- A name never stops an admin being added from the server's settings, so several can be called "Admin".
- Letters that merely look alike count as different, such as a Latin and a Cyrillic A. So does a name with an accent or an invisible character added.
- A name is free once its holder changes it, or their invitation is withdrawn. Every screen shows people's present names.

**Time off.** People book their leave on "Time off", and leads book the team's holidays. Either can be changed or cancelled until it ends. Estimates allow for those days, and no post is due on them.

- Nobody approves leave.
- Booking leave and then shortening or cancelling it pads an estimate, since a post keeps the finish date that allowed for it. The next post then shows a gain.
- A sick day must be booked before it closes. After that it stays missing.
- A booking that has begun keeps its closed days, so only its last day can be changed. To move the rest, cancel it and book again.
- Change and Cancel are refused if the booking no longer has the dates that were shown, so neither notices a change that was changed back. The form then has to be opened afresh, unless it's given just the dates that the booking now has.

**Older data** opens as it was. Going back to a release from before senders were saved takes a backup once an invitation has been sent. So does going back to one from before time off, once a booking or a hand-over has been saved.

## What's proved, and what's only tested

The proofs are about the server. They take Stet's store and sign-in on trust, and say nothing about panics. Everything on the page is only tested, including the charts and the stop for a note that was typed for an earlier owner. So is working out "today" from the clock. If that's set back before any post, tick, hand-over or change to a booking is saved on a new day, the day before opens again.

**Saved changes.** These are proved of every change, and src/state.stet lists each rule by subject.

- Only a task's owner can post on it, in their own name, and nobody can remove a post or replace someone else's. No task is deleted, and only its owner can change it, though a lead can hand it over, even to themselves.
- Only today's posts, ticks and notes can be written. Once anyone has posted or ticked on a later day, earlier posts and ticks stay fixed whatever the clock does. The first release's data is covered once a newer release has saved a post or tick on its last day or later.
- Only a lead can tick a task off, change the time zone, set another's name, or book, change or cancel a holiday or another's leave.
- Two accounts don't come to share a name, apart from an admin from the settings. Which spellings count as one name is only tested.
- A new post's finish date allows for its author's days off. No booking or hand-over moves that date, or changes whether a closed day shows as missing or off.

Three rules are checked at every change, but aren't proved: a new tick sorts after the task's others, which the proofs of slip rely on; a new invitation records its sender; and no recorded sender is disabled or demoted. That just their invitations are deleted is only tested.

**A task's figures.** Its finish date, slip, missing days, days off and time at almost done are proved to follow from the saved rows, and so is each row of the closed list. Someone who counts down by one each working day, and posts on no day off, is proved to keep the same finish date while their days off stay the same. That a screen is sent those figures unchanged is only tested, apart from the closed list's rows and the agenda's dates, slips and days stuck. So are quiet tasks, which tasks and bookings are listed outside the agenda, and that a hand-over takes effect from that very day.

**The agenda.** It's proved to have up to five slipped tasks, worst first, and to leave one off only for five that have slipped at least as much. Its other two lists are proved to have just the tasks that are stuck or well ahead, with the longest stuck and the biggest gain first. Which tied task is left off, the order of ties in those two lists, and that the store lists each open task once are only tested.

**Requests.** An owner's first post of the day is proved to be accepted and saved as it was sent, unless the task has a later one. A lead is proved able to tick off just the tasks that have slipped, are stuck or are well ahead, and only with the finish date and owner that their request names. Which dates a booking may be given is proved, and so is that Cancel only removes the dates that it names. That other valid requests are accepted is mostly only tested, as are corrections, finding a booking's last weekday and whom a lead can book for.

**Privacy.** It's proved that a note is saved for the task's owner, that only they and the leads can read it, and that nobody else can tell that it exists from their stand-up, the board, a task's page or the closed list. Other requests are only tested for that, and how long a reply takes isn't covered. Accounts, that only leads see the agenda, and that visitors see nothing are only tested.

The tests compare the server with a plain diary over generated weeks. They also try stale screens, lost replies, crashes, older data, and people acting at once in a few orders. The search for requests that break a rule never sets a password from a mailed link, so only scenes try that.

    stet prove --thorough             # proves the claims
    stet test --thorough --scripts    # runs the tests, which need Node 22.15 or later and Chromium
    stet accept                       # records the saved types, after they change

## The code

Start with src/rows.stet and src/state.stet, which have the data and its rules, and src/access.stet, which says who may see and do what. src/routes.stet lists the files that the page calls. The page starts in site/src/app.stet, and share/ has what both sides use.

The page uses Stet's look, data table, dialogs, toasts, tooltips, combobox, avatars and icons. The chart is drawn by hand, since Stet has no part for one. The board's filters aren't tabs, since each is a count that narrows one list, and a task's or a booking's few actions need no menu. People and a task's history are plain lists, which need no sorting or paging, and a person is picked from a plain select.

## Putting it online

Stet's pages are experimental, and `stet doc KNOWN.pages` lists their known bugs.

For a hosting service, run `stet release --verify --target x86_64-linux-gnu` and then `stet deploy docker`, which adds a Dockerfile and out/backup. Ship everything in out/, and give it these settings. `stet doc DEPLOY BACKUPS` has the rest.
- HOST=0.0.0.0 serves other machines, and PORT is 8080 by default. HOSTS lists the names that people call it by, separated by commas, such as notes.example.com or a router's nas.lan or nas.fritz.box. The server refuses any other, apart from an address or a local name such as localhost.
- STET_BEHIND_PROXY=https says that a proxy in front of it handles TLS. With no proxy, as on a local network, set it to `none`. Passwords and cookies then travel unencrypted.
- DATA is the folder that it saves in, which has to be on a disk that lasts. After the first start, set DATA_THERE=1, so that it won't start empty if that disk is missing. Back it up with `out/backup --from FOLDER --to NEW_FOLDER`, and never with cp.
- ADMIN_EMAIL and ADMIN_PASSWORD add an admin. Use an address that's yours, since its mail can reset the password. If no admin can sign in, a new address adds another.
- SMTP is the mail relay's HOST:PORT, and SMTP_LOGIN is user:password@HOST if it needs a login. MAIL_FROM is the sender's address, and SITE_URL is where a mail's links lead.
