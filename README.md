# Still Two Days Left

A daily stand-up for one team. Each morning, people post a sentence about each of their open tasks and the working days that it still needs. The app draws the finish date that every post implies, so a healthy task stays level and one that's always "two days left" climbs. The lead gets an agenda of the five tasks that have slipped most since they were last discussed, and ticks them off. [NOTES.md](NOTES.md) has the rules, and the questions that the brief left open.

## Starting it

    ADMIN_EMAIL=you@example.com ADMIN_PASSWORD=choose-a-long-one stet run

Open http://127.0.0.1:8080 and sign in with those. Give your name on your account's page, and on People, set the team's time zone and invite the others. With no mail settings, `stet run` prints each invitation's link, as the built server does with SMTP=log. The server also starts with no settings at all, but nobody can sign in until it's been given an admin. Admins give out roles, and can demote or disable each other.

    stet prove --thorough             # proves the claims
    stet test --thorough --scripts    # runs the tests, which need Node 22.15 or later and Chromium
    stet accept                       # records the saved types, after they change

## What's proved

These are proved for every mutation, and checked again at each change (src/state.stet):

- Only a task's owner can post on it, in their own name, and nobody can replace someone else's post.
- Only today's posts, ticks and notes can be written or removed, and changing the time zone never moves today back. Working out which day it is is only tested, and trusts the server's clock.
- Only a lead or an admin can tick a task off or change the time zone.
- A task is never deleted. Only its owner can change it, except that a lead or an admin can hand it over.

These are proved for the function that decides. Giving it the right rows, and showing its answer, are only tested.

- Slip is the latest post's finish date, less the last discussion's or else the first post's. Someone who counts down as fast as the days go by never ends up later than their first post (src/progress.stet).
- Each weekday counts as one day, and a weekend as none (share/workdays.stet).
- The agenda has five of the open tasks that have slipped, or all of them if there are fewer, with the worst first. None is left off for one that has slipped less (src/ranking.stet).
- A note can be read by leads, admins and the person it's saved for, and by nobody else (src/access.stet). That it's saved for the task's owner is only tested.

Two rules are checked at every change, but not proved: a tick records the finish date that was last posted, and a task is open just while its latest post has days left.

## What's only tested

Missing days, "almost done", quiet tasks, ties on the agenda, accounts, that only leads see the agenda and visitors see nothing, and everything on the page, including where each chart's dots go. Scenes also try stale screens, people acting at once, lost replies, midnight, weekends and crashes. Nothing is proved about panics.

## The code

Start with src/rows.stet and src/state.stet, which have the data and its rules, and src/access.stet, which says who may see and do what. src/routes.stet lists the files that the page calls. The page starts in site/src/app.stet.

The page uses Stet's look, data table, dialogs, toasts, tooltips, combobox, avatars and icons. The chart is drawn by hand, since Stet has no part for one. The board's filters aren't tabs, since each is a count that narrows one list, and a task's three actions fit without a menu. People and a task's history are plain lists, which need none of the data table's sorting or paging.

## Putting it online
Stet's pages are experimental, and `stet doc KNOWN.pages` lists their known bugs.

For a hosting service, run `stet release --verify --target x86_64-linux-gnu` and then `stet deploy docker`, which adds a Dockerfile and out/backup. Ship everything in out/, and give it these settings. `stet doc DEPLOY BACKUPS` has the rest.
- HOST=0.0.0.0 serves other machines, and PORT is 8080 by default. HOSTS lists the names that people call it by, separated by commas, such as notes.example.com or a router's nas.lan or nas.fritz.box. The server refuses any other, apart from an address or a local name such as localhost.
- STET_BEHIND_PROXY=https says that a proxy in front of it handles TLS. With no proxy, as on a local network, set it to `none`. Passwords and cookies then travel unencrypted.
- DATA is the folder that it saves in, which has to be on a disk that lasts. After the first start, set DATA_THERE=1, so that it won't start empty if that disk is missing. Back it up with `out/backup --from FOLDER --to NEW_FOLDER`, and never with cp.
- ADMIN_EMAIL and ADMIN_PASSWORD add an admin. Use an address that's yours, since its mail can reset the password. If no admin can sign in, a new address adds another.
- SMTP is the mail relay's HOST:PORT, and SMTP_LOGIN is user:password@HOST if it needs a login. MAIL_FROM is the sender's address, and SITE_URL is where a mail's links lead.
