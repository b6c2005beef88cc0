# Three Things to Practice

Feedback cards for a speaking club. Each member chooses up to three habits to break. The chair opens a talk, and listeners mark each habit as present, absent or not noticed, and add their advice. After three clean talks running, the habit is declared cured. Speakers see their streaks, a report on each talk, and all the advice that they've been given. NOTES.md has the rules.

## Starting it
It's written in Stet. The tests and `stet run` need Node 22.15 or later.

    ADMIN_EMAIL=you@example.com ADMIN_PASSWORD=a-long-password stet run --watch

Open http://127.0.0.1:8081 and sign in as that admin, who can chair too. Others create an account and wait to be let in, or are invited from People, in the account menu. `stet run` prints the mail that it would send. The server also starts with no settings, but then there's nobody to let anyone in. Admins give out roles, and can demote or disable each other.

    stet prove --thorough           # proves the claims
    stet test --thorough --scripts  # runs the tests, and opens the built page in Chromium
    stet accept                     # records the saved types, after they change

In src/, start with rows.stet for the data, state.stet for its rules, and access.stet for who may see what. share/streaks.stet says how marks become a cure. The page starts in site/src/app.stet.

## What's proved
These hold for every change that the server can make, trusting Stet's store. They're also checked before each save.
- No account marks its own talk, or writes or removes another's card.
- A card is only added, changed or taken back while its talk is open, and marks just that talk's habits.
- Only a chair or an admin opens, closes or cancels a talk, or changes someone else's place in the line-up.
- A talk opens with the habits that its speaker is practicing. A closed talk never changes, and one that has cards isn't canceled.
- Nobody practices more than three habits. All that anyone else can do to your habit is declare it cured.
- A habit keeps its name and its cure, and isn't removed once it has been on a card.
- A habit is only cured if its history earns that, and closing a talk cures each of its habits whose history does. Gathering that history from the cards, and counting each talk's marks, is only tested.

These are proved of the functions that decide them. That the queries and mutations use their answers is only tested.
- Given each talk's counts of marks, the verdicts, the streak and the cure follow the brief. No cure is earned without absent marks in three talks, or just after a slip or a tie.
- A member may mark any open talk but their own.
- A talk's cards are handed over to its speaker and nobody else, and only once it's closed. The compiler checks that the only other code to look inside a card is that for a listener's own card, for whether a cure is earned, and for the rules above.

## What's only tested
- Everything that the page shows, including each count, streak, table and chart.
- That newcomers and visitors are kept out, and that accounts work.
- That no reply gives away what's on a card, which is tested by playing a scene twice with different cards.
- Old screens, races with the close, lost replies, crashes and restarts (src/mishaps.tests).

## Stet's parts
The page uses the starter's look, extra/data_table for all three tables, icons, avatar, and the widgets dialog, toasts, menus, tooltips, combobox and relative_time. It leaves out widgets/tabs, since each section has its own address and is reached by a link. Stet has no part for charts, so the two drawings are plain SVG.

## Putting it online
Stet's pages are experimental.

For a hosting service, run `stet release --verify --target x86_64-linux-gnu` and then `stet deploy docker`, which adds a Dockerfile and out/backup. Ship everything in out/, and give it these settings. `stet doc DEPLOY BACKUPS` has the rest.
- HOST=0.0.0.0 serves other machines, and PORT is 8080 by default. HOSTS lists the names that people call it by, separated by commas, such as notes.example.com or a router's nas.lan or nas.fritz.box. The server refuses any other, apart from an address or a local name such as localhost.
- STET_BEHIND_PROXY=https says that a proxy in front of it handles TLS. With no proxy, as on a local network, set it to `none`. Passwords and cookies then travel unencrypted.
- DATA is the folder that it saves in, which has to be on a disk that lasts. After the first start, set DATA_THERE=1, so that it won't start empty if that disk is missing. Back it up with `out/backup --from FOLDER --to NEW_FOLDER`, and never with cp.
- ADMIN_EMAIL and ADMIN_PASSWORD add an admin. Use an address that's yours, since its mail can reset the password. If no admin can sign in, a new address adds another.
- SMTP is the mail relay's HOST:PORT, and SMTP_LOGIN is user:password@HOST if it needs a login. MAIL_FROM is the sender's address, and SITE_URL is where a mail's links lead.
