# Three Things to Practice

This is a web app for a speaking club's feedback cards. Each member chooses up to three habits to break, such as rushing. A chair opens a talk, and listeners mark each habit as present, absent or not noticed, and add their advice. A talk is clean for a habit when its absent marks outnumber its present ones, and three clean talks running cure it. Speakers see their streaks and all the advice that they've been given. NOTES.md has the rules.

## From an empty club to a cure
You need Stet, and Node 22.15 or later. Run this in a fresh checkout, where it saves the club in a new folder called data/.

    ADMIN_EMAIL=you@example.com ADMIN_PASSWORD=a-long-password stet run --watch

1. When it prints "Open http://127.0.0.1:8081", go there and sign in with that address and password. You're called Admin, and you can chair. The meeting screen says that nobody is speaking.
2. Open the same address in a private window, for a second person. Press **Create an account**, enter ann@example.com, the name Ann and the password another-long-password, and press **Join**.
3. The terminal prints her mail in place of sending it. Copy the code below "Your code to join" into the form, and press **Join** again. She's told "You're on the list".
4. Your own window now says that Ann is waiting to join. Press **Let in**.
5. As Ann, go to **My habits**, and press **Choose a habit**, **Rushing** and **Start practicing**. It shows "0 of 3 clean talks".
6. As Ann, go to **Meeting**, type Bees as her next talk's title, and press **Join the line-up**.
7. As Admin, press **Open** beside Bees, and then **Fill in your card**. Mark Rushing **Absent**, write some advice, and press **Hand in my card**. The talk now has "1 card". Press **Close talk**, and then **Close it**.
8. As Ann, press **Read your feedback on “Bees”**. She sees "Clean", "1 of 3 clean talks" and your advice.
9. Do steps 6 to 8 twice more. Her third report says "Rushing: cured!", and everyone's meeting screen announces it.

In a real club, a chair can also invite people from People, in the account menu, where admins give out roles and can demote or disable each other. With no meeting on, as above, any member but the speaker can mark a talk. Once a chair presses **Start a meeting**, members check in with **I'm here**, and a new talk only takes cards from those in the room and anyone whom a chair adds. Chairs then see whose cards are still to come, and a listener can pass with **No card from me**.

## What's proved, checked and tested
The proofs trust Stet's store and its sign-in. They're about calls that don't panic, and they stop at the server's reply, so nothing about the page is proved. A rule marked † is proved for a club that began empty on this release, and is at most tested for older data.

### Proved
- **Cards.** No account marks its own talk or changes another's card. A card only changes while its talk is open, and one that's accepted is saved as it was sent. A meeting's talk only has cards from its listeners.†
- **Talks.** Only a chair or an admin opens, closes or cancels a talk, or starts or ends a meeting. A speaker has one open talk at most, a closed talk never changes, and one that has cards isn't canceled.
- **Habits.** Nobody practices more than three. A habit is only cured after three clean talks running, closing the third always cures it, and a cure stays. The streaks and counts of marks that are sent to a habit's screen, or to a talk's, are what the saved cards add up to.
- **Cards given.** A member's number is worked out as the number of closed talks that have their card, and cards on open talks make no difference to it.† That the Club screen is sent each member's is only tested.
- **People.** A newcomer changes no card, habit or place in the line-up. Someone who is disabled or made a newcomer again leaves the room. Once someone is disabled or demoted, no invitation is recorded as theirs, though it's only tested that their links stop working.
- **Privacy.** The server has two ways to read a card for a screen. Neither tells what's on it to anyone but its listener, and its speaker once the talk is closed. A talk's summary tells only chairs who aren't its speaker who else has handed in or passed. This doesn't cover timing, and it's only tested that no reply gives these away by other means.

The claims say more, and are in src/state.stet, src/soundness.stet, src/privacy.stet and beside the code.

### Only checked at run time
Before it saves a change, the server checks these:
- A chair only makes members, and any other role comes from an admin.
- No rename or invitation gives a member a name that another has.
- Nobody is checked in while they're a newcomer, invited or disabled.
- A new talk comes after its speaker's others, which keeps a streak in order.
- Only a newcomer is recorded as a former member, and an invitation's sender is kept while it's waiting.

### Only tested
The rest is at most tested. That includes the whole page, half-written cards, which names count as the same, and keeping out visitors, newcomers and disabled accounts. It also includes that fair calls are accepted, which two plain models check, and races, crashes, restarts and older data. With 1,000 talks and 15,000 cards, a test has the built server answer for the Club screen and the meeting screen in under a tenth of a second.

### Warnings about privacy
- **Marks aren't anonymous once a talk is closed.** The Club screen shows how many cards each member has given, so comparing it before and after a close shows whose were in. If those all agree, the speaker knows each listener's mark. A cure is public too, and shows everyone that three talks were clean.
- **A half-written card is in the browser's storage, unencrypted.** Press Sign out on a shared device, which erases it.

### Limits
- The app takes people's word for being at a meeting, though everyone sees who has checked in.
- It can't tell whether two accounts belong to one person, so chairs are trusted not to let in a second one of their own.
- Nobody can take a member's name by changing its case, or by adding invisible characters or extra spaces around its words. The letters i, ı, İ and I count as one, and Greek accents are ignored, but "José" and "Jose" are two names. Habits' names are compared in the same way, and every name is saved as it was typed.
- Other lookalikes aren't caught. "Cleo" and "C1eo" can both be members, and another alphabet's letters can look exactly the same.
- Saved names stay. Members who shared a name before it counted as the same still do, and a newcomer from an earlier release can be let in with a name that shows nothing or turns text around.
- No screen makes a member a newcomer again, though an admin can by calling `people.set_role`. In data from before 5a494b0, such a person may still have a place in the line-up, which a chair can remove.
- An invitation from before senders were recorded isn't withdrawn when its sender is disabled or demoted, so look for those in People.

## Putting it online
Stet's pages are experimental.

For a hosting service, run `stet release --verify --target x86_64-linux-gnu` and then `stet deploy docker`, which adds a Dockerfile and out/backup. Ship everything in out/, and give it these settings. `stet doc DEPLOY BACKUPS` has the rest.
- HOST=0.0.0.0 serves other machines, and PORT is 8080 by default. HOSTS lists the names that people call it by, separated by commas. The server refuses any other, apart from an address or a local name such as localhost.
- STET_BEHIND_PROXY=https says that a proxy in front of it handles TLS. With no proxy, as on a local network, set it to `none`. Passwords and cookies then travel unencrypted.
- DATA is the folder that it saves in, which has to be on a disk that lasts. After the first start, set DATA_THERE=1, so that it won't start empty if that disk is missing. Back it up with `out/backup --from FOLDER --to NEW_FOLDER`, and never with cp.
- ADMIN_EMAIL and ADMIN_PASSWORD add an admin, without whom nobody can be let in. Use an address that's yours, since its mail can reset the password. If no admin can sign in, a new address adds another.
- SMTP is the mail relay's HOST:PORT, and SMTP_LOGIN is user:password@HOST if it needs a login. MAIL_FROM is the sender's address, and SITE_URL is where a mail's links lead.

### Upgrading
Take a backup, stop the old release, and start the new one with the same settings. As it starts, it records anyone whom an earlier release made a newcomer again, so that their advice is signed "A former member" too.

Going back may take that backup. A release from before meetings won't start on data that has a meeting, a meeting's talk or a former member. One from before senders were recorded won't start while an invitation that has one is waiting, so withdraw those first.

## Working on it
AGENTS.md says where things are. The tests also need Chromium and Python 3.

    stet prove --thorough           # proves the claims
    stet test --thorough --scripts  # runs the tests, and then tries the built server and page
    stet accept                     # records the saved types, after they change

The page uses the starter's look, extra/data_table for all three tables, icons, avatar, drafts for the card, and the widgets dialog, toasts, menus, tooltips, combobox and relative_time. It leaves out widgets/tabs, since each section has its own address and is reached by a link. Stet has no part for charts, so the two drawings are plain SVG.
