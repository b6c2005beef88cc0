# Three Things to Practice

Feedback cards for a speaking club. Each member chooses up to three habits to break. The chair opens a talk, and listeners mark each habit as present, absent or not noticed, and add their advice. After three clean talks running, the habit is declared cured. Speakers see their streaks, a report on each talk, and all the advice that they've been given. NOTES.md has the rules.

A chair can start a meeting, and members check in with "I'm here". A talk that's opened in it only takes cards from those who were in the room, and from anyone whom a chair adds. Chairs see whose cards are still to come before they close it, and a listener can pass with "No card from me". **The app takes people's word for being there.** Someone who stayed home can still check in, though everyone will see their name in the room. With no meeting on, any member but the speaker can mark a talk.

The Club screen shows how many talks and how many cards each member has given. Both count from when the talk is closed, so the numbers don't say whose cards are in while it's open. Anyone who compares them before and after the close can tell whose were.

## Starting it
It's written in Stet. The tests and `stet run` need Node 22.15 or later, src/widths.tests needs Chromium, and test/years_of_talks.py needs Python 3.

    ADMIN_EMAIL=you@example.com ADMIN_PASSWORD=a-long-password stet run --watch

Open http://127.0.0.1:8081 and sign in as that admin, who can chair too. Others create an account and wait to be let in, or are invited from People, in the account menu. `stet run` prints the mail that it would send. The server also starts with no settings, but then there's nobody to let anyone in. Admins give out roles, and can demote or disable each other.

Demoting or disabling someone withdraws the invitations that they sent and that haven't been accepted. Accepted ones and other people's are untouched. So are any sent before the app recorded senders, so when you remove someone, look in People for those. Sending one again makes it yours, and you can have 200 waiting.

Nobody can take a member's name by changing its case or spacing, or by adding invisible characters (Unicode's default ignorable ones, such as a zero-width space). The app can't know a name's language, so i, ı, İ and I count as one letter, and accents on Greek letters are ignored. Other accents count, so "José" and "Jose" are two names. Habits' names are compared in the same way, and every name is saved as it was typed. **Other lookalikes aren't caught.** "Cleo" and "C1eo" can both be in the club, and so can a name that's spelled with another alphabet's letters, which can look exactly the same. Saved names stay. Members who shared a name before it counted as the same still do, and a newcomer from an earlier release can be let in with a name that shows nothing or turns text around.

Chairs are trusted not to let in a second account of their own. No screen makes a member a newcomer again, though an admin can by calling `people.set_role`. In data from before 5a494b0, such a person may still have a place in the line-up, which a chair can remove.

    stet prove --thorough           # proves the claims
    stet test --thorough --scripts  # runs the tests, and then tries the built server and page
    stet accept                     # records the saved types, after they change

In src/, start with rows.stet for the data, state.stet for its rules, and access.stet for who may see what. share/streaks.stet says how marks become a cure. The page starts in site/src/app.stet.

## What's proved
These limits apply throughout.
- The proofs trust Stet's store, and its sign-in for who is calling and what role they have.
- They stop at the server's reply, so nothing about the page is proved.
- They're about calls that don't panic. Where a call is proved to work, it's only tested that the checks at run time (below) then let it be saved.
- A rule marked † is proved for a club that began empty on this release (src/soundness.stet). For data that an earlier release saved, it's at most tested.

### Of every change that the server can make
Each change is also checked before it's saved (src/state.stet).
- No account marks its own talk, or writes or removes another's card.
- Only an account that has been let in changes a card, a habit or the line-up. Nothing can tell whether two accounts that were let in belong to one person.
- A card is only added, changed or taken back while its talk is open, and marks just that talk's habits.
- Only a chair or an admin opens, closes or cancels a talk, or changes someone else's name or their place in the line-up.
- No name is added or changed to one that has nothing visible, or a character that turns text around (U+202A to U+202E, U+2066 to U+2069). Which characters those are is only tested, on all of Unicode.
- An invitation is only recorded as coming from the chair or admin who is sending it, and never takes them over 200.
- Only a chair or an admin starts or ends a meeting, or checks someone else in or out. There's one meeting at a time, it isn't ended while one of its talks is open, and the room is empty between meetings.
- A talk that's opened during a meeting has its speaker in the room, and everyone else there as its listeners. Any other talk never has listeners.
- Nobody stops being a listener. A new one is added by a chair or an admin while the talk is open, is in the room, and isn't its speaker.
- Only its listeners mark a meeting's talk. So it never has a card from anyone else, and its speaker is never one of them.†
- A pass only comes from a listener themselves, while the talk is open and they have no card in. Their card ends it, and nothing else does while the talk is open.
- A speaker has one open talk at most.
- A talk opens with the habits that its speaker is practicing. A closed talk never changes, and one that has cards isn't canceled.
- Nobody practices more than three habits. All that anyone else can do to your habit is declare it cured.
- A habit keeps its name and its cure, and isn't removed once it has been on a card.
- A habit is only cured after three clean talks running, and closing the third always cures it.

### From cards to a cure
The code is proved to agree with src/brief.stet, which says separately what the saved cards add up to.
- A habit's history has each of its speaker's closed talks that listed it, once, in the order of their ids. Each of a talk's cards is counted once, under the mark that it gave that habit.
- A talk is clean when its absent marks outnumber its present ones. One with neither leaves the streak untouched, and any other ends it.
- A cure needs absent marks in three of the speaker's own closed talks, and never comes straight after a slip or a tie.
- A habit is saved as cured just when its streak has reached three.†
- A member is sent all of their own habits, each with its saved status and that same streak. A habit's own screen is sent each talk in its history, with its counts of marks and the streak that it left.
- A talk's report has those figures for each of its habits, and the words of all the advice that isn't blank. On a talk's screen, only its speaker is sent the report, and only once the talk is closed.

### Cards given
- A member's number of cards given is the number of closed talks that have a card of theirs. So a talk adds one at most, and nothing to its own speaker's.†
- No change to the cards of open talks makes a difference to anyone's number, whoever reads it (src/privacy.stet).†
- Those are about working out one member's number. That the Club screen is sent it for each member, in order, is only tested. So is the number of talks beside it.

### Of single calls
- A card that's accepted is saved with the marks, tips and advice that its listener sent. That they see the same when they open it again is only tested.
- Any member is allowed to mark someone else's open talk, as long as they're one of its listeners if it's a meeting's. A card counts as complete just when it marks each habit, or has advice if there are none. That such a card is then accepted, unless another device has changed it, is only tested.
- A listener's card names each of its talk's habits. It says what to watch for while the talk is open, and after that only to the speaker.
- A chair can close any open talk, and cancel any open one that has no cards, whoever it waits for and whoever has passed.
- A chair can add anyone in the room to a meeting's open talk, except its speaker. Any of its listeners who has been let in and has no card in can pass, which changes nothing but the passes.
- A talk on the meeting screen, or on its own, has its true numbers of cards and listeners. That the meeting screen gets every open talk is only tested.
- On those screens, a meeting's open talk says whom it waits for to every chair and admin but its speaker, and to nobody else. It waits for just its listeners who are in the room with neither a card nor a pass. Their names and their order are only tested.
- Disabling someone, or making them a newcomer again, takes them out of the room. Making them a newcomer also records them as a former member, and giving them another role ends that. That a former member's name is hidden is only tested.
- Setting a role in People, or inviting someone as anything but a member, only works for an admin. Newcomers, members, chairs and admins rank in that order.
- Once someone is demoted or disabled, no invitation is recorded as theirs, and other people's records are as they were. The compiler checks that the app has just one way to change a role, and one to disable an account. That each invitation is recorded, and that withdrawing one ends its link, is only tested.
- A name counts as taken just when someone who isn't a newcomer has it, except that a member's own name is never taken for them. That a taken name is refused is checked at run time, and which names count as the same is only tested (src/spelling.tests).

### Keeping cards private
- The server has only two ways to read a card for a screen: a listener's own card, and a speaker's cards for their talk. The compiler checks that nothing else looks inside one, apart from closing a talk and the checks before a save.
- Neither way tells anyone what's on a card, even by how it refuses, except its listener, and its speaker once the talk is closed (src/privacy.stet). That doesn't cover timing.
- A talk's summary, which has its numbers and whom it waits for, doesn't say which of the other listeners have handed in or passed, except to a chair or an admin who isn't its speaker.
- That no reply gives these away by other means is only tested. It could, if the code kept a copy of a card's words, or read cards as though their talk were closed or someone else's.
- **Marks aren't anonymous once a talk is closed.** The Club screen's numbers then show who gave its cards, so if those all agree, the speaker knows each listener's mark. And a cure is public, which shows everyone that three talks were clean.

## What's only checked at run time
- That a new talk's id comes after those of its speaker's other talks. With one open talk at a time, that's what puts a history in the order that the talks were given.
- That whichever call gives a role, a chair only makes members, and any other role comes from an admin.
- That no rename or invitation gives a member a name that another has.
- That nobody is checked in while they're a newcomer, invited or disabled.
- That only a newcomer is recorded as a former member, and that the record stays while they are one.
- That an invitation's record only goes once it has been accepted or withdrawn.

## What's only tested
- Everything that the page does with a reply, including each table and chart, that it keeps up without a reload, and that the members' screens fit a phone, even with 40 in the room. They're measured at 18 widths from 320 to 1,280 pixels, with the widest names.
- That the page sends what a listener entered on a card, after any mix of clicks, keys and reloads.
- That a half-written card outlasts a sign-in that just ends, that Sign out erases it, and that nobody else is shown it (src/half_written.tests). Until it's erased, it's in the browser's storage, unencrypted, so press Sign out on a shared device.
- The rest of each reply, such as tips, writers' names, titles, dates, the pages of the Advice screen, and the club's lists.
- That a fair call is accepted, beyond those above. src/model.tests plays generated talks and meetings on the server and on a plain model, and src/people_model.tests does the same for changes to accounts.
- That visitors and disabled accounts are kept out, that newcomers see nothing of the club, and that accounts work (src/access.tests). Those tests can't drive `cards.take_back` for a chair or for someone who has left, so a scene does.
- That a newcomer whose name is taken isn't let in or given a role, and that neither they nor a visitor can tell which names are.
- That starting a meeting checks that chair in, that being enabled or let in checks nobody in, and that an invitation which is over the limit mails nothing.
- That data from before there were meetings, or before senders were recorded and names were kept apart, still works (src/old_data.tests).
- That names which were saved before today's rules for them stay and can be changed, and that none turns an address backward.
- That a number of cards given lasts through a new name, leaving the club, an upgrade and a restart.
- That with 1,000 talks and 15,000 cards, the built server answers for the Club screen and the meeting screen in under a tenth of a second (test/years_of_talks.py).
- That no two habits in practice share a name, and that a place in the line-up goes when its speaker leaves the club.
- That no route's whole reply gives away what's on a card, whose card or pass is in for an open talk, a member's email address, or what to watch for in a habit that's on no open talk. A scene is played twice with different ones.
- Races, each in several dozen orders or more under `--thorough`, and old screens, lost replies, crashes and restarts (src/mishaps.tests).

## Stet's parts
The page uses the starter's look, extra/data_table for all three tables, icons, avatar, drafts for the card, and the widgets dialog, toasts, menus, tooltips, combobox and relative_time. It leaves out widgets/tabs, since each section has its own address and is reached by a link. Stet has no part for charts, so the two drawings are plain SVG.

## Putting it online
Stet's pages are experimental.

For a hosting service, run `stet release --verify --target x86_64-linux-gnu` and then `stet deploy docker`, which adds a Dockerfile and out/backup. Ship everything in out/, and give it these settings. `stet doc DEPLOY BACKUPS` has the rest.
- HOST=0.0.0.0 serves other machines, and PORT is 8080 by default. HOSTS lists the names that people call it by, separated by commas, such as notes.example.com or a router's nas.lan or nas.fritz.box. The server refuses any other, apart from an address or a local name such as localhost.
- STET_BEHIND_PROXY=https says that a proxy in front of it handles TLS. With no proxy, as on a local network, set it to `none`. Passwords and cookies then travel unencrypted.
- DATA is the folder that it saves in, which has to be on a disk that lasts. After the first start, set DATA_THERE=1, so that it won't start empty if that disk is missing. Back it up with `out/backup --from FOLDER --to NEW_FOLDER`, and never with cp.
- ADMIN_EMAIL and ADMIN_PASSWORD add an admin. Use an address that's yours, since its mail can reset the password. If no admin can sign in, a new address adds another.
- SMTP is the mail relay's HOST:PORT, and SMTP_LOGIN is user:password@HOST if it needs a login. MAIL_FROM is the sender's address, and SITE_URL is where a mail's links lead.

When it starts, the server records anyone whom an earlier release made a newcomer again, so that their advice is signed "A former member" too. A release from before meetings won't start on data that has a meeting, a meeting's talk or a former member, so take a backup before you upgrade. One from before senders were recorded won't start while an invitation that has one is waiting, so withdraw those before going back to it.
