# Reviews

## 2027-01-08, of 19b47de
One small bug. Nothing was wrong in a streak, a cure, a number of cards given, or who may read a card.

### Bug: a half-written card is erased when its listener's session runs out
- **Input.** Bo signed in 29 days, 23 hours and 55 minutes ago. He marks Rushing absent on Ann's open talk, writes some advice, and closes the tab. Ten minutes later he opens the talk again, is asked to sign in, and does.
- **Right answer.** His mark and his advice are back. NOTES.md says that a half-written card is kept "until they hand it in, discard it, take their card back or sign out", and he did none of those.
- **What it did.** The card is blank, and his words are nowhere. The page says only "Your last change may not have been saved before you left. Please check." With 19 hours of his session left, the same steps bring both back. The card is also lost if he changes his password on another device, and then reloads and signs in on this one.

Both were seen in scenes, by `stet eval`.

### For the owner to decide
README.md or NOTES.md names each of the first three gaps.
- **A member can sign advice with what looks like exactly another's name.** Bo renames himself "Cleo" followed by a zero-width space (U+200B). That's accepted, and Ann's report has his "Give up." signed Cleo. The Club screen and the chair's list of speakers then have two Cleos, with no address to tell them apart. Unlike "C1eo", there's no difference to see. A soft hyphen is accepted too, and so is a name that's only an invisible character (U+200E or U+3164). Should names ignore invisible characters?
- **The Club screen gives away marks in more cases than the one-card cure in NOTES.md.** Bo and Di both mark a habit present, and write nothing. At the close, Ann sees their two numbers go up, and "2 present" in her report, so she knows each one's mark. That's so for any number of listeners who agree, while the form tells them that she "sees everyone's marks added up". And when two cards bring a cure, any member can tell who gave them, and so that neither marked it present. Should the form say so, or should the numbers move less often?
- **A chair can cure their own habits alone.** Cleo invited a second address of her own, and marked three of her talks from it. Her habit was declared cured. Is it enough to trust chairs?
- **No screen lets an admin make a member a newcomer again,** though NOTES.md and the ticket's case 4 have that happen. For a member, People offers only Make chair, Make admin and Disable. It works by calling `people.set_role` directly. Should People offer it?

### What was tried
- **The built server.** Ties, talks with no cards or only "not noticed", and a cure across those. A visitor, a member using a chair's calls, and a chair acting on an invited admin. Empty, shortened and huge ids, odd names and addresses, a repeated call, and a call that was still arriving as its chair was demoted. Three cards racing a close, 150 times, after which each number had moved just if its card was accepted.
- **Its data.** A kill and a restart, a second server on the same folder (refused), a log cut short (it starts without the lost changes, and its log says so), and an ADMIN_EMAIL that a member or an invitation already has.
- **Size.** One speaker with 1,000 talks, three uncured habits and 15,000 full-length cards. The Club screen's query took 1 ms and a close 75 ms. The slowest was that speaker's Advice screen, at 0.6 s.
- **The page, in scenes.** One card in two tabs and on two devices, one that was changed, taken back and handed in again, and drafts through a close, a cancel and a week away. Choosing among speakers whose names contain each other, and being let in and put out with a screen open.
- **The page, in Chromium.** A speaker's screens at 320 pixels with 1,100 talks, a 100-letter name, and HTML in titles and advice. The Club screen through a server restart, and the meeting screen after six idle minutes.
- **Not tried.** A real mail relay, a backup, and an upgrade from an earlier build.

## 2027-01-08, of e068450
The same code as above, so that review's bug is still open. This one looked elsewhere, and found three small bugs, each seen on the built server. None loses data, or touches a streak, a cure or who may read a card.

### Bug: a Turkish name can be taken by changing its case
- **Input.** A member is called "İpek", and Cleo renames herself "ipek". Or a member is called "Işık", and a chair invites someone as "IŞIK".
- **Right answer.** "That name is in use." Each pair is one name in two cases, and README.md says that "nobody can take a member's name, whatever its case or spacing".
- **What it did.** Both are accepted, and the Club screen lists ipek and İpek. A rename to "ΝΙΚΟΣ" beside "Νίκος" is accepted too, though Greek drops the accent in capitals. "STRAUSS" beside "Strauß" is rightly refused.

### Bug: on a phone that's held sideways, a member's own long name makes the page too wide
- **Input.** A member called "María del Carmen Fernández García" opens the Club screen in Chromium, as a phone of 844 by 390 pixels.
- **Right answer.** The page fits. README.md says that the members' screens fit a phone, and the ticket's case 6 allows no sideways scrolling, even with a name of 100 letters.
- **What it did.** Her name runs out of the header, and the page is 977 pixels wide, so it has to be scrolled sideways or shrunk. It's 860 for "Margaret Thompson", and 1,606 for 100 letters. An upright tablet, 820 wide, does the same, and so does the meeting screen. The header fit at each width tried up to 768.

### Bug: after an upgrade, someone who was made a newcomer again is still in the line-up
- **Input.** On a build of 61bc2f4, Di joins the line-up, and an admin makes her a newcomer by `people.set_role`. This release is started on that data. Di renames herself "Cleo", which is a chair's name.
- **Right answer.** She has no place, since NOTES.md says that such a person leaves the line-up.
- **What it did.** Her place is still listed, as Cleo's. Opening it is refused with "That speaker isn't a member of the club", and a chair can remove it. It takes data from before 5a494b0, and data from 0fc42f5 was fine.

### For the owner to decide
README.md or NOTES.md names the first two gaps.
- **An admin who is removed can leave a way in as admin.** Eve, an admin, raises a guest whom a chair invited to admin, and is then disabled. The guest accepts, and is an admin. Should raising an invited person's role make the invitation yours?
- **So can one whose invitation is from before senders were recorded.** Eve invited an admin on a build of 61bc2f4, and was disabled after the upgrade. The link still made an admin. Is it enough that README.md says to look in People?
- **A stranger can put a false address in front of a chair.** They join with the name "Ed Jones (ed@example.com) is waiting to join." followed by U+202E. The Let in notice begins with just that, and then has their real address backward, as "moc.elpmaxe@yrollam". Should names refuse characters that turn text around?
- **An invitation's mail names neither the club nor its sender.** It has the subject "You're invited", a link, how long that lasts, and "If you didn't expect this email, ignore it". Should it say who is inviting them, and to what?

### What was tried
- **Upgrades,** from builds of 61bc2f4 and 0fc42f5, with an open talk, a streak of two, a former member and a waiting invitation. Going back, which is refused when README.md says so, and going back and forward again between three clean talks. A half-written card, open in Chromium through an upgrade.
- **Mail,** through a small SMTP relay on loopback. Addresses that aren't ASCII, and a good one among refused, deferred and hanging ones. A deferred invitation came five minutes later, across restarts.
- **Accounts.** An invited person who is disabled and enabled, or tries to join by themselves. Restarts after the first admin's new password or demotion, 40 people joining from one address, and two admins demoting each other at once, 100 times.
- **Plain HTTP under a local name,** in Chromium. Drafts through a closed tab and a restarted browser, Back and Forward between two half-written cards, and a card sent offline over the close. With ten windows showing at once, a card took 6 to 9 s to go in, but nine tabs in the background didn't slow the page.
- **The page, in scenes.** Advice over its limit, leaving a card as it's sent, double clicks, dialogs that someone else overtakes, and a second member signing in on the same device. In Chromium, dark mode, widths from 320 to 1,280, and up to 200 random steps each for a chair, a speaker and a listener.
- **Size.** 40 members, 3,000 talks and 60,000 cards. The Talks screen took 0.2 s and a restart 0.6 s, and all 40 handing in or refreshing at once took 0.8 s. Paging through Advice gave each talk once, in order.
- **Not tried.** A backup and its restore, since this copy of Stet won't run `stet deploy docker`, which writes out/backup. A relay with TLS or a login, and any browser but Chromium.
