# Reviews

## 2027-01-08, of 19b47de
One small bug. Nothing was wrong in a streak, a cure, a number of cards given, or who may read a card.

### Bug: a half-written card is erased when its listener's session runs out
- **Input.** Bo signed in 29 days, 23 hours and 55 minutes ago. He marks Rushing absent on Ann's open talk, writes some advice, and closes the tab. Ten minutes later he opens the talk again, is asked to sign in, and does.
- **Right answer.** His mark and his advice are back. NOTES.md says that a half-written card is kept "until they hand it in, discard it, take their card back or sign out", and he did none of those.
- **What it did.** The card is blank, and his words are nowhere. The page says only "Your last change may not have been saved before you left. Please check." With 19 hours of his session left, the same steps bring both back. The card is also lost if he changes his password on another device, and then reloads and signs in on this one.

Both were seen in scenes, by `stet eval`.

### For the owner to decide
README.md or NOTES.md names each of the first three gaps.
- **A member can sign advice with what looks like exactly another's name.** Bo renames himself "Cleo" followed by a zero-width space (U+200B). That's accepted, and Ann's report has his "Give up." signed Cleo. The Club screen and the chair's list of speakers then have two Cleos, with no address to tell them apart. Unlike "C1eo", there's no difference to see. A soft hyphen is accepted too, and so is a name that's only an invisible character (U+200E or U+3164). Should names ignore invisible characters?
- **The Club screen gives away marks in more cases than the one-card cure in NOTES.md.** Bo and Di both mark a habit present, and write nothing. At the close, Ann sees their two numbers go up, and "2 present" in her report, so she knows each one's mark. That's so for any number of listeners who agree, while the form tells them that she "sees everyone's marks added up". And when two cards bring a cure, any member can tell who gave them, and so that neither marked it present. Should the form say so, or should the numbers move less often?
- **A chair can cure their own habits alone.** Cleo invited a second address of her own, and marked three of her talks from it. Her habit was declared cured. Is it enough to trust chairs?
- **No screen lets an admin make a member a newcomer again,** though NOTES.md and the ticket's case 4 have that happen. For a member, People offers only Make chair, Make admin and Disable. It works by calling `people.set_role` directly. Should People offer it?

### What was tried
- **The built server.** Ties, talks with no cards or only "not noticed", and a cure across those. A visitor, a member using a chair's calls, and a chair acting on an invited admin. Empty, shortened and huge ids, odd names and addresses, a repeated call, and a call that was still arriving as its chair was demoted. Three cards racing a close, 150 times, after which each number had moved just if its card was accepted.
- **Its data.** A kill and a restart, a second server on the same folder (refused), a log cut short (it starts without the lost changes, and its log says so), and an ADMIN_EMAIL that a member or an invitation already has.
- **Size.** One speaker with 1,000 talks, three uncured habits and 15,000 full-length cards. The Club screen's query took 1 ms and a close 75 ms. The slowest was that speaker's Advice screen, at 0.6 s.
- **The page, in scenes.** One card in two tabs and on two devices, one that was changed, taken back and handed in again, and drafts through a close, a cancel and a week away. Choosing among speakers whose names contain each other, and being let in and put out with a screen open.
- **The page, in Chromium.** A speaker's screens at 320 pixels with 1,100 talks, a 100-letter name, and HTML in titles and advice. The Club screen through a server restart, and the meeting screen after six idle minutes.
- **Not tried.** A real mail relay, a backup, and an upgrade from an earlier build.
