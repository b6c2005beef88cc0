# Notes

## Open questions
Each says what the app does today.

- **Should a newcomer whose saved name would now be refused have to change it before they're let in?** They don't, since saved names stay. So a name that shows nothing, or that turns text around, can still come into the club from data that an earlier release saved. Outside the Let in notice and a card's warning, it can turn the rest of its line, and "oelC" after U+202E reads as "Cleo".

## Rules that must always hold

### Who may see and do what
- A **visitor** can only join, sign in or reset a password.
- A **newcomer** has joined, and sees nothing of the club until a chair lets them in. Otherwise a speaker could mark their own talk from a second account.
- A **member** chooses their own habits, joins the line-up, and hands in cards for other people's talks. They see the club's talks, how many cards and listeners each has, who is in the room, how many talks and cards each member has given, and which habits everyone is practicing or has cured.
- A **chair** is a member who also starts and ends meetings, opens and closes talks, and invites, lets in or disables members.
- A chair may enable a member whom an admin disabled.
- Chairs are trusted not to let in a second account of their own. The app knows accounts, and not people.
- An **admin** is a chair who also gives out roles.
- Only the speaker sees their streaks, their counts of marks and their advice, and only from talks that are closed. A listener sees their own card. Chairs and admins see no more of these than anyone else.
- Other people are sent what to watch for only with a talk that's open and has that habit on its card, whatever the habit's status. Once a talk is closed, it tells nobody but its speaker.
- Beyond its number of cards, an open talk tells only chairs who aren't its speaker who else has handed in or passed.

### Invitations
- Nobody gets in by an invitation whose sender has since been disabled or demoted. The change that does either withdraws each of theirs that hasn't been accepted, whatever its role.
- An invitation is that of whoever sent it last, and changing the invited person's role doesn't make it yours. One whose sender isn't known is left alone (README.md).
- An invitation is refused, and mails nothing, if its sender already has 200 waiting. Sending your own again still works.
- A withdrawn invitation leaves People and frees its address. No password reset brings it back, and nor does enabling or promoting its sender.

### Names
- Nothing that anyone does in the app gives two members names that differ only in case, spacing or invisible characters, even if they act at the same moment.
- A name is taken when another account that isn't a newcomer's has it, as README.md compares names. Invited and disabled accounts count. Nobody's own name is taken.
- A taken name is refused in an invitation, which then adds nobody and mails nothing, and when a member, chair or admin renames themselves.
- Whoever types it, a name is refused, with the reason, if it has nothing visible, or any of U+202A to U+202E and U+2066 to U+2069. Spaces, control characters and the blank Braille pattern aren't visible either. Names that are already saved stay.
- No name turns an address backward, in the Let in notice or in the list of speakers. Those nine characters are left out there, and from what a card says its speaker will see.
- Visitors and newcomers may choose a name that's taken, and learn nothing about which are. A newcomer whose name is taken isn't let in or given a role until they change it, which they can do while they wait.
- Members who already have such names keep them, and can do all that they could before. Each may respell theirs in any way that counts as the same, even as the other has it. An admin whom the server's settings add is never refused, and is called Admin even if someone else is.
- While someone is a newcomer again, their talks, tips and advice show "A former member" in place of their name.
- A member may call themselves "A former member", like any name that's free.

### Habits
- Nobody practices more than three habits at once.
- Only its owner chooses, edits, sets aside or removes a habit.
- A habit keeps its name, so a streak can't be passed to another one.
- A habit that has been on a card is never removed.

### Meetings and the room
- Only a chair starts or ends a meeting, and there's one at a time.
- A meeting lasts until a chair ends it.
- A talk belongs to the meeting that's on when it's opened, from the line-up or not. Any other talk has no listeners, and takes a card from any member but its speaker.
- A meeting isn't ended while one of its talks is open. Ending it empties the room, and nobody checks in until the next.
- Members check themselves in and out, and chairs can do either for any member. Repeating either changes nothing.
- Starting a meeting checks that chair in, and opening a talk in it checks the speaker in.
- Newcomers, invited and disabled people are never in the room. Being enabled or let in doesn't check anyone in.

### Listeners and passes
- A meeting's talk opens with everyone in the room as its listeners, except its speaker. Checking in later doesn't make you one, but while it's open a chair can add anyone who is in the room.
- A chair may add listeners to their own talk, so they see who is in the room and isn't a listener yet.
- A meeting's talk only ever has cards from its listeners. Its speaker is never one of them, and they never change once it's closed.
- Nobody stops being a listener. After checking out, they can still hand in a card until the close.
- Wherever such a talk's number of cards is shown, so is its number of listeners.
- While it's open, a listener who has no card in can pass. A pass counts toward nothing and doesn't stop a cancel, and handing in a card ends it.
- The talk waits for each listener who is in the room and has neither a card nor a pass. A chair can close it all the same, and nothing closes by itself.

### Talks and cards
- Only a chair opens, closes or cancels a talk.
- A chair may open and close their own talk, with no second chair.
- A speaker has one open talk at most, so their talks have a clear order.
- A talk's card lists the habits that its speaker was practicing when it was opened.
- Nobody marks their own talk.
- A listener has one card for a talk, which nobody else can write or change.
- A half-written card is only ever shown to its listener, and an expired sign-in doesn't lose it.
- A card marks each of the talk's habits once: present, absent or not noticed.
- Once a talk is closed, no card is added, changed or taken back, and the talk is never reopened.
- A talk that has cards is never canceled.

### Cards given
- A member's number of cards given is the number of closed talks that have their card, in a meeting or not. What's on the card, and how often it was changed, make no difference.
- A card counts as given once its talk is closed, for every reader. Any sooner, and the Club screen would show whose cards are in.
- Members may work out who gave a closed talk's cards, by comparing the Club screen before and after the close.
- A talk adds one at most to a member's number, and nothing to its own speaker's.
- A card that was taken back, a pass and a half-written card add nothing.
- A number stays through a change of name, and through its member or a talk's speaker leaving the club.

### Streaks
- Streaks and cures come from the cards alone.
- A talk is clean for a habit when its absent marks outnumber its present ones. One listener is enough, and there's no quorum.
- A talk with neither kind of mark leaves the streak untouched. Any other talk that isn't clean ends it, including a tie.
- Setting a habit aside keeps its streak.
- A habit is cured when its third clean talk running is closed, and at no other time.
- A cure is never taken away.

## Other rules that a user would notice
- A listener can change or take back their card until the talk is closed. Every habit needs a mark, and tips and advice are optional.
- A half-written card is kept on the listener's device until they hand it in, discard it, take their card back or press Sign out there, which erases all of theirs. It outlasts any other end to their sign-in, such as a new password or "Sign in with it" after a reset, and other people's use of the device. If its talk is closed or canceled first, it doesn't count, but they can still read it at the talk's address.
- Tips and advice are shown under their writer's current name. Marks are shown only as counts, but aren't anonymous, since with few cards a speaker can work out who gave which. A card that has habits says so, above its buttons.
- Chairs see whom a talk waits for in alphabetical order, or "Everyone is done", both on the talk and as they confirm its close. That includes a talk with no listeners. For their own talk they see neither.
- A pass lasts through checking out and in again, and only a card ends it. A listener who has checked out can still pass.
- Someone who isn't a listener gets no form, and is told to ask a chair.
- The room is listed below the open talks and the line-up, and whom a talk waits for is listed below its own card or button.
- Members who share a name look the same in the room, and among those whom a talk waits for.
- An End meeting that was meant for an earlier meeting is refused.
- A talk stays open until a chair closes it. Several speakers' talks can be open at once, so that cards can be finished while the next speaker starts.
- A member who has no habits can still speak. Cards for that talk have only advice, which can't be blank.
- A habit that's chosen during a talk waits for the next one. One that's set aside during a talk is still marked in it, and can be cured by it.
- Nobody chooses or resumes a habit while they practice another of that name. Habits' names are compared just as people's are, and two that were in practice before they counted as the same stay so.
- Choosing a habit again, whether it was cured or set aside, starts a new one from nothing. Resume is what keeps a streak.
- A talk, and any cure that it brings, is dated by when it was opened.
- The line-up and the tables of talks are sorted by the server's clock, so setting that back can misorder them. It doesn't affect streaks.
- The line-up has one place for each member, in the order that they joined it. A chair may open its talks in any order. Canceling one doesn't give the place back, and a talk that's opened with Open a talk doesn't use it up.
- Someone who is disabled, or whom an admin makes a newcomer again, leaves the room, the line-up and the Club screen. Their talks and cards stay, and still count, and they're still counted among a talk's listeners.
- Turning a newcomer away disables their account, which People can undo. They can't be let in until it has.
- An invitation that has expired still holds its name and its address, and counts toward its sender's 200, until it's withdrawn.
- Someone who has 200 invitations waiting can't send another person's again, since that would make it theirs.
- Every screen fits any width from 320 to 1,280 pixels, with the five sections and the account menu in view. The header shortens a long name, and on a narrow screen shows just the initials.
- The meeting screen announces the six latest cures.
- The limits, in characters, are 50 for a habit, 160 for what to watch for, 100 for a title or a person's name, 300 for a tip and 1,000 for advice.
