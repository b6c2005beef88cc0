# Notes

## Rules that must always hold

### Who may see and do what
- A **visitor** can only join, sign in or reset a password.
- A **newcomer** has joined, and sees nothing of the club until a chair lets them in. Otherwise a speaker could mark their own talk from a second account.
- A **member** chooses their own habits, joins the line-up, and hands in cards for other people's talks. They see the club's talks, how many cards and listeners each has, who is in the room, how many talks and cards each member has given, and which habits everyone is practicing or has cured.
- A **chair** is a member who also invites and lets in members, and disables or enables any of them, whoever disabled them. Only a chair starts or ends a meeting, or opens, closes or cancels a talk, which may be their own.
- An **admin** is a chair who also gives out roles.
- Only the speaker sees their streaks, their counts of marks and their advice, and only from talks that are closed. A listener sees their own card, and nobody else is ever shown one that's half written. Chairs and admins see no more of these than anyone else.
- Other people are sent what to watch for only with an open talk that has that habit on its card, whatever the habit's status.
- Beyond its number of cards, an open talk tells only chairs who aren't its speaker who else has handed in or passed.

### Invitations
- An invitation is that of whoever sent it last. Changing the invited person's role doesn't make it yours.
- The change that disables or demotes someone withdraws each of their invitations that hasn't been accepted, whatever its role.
- A withdrawn invitation lets nobody in, leaves People and frees its name and its address. No password reset brings it back, and nor does enabling or promoting its sender.
- Someone who has 200 invitations waiting can only send those again. An invitation that's refused adds nobody and mails nothing.

### Names
- A name is taken when another account that isn't a newcomer's has it, as README.md compares names. Invited and disabled accounts count. Nobody's own name is taken, so members who share one may each respell it.
- Nothing that anyone does in the app gives a member a name that's taken, even if they act at the same moment. It's refused in a rename or an invitation, and a newcomer who has it isn't let in or given a role until they change it, which they can do while they wait.
- Visitors and newcomers may choose a name that's taken, and learn nothing about which are.
- Whoever types it, a name is refused, with the reason, if it has nothing visible, or any of the nine characters that turn text around (U+202A to U+202E, U+2066 to U+2069). Spaces, control characters and the blank Braille pattern aren't visible.
- No saved name turns an address backward. The Let in notice and the list of speakers leave those nine characters out, as a card's warning does.
- While someone is a newcomer again, their talks, tips and advice show "A former member" in place of their name. That name isn't reserved.

### Habits
- Nobody practices more than three habits at once.
- Only its owner chooses, edits, sets aside or removes a habit.
- A habit keeps its name, so a streak can't be passed to another one.
- A habit that has been on a card is never removed.

### Meetings and the room
- There's one meeting at a time. It lasts until a chair ends it, which they can't while one of its talks is open. The room is empty between meetings.
- Members check themselves in and out, and chairs can do either for any member. Repeating either changes nothing.
- Starting a meeting checks that chair in, and opening a talk in it checks the speaker in.
- Newcomers, invited and disabled people are never in the room. Being enabled or let in doesn't check anyone in.

### Listeners and passes
- A talk belongs to the meeting that's on when it's opened, and only ever has cards from its listeners. Any other talk has no listeners, and takes a card from any member but its speaker.
- A meeting's talk opens with everyone in the room as its listeners, except its speaker. Checking in later doesn't make you one. Until the close, any chair, even its speaker, can add anyone else who is in the room.
- Nobody stops being a listener. After checking out, they can still hand in a card or pass.
- Wherever a meeting's talk shows its number of cards, it shows its number of listeners.
- While the talk is open, a listener who has no card in can pass. Only their card ends the pass, which counts toward nothing and doesn't stop a cancel.
- The talk waits for each listener who is in the room and has neither a card nor a pass. A chair can close it all the same, and no talk closes by itself.

### Talks and cards
- A speaker has one open talk at most, so their talks have a clear order.
- A talk's card lists the habits that its speaker was practicing when it was opened, and marks each once: present, absent or not noticed.
- Nobody marks their own talk.
- A listener has one card for a talk, which only they can write, change or take back.
- Once a talk is closed, no card is added, changed or taken back, and the talk is never reopened.
- A talk that has cards is never canceled.
- A half-written card stays on its listener's device until they hand it in, discard it, take their card back or press Sign out there, which erases all of theirs. It outlasts any other end to their sign-in, and other people's use of the device.

### Cards given
- A member's number of cards given is the number of closed talks that have their card, in a meeting or not, and whatever is on it. An open talk counts for no reader, or the Club screen would show whose cards are in.
- A number stays through a change of name, and through its member or a talk's speaker leaving the club.

### Streaks
- Streaks and cures come from the cards alone. Setting a habit aside keeps its streak.
- A talk is clean for a habit when its absent marks outnumber its present ones, and one listener is enough. A talk with neither kind of mark leaves the streak untouched. Any other talk ends it, including a tie.
- A habit is cured when its third clean talk running is closed, and at no other time. A cure is never taken away.

## Other rules that a user would notice

### People
- Someone who is disabled, or made a newcomer again, leaves the room, the line-up and the Club screen. Their talks and cards stay, and still count, and they're still counted among a talk's listeners.
- Turning a newcomer away disables their account, which People can undo. They can't be let in until it has.
- An invitation's link works for a week. After that, it still holds its name and its address, and counts toward its sender's 200, until it's withdrawn.
- An admin whom the server's settings add is called Admin, even if that name is taken.
- The room, and whom a talk waits for, are in alphabetical order, which ignores accents. Members who share a name look the same there. The Club screen and the list of speakers put accented letters after z, so "Émile" follows "Zoe".

### Habits
- Nobody chooses or resumes a habit while they practice another of that name. Two that were in practice before their names counted as the same stay so.
- Choosing a habit again, whether it was cured or set aside, starts a new one from nothing. Resume is what keeps a streak.
- A habit that's set aside during a talk is still marked in it, and can be cured by it.

### Talks and cards
- Several speakers' talks can be open at once, so that cards can be finished while the next speaker starts.
- The line-up has one place for each member, in the order that they joined it. A chair may open its talks in any order. Canceling one doesn't give the place back, and a talk that's opened with Open a talk doesn't use it up.
- Tips and advice are optional. A member who has no habits can still speak, and cards for that talk have only advice, which can't be blank.
- Tips and advice are shown under their writer's current name, and marks only as counts. A card that has habits says, above its buttons, that marks aren't anonymous.
- A half-written card whose talk is closed or canceled can still be read at the talk's address.
- A talk, and any cure that it brings, is dated by when it was opened.
- The line-up and the tables of talks are sorted by the server's clock, so setting that back can misorder them. It doesn't affect streaks.

### Screens
- Chairs see whom a meeting's talk waits for, or "Everyone is done", both on the talk and as they confirm its close, even if it has no listeners.
- Someone who isn't a listener gets no form, and is told to ask a chair.
- The room is listed below the open talks and the line-up, and whom a talk waits for is listed below its own card or button.
- An End meeting that was meant for an earlier meeting is refused.
- The meeting screen announces the six latest cures.
- Every screen fits any width from 320 to 1,280 pixels, with the five sections and the account menu in view. The header shortens a long name, and up to 992 pixels shows just the initials.
- The limits, in characters, are 50 for a habit, 160 for what to watch for, 100 for a title or a person's name, 300 for a tip and 1,000 for advice.
