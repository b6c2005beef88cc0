# Notes

## Open questions
Each says what the app does today.

- **Should there be a limit on how many invitations one person has waiting?** There's none, and they all have to be withdrawn in one change. With 50,000, disabling their sender takes 7 seconds. With 100,000 it's refused as too large, and saves nothing, until some have been withdrawn in People. So a chair or an admin with a script could make themselves hard to remove. A limit, even of 1,000, would end that.
- **Whose name signs the advice of someone who has been made a newcomer again?** Their current one. A newcomer may choose any name and holds none, so their old advice can then seem to be a member's. No screen makes anyone a newcomer again, but an admin can by calling the server. The alternative is to sign such advice "A former member".
- **Does giving an invited person another role make the invitation yours?** No, only sending it does. So a role that an admin gave to someone else's invitation outlasts that admin, like any other role that they gave.

## Rules that must always hold

### Who may see and do what
- A **visitor** can only join, sign in or reset a password.
- A **newcomer** has joined, and sees nothing of the club until a chair lets them in. Otherwise a speaker could mark their own talk from a second account.
- A **member** chooses their own habits, joins the line-up, and hands in cards for other people's talks. They see the club's talks, how many cards each has, and which habits everyone is practicing or has cured.
- A **chair** is a member who also opens and closes talks, and invites, lets in or disables members.
- A chair may enable a member whom an admin disabled.
- Chairs are trusted not to let in a second account of their own. The app knows accounts, and not people.
- An **admin** is a chair who also gives out roles.
- Only the speaker sees their streaks, their counts of marks and their advice, and only from talks that are closed. A listener sees their own card. Chairs and admins see no more of these than anyone else.
- Other people are sent what to watch for only with a talk that's open and has that habit on its card, whatever the habit's status. Once a talk is closed, it tells nobody but its speaker.

### Invitations
- Nobody gets in by an invitation whose sender has since been disabled or demoted. The change that does either withdraws each of theirs that hasn't been accepted, whatever its role.
- An invitation is that of whoever sent it last. One whose sender isn't known is left alone (README.md).
- A withdrawn invitation leaves People and frees its address. No password reset brings it back, and nor does enabling or promoting its sender.

### Names
- Nothing that anyone does in the app gives two members the same name, even if they act at the same moment.
- A name is taken when another account that isn't a newcomer's has it, ignoring case and spacing. Invited and disabled accounts count. Nobody's own name is taken.
- A taken name is refused in an invitation, which then adds nobody and mails nothing, and when a member, chair or admin renames themselves.
- Visitors and newcomers may choose any name, and learn nothing about which are taken. A newcomer whose name is taken isn't let in or given a role until they change it, which they can do while they wait.
- Members who already share a name keep it, and can do all that they could before. An admin whom the server's settings add is never refused, and is called Admin even if someone else is.

### Habits
- Nobody practices more than three habits at once.
- Only its owner chooses, edits, sets aside or removes a habit.
- A habit keeps its name, so a streak can't be passed to another one.
- A habit that has been on a card is never removed.

### Talks and cards
- Only a chair opens, closes or cancels a talk.
- A chair may open and close their own talk, with no second chair.
- A speaker has one open talk at most, so their talks have a clear order.
- A talk's card lists the habits that its speaker was practicing when it was opened.
- Nobody marks their own talk.
- A listener has one card for a talk, which nobody else can write or change.
- A card marks each of the talk's habits once: present, absent or not noticed.
- Once a talk is closed, no card is added, changed or taken back, and the talk is never reopened.
- A talk that has cards is never canceled.

### Streaks
- A talk is clean for a habit when its absent marks outnumber its present ones. One listener is enough, and there's no quorum.
- A talk with neither kind of mark leaves the streak untouched. Any other talk that isn't clean ends it, including a tie.
- Setting a habit aside keeps its streak.
- A habit is cured when its third clean talk running is closed, and at no other time.
- A cure is never taken away.

## Other rules that a user would notice
- A listener can change or take back their card until the talk is closed. Every habit needs a mark, and tips and advice are optional.
- A half-written card is kept on the listener's device until they hand it in, discard it, take their card back or sign out. If its talk is closed or canceled first, it doesn't count, but they can still read it at the talk's address.
- Tips and advice are shown under their writer's current name. Marks are shown only as counts, but aren't anonymous, since with few cards a speaker can work out who gave which.
- A talk stays open until a chair closes it. Several speakers' talks can be open at once, so that cards can be finished while the next speaker starts.
- A member who has no habits can still speak. Cards for that talk have only advice, which can't be blank.
- A habit that's chosen during a talk waits for the next one. One that's set aside during a talk is still marked in it, and can be cured by it.
- Nobody practices two habits with the same name, ignoring case and spacing.
- Choosing a habit again, whether it was cured or set aside, starts a new one from nothing. Resume is what keeps a streak.
- A talk, and any cure that it brings, is dated by when it was opened.
- The line-up and the tables of talks are sorted by the server's clock, so setting that back can misorder them. It doesn't affect streaks.
- The line-up has one place for each member, in the order that they joined it. A chair may open its talks in any order. Canceling one doesn't give the place back, and a talk that's opened with Open a talk doesn't use it up.
- Someone who is disabled, or whom an admin makes a newcomer again, leaves the line-up and the Club screen. Their talks and cards stay, and still count.
- Turning a newcomer away disables their account, which People can undo. They can't be let in until it has.
- An invitation that has expired still holds its name and its address, until it's withdrawn.
- The meeting screen announces the six latest cures.
- The limits, in characters, are 50 for a habit, 160 for what to watch for, 100 for a title or a person's name, 300 for a tip and 1,000 for advice.
