// What the server saves, and the rules that it follows. Rows are held in memory, and each change is
// synced to a log on disk before the reply is sent.
import server/members
import server/private_rows { Private }
import server/saved_state
import server/store
import ./names { name_key }
import ./roles { Role }
import ./rows { Card, CheckIn, FormerMember, Habit, Meeting, Pass, Sent, Slot, Talk, UserName }
import ./rules
import ./soundness

pub type Names = store.Table<Text, UserName, store.InMemory, NameIndexes>
pub type Habits = store.Table<Text, Habit, store.InMemory, HabitIndexes>
pub type Talks = store.Table<Text, Talk, store.InMemory, TalkIndexes>
pub type Cards = store.Table<(Text, Text), Private<Card>, store.InMemory, CardIndexes>

pub type State {
  // By user id. Members are shown these, and not each other's email addresses.
  pub names: Names = store.Table(),
  pub habits: Habits = store.Table(),                   // by id
  pub lineup: store.Table<Text, Slot> = store.Table(),  // by speaker
  pub talks: Talks = store.Table(),                     // by id

  // By talk and listener, who is the owner. Streaks are worked out from these, and aren't saved.
  pub cards: Cards = store.Table(),

  // Those that are waiting, by the invited account's id. Any from before this table have no row.
  pub invitations: store.Table<Text, Sent, store.InMemory, SentIndexes> = store.Table(),

  // By user id. A query that follows each save can't read the accounts, so it goes by this.
  pub former_members: store.Table<Text, FormerMember> = store.Table(),

  pub meeting: Meeting? = none,                          // the one that's on
  pub room: store.Table<Text, CheckIn> = store.Table(),  // by user id

  // By talk and listener. They go when their talk is closed or canceled.
  pub passes: store.Table<(Text, Text), Pass> = store.Table(),
}

pub State is store.Tables

// This isn't unique, since newcomers may share a name, and so may members in old data.
pub data NameIndexes { called: store.Index<Text> }

pub NameIndexes is store.Indexes<Text, UserName> {
  fn add_keys(edit self, _id: Text, name: UserName) { @called.add(name_key(name)) }
}

pub data SentIndexes { sender: store.Index<Text> }

pub SentIndexes is store.Indexes<Text, Sent> {
  fn add_keys(edit self, _id: Text, sent: Sent) { @sender.add(sent.sender_id) }
}

// `owner` is private, so that main.stet can limit who walks it.
pub type HabitIndexes {
  owner: store.Index<Text>,
  pub practiced_by: store.Index<Text>,
  pub practiced_or_cured_by: store.Index<Text>,
}

pub HabitIndexes is store.Indexes<Text, Habit> {
  fn add_keys(edit self, _id: Text, habit: Habit) {
    @owner.add(habit.owner_id)
    if habit.status is :practicing { @practiced_by.add(habit.owner_id) }
    if habit.status is not :set_aside { @practiced_or_cured_by.add(habit.owner_id) }
  }
}

pub data TalkIndexes { speaker: store.Index<Text>, open_for: store.Index<Text> }

pub TalkIndexes is store.Indexes<Text, Talk> {
  fn add_keys(edit self, _id: Text, talk: Talk) {
    @speaker.add(talk.speaker_id)

    // A speaker has one open talk at most, so their talks close in the order of their ids.
    if talk.is_open { @open_for.add_unique(talk.speaker_id) }
  }
}

// This has the cards of open talks too, so a query counts by `access.cards_given`.
pub data CardIndexes { listener: store.Index<Text> }

pub CardIndexes is store.Indexes<(Text, Text), Private<Card>> {
  fn add_keys(edit self, key: (Text, Text), _card: Private<Card>) { @listener.add(key.1) }
}

// The mutations and the rules share the next two functions and their indexes, so each claims what
// it finds in terms of the rows alone.
pub fn practiced_ids(habits: Habits, owner_id: Str) -> List<Text> {
  claim every id: Text {
    result.has(id)
      == (habits.row(id) is some(habit)
        and habit.owner_id == owner_id
        and habit.status is :practicing)
  }

  claim every i in 1..result.size { result[i - 1] < result[i] }

  habits.all_with_key(it => it.practiced_by, owner_id).keys()
}

pub fn has_been_on_card(talks: Talks, speaker_id: Str, habit_id: Str) -> Bool {
  claim result == any (_, talk) in talks.entries() {
    talk.speaker_id == speaker_id and talk.habit_ids.has(habit_id)
  }

  talks
    .all_with_key(it => it.speaker, speaker_id)
    .values()
    .any(talk => talk.habit_ids.has(habit_id))
}

// All that a member has ever chosen, oldest first, each with its id.
pub fn ever_chosen(habits: Habits, owner_id: Str) -> List<(Text, Habit)> {
  habits.all_with_key(it => it.owner, owner_id).to_list()
}

// For an id that comes from a talk.
pub fn State.carded_habit(self, id: Str) -> Habit {
  @habits.get(id) else panic("a habit that has been on a card is never removed")
}

pub const database = saved_state.Database<State>.new()

// Users sign in with an email address that they've shown is theirs. Their session is in a cookie.
pub const store_options: saved_state.Options = saved_state.Options {
  members: members.Options {
    token_transport: :cookie,
    names: :confirmed_emails,
    // So that an admin who leaves can be removed by another. Any admin can then demote or disable
    // the rest.
    top_role: Role.admin.rank(),
  },
}

pub State is saved_state.Stored {
  keeps_members = true
  keeps_jobs = true
  staff_role = Role.chair.rank()  // The lowest rank for an export that takes `Staff`.

  // This runs after every change, whichever mutation, job or sign-up made it. If a rule is broken,
  // nothing is saved. `proved require` has `stet prove` show that no change can break it. Each
  // rule's test is under the same heading in rules.stet.
  fn rules(before: State, after: State, edit tx: saved_state.Tx) {
    // A new table won't compile until it's listed here, as a reminder to give it a rule.
    State {
      names: _,
      habits: _,
      lineup: _,
      talks: _,
      cards: _,
      invitations: _,
      former_members: _,
      meeting: _,
      room: _,
      passes: _,
    } = after

    // ## People

    own_name = tx.keeps_rule(
      "only a chair can set someone else's name",
      rules.only_own_name(before, after, tx.user_id, tx.role),
    )
    proved require own_name

    legible = tx.keeps_rule(
      "a new name can be seen, and doesn't change the direction of text",
      rules.new_names_are_legible(before, after),
    )
    proved require legible

    // A proof doesn't follow what's done to an account, here or in `senders_are_kept`.
    tx.guard_rule(
      "nobody but a newcomer takes a name that's in use",
      rules.new_names_are_free(before, after, tx.members, tx.user_id),
    )

    // No proof of this is found, even for a change that sets no role.
    tx.guard_rule(
      "a chair only makes members, and any other role comes from an admin",
      rules.only_admins_give_roles(tx.members.new_roles(), tx.role),
    )

    tx.guard_rule(
      "a former member is a newcomer",
      rules.former_members_are_newcomers(before, after, tx.members),
    )

    own_invitations = tx.keeps_rule(
      "an invitation is only saved under the chair who sends it",
      rules.only_own_invitations(before, after, tx.user_id, tx.role),
    )
    proved require own_invitations

    within_limit = tx.keeps_rule(
      "nobody who has 200 invitations waiting gets another",
      rules.invitations_are_limited(before, after),
    )
    proved require within_limit

    tx.guard_rule(
      "an invitation's sender is kept until it's accepted or withdrawn",
      rules.senders_are_kept(before, after, tx.members),
    )

    let_in = tx.keeps_rule(
      "only someone who has been let in changes a card, a habit or the line-up",
      rules.only_members_take_part(before, after, tx.role),
    )
    proved require let_in

    // ## Habits

    own_habits = tx.keeps_rule(
      "only its owner chooses, edits or removes a habit",
      rules.only_own_habits(before, after, tx.user_id),
    )
    proved require own_habits

    habits_are_fixed = tx.keeps_rule(
      "a habit keeps its name, and a cure is never taken away",
      rules.names_and_cures_stay(before, after),
    )
    proved require habits_are_fixed

    carded_habits_stay = tx.keeps_rule(
      "a habit that has been on a card isn't removed",
      rules.carded_habits_stay(before, after),
    )
    proved require carded_habits_stay

    earned = tx.keeps_rule(
      "a habit is only cured after three clean talks running",
      rules.cures_are_earned(before, after),
    )
    proved require earned

    declared = tx.keeps_rule(
      "closing a habit's third clean talk cures it",
      rules.earned_cures_are_declared(before, after),
    )
    proved require declared

    // ## The line-up

    own_slot = tx.keeps_rule(
      "only a chair changes someone else's place in the line-up",
      rules.only_own_slot(before, after, tx.user_id, tx.role),
    )
    proved require own_slot

    // ## Meetings

    meetings_chaired = tx.keeps_rule(
      "only a chair starts or ends a meeting, and there's one at a time",
      rules.meetings_are_chaired(before, after, tx.role),
    )
    proved require meetings_chaired

    own_check_in = tx.keeps_rule(
      "only a chair checks someone else in or out",
      rules.only_own_check_in(before, after, tx.user_id, tx.role),
    )
    proved require own_check_in

    tx.guard_rule(
      "no newcomer, invited or disabled person is checked in",
      rules.only_members_check_in(before, after, tx.members),
    )

    // ## Talks

    chaired = tx.keeps_rule(
      "only a chair opens, closes or cancels a talk",
      rules.talks_are_chaired(before, after, tx.role),
    )
    proved require chaired

    right_habits = tx.keeps_rule(
      "a talk opens with the habits that its speaker is practicing",
      rules.talks_open_with_current_habits(before, after),
    )
    proved require right_habits

    // A history is in the order of its talks' ids. A proof doesn't know that those go up.
    tx.guard_rule(
      "a new talk comes after its speaker's others",
      rules.new_talks_come_last(before, after),
    )

    talks_are_fixed = tx.keeps_rule(
      "a talk only changes by being closed or gaining listeners, and once closed stays for good",
      rules.talks_are_fixed(before, after),
    )
    proved require talks_are_fixed

    // ## Listeners

    right_listeners = tx.keeps_rule(
      "a meeting's talk opens with everyone else in the room as its listeners",
      rules.talks_open_with_the_room(before, after),
    )
    proved require right_listeners

    listeners_stay = tx.keeps_rule(
      "nobody stops being a listener, and a new one is in the room and isn't the speaker",
      rules.listeners_only_join_from_the_room(before, after),
    )
    proved require listeners_stay

    talks_end_first = tx.keeps_rule(
      "a meeting isn't ended while one of its talks is open",
      rules.meetings_outlast_their_talks(before, after),
    )
    proved require talks_end_first

    from_listeners = tx.keeps_rule(
      "only its listeners mark a meeting's talk",
      rules.only_listeners_mark(before, after),
    )
    proved require from_listeners

    // ## Passes

    own_pass = tx.keeps_rule(
      "a pass comes from a listener who has no card in, while their talk is open",
      rules.only_own_passes(before, after, tx.user_id),
    )
    proved require own_pass

    passes_end = tx.keeps_rule(
      "a pass ends with its listener's card, and otherwise lasts while its talk is open",
      rules.passes_end_with_a_card(before, after),
    )
    proved require passes_end

    // ## Cards

    not_own_talk =
      tx.keeps_rule("nobody marks their own talk", rules.nobody_marks_own_talk(before, after))
    proved require not_own_talk

    in_time = tx.keeps_rule(
      "a card only changes while its talk is open",
      rules.cards_change_while_open(before, after),
    )
    proved require in_time

    own_cards = tx.keeps_rule(
      "only its listener writes or takes back a card",
      rules.only_own_cards(before, after, tx.user_id),
    )
    proved require own_cards

    complete = tx.keeps_rule(
      "a card marks each of its talk's habits once",
      rules.cards_are_complete(before, after),
    )
    proved require complete

    cards_stay =
      tx.keeps_rule("a talk that has cards isn't canceled", rules.marked_talks_stay(before, after))
    proved require cards_stay

    // ## What the rules add up to

    // These never run. Only a test that breaks a rule on purpose may skip them (package.stet).
    if not tx.skips_proof {
      proved require soundness.leaves_closed_talks_alone(before, after)
      proved require every id: Text { soundness.is_fair_to_habit(before, after, id) }
      proved require every id: Text { soundness.is_fair_to_talk(before, after, id) }
      proof soundness.fair_change_keeps_cures(before, after)
      proved require if soundness.is_sound(before) { soundness.is_sound(after) }
      proved require if soundness.has_cards_only_from_listeners(before) {
        soundness.has_cards_only_from_listeners(after)
      }

      proved require if soundness.has_cards_only_for_others(before) {
        soundness.has_cards_only_for_others(after)
      }
    }
  }

  // These are true of all the rows, so a new release also tests them on the rows that it finds.
  fn invariants(before: State, after: State, edit checks: saved_state.Checks) {
    three_habits = checks.keeps_rule(
      "nobody practices more than three habits",
      rules.three_habits_at_most(before, after),
    )
    proved require three_habits

    one_open_talk = checks.keeps_rule(
      "a speaker has one open talk at most",
      rules.one_open_talk_each(before, after),
    )
    proved require one_open_talk

    empty_room = checks.keeps_rule(
      "the room is empty between meetings",
      rules.room_is_empty_between_meetings(before, after),
    )
    proved require empty_room
  }
}
