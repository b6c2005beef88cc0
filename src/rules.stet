// The tests behind each of the rules in state.stet, which says what they mean. Each compares the
// State before a change with the State after it, and looks only at the rows that changed.
import server/members { Members, NewRole }
import server/private_rows
import ../share/direction
import ./names { holder_ids, name_key, shows_something }
import ./results { has_earned_cure, is_cure_due }
import ./roles { Role }
import ./rows { Habit, Talk }
import ./state { has_been_on_card, practiced_ids, State }

// ## People

pub fn only_own_name(before: State, after: State, user_id: Str, rank: Int) -> Bool {
  after.names.all_changes(before.names, (id, _, _) => id == user_id or rank >= Role.chair.rank())
}

pub fn new_names_are_legible(before: State, after: State) -> Bool {
  after.names.all_changes(before.names, (_, old_name, new_name) => {
    name = new_name else return true
    old_name == new_name or (shows_something(name) and not direction.has_turns(name))
  })
}

pub fn new_names_are_free(before: State, after: State, accounts: Members, user_id: Str) -> Bool {
  after.names.all_changes(before.names, (id, old_name, new_name) => {
    name = new_name else return true

    // The only accounts that add themselves are newcomers, and an admin from the server's settings.
    if old_name is none and id == user_id { return true }
    if old_name is some(was) and name_key(was) == name_key(name) { return true }
    holders = holder_ids(after.names, accounts, name)
    not holders.has(id) or holders.size == 1
  })
}

pub fn only_admins_give_roles(given: [NewRole], rank: Int) -> Bool {
  rank >= Role.admin.rank()
    or given.all(it => it.role == Role.member.rank() and rank >= Role.chair.rank())
}

pub fn former_members_are_newcomers(before: State, after: State, accounts: Members) -> Bool {
  after.former_members.all_changes(before.former_members, (id, _, former) => {
    (former is not none) == (accounts.get(id)?.role == Role.newcomer.rank())
  })
    and accounts.new_roles()
      .all(it => it.role == Role.newcomer.rank() or not after.former_members.has(it.id))
}

pub fn only_own_invitations(before: State, after: State, user_id: Str, rank: Int) -> Bool {
  after.invitations.all_new_values(
    before.invitations,
    sent => sent.sender_id,
    id => id == user_id and rank >= Role.chair.rank(),
  )
}

// This has its own number, so that a slip in `invitations.max_waiting` can't change the rule too.
// Someone who had more before there was a limit keeps them.
pub fn invitations_are_limited(before: State, after: State) -> Bool {
  after.invitations.all_new_values(
    before.invitations,
    sent => sent.sender_id,
    id => after.invitations.count_by(it => it.sender, id) <= 200,
  )
}

pub fn senders_are_kept(before: State, after: State, accounts: Members) -> Bool {
  after.invitations.all_changes(
    before.invitations,
    (id, _, sent) => sent is not none or accounts.get(id)?.invited != true,
  )
}

pub fn only_members_take_part(before: State, after: State, rank: Int) -> Bool {
  is_let_in = rank > Role.newcomer.rank()
  after.cards.all_changes(before.cards, (_, _, _) => is_let_in)
    and after.habits.all_changes(before.habits, (_, _, _) => is_let_in)
    and after.lineup.all_changes(before.lineup, (_, _, _) => is_let_in)
}

// ## Habits

// All that anyone else can do to a habit is declare it cured.
pub fn only_own_habits(before: State, after: State, user_id: Str) -> Bool {
  after.habits.all_new_values(before.habits, habit => habit.owner_id, id => id == user_id)
    and after.habits.all_changes(before.habits, (_, old_habit, new_habit) => {
      habit = old_habit else return true
      habit.owner_id == user_id
        or (new_habit?.status is some(:cured(at))
          and new_habit == Habit { ..habit, status: :cured(at) })
    })
}

pub fn names_and_cures_stay(before: State, after: State) -> Bool {
  after.habits.all_changes(before.habits, (_, old_habit, new_habit) => {
    habit = old_habit else return true
    not habit.is_cured() and (new_habit is none or new_habit?.name == habit.name)
  })
}

pub fn carded_habits_stay(before: State, after: State) -> Bool {
  after.habits.all_changes(before.habits, (id, old_habit, new_habit) => {
    (some(habit), none) = (old_habit, new_habit) else return true
    not has_been_on_card(after.talks, habit.owner_id, id)
  })
}

pub fn cures_are_earned(before: State, after: State) -> Bool {
  after.habits.all_changes(before.habits, (id, _, new_habit) => {
    habit = new_habit else return true
    not habit.is_cured() or has_earned_cure(after.talks, after.cards, habit.owner_id, id)
  })
}

pub fn earned_cures_are_declared(before: State, after: State) -> Bool {
  after.talks.all_changes(before.talks, (_, _, new_talk) => {
    talk = new_talk else return true
    talk.is_open
      or talk.habit_ids.all(id => not is_cure_due(after.habits, after.talks, after.cards, id))
  })
}

// This has the brief's own number, so that a slip in `max_habits` can't change the rule too.
pub fn three_habits_at_most(before: State, after: State) -> Bool {
  after.habits.all_new_values(
    before.habits,
    habit => (habit.owner_id, habit.status is :practicing),
    ((owner_id, is_practicing)) => {
      not is_practicing or after.habits.count_by(it => it.practiced_by, owner_id) <= 3
    },
  )
}

// ## The line-up

pub fn only_own_slot(before: State, after: State, user_id: Str, rank: Int) -> Bool {
  after.lineup.all_changes(before.lineup, (id, _, _) => id == user_id or rank >= Role.chair.rank())
}

// ## Meetings

pub fn meetings_are_chaired(before: State, after: State, rank: Int) -> Bool {
  after.meeting == before.meeting
    or (rank >= Role.chair.rank() and (before.meeting is none or after.meeting is none))
}

pub fn only_own_check_in(before: State, after: State, user_id: Str, rank: Int) -> Bool {
  after.room.all_changes(before.room, (id, _, _) => id == user_id or rank >= Role.chair.rank())
}

// standing.stet claims that they leave it when they're disabled or made newcomers.
pub fn only_members_check_in(before: State, after: State, accounts: Members) -> Bool {
  after.room.all_changes(before.room, (id, _, check_in) => {
    if check_in is none { return true }
    person = accounts.get(id) else return false
    person.role > Role.newcomer.rank() and not person.invited and not person.disabled
  })
}

pub fn room_is_empty_between_meetings(before: State, after: State) -> Bool {
  if after.meeting is not none { return true }
  if before.meeting is not none { return after.room.size() == 0 }
  after.room.all_changes(before.room, (_, _, check_in) => check_in is none)
}

// ## Talks

pub fn talks_are_chaired(before: State, after: State, rank: Int) -> Bool {
  after.talks.all_changes(before.talks, (_, _, _) => rank >= Role.chair.rank())
}

pub fn talks_open_with_current_habits(before: State, after: State) -> Bool {
  after.talks.all_changes(before.talks, (_, old_talk, new_talk) => {
    (none, some(talk)) = (old_talk, new_talk) else return true
    talk.is_open and talk.habit_ids == practiced_ids(before.habits, talk.speaker_id)
  })
}

pub fn one_open_talk_each(before: State, after: State) -> Bool {
  after.talks.all_new_values(
    before.talks,
    talk => (talk.speaker_id, talk.is_open),
    ((speaker_id, is_open)) => not is_open
      or after.talks.count_by(it => it.open_for, speaker_id) <= 1,
  )
}

pub fn new_talks_come_last(before: State, after: State) -> Bool {
  after.talks.all_changes(before.talks, (id, old_talk, new_talk) => {
    (none, some(talk)) = (old_talk, new_talk) else return true
    before.talks.all_with_key(it => it.speaker, talk.speaker_id).after(id).count() == 0
  })
}

pub fn talks_are_fixed(before: State, after: State) -> Bool {
  after.talks.all_changes(before.talks, (_, old_talk, new_talk) => {
    talk = old_talk else return true
    if not talk.is_open { return false }
    changed = new_talk else return true
    changed == Talk { ..talk, is_open: false }
      or changed == Talk { ..talk, listener_ids: changed.listener_ids }
  })
}

// ## Listeners

pub fn talks_open_with_the_room(before: State, after: State) -> Bool {
  after.talks.all_changes(before.talks, (_, old_talk, new_talk) => {
    (none, some(talk)) = (old_talk, new_talk) else return true
    ids = talk.listener_ids else return after.meeting is none
    after.meeting is not none
      and after.room.has(talk.speaker_id)
      and ids == after.room.all().keys().filter(id => id != talk.speaker_id)
  })
}

pub fn listeners_only_join_from_the_room(before: State, after: State) -> Bool {
  after.talks.all_changes(before.talks, (_, old_talk, new_talk) => {
    (some(was), some(talk)) = (old_talk, new_talk) else return true
    if talk.listener_ids == was.listener_ids { return true }
    (some(earlier), some(ids)) = (was.listener_ids, talk.listener_ids) else return false
    ids.size > earlier.size
      and ids[..earlier.size] == earlier
      and ids[earlier.size..].all(
        id => after.room.has(id) and id != talk.speaker_id and not earlier.has(id)
      )
  })
}

pub fn meetings_outlast_their_talks(before: State, after: State) -> Bool {
  before.meeting is none
    or after.meeting is not none
    or after.talks.all_by(it => it.open_for).values().all(talk => talk.listener_ids is none)
}

pub fn only_listeners_mark(before: State, after: State) -> Bool {
  after.cards.all_changes(before.cards, ((talk_id, listener_id), _, _) => {
    ids = after.talks.get(talk_id)?.listener_ids else return true
    ids.has(listener_id)
  })
}

// ## Passes

pub fn only_own_passes(before: State, after: State, user_id: Str) -> Bool {
  after.passes.all_changes(before.passes, ((talk_id, listener_id), _, pass) => {
    if pass is none { return true }
    talk = after.talks.get(talk_id) else return false
    listener_id == user_id
      and talk.is_open
      and talk.listener_ids?.has(listener_id) == true
      and not after.cards.has((talk_id, listener_id))
  })
}

pub fn passes_end_with_a_card(before: State, after: State) -> Bool {
  after.cards.all_changes(before.cards, (key, _, card) => card is none or not after.passes.has(key))
    and after.passes.all_changes(before.passes, (key, _, pass) => {
      pass is not none or after.cards.has(key) or after.talks.get(key.0)?.is_open != true
    })
}

// ## Cards

pub fn nobody_marks_own_talk(before: State, after: State) -> Bool {
  after.cards.all_changes(before.cards, ((talk_id, listener_id), _, _) => {
    after.talks.get(talk_id)?.speaker_id != listener_id
  })
}

pub fn cards_change_while_open(before: State, after: State) -> Bool {
  after.cards.all_changes(
    before.cards,
    ((talk_id, _), _, _) => before.talks.get(talk_id)?.is_open == true,
  )
}

pub fn only_own_cards(before: State, after: State, user_id: Str) -> Bool {
  after.cards.all_changes(before.cards, ((_, listener_id), _, card) => {
    listener_id == user_id and (card is none or card?.owner == user_id)
  })
}

pub fn cards_are_complete(before: State, after: State) -> Bool {
  after.cards.all_changes(before.cards, ((talk_id, _), _, new_card) => {
    stored = new_card else return true
    card = stored.read(private_rows.read_as(stored.owner)) else return false
    after.talks.get(talk_id)?.habit_ids == card.lines.map(line => line.habit_id)
  })
}

pub fn marked_talks_stay(before: State, after: State) -> Bool {
  after.talks.all_changes(
    before.talks,
    (id, _, talk) => talk is not none or after.cards.count_under(id) == 0,
  )
}
