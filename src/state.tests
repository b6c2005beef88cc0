// These tests break each rule on purpose. The mutations never do, so nothing else would notice if a
// rule were weakened or removed.
import system

// Ann is practicing two habits, and has cured a third. Her talks "0" and "1" are closed, and "2" is
// open. They all list only her rushing, which Bo has marked absent each time. Di has given a toast.
fn sample_state() -> State {
  var sample = State {}
  sample.habits.put("rushing", habit_of("ann"))
  sample.habits.put("swaying", habit_of("ann"))
  sample.habits.put("mumbling", cured_habit)
  for talk_id in ["0", "1"] { sample.talks.put(talk_id, closed_talk) }
  sample.talks.put("2", open_talk)
  sample.talks.put("toast", toast)
  for talk_id in ["0", "1", "2"] { sample.cards.put((talk_id, "bo"), card_by("bo")) }
  sample
}

fn card_by(listener_id: Str, habit_id: Str = "rushing") -> Private<Card> {
  Private(listener_id, Card { lines: [rows.Line { habit_id, mark: :absent, tip: "" }], advice: "" })
}

const open_talk = Talk {
  speaker_id: "ann",
  title: "Bees",
  habit_ids: ["rushing"],
  opened_at: Moment.epoch(),
}

const closed_talk = Talk { ..open_talk, is_open: false }
const toast = Talk { ..closed_talk, speaker_id: "di", habit_ids: [] }

fn habit_of(owner_id: Str) -> Habit { Habit { owner_id, name: "A habit", hint: "" } }

const cured_habit = Habit { ..habit_of("ann"), status: :cured(Moment.epoch()) }

fn close_and_cure(edit db: State) {
  db.talks.put("2", closed_talk)
  db.habits.put("rushing", cured_habit)
}

// Returns the name of the rule that stops `user_id` from making this edit, or "" if none does.
fn broken_rule(user_id: Str, role: Role = :member, make_edit: fn(edit State)) -> Text {
  broken_from(sample_state(), user_id, role, make_edit)
}

fn broken_from(before: State, user_id: Str, role: Role, make_edit: fn(edit State)) -> Text {
  var after = copy before, tx = saved_state.fake_tx(user_id, Moment.epoch(), role.rank())
  make_edit(edit after)
  saved_state.run_rules(before, after, edit tx)
  if tx.broken_rule is some(rule) { "{rule.text()}" } else { "" }
}

test "only a chair can set someone else's name" {
  expect broken_rule("ann", db => db.names.put("ann", "Ann")) == ""
  expect broken_rule("bo", db => db.names.put("ann", "Ann")).contains("someone else's name")
  expect broken_rule("bo", :chair, db => db.names.put("ann", "Ann")) == ""
}

test "a new name can be seen, and doesn't change the direction of text" {
  (role, rule) = (each(Role.all), "a new name can be seen")
  name = each("\u{200e}", "\u{3164} \u{ad}", "\u{1}", "\u{2800}", "Ann\u{202e}", "\u{2067}Ann")
  expect broken_rule("ann", role, db => db.names.put("ann", name)).contains(rule)
  expect broken_rule("ann", role, db => db.names.put("ann", "Ann\u{200e}")) == ""

  // One that's already saved stays, until it's changed for a better one.
  var before = sample_state()
  before.names.put("ann", name)
  expect broken_from(before, "bo", role, db => db.names.put("bo", "Bo")) == ""
  expect broken_from(before, "ann", role, db => db.names.put("ann", "Ann")) == ""
}

test "nobody but a newcomer takes a name that's in use" {
  (holder, taker) = (each(Role.all), each(Role.all))
  var tx = saved_state.fake_tx("eve", Moment.epoch(), Role.admin.rank()), before = State {}
  var ids = List<Text>()
  for (name, role) in [("sam", holder), ("bo", taker)] {
    person = members.add_account(edit tx, name, members.no_password(), database)
    members.set_role(edit tx, person.id, role.rank(), members.allowed_by_app(), database)
    ids.push(person.id)
  }

  before.names.put(ids[0], "Sam")
  if each(true, false) { before.names.put(ids[1], "Bo") }
  var after = copy before
  after.names.put(ids[1], " sAM")
  saved_state.run_rules(before, after, edit tx)
  expect (tx.broken_rule is none) == (holder is :newcomer or taker is :newcomer)
}

test "a chair only makes members, and any other role comes from an admin" {
  (giver, given) = (each(Role.all), each(Role.all))
  var tx = saved_state.fake_tx("cleo", Moment.epoch(), giver.rank())
  ann = members.add_account(edit tx, "ann", members.no_password(), database)
  members.set_role(edit tx, ann.id, given.rank(), members.allowed_by_app(), database)
  saved_state.run_rules(State {}, State {}, edit tx)
  expect (tx.broken_rule is none) == ((giver, given) is (:admin, _) | (:chair, :member))
}

test "a former member is a newcomer" {
  (role, was_former, is_former) = (each(Role.all), each(true, false), each(true, false))
  var tx = saved_state.fake_tx("eve", Moment.epoch(), Role.admin.rank())
  var before = State {}, after = State {}
  bo = members.add_account(edit tx, "bo", members.no_password(), database)
  members.set_role(edit tx, bo.id, role.rank(), members.allowed_by_app(), database)
  if was_former { before.former_members.put(bo.id, FormerMember {}) }
  if is_former { after.former_members.put(bo.id, FormerMember {}) }
  saved_state.run_rules(before, after, edit tx)
  expect (tx.broken_rule is none)
    == if role is :newcomer { is_former or not was_former } else { not is_former }
}

test "an invitation is only saved under the chair who sends it" {
  (rule, by_cleo) = ("the chair who sends it", Sent { sender_id: "cleo" })
  expect broken_rule("cleo", :chair, db => db.invitations.put("fay", by_cleo)) == ""
  expect broken_rule("eve", :admin, db => db.invitations.put("fay", by_cleo)).contains(rule)
  expect broken_rule("cleo", db => db.invitations.put("fay", by_cleo)).contains(rule)
}

test "nobody who has 200 invitations waiting gets another" {
  count = each(200, 201)
  refusal = broken_rule("cleo", :chair, db => {
    for i in 0..count { db.invitations.put("guest {i}", Sent { sender_id: "cleo" }) }
  })

  expect if count == 200 { refusal == "" } else { refusal.contains("200 invitations") }
}

test "an invitation's sender is kept until it's accepted or withdrawn" {
  var tx = saved_state.fake_tx("eve", Moment.epoch(), Role.admin.rank()), before = State {}
  fay = members.add_account(edit tx, "fay", members.no_password(), database)
  before.invitations.put(fay.id, Sent { sender_id: "eve" })
  is_withdrawn = each(true, false)
  if is_withdrawn {
    members.withdraw_invitation(edit tx, fay.id, members.allowed_by_app(), database)
  }

  saved_state.run_rules(before, State {}, edit tx)
  expect (tx.broken_rule is none) == is_withdrawn
}

test "a newcomer doesn't hand in or take back a card, choose a habit or join the line-up" {
  (rule, slot) = ("has been let in", Slot { title: "Bees", joined_at: Moment.epoch() })
  expect broken_rule("di", :newcomer, db => db.cards.put(("2", "di"), card_by("di"))).contains(rule)
  expect broken_rule("bo", :newcomer, db => db.cards.remove(("2", "bo"))).contains(rule)
  expect broken_rule("di", :newcomer, db => db.habits.put("new", habit_of("di"))).contains(rule)
  expect broken_rule("di", :newcomer, db => db.lineup.put("di", slot)).contains(rule)
  expect broken_rule("di", :newcomer, db => db.names.put("di", "Di")) == ""
}

test "only its owner chooses, edits or removes a habit" {
  rule = "only its owner"
  expect broken_rule("ann", db => db.habits.put("new", habit_of("ann"))) == ""
  expect broken_rule("bo", db => db.habits.put("new", habit_of("ann"))).contains(rule)
  expect broken_rule("bo", db => db.habits.remove("swaying")).contains(rule)

  set_aside = Habit { ..habit_of("ann"), status: :set_aside }
  expect broken_rule("bo", :admin, db => db.habits.put("swaying", set_aside)).contains(rule)

  // A habit can't be handed over, and a cure is no excuse for another edit.
  reworded = Habit { ..cured_habit, hint: "Reworded." }
  expect broken_rule("ann", db => db.habits.put("swaying", habit_of("bo"))).contains(rule)
  expect broken_rule("bo", db => db.habits.put("swaying", habit_of("bo"))).contains(rule)
  expect broken_rule("cleo", :chair, db => db.habits.put("rushing", reworded)).contains(rule)
}

test "nobody practices more than three habits" {
  refusal = broken_rule("ann", db => {
    for id in ["third", "fourth"] { db.habits.put(id, habit_of("ann")) }
  })

  expect refusal.contains("more than three")
}

test "only a chair opens, closes or cancels a talk" {
  (rule, by_bo) = ("only a chair opens", Talk { ..open_talk, speaker_id: "bo", habit_ids: [] })
  expect broken_rule("cleo", :chair, db => db.talks.put("3", by_bo)) == ""
  expect broken_rule("bo", db => db.talks.put("3", by_bo)).contains(rule)
  expect broken_rule("ann", db => close_and_cure(edit db)).contains(rule)
  expect broken_rule("ann", db => db.talks.remove("2")).contains(rule)
}

test "a talk can't list someone else's habits" {
  by_bo = Talk { ..open_talk, speaker_id: "bo" }
  expect broken_rule("cleo", :chair, db => db.talks.put("3", by_bo))
    .contains("opens with the habits")
}

test "a talk can't leave a habit out, or start out closed" {
  for talk in [Talk { ..open_talk, habit_ids: ["swaying"] }, Talk { ..toast, speaker_id: "bo" }] {
    expect broken_rule("cleo", :chair, db => db.talks.put("3", talk))
      .contains("opens with the habits")
  }
}

test "a speaker has one open talk at most" {
  second = Talk { ..open_talk, habit_ids: ["rushing", "swaying"] }
  expect broken_rule("cleo", :chair, db => db.talks.put("3", second)).contains("one open talk")

  two_at_once = broken_rule("cleo", :chair, db => {
    for id in ["3", "4"] {
      db.talks.put(id, Talk { ..open_talk, speaker_id: "bo", habit_ids: [] })
    }
  })

  expect two_at_once.contains("one open talk")
}

test "a new talk can't be slipped in before one that its speaker has given" {
  encore = Talk { ..toast, is_open: true }
  expect broken_rule("cleo", :chair, db => db.talks.put("toast again", encore)) == ""
  expect broken_rule("cleo", :chair, db => db.talks.put("encore", encore)).contains("comes after")
}

test "a talk isn't reopened, given to another speaker, or removed once it's closed" {
  rule = "only changes by being closed"
  expect broken_rule("cleo", :chair, db => close_and_cure(edit db)) == ""
  expect broken_rule("cleo", :chair, db => db.talks.remove("1")).contains(rule)

  by_bo = Talk { ..open_talk, speaker_id: "bo" }
  expect broken_rule("cleo", :chair, db => db.talks.put("2", by_bo)).contains(rule)

  expect broken_rule("cleo", :chair, db => db.talks.put("toast", Talk { ..toast, is_open: true }))
    .contains(rule)
}

test "a talk that has cards isn't canceled" {
  expect broken_rule("cleo", :chair, db => db.talks.remove("2")).contains("has cards")
}

test "nobody marks their own talk" {
  expect broken_rule("di", db => db.cards.put(("2", "di"), card_by("di"))) == ""
  expect broken_rule("ann", db => db.cards.put(("2", "ann"), card_by("ann")))
    .contains("their own talk")
}

test "a card only changes while its talk is open" {
  rule = "while its talk is open"
  expect broken_rule("di", db => db.cards.put((each("1", "missing"), "di"), card_by("di")))
    .contains(rule)
  expect broken_rule("bo", db => db.cards.remove(("1", "bo"))).contains(rule)
}

test "only its listener writes or takes back a card" {
  rule = "only its listener"
  expect broken_rule("ann", db => db.cards.put(("2", "di"), card_by("ann"))).contains(rule)
  expect broken_rule("di", db => db.cards.put(("2", "di"), card_by("bo"))).contains(rule)
  expect broken_rule("cleo", :admin, db => db.cards.remove(("2", "bo"))).contains(rule)
}

test "a card marks just its talk's habits" {
  expect broken_rule("di", db => db.cards.put(("2", "di"), card_by("di", habit_id: "swaying")))
    .contains("each of its talk's habits")
}

test "a habit keeps its name and its cure" {
  (rule, renamed) = ("keeps its name", Habit { ..habit_of("ann"), name: "Another" })
  expect broken_rule("ann", db => db.habits.put("rushing", renamed)).contains(rule)
  expect broken_rule("ann", db => db.habits.put("mumbling", habit_of("ann"))).contains(rule)
  expect broken_rule("ann", db => db.habits.remove("mumbling")).contains(rule)
}

test "a habit isn't cured before its third clean talk is closed, or left uncured after" {
  expect broken_rule("ann", db => db.habits.put("rushing", cured_habit))
    .contains("only cured after")
  expect broken_rule("cleo", :chair, db => db.talks.put("2", closed_talk)).contains("cures it")
}

test "a habit that has been on a card isn't removed" {
  expect broken_rule("ann", db => db.habits.remove("swaying")) == ""
  expect broken_rule("ann", db => db.habits.remove("rushing")).contains("has been on a card")
}

test "only a chair changes someone else's place in the line-up" {
  slot = Slot { title: "Bees", joined_at: Moment.epoch() }
  expect broken_rule("ann", db => db.lineup.put("ann", slot)) == ""
  expect broken_rule("bo", db => db.lineup.put("ann", slot)).contains("line-up")
}

// ## Meetings

const meeting = Meeting { began_at: Moment.epoch() }

// A meeting is on, with Ann, Bo and Cleo in the room.
fn meeting_state() -> State {
  var sample = sample_state()
  sample.meeting = meeting
  for id in ["ann", "bo", "cleo"] { sample.room.put(id, CheckIn {}) }
  sample
}

fn broken_in_meeting(user_id: Str, role: Role = :member, make_edit: fn(edit State)) -> Text {
  broken_from(meeting_state(), user_id, role, make_edit)
}

fn end_meeting(edit db: State) {
  db.meeting = none
  db.room.clear()
}

test "only a chair starts or ends a meeting, and there's one at a time" {
  (rule, another) = ("starts or ends", Meeting { began_at: Moment.epoch() + 1h })
  expect broken_rule("cleo", :chair, db => { db.meeting = meeting }) == ""
  expect broken_rule("bo", db => { db.meeting = meeting }).contains(rule)
  expect broken_in_meeting("cleo", :chair, db => end_meeting(edit db)) == ""
  expect broken_in_meeting("bo", db => end_meeting(edit db)).contains(rule)
  expect broken_in_meeting("cleo", :chair, db => { db.meeting = another }).contains(rule)
}

test "only a chair checks someone else in or out" {
  rule = "someone else in or out"
  expect broken_in_meeting("bo", db => db.room.remove("bo")) == ""
  expect broken_in_meeting("cleo", :chair, db => db.room.remove("bo")) == ""
  expect broken_in_meeting("ann", db => db.room.remove("bo")).contains(rule)
  expect broken_in_meeting("ann", db => db.room.put("di", CheckIn {})).contains(rule)
}

// Hashing one needs an open store.
fn a_password() -> members.PasswordHash {
  with Fs, Disk, FileInfo, FileControl = system.FakeDisk.new() {
    with saved_state.Store = database.open(store_options) {
      members.hash_password("a-password", database)
    }
  }
}

test "only a member of the club is checked in, and only during a meeting" {
  (role, has_accepted, is_disabled) = (each(Role.all), each(true, false), each(true, false))
  var tx = saved_state.fake_tx("eve", Moment.epoch(), Role.admin.rank())
  password = if has_accepted { a_password() } else { members.no_password() }

  di = members.add_account(edit tx, "di", password, database)
  members.set_role(edit tx, di.id, role.rank(), members.allowed_by_app(), database)
  if is_disabled {
    members.disable(edit tx, di.id, members.allowed_by_app(), database)
  }

  before = State { meeting: each(some(meeting), none) }
  var after = copy before
  after.room.put(di.id, CheckIn {})
  saved_state.run_rules(before, after, edit tx)
  expect (tx.broken_rule is none)
    == (role is not :newcomer and has_accepted and not is_disabled and before.meeting is not none)
}

test "ending a meeting empties the room" {
  expect broken_in_meeting("cleo", :chair, db => { db.meeting = none }).contains("room is empty")
}

// ## Listeners

// Bo's talk "3", which was opened before Cleo came.
const heard_talk = Talk { ..open_talk, speaker_id: "bo", habit_ids: [], listener_ids: ["ann"] }

fn broken_in_talk(user_id: Str, role: Role = :member, make_edit: fn(edit State)) -> Text {
  var before = meeting_state()
  before.talks.put("3", heard_talk)
  broken_from(before, user_id, role, make_edit)
}

fn heard_by(listener_ids: List<Text>?) -> Talk { Talk { ..heard_talk, listener_ids } }

fn advice_by(listener_id: Str) -> Private<Card> {
  Private(listener_id, Card { lines: [], advice: "Smile." })
}

test "a meeting's talk opens with everyone else in the room as its listeners" {
  (rule, right) = ("everyone else in the room", heard_by(["ann", "cleo"]))
  expect broken_in_meeting("cleo", :chair, db => db.talks.put("3", right)) == ""
  wrong: List<Talk> = [
    heard_by(none),
    heard_by(["ann"]),
    heard_by(["ann", "bo", "cleo"]),
    heard_by(["ann", "cleo", "di"]),
    Talk { ..heard_by(["ann", "bo", "cleo"]), speaker_id: "ed" },
  ]
  for talk in wrong {
    expect broken_in_meeting("cleo", :chair, db => db.talks.put("3", talk)).contains(rule)
  }

  expect broken_rule("cleo", :chair, db => db.talks.put("3", heard_by([]))).contains(rule)
}

test "nobody stops being a listener, and a new one is in the room and isn't the speaker" {
  (rule, joined) = ("stops being a listener", heard_by(["ann", "cleo"]))
  expect broken_in_talk("cleo", :chair, db => db.talks.put("3", joined)) == ""
  expect broken_in_talk("cleo", db => db.talks.put("3", joined)).contains("only a chair")
  wrong: List<Talk> = [
    heard_by(none),
    heard_by([]),
    heard_by(["cleo"]),
    heard_by(["ann", "ann"]),
    heard_by(["ann", "bo"]),
    heard_by(["ann", "di"]),
  ]
  for talk in wrong {
    expect broken_in_talk("cleo", :chair, db => db.talks.put("3", talk)).contains(rule)
  }

  // A talk that belongs to no meeting can't join one.
  adopted = Talk { ..open_talk, listener_ids: ["bo"] }
  expect broken_in_talk("cleo", :chair, db => db.talks.put("2", adopted)).contains(rule)
}

test "a closed talk gains no listeners" {
  var before = meeting_state()
  before.talks.put("3", Talk { ..heard_talk, is_open: false })
  joined = Talk { ..heard_by(["ann", "cleo"]), is_open: false }
  expect broken_from(before, "cleo", :chair, db => db.talks.put("3", joined))
    .contains("once closed stays")
}

test "a meeting isn't ended while one of its talks is open" {
  expect broken_in_talk("cleo", :chair, db => end_meeting(edit db)).contains("isn't ended")
}

test "only its listeners mark a meeting's talk" {
  expect broken_in_talk("ann", db => db.cards.put(("3", "ann"), advice_by("ann"))) == ""
  expect broken_in_talk("cleo", :chair, db => db.cards.put(("3", "cleo"), advice_by("cleo")))
    .contains("only its listeners")
}

// ## Passes

test "a pass comes from a listener who has no card in, while their talk is open" {
  rule = "a pass comes from"
  expect broken_in_talk("ann", db => db.passes.put(("3", "ann"), Pass {})) == ""
  expect broken_in_talk("cleo", :chair, db => db.passes.put(("3", "ann"), Pass {})).contains(rule)
  for (talk_id, id) in [("3", "bo"), ("3", "cleo"), ("2", "cleo"), ("missing", "ann")] {
    expect broken_in_talk(id, db => db.passes.put((talk_id, id), Pass {})).contains(rule)
  }

  var before = meeting_state()
  before.talks.put("3", Talk { ..heard_talk, is_open: each(true, false) })
  if before.talks.get("3")?.is_open == true { before.cards.put(("3", "ann"), advice_by("ann")) }
  expect broken_from(before, "ann", :member, db => db.passes.put(("3", "ann"), Pass {}))
    .contains(rule)
}

test "a pass ends with its listener's card, and otherwise lasts while its talk is open" {
  rule = "a pass ends with"
  key: (Text, Text) = ("3", "ann")
  var before = meeting_state()
  before.talks.put("3", heard_talk)
  before.passes.put(key, Pass {})
  expect broken_from(before, "ann", :member, db => db.cards.put(key, advice_by("ann")))
    .contains(rule)
  expect broken_from(before, "cleo", :chair, db => db.passes.remove(key)).contains(rule)

  replaced = broken_from(before, "ann", :member, db => {
    db.cards.put(key, advice_by("ann"))
    db.passes.remove(key)
  })

  expect replaced == ""
}
