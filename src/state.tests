// These tests break each rule on purpose. The mutations never do, so nothing else would notice if a
// rule were weakened or removed.

// Ann is practicing two habits. Her talk "1" is closed, and "2" is open. Both list only the first.
fn sample_state() -> State {
  var sample = State {}
  sample.habits.put("rushing", habit_of("ann"))
  sample.habits.put("swaying", habit_of("ann"))
  sample.talks.put("1", closed_talk)
  sample.talks.put("2", open_talk)
  sample
}

const open_talk = Talk {
  speaker_id: "ann",
  title: "Bees",
  habit_ids: ["rushing"],
  opened_at: Moment.epoch(),
}

const closed_talk = Talk { ..open_talk, is_open: false }

fn habit_of(owner_id: Str) -> Habit { Habit { owner_id, name: "A habit", hint: "" } }

// Returns the name of the rule that stops `user_id` from making this edit, or "" if none does.
fn broken_rule(user_id: Str, role: Role = :member, make_edit: fn(edit State)) -> Text {
  before = sample_state()
  var after = copy before, tx = saved_state.fake_tx(user_id, Moment.epoch(), role.rank())
  make_edit(edit after)
  saved_state.run_rules(before, after, edit tx)
  if tx.broken_rule is some(rule) { "{rule.text()}" } else { "" }
}

test "only a chair can set someone else's name" {
  expect broken_rule("ann", db => db.names.put("ann", "Ann")) == ""
  expect broken_rule("bo", db => db.names.put("ann", "Ann")).contains("someone else's name")
  expect broken_rule("bo", :chair, db => db.names.put("ann", "Ann")) == ""
}

test "only its owner chooses, edits or removes a habit" {
  rule = "only its owner"
  expect broken_rule("ann", db => db.habits.put("new", habit_of("ann"))) == ""
  expect broken_rule("bo", db => db.habits.put("new", habit_of("ann"))).contains(rule)
  expect broken_rule("bo", db => db.habits.remove("swaying")).contains(rule)

  set_aside = Habit { ..habit_of("ann"), status: :set_aside }
  expect broken_rule("bo", :admin, db => db.habits.put("swaying", set_aside)).contains(rule)
}

test "nobody practices more than three habits" {
  refusal = broken_rule("ann", db => {
    for id in ["third", "fourth"] { db.habits.put(id, habit_of("ann")) }
  })

  expect refusal.contains("more than three")
}

test "only a chair opens, closes or cancels a talk" {
  (rule, by_bo) = ("only a chair opens", Talk { ..open_talk, speaker_id: "bo", habit_ids: [] })
  expect broken_rule("cleo", :chair, db => db.talks.put("3", by_bo)) == ""
  expect broken_rule("bo", db => db.talks.put("3", by_bo)).contains(rule)
  expect broken_rule("ann", db => db.talks.put("2", closed_talk)).contains(rule)
  expect broken_rule("ann", db => db.talks.remove("2")).contains(rule)
}

test "a talk can't list someone else's habits" {
  by_bo = Talk { ..open_talk, speaker_id: "bo" }
  expect broken_rule("cleo", :chair, db => db.talks.put("3", by_bo))
    .contains("opens with the habits")
}

test "a talk isn't reopened, given to another speaker, or removed once it's closed" {
  rule = "only changes by being closed"
  expect broken_rule("cleo", :chair, db => db.talks.put("2", closed_talk)) == ""
  expect broken_rule("cleo", :chair, db => db.talks.remove("1")).contains(rule)

  by_bo = Talk { ..open_talk, speaker_id: "bo" }
  expect broken_rule("cleo", :chair, db => db.talks.put("2", by_bo)).contains(rule)

  reopening = broken_rule("cleo", :chair, db => {
    db.talks.put("2", closed_talk)
    db.talks.put("1", open_talk)
  })

  expect reopening.contains(rule)
}
