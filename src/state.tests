// These tests break each rule on purpose. The mutations never do, so nothing else would notice if a
// rule were weakened or removed.

// Ann is practicing two habits.
fn sample_state() -> State {
  var sample = State {}
  sample.habits.put("rushing", habit_of("ann"))
  sample.habits.put("swaying", habit_of("ann"))
  sample
}

fn habit_of(owner_id: Str) -> Habit { Habit { owner_id, name: "A habit", hint: "" } }

// Returns the name of the rule that stops `user_id` from making this edit, or "" if none does.
fn broken_rule(user_id: Str, role: Role = :member, make_edit: fn(edit State)) -> Text {
  before = sample_state()
  var after = copy before, tx = saved_state.fake_tx(user_id, Moment.epoch(), role.rank())
  make_edit(edit after)
  saved_state.run_rules(before, after, edit tx)
  if tx.broken_rule is some(rule) { "{rule.text()}" } else { "" }
}

test "only a chair can set someone else's name" {
  expect broken_rule("ann", db => db.names.put("ann", "Ann")) == ""
  expect broken_rule("bo", db => db.names.put("ann", "Ann")).contains("someone else's name")
  expect broken_rule("bo", :chair, db => db.names.put("ann", "Ann")) == ""
}

test "only its owner chooses, edits or removes a habit" {
  rule = "only its owner"
  expect broken_rule("ann", db => db.habits.put("new", habit_of("ann"))) == ""
  expect broken_rule("bo", db => db.habits.put("new", habit_of("ann"))).contains(rule)
  expect broken_rule("bo", db => db.habits.remove("swaying")).contains(rule)

  set_aside = Habit { ..habit_of("ann"), status: :set_aside }
  expect broken_rule("bo", :admin, db => db.habits.put("swaying", set_aside)).contains(rule)
}

test "nobody practices more than three habits" {
  refusal = broken_rule("ann", db => {
    for id in ["third", "fourth"] { db.habits.put(id, habit_of("ann")) }
  })

  expect refusal.contains("more than three")
}
