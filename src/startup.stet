// What main does to the saved data at each start, before it takes any call.
import server/members
import server/rules
import ./roles { Role }
import ./rows { FormerMember }
import ./state { database }

// If the role went to whoever joined first, a stranger could take over a new server. If no admin
// can sign in, a new ADMIN_EMAIL adds another, who can then disable the old ones.
pub fn add_first_admin() {
  members.add_admin_from_env_with(
    "ADMIN_EMAIL",
    "ADMIN_PASSWORD",
    database,
    Role.admin.rank(),
    (draft, admin) => { draft.state.names.insert(admin.id, "Admin") },
  )
}

// Earlier releases kept no record of who had been made a newcomer again. Only those who gave a talk
// or handed in a card have anything that's signed.
pub fn record_former_members() {
  db = database.state()
  var signers = Set<Text>()
  for row in db.talks.all_by(it => it.speaker) { signers.add(row.walk_key()) }
  for row in db.cards.all() { signers.add(row.key().1) }
  missed = database.members().list().items.filter(person => {
    person.role == Role.newcomer.rank()
      and signers.has(person.id)
      and not db.former_members.has(person.id)
  })

  if missed.is_empty() { return }
  database.change(rules.no_caller(), (state, _) => {
    for person in missed { state.former_members.put(person.id, FormerMember {}) }
  })
}
