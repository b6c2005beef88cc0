// Plays a scene on data that an earlier release saved. Its `people` are each an address and a name.
import error
import server/members
import server/password_reset
import server/private_rows { Private }
import server/saved_state { Tx }
import server/scenarios { checkpoint, start }
import server/store
import ./main { play_upgrade }
import ./roles { Role }
import ./rows { Card, Habit, Slot }
import ./scene_people { accept, mailed_code }
import ./state { store_options }

pub data OldTalk {
  speaker_id: Text,
  title: Text,
  habit_ids: List<Text>,
  opened_at: Moment,
  is_open: Bool = true,
}

// It's from before there were meetings, invitations' senders, former members or an index of cards.
pub data OldState {
  names: store.Table<Text, Text> = store.Table(),
  habits: store.Table<Text, Habit> = store.Table(),
  lineup: store.Table<Text, Slot> = store.Table(),
  talks: store.Table<Text, OldTalk> = store.Table(),
  cards: store.Table<(Text, Text), Private<Card>> = store.Table(),
}

pub OldState is store.Tables

pub OldState is saved_state.Stored {
  keeps_members = true
  keeps_jobs = true

  fn rules(_before: OldState, _after: OldState, edit _tx: Tx) {}
}

pub const old_database = saved_state.Database<OldState>.new()

// These people are members.
pub fn play_on_old_data(people: [(Text, Text)], scene: fn()) {
  play_on_old_invitations(people, codes => {
    expect codes.all(code => accept(code))
    scene()
  })
}

// These people haven't accepted yet. The scene is passed their codes.
pub fn play_on_old_invitations(people: [(Text, Text)], scene: fn([Text])) {
  play_upgrade(() => save(people, (_, _, _) => {}), () => scene(start_with_codes(people)))
}

// Ann, Bo and Di are members. `add_rows` saves what else there is, and is given their ids by
// address.
pub fn play_on_old_club(
  add_rows: concurrent fn(edit OldState, edit Tx, Map<Text, Text>) fails error.Error,
  scene: fn(),
) {
  people: List<(Text, Text)> = [("ann", "ann"), ("bo", "bo"), ("di", "di")]
  play_upgrade(
    () => save(people, add_rows),
    () => {
      expect start_with_codes(people).all(code => accept(code))
      scene()
    },
  )
}

// Starts today's server, which mails the old invitations.
fn start_with_codes(people: [(Text, Text)]) -> List<Text> {
  since = checkpoint()
  start([])
  people.map(((address, _)) => mailed_code(address, since))
}

// Saves the first admin, who has invited each of these people as a member.
fn save(
  people: [(Text, Text)],
  add_rows: fn(edit OldState, edit Tx, Map<Text, Text>) fails error.Error,
) {
  with saved_state.Store = old_database.open(store_options) {
    members.add_admin_from_env_with(
      "ADMIN_EMAIL",
      "ADMIN_PASSWORD",
      old_database,
      Role.admin.rank(),
      (draft, admin) => {
        draft.state.names.insert(admin.id, "Admin")
        var ids = Map<Text, Text>()
        for (address, name) in people {
          (email, by_app) = ("{address}@example.com", members.allowed_by_app())
          person = password_reset.invite(edit draft.tx, email, by_app, old_database)
          members.set_role(edit draft.tx, person.id, Role.member.rank(), by_app, old_database)
          draft.state.names.insert(person.id, name)
          ids[address] = person.id
        }

        add_rows(edit draft.state, edit draft.tx, ids)
      },
    )

    old_database.close()
  }
}
