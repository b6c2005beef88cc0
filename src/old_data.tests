// Data from before names were kept apart and senders were recorded, which the app can't make now.
import calls
import server/members
import server/password_reset
import server/saved_state
import server/scenarios { checkpoint }
import server/store
import ./account { mailed_code, signed_in }
import ./cards { Answers }
import ./chairing
import ./invitations { accept }
import ./main { play_on_old_data }
import ./names { rename }
import ./people { id_of, invited }
import ./roles { Role }
import ./state { store_options }

with scenarios

type OldState { names: store.Table<Text, Text> = store.Table() }

OldState is store.Tables

OldState is saved_state.Stored {
  keeps_members = true
  keeps_jobs = true

  fn rules(_before: OldState, _after: OldState, edit _tx: saved_state.Tx) {}
}

const old_database = saved_state.Database<OldState>.new()

// Saves the first admin, who has invited each of these addresses as a member, under that name.
pub fn save_old_data(people: [(Text, Text)]) {
  with saved_state.Store = old_database.open(store_options) {
    members.add_admin_from_env_with(
      "ADMIN_EMAIL",
      "ADMIN_PASSWORD",
      old_database,
      Role.admin.rank(),
      (draft, admin) => {
        draft.state.names.insert(admin.id, "Admin")
        for (address, name) in people {
          (email, by_app) = ("{address}@example.com", members.allowed_by_app())
          person = password_reset.invite(edit draft.tx, email, by_app, old_database)
          members.set_role(edit draft.tx, person.id, Role.member.rank(), by_app, old_database)
          draft.state.names.insert(person.id, name)
        }
      },
    )

    old_database.close()
  }
}

test "two members who already share a name can do all that they could before" {
  play_on_old_data([("one", "Sam"), ("two", "Sam")], codes => {
    expect codes.all(code => accept(code))
    (admin, sams) = (signed_in("admin"), [signed_in("one"), signed_in("two")])
    talk = admin.send(Server.chairing.open(id_of(admin, "admin"), "Hello"))
    card = calls.Edit.of(Answers { lines: [] }, Answers { lines: [], advice: "Smile." })
    for sam in sams { _ = sam.send(Server.cards.hand_in(talk, card)) }

    id = id_of(admin, "one")
    admin.send(Server.people.set_role(id, :chair))
    expect sams[0].send(Server.account.is_chair())
    admin.send(Server.people.set_role(id, :member))
    expect rename(sams[0], "SAM").status() == 200
    for is_disabled in [true, false] { admin.send(Server.people.set_disabled(id, is_disabled)) }
    expect signed_in("one").send(Server.account.my_name()) == "SAM"
  })
}

test "an old invitation outlasts whoever sent it, and can be sent again under a shared name" {
  play_on_old_data([("one", "Sam"), ("two", "Sam")], codes => {
    ((eve, _), since) = (invited("eve", :admin), checkpoint())
    eve.send(Server.people.set_disabled(id_of(eve, "admin"), true))
    eve.send(Server.people.invite("Sam", "two@example.com", :member))
    expect accept(codes[0]) and accept(mailed_code("two", since))
  })
}
