// Plays generated changes to accounts on the server and on a plain model of NOTES.md, and compares
// them after every step.
import server/scenarios { checkpoint, kill, Reply, start, TestClient }
import ./main { play }
import ./people
import ./roles { Role }
import ./scene_people { accept, id_of, joined, mailed_code, rename, signed_in }

// Each is an address. With so few, the steps often meet. `admin` is never changed.
type Who = eve | cleo | fay | gus | hal
type Actor = admin | eve | cleo | fay

// `plain` is the name with its case, spacing and invisible characters ignored, worked out by hand.
table Name  | typed: Str            | plain: Str {
  eve       | "eve"                 | "eve"
  cleo      | "cleo"                | "cleo"
  loud_cleo | " cLEO "              | "cleo"
  sly_cleo  | "Cl\u{ad}eo \u{200b}" | "cleo"
  fay       | "fay"                 | "fay"
  gus       | "gus"                 | "gus"
  hal       | "hal"                 | "hal"
  jo        | "Jo K"                | "jo k"
  wide_jo   | "jo\u{a0} k"          | "jo k"
  ipek      | "İpek"                | "ipek"
  loud_ipek | "IPEK"                | "ipek"
  admin     | "Admin"               | "admin"
}

type Step =
  | invite(Actor, Who, Name, Role)
  | join(Who)
  | rename(Who, Name)
  | let_in(Actor, Who)
  | turn_away(Actor, Who)
  | accept(Who)
  | withdraw(Actor, Who)
  | set_role(Actor, Who, Role)
  | set_disabled(Actor, Who, Bool)
  | restart

type Steps = List<Step> where it.size <= 30

// `sender` is none once they've accepted.
data Account { id: Text, name: Name, role: Role, is_disabled: Bool = false, sender: Text? = none }

data Model {
  admin: TestClient,
  accounts: Map<Text, Account>,

  // The last link that was mailed to each address, and whether it should still work.
  links: Map<Text, (Text, Bool)> = Map(),
}

test "the server agrees with a plain model of the accounts" (steps: Steps) with scenarios {
  set_time_limit(5m)
  play(() => {
    admin = signed_in("admin")
    var model = Model { admin, accounts: Map() }
    model.accounts["admin"] = Account { id: id_of(admin, "admin"), name: :admin, role: :admin }
    warm_up: List<Step> = [
      :invite(:admin, :eve, :eve, :admin),
      :accept(:eve),
      :invite(:eve, :cleo, :cleo, :chair),
      :accept(:cleo),
      :invite(:eve, :fay, :fay, :admin),
      :invite(:cleo, :gus, :gus, :member),
      :join(:hal),
    ]

    for step in warm_up + steps + Who.all.map(who => Step.accept(who)) {
      model.play_step(step)
      model.compare()
    }
  })
}

fn Model.play_step(edit self, step: Step) {
  match step {
    :invite(by, who, name, role) => @invite(by.name, who.name, name, role)
    :join(who) => @join(who.name)
    :rename(who, name) => @rename(who.name, name)
    :let_in(by, who) => @let_in(by.name, who.name)
    :turn_away(by, who) => @turn_away(by.name, who.name)
    :accept(who) => @accept(who.name)
    :withdraw(by, who) => @withdraw(by.name, who.name)
    :set_role(by, who, role) => @set_role(by.name, who.name, role)
    :set_disabled(by, who, is_disabled) => @set_disabled(by.name, who.name, is_disabled)
    :restart => {
      kill()
      start([])
    }
  }
}

// Expects a call to be accepted just when it's fair, and returns whether it was.
fn is_accepted(reply: Reply, is_fair: Bool) -> Bool {
  expect if is_fair { reply.status() == 200 } else { reply.status() is 400 | 403 | 409 }
  is_fair
}

// This is none for someone who can't sign in.
fn Model.client(self, who: Str) -> TestClient? {
  account = try @accounts.get(who)
  if account.is_disabled or account.sender is not none { none } else { signed_in(who) }
}

fn Model.is_admin(self, who: Str) -> Bool { @accounts[who].role is :admin }

fn Model.may_change(self, by: Str, who: Str) -> Bool {
  (@is_admin(by) and by != who)
    or (@accounts[by].role is :chair and @accounts[who].role is :newcomer | :member)
}

fn Model.is_free(self, who: Str, name: Name) -> Bool {
  @accounts.all((other, it) => other == who or it.role is :newcomer or it.name.plain != name.plain)
}

fn Model.join(edit self, who: Str) {
  if @accounts.has(who) { return }
  _ = joined(who)
  name = Name.from_name(who) else panic("each address is also a name")
  @accounts[who] = Account { id: id_of(@admin, who), name, role: :newcomer }
}

fn Model.rename(edit self, who: Str, name: Name) {
  client = @client(who) else return
  is_fair = @accounts[who].role is :newcomer or @is_free(who, name)
  if is_accepted(rename(client, name.typed), is_fair) { @accounts[who].name = name }
}

fn Model.is_staff(self, who: Str) -> Bool { @accounts[who].role is :chair | :admin }

fn Model.let_in(edit self, by: Str, who: Str) {
  (client, account) = (@client(by) else return, copy @accounts.get(who) else return)
  is_waiting = account.role is :newcomer
  is_fair =
    @is_staff(by) and (not is_waiting or (not account.is_disabled and @is_free(who, account.name)))
  if is_accepted(client.post_call(Server.people.let_in(account.id)), is_fair) and is_waiting {
    @accounts[who].role = :member
  }
}

fn Model.turn_away(edit self, by: Str, who: Str) {
  (client, account) = (@client(by) else return, copy @accounts.get(who) else return)
  is_fair = @is_staff(by) and account.role is :newcomer
  if is_accepted(client.post_call(Server.people.turn_away(account.id)), is_fair) {
    @accounts[who].is_disabled = true
    @end_link(who)
  }
}

fn Model.invite(edit self, by: Str, who: Str, name: Name, role: Role) {
  (client, since) = (@client(by) else return, checkpoint())
  may_give = @is_admin(by) or (@accounts[by].role is :chair and role is :member)
  is_fair = may_give and @is_free(who, name) and match @accounts.get(who) {
    some(known) => known.sender is not none and not known.is_disabled and @may_change(by, who)
    none => true
  }

  reply = client.post_call(Server.people.invite(name.typed, "{who}@example.com", role))
  if is_accepted(reply, is_fair) {
    @accounts[who] = Account { id: id_of(@admin, who), name, role, sender: by }
    @links[who] = (mailed_code(who, since), true)
  }
}

fn Model.accept(edit self, who: Str) {
  (code, works) = copy @links.get(who) else return
  expect accept(code) == works
  if works {
    @accounts[who].sender = none
    _ = @links.swap_remove(who)
  }
}

fn Model.end_link(edit self, who: Str) {
  if edit @links.get(who) is some(link) { link.1 = false }
}

fn Model.remove(edit self, who: Str) {
  _ = @accounts.swap_remove(who)
  @end_link(who)
}

fn Model.end_invitations_from(edit self, sender: Str) {
  for who in @accounts.keys() {
    if @accounts[who].sender == sender { @remove(who) }
  }
}

fn Model.withdraw(edit self, by: Str, who: Str) {
  (client, account) = (@client(by) else return, copy @accounts.get(who) else return)
  is_fair = @may_change(by, who) and account.sender is not none
  if is_accepted(client.post_call(Server.people.withdraw(account.id)), is_fair) { @remove(who) }
}

fn Model.set_role(edit self, by: Str, who: Str, role: Role) {
  (client, account) = (@client(by) else return, copy @accounts.get(who) else return)
  is_fair =
    @is_admin(by) and @may_change(by, who) and (role is :newcomer or @is_free(who, account.name))
  if is_accepted(client.post_call(Server.people.set_role(account.id, role)), is_fair) {
    @accounts[who].role = role
    if Int(role) < Int(account.role) { @end_invitations_from(who) }
  }
}

fn Model.set_disabled(edit self, by: Str, who: Str, is_disabled: Bool) {
  (client, account) = (@client(by) else return, copy @accounts.get(who) else return)
  reply = client.post_call(Server.people.set_disabled(account.id, is_disabled))
  if not is_accepted(reply, @may_change(by, who)) { return }
  @accounts[who].is_disabled = is_disabled
  if is_disabled {
    @end_link(who)
    @end_invitations_from(who)
  }
}

fn Model.compare(self) {
  shown = @admin.send(Server.people.list())
    .map(it => "{it.email} {it.name} {it.role.name} {it.is_invited} {it.is_disabled}")
  expected = @accounts.map((who, it) => {
    "{who}@example.com {it.name.typed} {it.role.name} {it.sender is not none} {it.is_disabled}"
  })

  expect shown.sorted() == expected.sorted()

  // Whatever the steps above allow, no two members have one name.
  held = @accounts.values().filter(it => it.role is not :newcomer).map(it => it.name.plain)
  expect Set.of(held).size == held.size
}
