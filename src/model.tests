// Plays generated meetings on the server and on a plain model of NOTES.md, and compares them after
// every step. The rules on saved rows would allow a server that refused a fair call, and this
// doesn't.
import calls { Edit, Seen }
import server/scenarios { kill, Reply, start, TestClient }
import ../share/streaks { Mark }
import ./cards { Answer, Answers }
import ./chairing
import ./club
import ./habits
import ./main { play }
import ./meetings
import ./people
import ./reports
import ./scene_people { invited, signed_in }
import ./talks

// With so few of each, the steps often meet.
type Who = ann | bo | di
type Speaker = Int where 0 <= it < 2
type Pick = Int where 0 <= it < 4

type Step =
  | choose(Speaker, name: Pick)
  | set_aside(Speaker, habit: Pick)
  | resume(Speaker, habit: Pick)
  | remove(Speaker, habit: Pick)
  | open(Speaker)
  | hand_in(Speaker, listener: Who, marks: (Mark, Mark, Mark))
  | take_back(Speaker, listener: Who)
  | close(Speaker)
  | cancel(Speaker)
  | give_talk(Speaker, second_mark: Mark)  // Without this, few meetings would reach a cure.
  | start_meeting
  | end_meeting
  | check_in(Who, by_chair: Bool)
  | check_out(Who, by_chair: Bool)
  | leave_club_and_return(Who)
  | add_listener(Speaker, listener: Who)
  | pass(Speaker, listener: Who)
  | restart

type Steps = List<Step> where it.size <= 40

type Status = practicing | set_aside | cured

data ModelHabit {
  id: Text,
  name: Text,
  status: Status = :practicing,
  streak: Int = 0,
  tips: List<Text> = [],
}

// `cards` has a place for each of the three members.
data ModelTalk {
  id: Text,
  habit_ids: List<Text>,
  is_open: Bool = true,
  cards: List<Answers?> = [none, none, none],
  listeners: Set<Text>? = none,  // by name, for a meeting's talk
  passes: Set<Text> = Set(),
}

data ModelMember {
  client: TestClient,
  id: Text,
  habits: List<ModelHabit> = [],
  talks: List<ModelTalk> = [],
}

// `room` has names, and is none between meetings.
data Model { chair: TestClient, members: List<ModelMember>, room: Set<Text>? = none }

test "the server agrees with a plain model of the club" (begins_in_meeting: Bool, steps: Steps)
    with scenarios {
  set_time_limit(5m)
  play(() => {
    members = Who.all.map(who => {
      (client, id) = invited(who.name)
      ModelMember { client, id }
    })

    var model = Model { chair: signed_in("admin"), members }
    warm_up: List<Step> = [:choose(0, 0), :choose(0, 1), :choose(1, 0), :give_talk(0, :absent)]
    gathering: List<Step> = if begins_in_meeting {
      [:start_meeting, :check_in(:bo, false), :open(0), :check_in(:di, true)]
    } else {
      []
    }

    for step in warm_up + gathering + steps {
      model.play_step(step)
      for member in model.members { member.compare() }
      model.compare_meeting()
      model.compare_cards_given()
    }
  })
}

// Expects a call to be accepted just when it's fair, and returns whether it was.
fn is_accepted(reply: Reply, is_fair: Bool) -> Bool {
  expect if is_fair { reply.status() == 200 } else { reply.status() is 400 | 403 }
  is_fair
}

fn Model.play_step(edit self, step: Step) {
  match step {
    :choose(owner, name) => @members[owner].choose("Habit {name}")
    :set_aside(owner, habit) => @members[owner].set_aside(habit)
    :resume(owner, habit) => @members[owner].resume(habit)
    :remove(owner, habit) => @members[owner].remove(habit)
    :open(speaker) => @members[speaker].open(@chair, edit @room)
    :hand_in(speaker, listener, (first, second, third)) => {
      client = copy @members[Int(listener)].client
      @members[speaker].receive_card(listener, client, [first, second, third])
    }
    :take_back(speaker, listener) => {
      client = copy @members[Int(listener)].client
      @members[speaker].lose_card(listener, client)
    }
    :close(speaker) => @members[speaker].close(@chair)
    :cancel(speaker) => @members[speaker].cancel(@chair)
    :give_talk(speaker, second_mark) => {
      @play_step(:check_in(:di, false))
      @play_step(:open(speaker))
      @play_step(:add_listener(speaker, :di))
      @play_step(:hand_in(speaker, :di, (:absent, second_mark, :absent)))
      @play_step(:close(speaker))
    }
    :start_meeting => @start_meeting()
    :end_meeting => @end_meeting()
    :check_in(who, by_chair) => @check_in(who, by_chair)
    :check_out(who, by_chair) => @check_out(who, by_chair)
    :leave_club_and_return(who) => @leave_club_and_return(who)
    :add_listener(speaker, listener) => {
      (id, is_here) = (copy @members[Int(listener)].id, @room?.has(listener.name) == true)
      @members[speaker].add_listener(@chair, listener, id, is_here)
    }
    :pass(speaker, listener) => {
      client = copy @members[Int(listener)].client
      @members[speaker].receive_pass(listener, client)
    }
    :restart => {
      kill()
      start([])
    }
  }
}

// ## Habits

fn ModelMember.practiced(self) -> List<ModelHabit> {
  @habits.filter(habit => habit.status is :practicing)
}

fn ModelMember.has_room_for(self, name: Str) -> Bool {
  @practiced().size < 3 and @practiced().all(habit => habit.name != name)
}

fn ModelMember.choose(edit self, name: Str) {
  reply = @client.post_call(Server.habits.choose(name, ""))
  if is_accepted(reply, @has_room_for(name)) {
    @habits.push(ModelHabit { id: reply.text_at(""), name })
  }
}

fn ModelMember.set_aside(edit self, index: Int) {
  habit = copy @habits.get(index) else return
  if is_accepted(@client.post_call(Server.habits.set_aside(habit.id)), habit.status is not :cured) {
    @habits[index].status = :set_aside
  }
}

fn ModelMember.resume(edit self, index: Int) {
  habit = copy @habits.get(index) else return
  is_fair =
    habit.status is :practicing or (habit.status is :set_aside and @has_room_for(habit.name))
  if is_accepted(@client.post_call(Server.habits.resume(habit.id)), is_fair) {
    @habits[index].status = :practicing
  }
}

fn ModelMember.remove(edit self, index: Int) {
  habit = copy @habits.get(index) else return
  is_fair = not @talks.any(talk => talk.habit_ids.has(habit.id))
  if is_accepted(@client.post_call(Server.habits.remove(habit.id)), is_fair) {
    _ = @habits.remove(index)
  }
}

// ## Meetings

fn Model.start_meeting(edit self) {
  if is_accepted(@chair.post_call(Server.chairing.start_meeting()), @room is none) {
    @room = Set.of([Text("Admin")])
  }
}

fn Model.end_meeting(edit self) {
  began_at = @chair.send(Server.meetings.current())?.began_at else Moment.epoch()
  is_busy = @members.any(it => it.talks.any(talk => talk.is_open and talk.listeners is not none))
  reply = @chair.post_call(Server.chairing.end_meeting(Seen.of(began_at)))
  if is_accepted(reply, @room is not none and not is_busy) { @room = none }
}

fn Model.check_in(edit self, who: Who, by_chair: Bool) {
  member = @members[Int(who)]
  reply = if by_chair {
    @chair.post_call(Server.chairing.check_in(member.id))
  } else {
    member.client.post_call(Server.meetings.check_in())
  }

  _ = is_accepted(reply, @room is not none)
  if edit @room is some(room) { room.add(who.name) }
}

fn Model.check_out(edit self, who: Who, by_chair: Bool) {
  member = @members[Int(who)]
  if by_chair {
    @chair.send(Server.chairing.check_out(member.id))
  } else {
    member.client.send(Server.meetings.check_out())
  }

  if edit @room is some(room) { _ = room.swap_remove(who.name) }
}

fn Model.leave_club_and_return(edit self, who: Who) {
  @chair.send(Server.people.set_role(@members[Int(who)].id, :newcomer))
  @chair.send(Server.people.let_in(@members[Int(who)].id))
  if edit @room is some(room) { _ = room.swap_remove(who.name) }
}

// ## Talks
// Each step is about the speaker's latest talk, even if that's closed.

fn ModelMember.open(edit self, chair: TestClient, edit room: Set<Text>?) {
  reply = chair.post_call(Server.chairing.open(@id, "Bees"))
  if not is_accepted(reply, not @talks.any(talk => talk.is_open)) { return }
  var talk = ModelTalk { id: reply.text_at(""), habit_ids: @practiced().map(habit => habit.id) }
  if edit room is some(present) {
    _ = present.swap_remove(@client.name)
    talk.listeners = copy present
    present.add(@client.name)
  }

  @talks.push(talk)
}

fn ModelTalk.takes_cards_from(self, listener: Who, speaker: TestClient) -> Bool {
  @is_open
    and if @listeners is some(names) {
      names.has(listener.name)
    } else {
      listener.name != speaker.name
    }
}

fn ModelMember.add_listener(edit self, chair: TestClient, listener: Who, id: Str, is_here: Bool) {
  if @talks.is_empty() { return }
  edit talk = @talks[@talks.size - 1]
  is_fair = talk.is_open
    and talk.listeners is some(known)
    and (known.has(listener.name) or (is_here and id != @id))
  if is_accepted(chair.post_call(Server.chairing.add_listener(talk.id, id)), is_fair) {
    if edit talk.listeners is some(names) { names.add(listener.name) }
  }
}

fn ModelMember.receive_pass(edit self, listener: Who, client: TestClient) {
  if @talks.is_empty() { return }
  edit talk = @talks[@talks.size - 1]
  is_fair = talk.is_open
    and talk.listeners?.has(listener.name) == true
    and talk.cards[Int(listener)] is none
  if is_accepted(client.post_call(Server.cards.pass(talk.id)), is_fair) {
    talk.passes.add(listener.name)
  }
}

fn ModelTalk.answers_of(self, listener: Who) -> Answers {
  @cards[Int(listener)] else Answers { lines: @habit_ids.map(habit_id => Answer { habit_id }) }
}

fn ModelMember.receive_card(edit self, listener: Who, client: TestClient, marks: [Mark]) {
  if @talks.is_empty() { return }
  words = "{listener.name} on talk {@talks.size}"
  edit talk = @talks[@talks.size - 1]
  lines = List.filled_by(talk.habit_ids.size, i => Answer {
    habit_id: talk.habit_ids[i],
    mark: marks[i],
    tip: "{words}, line {i}",
  })

  answers = Answers { lines, advice: words }
  reply =
    client.post_call(Server.cards.hand_in(talk.id, Edit.of(talk.answers_of(listener), answers)))
  if is_accepted(reply, talk.takes_cards_from(listener, @client)) {
    talk.cards[Int(listener)] = answers
    _ = talk.passes.swap_remove(listener.name)
  }
}

fn ModelMember.lose_card(edit self, listener: Who, client: TestClient) {
  if @talks.is_empty() { return }
  edit talk = @talks[@talks.size - 1]
  reply = client.post_call(Server.cards.take_back(talk.id, Seen.of(talk.answers_of(listener))))
  if is_accepted(reply, talk.takes_cards_from(listener, @client)) {
    talk.cards[Int(listener)] = none
  }
}

fn ModelMember.cancel(edit self, chair: TestClient) {
  talk = copy @talks.last() else return
  is_fair = talk.is_open and talk.cards.all(card => card is none)
  if is_accepted(chair.post_call(Server.chairing.cancel(talk.id)), is_fair) { _ = @talks.pop() }
}

// The server works a streak out afresh each time. This keeps a running count instead.
fn ModelMember.close(edit self, chair: TestClient) {
  talk = copy @talks.last() else return
  if not is_accepted(chair.post_call(Server.chairing.close(talk.id)), talk.is_open) { return }
  @talks[@talks.size - 1].is_open = false
  for edit habit in @habits {
    position = talk.habit_ids.find(habit.id) else continue
    var absent = 0, present = 0
    for listener in Who.all {
      card = talk.cards[Int(listener)] else continue
      line = card.lines[position]
      if line.mark == :absent { absent += 1 }
      if line.mark == :present { present += 1 }
      habit.tips.push("{listener.name}: {line.tip}")
    }

    if absent + present > 0 {
      habit.streak = if absent > present { habit.streak + 1 } else { 0 }
    }

    if habit.streak == 3 { habit.status = :cured }
  }
}

// ## Reading back

const everyone: List<Text> = ["Admin", "ann", "bo", "di"]

fn names_of(people: [meetings.Attendee]) -> List<Text> { people.map(person => person.name) }

fn Model.compare_meeting(self) {
  present = everyone.filter(name => @room?.has(name) == true)
  expect @chair.send(Server.meetings.current()).map(shown => names_of(shown.room))
    == @room.map(_ => copy present)

  for speaker in @members {
    talk = speaker.talks.last() else continue
    shown = @chair.send(Server.talks.one(talk.id))
    expect shown.card_count == talk.cards.count(card => card is not none)
    expect shown.listener_count == talk.listeners?.size
    if talk.is_open and talk.listeners is some(listeners) {
      writers = Who.all.filter(who => talk.cards[Int(who)] is not none).map(who => Text(who.name))
      expect shown.waiting_for.map(people => names_of(people)) == present.filter(
        name => listeners.has(name) and not writers.has(name) and not talk.passes.has(name)
      )
      expect names_of(shown.latecomers)
        == present.filter(name => not listeners.has(name) and name != speaker.client.name)
    } else {
      expect shown.waiting_for is none and shown.latecomers.is_empty()
    }

    for who in Who.all {
      own = @members[Int(who)].client.send(Server.talks.one(talk.id))
      expect own.waiting_for is none and own.latecomers.is_empty()
      expect own.has_my_pass == (talk.is_open and talk.passes.has(who.name))
      expect (own.is_open and own.am_listener) == talk.takes_cards_from(who, speaker.client)
    }
  }
}

fn Model.compare_cards_given(self) {
  closed = @members.flat_map(speaker => speaker.talks.filter(talk => not talk.is_open))
  given = Who.all.map(who => closed.count(talk => talk.cards[Int(who)] is not none))
  for reader in [copy @chair] + @members.map(member => member.client) {
    expect reader.send(Server.club.profiles()).map(profile => profile.cards_given) == [0] + given
  }
}

fn ModelMember.compare(self) {
  shown = @client.send(Server.habits.mine()).map(habit => ModelHabit {
    id: habit.id,
    name: habit.name,
    status: match habit.status {
      :practicing => :practicing
      :set_aside => :set_aside
      :cured(_) => :cured
    },
    streak: habit.latest?.streak else 0,
    tips: @client.send(Server.habits.one(habit.id)).rounds
      .flat_map(round => round.tips.map(tip => "{tip.author}: {tip.text}")),
  })

  expect shown == @habits

  closed = @talks.filter(talk => not talk.is_open).reversed()
  page = @client.send(Server.reports.mine(none))
  expect page.reports.size == min(10, closed.size)
  for i, report in page.reports {
    expect report.talk.id == closed[i].id
    expect report.advice.map(remark => remark.text)
      == closed[i].cards.filter_map(card => card?.advice)
  }
}
