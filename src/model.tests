// Plays generated meetings on the server and on a plain model of NOTES.md, and compares them after
// every step. The rules on saved rows would allow a server that refused a fair call, and this
// doesn't.
import calls { Edit, Seen }
import server/scenarios { kill, Reply, start, TestClient }
import ../share/streaks { Mark }
import ./account { signed_in }
import ./cards { Answer, Answers }
import ./chairing
import ./habits
import ./main { play }
import ./people { invited }
import ./reports

// With so few of each, the steps often meet.
type Who = ann | bo | di
type Speaker = Int where 0 <= it < 2
type Pick = Int where 0 <= it < 4

type Step =
  | choose(Speaker, name: Pick)
  | set_aside(Speaker, habit: Pick)
  | resume(Speaker, habit: Pick)
  | remove(Speaker, habit: Pick)
  | open(Speaker)
  | hand_in(Speaker, listener: Who, marks: (Mark, Mark, Mark))
  | take_back(Speaker, listener: Who)
  | close(Speaker)
  | cancel(Speaker)
  | give_talk(Speaker, second_mark: Mark)  // Without this, few meetings would reach a cure.
  | restart

type Meeting = List<Step> where it.size <= 40

type Status = practicing | set_aside | cured

data ModelHabit {
  id: Text,
  name: Text,
  status: Status = :practicing,
  streak: Int = 0,
  tips: List<Text> = [],
}

// `cards` has a place for each of the three members.
data ModelTalk {
  id: Text,
  habit_ids: List<Text>,
  is_open: Bool = true,
  cards: List<Answers?> = [none, none, none],
}

data ModelMember {
  client: TestClient,
  id: Text,
  habits: List<ModelHabit> = [],
  talks: List<ModelTalk> = [],
}

data Model { chair: TestClient, members: List<ModelMember> }

test "the server agrees with a plain model of the club" (meeting: Meeting) with scenarios {
  set_time_limit(5m)
  play(() => {
    members = Who.all.map(who => {
      (client, id) = invited(who.name)
      ModelMember { client, id }
    })

    var model = Model { chair: signed_in("admin"), members }
    warm_up: List<Step> = [:choose(0, 0), :choose(0, 1), :choose(1, 0), :give_talk(0, :absent)]
    for step in warm_up + meeting {
      model.play_step(step)
      for member in model.members { member.compare() }
    }
  })
}

// Expects a call to be accepted just when it's fair, and returns whether it was.
fn is_accepted(reply: Reply, is_fair: Bool) -> Bool {
  expect if is_fair { reply.status() == 200 } else { reply.status() is 400 | 403 }
  is_fair
}

fn Model.play_step(edit self, step: Step) {
  match step {
    :choose(owner, name) => @members[owner].choose("Habit {name}")
    :set_aside(owner, habit) => @members[owner].set_aside(habit)
    :resume(owner, habit) => @members[owner].resume(habit)
    :remove(owner, habit) => @members[owner].remove(habit)
    :open(speaker) => @members[speaker].open(@chair)
    :hand_in(speaker, listener, (first, second, third)) => {
      client = copy @members[Int(listener)].client
      @members[speaker].receive_card(listener, client, [first, second, third])
    }
    :take_back(speaker, listener) => {
      client = copy @members[Int(listener)].client
      @members[speaker].lose_card(listener, client)
    }
    :close(speaker) => @members[speaker].close(@chair)
    :cancel(speaker) => @members[speaker].cancel(@chair)
    :give_talk(speaker, second_mark) => {
      @play_step(:open(speaker))
      @play_step(:hand_in(speaker, :di, (:absent, second_mark, :absent)))
      @play_step(:close(speaker))
    }
    :restart => {
      kill()
      start([])
    }
  }
}

// ## Habits

fn ModelMember.practiced(self) -> List<ModelHabit> {
  @habits.filter(habit => habit.status is :practicing)
}

fn ModelMember.has_room_for(self, name: Str) -> Bool {
  @practiced().size < 3 and @practiced().all(habit => habit.name != name)
}

fn ModelMember.choose(edit self, name: Str) {
  reply = @client.post_call(Server.habits.choose(name, ""))
  if is_accepted(reply, @has_room_for(name)) {
    @habits.push(ModelHabit { id: reply.text_at(""), name })
  }
}

fn ModelMember.set_aside(edit self, index: Int) {
  habit = copy @habits.get(index) else return
  if is_accepted(@client.post_call(Server.habits.set_aside(habit.id)), habit.status is not :cured) {
    @habits[index].status = :set_aside
  }
}

fn ModelMember.resume(edit self, index: Int) {
  habit = copy @habits.get(index) else return
  is_fair =
    habit.status is :practicing or (habit.status is :set_aside and @has_room_for(habit.name))
  if is_accepted(@client.post_call(Server.habits.resume(habit.id)), is_fair) {
    @habits[index].status = :practicing
  }
}

fn ModelMember.remove(edit self, index: Int) {
  habit = copy @habits.get(index) else return
  is_fair = not @talks.any(talk => talk.habit_ids.has(habit.id))
  if is_accepted(@client.post_call(Server.habits.remove(habit.id)), is_fair) {
    _ = @habits.remove(index)
  }
}

// ## Talks
// Each step is about the speaker's latest talk, even if that's closed.

fn ModelMember.open(edit self, chair: TestClient) {
  reply = chair.post_call(Server.chairing.open(@id, "Bees"))
  if is_accepted(reply, not @talks.any(talk => talk.is_open)) {
    @talks.push(ModelTalk { id: reply.text_at(""), habit_ids: @practiced().map(habit => habit.id) })
  }
}

fn ModelTalk.answers_of(self, listener: Who) -> Answers {
  @cards[Int(listener)] else Answers { lines: @habit_ids.map(habit_id => Answer { habit_id }) }
}

fn ModelMember.receive_card(edit self, listener: Who, client: TestClient, marks: [Mark]) {
  if @talks.is_empty() { return }
  words = "{listener.name} on talk {@talks.size}"
  edit talk = @talks[@talks.size - 1]
  lines = List.filled_by(talk.habit_ids.size, i => Answer {
    habit_id: talk.habit_ids[i],
    mark: marks[i],
    tip: "{words}, line {i}",
  })

  answers = Answers { lines, advice: words }
  reply =
    client.post_call(Server.cards.hand_in(talk.id, Edit.of(talk.answers_of(listener), answers)))
  if is_accepted(reply, talk.is_open and client.name != @client.name) {
    talk.cards[Int(listener)] = answers
  }
}

fn ModelMember.lose_card(edit self, listener: Who, client: TestClient) {
  if @talks.is_empty() { return }
  edit talk = @talks[@talks.size - 1]
  reply = client.post_call(Server.cards.take_back(talk.id, Seen.of(talk.answers_of(listener))))
  if is_accepted(reply, talk.is_open and client.name != @client.name) {
    talk.cards[Int(listener)] = none
  }
}

fn ModelMember.cancel(edit self, chair: TestClient) {
  talk = copy @talks.last() else return
  is_fair = talk.is_open and talk.cards.all(card => card is none)
  if is_accepted(chair.post_call(Server.chairing.cancel(talk.id)), is_fair) { _ = @talks.pop() }
}

// The server works a streak out afresh each time. This keeps a running count instead.
fn ModelMember.close(edit self, chair: TestClient) {
  talk = copy @talks.last() else return
  if not is_accepted(chair.post_call(Server.chairing.close(talk.id)), talk.is_open) { return }
  @talks[@talks.size - 1].is_open = false
  for edit habit in @habits {
    position = talk.habit_ids.find(habit.id) else continue
    var absent = 0, present = 0
    for listener in Who.all {
      card = talk.cards[Int(listener)] else continue
      line = card.lines[position]
      if line.mark == :absent { absent += 1 }
      if line.mark == :present { present += 1 }
      habit.tips.push("{listener.name}: {line.tip}")
    }

    if absent + present > 0 {
      habit.streak = if absent > present { habit.streak + 1 } else { 0 }
    }

    if habit.streak == 3 { habit.status = :cured }
  }
}

// ## Reading back

fn ModelMember.compare(self) {
  shown = @client.send(Server.habits.mine()).map(habit => ModelHabit {
    id: habit.id,
    name: habit.name,
    status: match habit.status {
      :practicing => :practicing
      :set_aside => :set_aside
      :cured(_) => :cured
    },
    streak: habit.latest?.streak else 0,
    tips: @client.send(Server.habits.one(habit.id)).rounds
      .flat_map(round => round.tips.map(tip => "{tip.author}: {tip.text}")),
  })

  expect shown == @habits

  closed = @talks.filter(talk => not talk.is_open).reversed()
  page = @client.send(Server.reports.mine(none))
  expect page.reports.size == min(10, closed.size)
  for i, report in page.reports {
    expect report.talk.id == closed[i].id
    expect report.advice.map(remark => remark.text)
      == closed[i].cards.filter_map(card => card?.advice)
  }
}
