// The small club that the scenes are played in.
import calls { Edit, ExportCall, Seen }
import tasks
import server/scenarios { Reply, set_disk_fault, TestClient }
import ../share/streaks { Mark }
import ./cards { Answer, Answers }
import ./chairing
import ./club
import ./habits
import ./lineup { Place }
import ./meetings
import ./scene_people { invited }
import ./talks

// Cleo chairs, Ann speaks, and Bo and Di listen. `rushing` and `notes` are the ids of Ann's habits.
pub data Club {
  cleo: TestClient,
  ann: TestClient,
  bo: TestClient,
  di: TestClient,
  cleo_id: Text,
  ann_id: Text,
  bo_id: Text,
  di_id: Text,
  rushing: Text,
  notes: Text,
}

pub fn new_club() -> Club {
  ((cleo, cleo_id), (ann, ann_id)) = (invited("cleo", :chair), invited("ann"))
  ((bo, bo_id), (di, di_id)) = (invited("bo"), invited("di"))
  rushing = ann.send(Server.habits.choose("Rushing", "I forget to pause."))
  notes = ann.send(Server.habits.choose("Staring at notes", ""))
  Club { cleo, ann, bo, di, cleo_id, ann_id, bo_id, di_id, rushing, notes }
}

// Has Cleo start a meeting, and these members check in.
pub fn Club.meet(self, arrivals: [TestClient]) {
  @cleo.send(Server.chairing.start_meeting())
  for member in arrivals { member.send(Server.meetings.check_in()) }
}

// The call that ends the meeting that's on now.
pub fn Club.ending(self) -> ExportCall<()> {
  meeting = @cleo.send(Server.meetings.current()) else panic("no meeting is on")
  Server.chairing.end_meeting(Seen.of(meeting.began_at))
}

// The names of those who are in the room.
pub fn Club.room(self) -> List<Text> {
  @ann.send(Server.meetings.current())?.room.map(attendee => attendee.name) else []
}

// The first place in the line-up, as this reader sees it.
pub fn first_place(reader: TestClient) -> Seen<Place> {
  Seen.of(reader.send(Server.lineup.list())[0].place)
}

// Opens a talk for Ann, and returns its id.
pub fn Club.open(self, title: Str = "Bees") -> Text {
  @cleo.send(Server.chairing.open(@ann_id, title))
}

pub fn Club.close(self, talk: Str) { @cleo.send(Server.chairing.close(talk)) }

pub fn Club.answers(self, rushing: Mark?, notes: Mark?) -> Answers {
  Answers {
    lines: [Answer { habit_id: @rushing, mark: rushing }, Answer { habit_id: @notes, mark: notes }],
  }
}

// The call that hands in these answers, for a listener who has no card yet.
pub fn Club.first_card(self, talk: Str, answers: Answers) -> ExportCall<Answers> {
  Server.cards.hand_in(talk, Edit.of(@answers(none, none), answers))
}

// The same for a card with these marks. `tip` is about rushing.
pub fn Club.card(
  self,
  talk: Str,
  rushing: Mark,
  notes: Mark,
  tip: Str = "",
  advice: Str = "",
) -> ExportCall<Answers> {
  var answers = @answers(rushing, notes)
  answers.lines[0].tip = tip
  answers.advice = advice
  @first_card(talk, answers)
}

// The same for a talk that has no habits.
pub fn advice_card(talk: Str, advice: Str = "Smile.") -> ExportCall<Answers> {
  Server.cards.hand_in(talk, Edit.of(Answers { lines: [] }, Answers { lines: [], advice }))
}

// The same for a talk that has just this habit, which the card marks absent.
pub fn clean_card(talk: Str, habit_id: Str) -> ExportCall<Answers> {
  blank = Answers { lines: [Answer { habit_id }] }
  marked = Answers { lines: [Answer { habit_id, mark: :absent }] }
  Server.cards.hand_in(talk, Edit.of(blank, marked))
}

// How many cards a talk has, and how many listeners.
pub fn Club.counts(self, talk: Str) -> (Int, Int?) {
  shown = @ann.send(Server.talks.one(talk))
  (shown.card_count, shown.listener_count)
}

// Whom this reader is told that a talk waits for, or "hidden".
pub fn awaited(reader: TestClient, talk: Str) -> Text {
  people = reader.send(Server.talks.one(talk)).waiting_for else return "hidden"
  people.map(person => person.name).join(", ")
}

// The numbers of cards given that this reader is sent, as in "ann 0, bo 2".
pub fn cards_given(reader: TestClient) -> Text {
  reader.send(Server.club.profiles()).map(it => "{it.name} {it.cards_given}").join(", ")
}

// Has Ann give a whole talk, in which Bo, Di and Cleo, in that order, give these marks for rushing.
// They all see her staring at her notes.
pub fn Club.give_talk(self, rushing: [Mark], title: Str = "Bees") -> Text {
  (talk, listeners) = (@open(title: title), [@bo, @di, @cleo])
  for i, mark in rushing { _ = listeners[i].send(@card(talk, mark, :present)) }
  @close(talk)
  talk
}

// Makes `count` calls at once, and returns their replies. A simulation of a whole server only tries
// about a dozen orders, so this starts one for each caller going first, with the rest following
// forward and backward. A slow disk has them arrive while an earlier change is still being saved.
// A race is tested with the feature that it's about, under the heading Races.
pub fn race(count: Int, send: concurrent fn(Int) -> Reply) -> List<Reply> {
  (first, direction) = (each(0..count), each(1, -1))
  set_disk_fault(each(:ok, :slow(200ms)))
  replies = simulate(only: [], () => {
    tasks.map_index(count, turn => send((first + direction * turn).floor_mod(count)))
  })

  set_disk_fault(:ok)
  List.filled_by(count, caller => replies[(direction * (caller - first)).floor_mod(count)])
}
