// A listener's card.
import calls
import drafts
import editing { Draft }
import icons { Icon }
import router
import widgets/dialog
import widgets/toasts
import ../../share/direction
import ../../share/streaks { Mark }
import ../../src/cards { Answer, OwnCard, Question }
import ../../src/talks { TalkSummary }
import ./talk_parts { belongs_to_meeting }

table label_of(mark: Mark) -> Str {
  :present     => "Present"
  :absent      => "Absent"
  :not_noticed => "Not noticed"
}

table meaning_of(mark: Mark) -> Str {
  :present     => "They did it"
  :absent      => "They didn't"
  :not_noticed => "I can't say"
}

pub view CardForm(talk: TalkSummary, card: OwnCard) {
  var draft = Draft.of(card.answers)
  live decision = calls.deciding_on(card.answers)

  <form
    class="card-form"
    edits={edit @draft}
    key={talk.id}
    on.submit={
      await Server.cards.hand_in(talk.id, form)
      toasts.show("Your card is in. Thank you!", kind: :success)
      router.push("/")
    }
  >
    <ul class="habits">
      for i, question in card.questions key i {
        <MarkFields position={i} question={question} answer={edit @draft.lines[i]}/>
      }
    </ul>
    <div>
      <label>
        "Advice on the whole talk"
        <textarea
          value={edit @draft.advice}
          placeholder="What worked? What would you try next time?"
        ></textarea>
      </label>
    </div>
    <p class="muted">
      speaker = direction.without_turns(talk.speaker)
      "Once the talk is closed, {speaker} sees everyone's marks added up, and your words under your name."
      if not card.questions.is_empty() {
        " Marks aren't anonymous: {speaker} may be able to work out yours."
      }
    </p>
    <drafts.Autosave name="card"/>
    <footer>
      if card.is_handed_in {
        <button
          type="button"
          class="ghost"
          on.click={
            if await confirm_taking_back() {
              await Server.cards.take_back(talk.id, @decision.seen)
              form.reset()
              router.push("/")
            }
          }
        >
          "Take back"
        </button>
      } else {
        <PassButton talk={talk}/>
      }
      <button class="primary">
        if card.is_handed_in { "Update my card" } else { "Hand in my card" }
      </button>
    </footer>
  </form>
}

// For a listener who has no card in. Only a meeting's talk waits for one.
pub view PassButton(talk: TalkSummary) {
  if talk.has_my_pass {
    <p class="muted passed" role="status">"You've passed. You can still hand in a card."</p>
  } else if belongs_to_meeting(talk) {
    <button type="button" class="ghost" on.click={await Server.cards.pass(talk.id)}>
      "No card from me"
    </button>
  }
}

// The radio buttons' name keeps the arrow keys within one habit.
view MarkFields(position: Int, question: Question, edit answer: Draft<Answer>) {
  <li class="index-card">
    <header><h3>{question.name}</h3></header>
    if not question.hint.is_blank() { <p class="muted">"“{question.hint}”"</p> }
    <fieldset class="marks" aria-label={question.name}>
      for mark in Mark.all {
        <label class="mark {mark.name}">
          <input
            type="radio"
            name="mark-{position}"
            aria-label="{question.name}: {label_of(mark)}"
            value={mark}
            checked={edit @answer.mark}
          />
          <MarkIcon mark={mark}/>
          <strong>{label_of(mark)}</strong>
          <small>{meaning_of(mark)}</small>
        </label>
      }
    </fieldset>
    <div>
      <textarea
        class="tip"
        rows="1"
        aria-label="Tip for {question.name}"
        placeholder="A tip, if you have one"
        value={edit @answer.tip}
      ></textarea>
    </div>
  </li>
}

view MarkIcon(mark: Mark) {
  match mark {
    :present => <Icon name={icons.flag}/>
    :absent => <Icon name={icons.check}/>
    :not_noticed => <Icon name={icons.eye_off}/>
  }
}

fn confirm_taking_back() -> Bool {
  await dialog.confirm(
    "Take your card back?",
    detail: "Your marks and advice will be deleted.",
    accept: "Take it back",
    is_destructive: true,
  )
}

// What a listener sees of a talk that's closed.
pub view FinalCard(card: OwnCard) {
  if not card.is_handed_in {
    <p class="alert warning">
      "The chair has closed this talk, so it takes no more cards. You didn't hand one in."
    </p>
    return
  }

  <p class="alert">"The chair has closed this talk. This is your card, as it was counted."</p>
  <ul class="habits">
    for i, answer in card.answers.lines {
      <li class="index-card">
        <header><h3>{card.questions[i].name}</h3></header>
        <p class="row given {answer.mark?.name else ""}">
          if answer.mark is some(mark) { <MarkIcon mark={mark}/> {label_of(mark)} }
        </p>
        if not answer.tip.is_blank() { <blockquote>{answer.tip}</blockquote> }
      </li>
    }
  </ul>
  if not card.answers.advice.is_blank() { <blockquote>{card.answers.advice}</blockquote> }
}
