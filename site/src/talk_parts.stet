// Pieces that describe a talk, wherever it's shown.
import locale
import widgets/relative_time { RelativeTime }
import ../../src/talks { TalkSummary }
import ./layout { Named }

pub view Byline(talk: TalkSummary) {
  <p class="row byline">
    <Named name={talk.speaker}/>
    if talk.is_open {
      <span class="status success">
        <span>"Opened " <RelativeTime at={talk.opened_at} is_past={true}/></span>
      </span>
    } else {
      <span class="muted">{locale.moment_date(talk.opened_at)}</span>
    }
    <span class="muted card-count">{card_count(talk)}</span>
  </p>
}

// Only a meeting's talk has listeners, though it may have 0.
pub fn belongs_to_meeting(talk: TalkSummary) -> Bool { talk.listener_count is not none }

pub fn card_count(talk: TalkSummary) -> Text {
  cards = talk.card_count.with_noun("card", "cards")
  listener_count = talk.listener_count else return cards
  "{cards} from {listener_count.with_noun("listener", "listeners")}"
}

// What someone who came late is told in place of a card.
pub const not_a_listener =
  "You weren't checked in when this talk was opened. To hand in a card, ask a chair to add you."

pub view HabitChips(names: List<Text>) {
  <ul class="chips" aria-label="Habits">
    for i, name in names key i { <li class="badge">{name}</li> }
  </ul>
}
