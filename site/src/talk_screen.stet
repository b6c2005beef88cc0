// One talk, which is a card for a listener and a report for its speaker.
import icons { Icon }
import ../../src/account
import ../../src/cards
import ../../src/reports
import ../../src/talks
import ./card_form { CardForm, FinalCard }
import ./chair_controls { ChairButtons, CloseDialog, Latecomers, WaitingFor }
import ./layout { Shell }
import ./report { SpeakerReport }
import ./talk_parts { Byline, not_a_listener }

view TalkScreen(id: Text) at "/talks/{id}" in Shell {
  live talk = await Server.talks.one(id)
  live card = await Server.cards.mine(id)
  live report = await Server.reports.for_talk(id)
  live is_chair = await Server.account.is_chair()
  live may_close = @is_chair and @talk.is_open
  var is_closing = false

  <title>{@talk.title}</title>
  <header>
    <hgroup>
      <h1>{@talk.title}</h1>
      <Byline talk={@talk}/>
    </hgroup>
    if @may_close {
      <ChairButtons talk={@talk} is_closing={edit @is_closing}/>
    }
  </header>
  if @report is some(report) {
    <SpeakerReport report={report}/>
  } else if @talk.is_mine {
    <div class="empty">
      <Icon name={icons.mic}/>
      <p>
        "The floor is yours. You'll see your marks and advice here once the chair closes the talk."
      </p>
    </div>
  } else if not @talk.is_open {
    <FinalCard card={@card}/>
  } else if @talk.am_listener {
    <CardForm talk={@talk} card={@card}/>
  } else {
    <p class="alert warning">{not_a_listener}</p>
  }
  <WaitingFor talk={@talk}/>
  <Latecomers talk={@talk}/>
  if @is_closing and @may_close {
    <CloseDialog talk={@talk} on.close={@is_closing = false}/>
  }
}
