// The first screen, which everyone keeps open during a meeting.
import icons { Icon }
import ../../src/account
import ../../src/talks { TalkSummary }
import ./chair_controls { ChairButtons, OpenTalkButton }
import ./layout { Shell }
import ./newcomers { Newcomers }
import ./talk_parts { Byline, HabitChips }

view MeetingScreen() at "/" in Shell {
  live open_talks = await Server.talks.open_now()
  live is_chair = await Server.account.is_chair()

  <title>"Meeting"</title>
  <header>
    <h1>"On stage"</h1>
    if @is_chair { <OpenTalkButton/> }
  </header>
  if @is_chair { <Newcomers/> }
  for talk in @open_talks { <Stage talk={talk} is_chair={@is_chair}/> }
  if @open_talks.is_empty() {
    <div class="empty">
      <Icon name={icons.mic_off}/>
      <p>"Nobody is speaking. When the chair opens a talk, its card appears here."</p>
    </div>
  }
}

view Stage(talk: TalkSummary, is_chair: Bool) {
  <article class="stage dark">
    <Byline talk={talk}/>
    <h2>{talk.title}</h2>
    <HabitChips names={talk.habits}/>
    <footer class="row">
      if talk.is_mine {
        <a href="/talks/{talk.id}">"This one is yours. Good luck!"</a>
      } else if talk.has_my_card {
        <a class="button" href="/talks/{talk.id}">
          <Icon name={icons.check}/>"Handed in. Review your card"
        </a>
      } else {
        <a class="button primary" href="/talks/{talk.id}">
          <Icon name={icons.pencil_line}/>"Fill in your card"
        </a>
      }
      if is_chair { <ChairButtons talk={talk}/> }
    </footer>
  </article>
}
