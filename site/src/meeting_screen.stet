// The first screen, which everyone keeps open during a meeting.
import icons { Icon }
import ../../src/account
import ../../src/club
import ../../src/habits { OwnHabit }
import ../../src/lineup
import ../../src/meetings
import ../../src/talks { TalkSummary }
import ./card_form { PassButton }
import ./chair_controls { ChairButtons, CloseDialog, Latecomers, OpenTalkButton, WaitingFor }
import ./layout { Shell }
import ./lineup_section { Lineup }
import ./newcomers { Newcomers }
import ./progress_parts { StreakMeter }
import ./recent_cures { RecentCures }
import ./room { MeetingBar, Room }
import ./talk_parts { Byline, HabitChips, not_a_listener }

view MeetingScreen() at "/" in Shell {
  live meeting = await Server.meetings.current()
  live open_talks = await Server.talks.open_now()
  live places = await Server.lineup.list()
  live my_habits = await Server.habits.mine()
  live my_latest = await Server.talks.my_latest()
  live cures = await Server.club.recent_cures()
  live is_chair = await Server.account.is_chair()

  <title>"Meeting"</title>
  <header>
    <h1>"On stage"</h1>
    if @is_chair { <OpenTalkButton/> }
  </header>
  <MeetingBar meeting={@meeting} is_chair={@is_chair}/>
  if @is_chair { <Newcomers/> }
  for talk in @open_talks { <Stage talk={talk} is_chair={@is_chair}/> }
  if @open_talks.is_empty() {
    <div class="empty">
      <Icon name={icons.mic_off}/>
      <p>"Nobody is speaking. When the chair opens a talk, its card appears here."</p>
    </div>
  }
  <div class="columns">
    <Lineup places={@places} is_chair={@is_chair}/>
    <Reminder
      practicing={@my_habits.filter(habit => habit.status is :practicing)}
      latest={@my_latest}
    />
  </div>
  if @meeting is some(meeting) { <Room people={meeting.room} is_chair={@is_chair}/> }
  <RecentCures cures={@cures}/>
}

view Reminder(practicing: List<OwnHabit>, latest: TalkSummary?) {
  <section class="reminder">
    <h2>"Your three things"</h2>
    if practicing.is_empty() {
      <p class="muted">
        "Choose up to three habits before you speak, so that listeners know what to watch for."
      </p>
      <p><a class="button" href="/habits">"Choose your habits"</a></p>
    }
    <ul class="list">
      for habit in practicing {
        <li>
          <div><a href="/habits/{habit.id}">{habit.name}</a></div>
          <StreakMeter streak={habit.latest?.streak else 0}/>
        </li>
      }
    </ul>
    if latest is some(talk) {
      <a class="alert primary latest" href="/talks/{talk.id}">
        <Icon name={icons.message_square_quote}/>"Read your feedback on “{talk.title}”"
      </a>
    }
  </section>
}

view Stage(talk: TalkSummary, is_chair: Bool) {
  var is_closing = false

  <article class="stage dark">
    <Byline talk={talk}/>
    <h2>{talk.title}</h2>
    <HabitChips names={talk.habits}/>
    <footer class="row">
      if talk.is_mine {
        <a href="/talks/{talk.id}">"This one is yours. Good luck!"</a>
      } else if not talk.am_listener {
        <p>{not_a_listener}</p>
      } else if talk.has_my_card {
        <a class="button" href="/talks/{talk.id}">
          <Icon name={icons.check}/>"Handed in. Review your card"
        </a>
      } else {
        <a class="button primary" href="/talks/{talk.id}">
          <Icon name={icons.pencil_line}/>"Fill in your card"
        </a>
        <PassButton talk={talk}/>
      }
      if is_chair {
        <ChairButtons talk={talk} is_closing={edit @is_closing}/>
      }
    </footer>
    <WaitingFor talk={talk}/>
    <Latecomers talk={talk}/>
  </article>
  if @is_closing and is_chair {
    <CloseDialog talk={talk} on.close={@is_closing = false}/>
  }
}
