// A member's own habits.
import icons { Icon }
import ../../share/limits { max_habits }
import ../../src/habits { OwnHabit }
import ./habit_chooser { HabitChooser }
import ./layout { Shell }
import ./progress_parts { Quote, StreakMeter, VerdictBadge }

view HabitsScreen() at "/habits" in Shell {
  live mine = await Server.habits.mine()
  live practicing = @mine.filter(habit => habit.status is :practicing)
  var is_choosing = false

  <title>"My habits"</title>
  <header>
    <hgroup>
      <h1>"My three things"</h1>
      <p>"Listeners watch for these whenever you speak. Three clean talks running cure one."</p>
    </hgroup>
  </header>
  <ul class="habits">
    for habit in @practicing { <HabitCard habit={habit}/> }
    if @practicing.size < max_habits {
      <li class="vacancy">
        <button class="primary" on.click={@is_choosing = true}>
          <Icon name={icons.plus}/>
          "Choose a habit"
        </button>
        <small>"You have room for {max_habits - @practicing.size} more."</small>
      </li>
    }
  </ul>
  if @is_choosing {
    <HabitChooser taken={@practicing.map(habit => habit.name)} on.close={@is_choosing = false}/>
  }
}

view HabitCard(habit: OwnHabit) {
  <li class="habit index-card">
    <header><h3>{habit.name}</h3></header>
    <StreakMeter streak={habit.latest?.streak else 0}/>
    if not habit.hint.is_blank() { <p class="muted">{habit.hint}</p> }
    if habit.latest is some(latest) {
      <p class="row">"Last talk" <VerdictBadge tally={latest.tally}/></p>
      if latest.tips.first() is some(tip) { <Quote remark={tip}/> }
    }
  </li>
}
