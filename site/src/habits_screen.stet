// A member's own habits.
import icons { Icon }
import locale
import ../../share/limits { max_habits }
import ../../src/habits { OwnHabit }
import ./habit_chooser { HabitChooser }
import ./habit_menu { HabitMenu }
import ./layout { Shell }
import ./progress_parts { Quote, StreakMeter, VerdictBadge }

view HabitsScreen() at "/habits" in Shell {
  live mine = await Server.habits.mine()
  live practicing = @mine.filter(habit => habit.status is :practicing)
  var is_choosing = false

  <title>"My habits"</title>
  <header>
    <hgroup>
      <h1>"My three things"</h1>
      <p>"Listeners watch for these whenever you speak. Three clean talks running cure one."</p>
    </hgroup>
  </header>
  <ul class="habits">
    for habit in @practicing { <HabitCard habit={habit}/> }
    if @practicing.size < max_habits {
      <li class="vacancy">
        <button class="primary" on.click={@is_choosing = true}>
          <Icon name={icons.plus}/>
          "Choose a habit"
        </button>
        <small>"You have room for {max_habits - @practicing.size} more."</small>
      </li>
    }
  </ul>
  <div class="columns">
    <CuredHabits mine={@mine}/>
    <SetAsideHabits set_aside={@mine.filter(habit => habit.status is :set_aside)}/>
  </div>
  if @is_choosing {
    <HabitChooser taken={@practicing.map(habit => habit.name)} on.close={@is_choosing = false}/>
  }
}

view HabitCard(habit: OwnHabit) {
  <li class="habit index-card">
    <header>
      <h3><a href="/habits/{habit.id}">{habit.name}</a></h3><HabitMenu habit={habit}/>
    </header>
    <StreakMeter streak={habit.latest?.streak else 0}/>
    if not habit.hint.is_blank() { <p class="muted">{habit.hint}</p> }
    if habit.latest is some(latest) {
      <p class="row">"Last talk" <VerdictBadge tally={latest.tally}/></p>
      if latest.tips.first() is some(tip) { <Quote remark={tip}/> }
      <a class="more" href="/habits/{habit.id}">
        "Follow it through {habit.talk_count.with_noun("talk", "talks")}"
      </a>
    }
  </li>
}

view CuredHabits(mine: List<OwnHabit>) {
  <section class="cured">
    <h2>"Cured"</h2>
    if not mine.any(habit => habit.status is :cured(_)) {
      <p class="muted">"The habits that you've broken will be kept here."</p>
    }
    <ul class="list">
      for habit in mine {
        :cured(at) = habit.status else continue
        <li>
          <span class="medal"><Icon name={icons.award}/></span>
          <div>
            <a href="/habits/{habit.id}">{habit.name}</a>
            <small>"Cured on {locale.moment_date(at)}, after {habit.talk_count} talks"</small>
          </div>
          <HabitMenu habit={habit}/>
        </li>
      }
    </ul>
  </section>
}

view SetAsideHabits(set_aside: List<OwnHabit>) {
  <section class="set-aside">
    <h2>"Set aside"</h2>
    if set_aside.is_empty() {
      <p class="muted">"Set a habit aside to make room for another. It keeps its streak."</p>
    }
    <ul class="list">
      for habit in set_aside {
        <li>
          <div>
            <a href="/habits/{habit.id}">{habit.name}</a>
            <small>"Paused with a streak of {habit.latest?.streak else 0}"</small>
          </div>
          <button aria-label="Resume {habit.name}" on.click={await Server.habits.resume(habit.id)}>
            "Resume"
          </button>
          <HabitMenu habit={habit}/>
        </li>
      }
    </ul>
  </section>
}
