// One of a member's own habits, followed through all their talks.
import locale
import extra/data_table
import ../../src/habits
import ../../src/progress { Round }
import ./layout { Shell }
import ./marks_chart { MarksChart }
import ./progress_parts { HowItCounts, Quote, StreakMeter, VerdictBadge }

view HabitScreen(id: Text) at "/habits/{id}" in Shell {
  live story = await Server.habits.one(id)
  live habit = @story.habit

  <title>{@habit.name}</title>
  <header>
    <hgroup>
      <h1>{@habit.name}</h1>
      <p>{@habit.hint}</p>
    </hgroup>
  </header>
  <StreakMeter streak={@habit.latest?.streak else 0}/>
  if @story.rounds.is_empty() {
    <p class="empty">"No talk has counted toward this habit yet."</p>
  } else {
    <MarksChart rounds={@story.rounds}/>
    <RoundsTable rounds={@story.rounds}/>
    <HowItCounts/>
    <Tips rounds={@story.rounds}/>
  }
}

view RoundsTable(rounds: List<Round>) {
  live columns = [
    data_table.column("title", "Talk", cell_class: "wrap"),
    data_table.column("at", "Date"),
    data_table.column("verdict", "Result", has_data: false),
    data_table.column("tally.absent", "Absent", cell_class: "wide-only"),
    data_table.column("tally.present", "Present", cell_class: "wide-only"),
    data_table.column("tally.not_noticed", "Not noticed", cell_class: "wide-only"),
    data_table.column("streak", "Streak"),
  ]
  live table = data_table.table(rounds, round => round.talk_id, @columns, default_sort: "-at")

  <data_table.Table table={@table} label="Talks">
    view cell(round, field) {
      match field {
        "title" => <a class="row-link" href="/talks/{round.talk_id}">{round.title}</a>
        "at" => "{locale.moment_date(round.at)}"
        "verdict" => <VerdictBadge tally={round.tally}/>
        else => "{@table.cell_text(round, field)}"
      }
    }
  </data_table.Table>
  if @table.page_count > 1 { <data_table.Footer table={@table}/> }
}

view Tips(rounds: List<Round>) {
  if rounds.all(round => round.tips.is_empty()) { return }

  <h2>"Tips from your listeners"</h2>
  <div class="quotes">
    for round in rounds.reversed() {
      for i, tip in round.tips key i { <Quote remark={tip} about={round.title}/> }
    }
  </div>
}
