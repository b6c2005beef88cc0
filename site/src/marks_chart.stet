// A column for each of a habit's latest talks, with its absent marks above a line and its present
// ones below. The table that follows it has the same figures, for screen readers.
import locale
import ../../src/progress { Round }

const max_columns = 10

// These are in pixels.
const longest_bar = 72
const label_room = 20
const middle = longest_bar + label_room

pub view MarksChart(rounds: List<Round>) {
  live shown: List<Round> = rounds[max(0, rounds.size - max_columns)..]
  live most = @shown.map(round => max(round.tally.absent, round.tally.present)).max() else 0

  <div class="index-card" aria-hidden="true">
    <header>
      <h3>
        if rounds.size > max_columns { "Your last {max_columns} talks" } else { "Talk by talk" }
      </h3>
      <p class="row tally">
        <span class="absent">"▲ Absent"</span><span class="present">"▼ Present"</span>
      </p>
    </header>
    <ol class="marks-chart">
      for round in @shown { <Column round={round} most={@most}/> }
    </ol>
  </div>
}

view Column(round: Round, most: Int) {
  live up = bar_length(round.tally.absent, most)
  live down = bar_length(round.tally.present, most)

  <li>
    <svg width="100%" height={2 * middle}>
      <g class="absent">
        <rect x="20%" width="60%" y={middle - @up} height={@up}/>
        <text x="50%" y={middle - @up - 6}>"{round.tally.absent}"</text>
      </g>
      <g class="present">
        <rect x="20%" width="60%" y={middle} height={@down}/>
        <text x="50%" y={middle + @down + 16}>"{round.tally.present}"</text>
      </g>
      <line x1="0" x2="100%" y1={middle} y2={middle}/>
    </svg>
    <small>{locale.moment_date(round.at, :month_and_day)}</small>
  </li>
}

fn bar_length(marks: Int, most: Int) -> Int { longest_bar * marks / max(1, most) }
