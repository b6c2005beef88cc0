// Pieces that show a speaker how they're doing.
import icons { Icon }
import ../../share/limits { talks_to_cure }
import ../../share/streaks { Tally }
import ../../src/progress { Remark }

pub view StreakMeter(streak: Int) {
  <div class="streak">
    for step in 1..=talks_to_cure {
      <span class="pip" class.earned={step <= streak} aria-hidden="true">
        if step <= streak { <Icon name={icons.check}/> }
      </span>
    }
    <strong>
      if streak >= talks_to_cure { "Cured!" } else { "{streak} of {talks_to_cure} clean talks" }
    </strong>
  </div>
}

fn verdict_label(tally: Tally) -> Str {
  match tally.verdict() {
    :clean => "Clean"
    :slipped => if tally.present == tally.absent { "Tied" } else { "Slipped" }
    :unmarked => "Not counted"
  }
}

pub view VerdictBadge(tally: Tally) {
  <span class="badge verdict {tally.verdict().name}">{verdict_label(tally)}</span>
}

pub view HowItCounts() {
  <p class="muted">
    <small>
      "A talk is clean when absent marks outnumber present ones. A tie or a slip starts the streak again, and a talk with neither kind of mark isn't counted."
    </small>
  </p>
}

pub view Quote(remark: Remark, about: Str = "") {
  <figure class="quote">
    <blockquote>{remark.text}</blockquote>
    <figcaption>
      {remark.author}
      if not about.is_empty() { " · {about}" }
    </figcaption>
  </figure>
}
