// What a speaker sees of their own talk, once it's closed.
import icons { Icon }
import ../../share/limits { talks_to_cure }
import ../../share/streaks { Tally }
import ../../src/reports { Outcome, Report }
import ./progress_parts { HowItCounts, Quote, StreakMeter, VerdictBadge }

pub view SpeakerReport(report: Report) {
  for outcome in report.outcomes if outcome.round.streak >= talks_to_cure {
    <p class="celebration">
      <Icon name={icons.party_popper}/>
      <span>
        <strong>"{outcome.name}: cured!"</strong>" Your listeners have agreed, three talks running."
      </span>
    </p>
  }
  <ul class="habits">
    for outcome in report.outcomes { <OutcomeCard outcome={outcome}/> }
  </ul>
  if not report.outcomes.is_empty() { <HowItCounts/> }
  <section>
    <h2>"Advice on the whole talk"</h2>
    if report.advice.is_empty() { <p class="muted">"Nobody wrote any this time."</p> }
    <div class="quotes">
      for i, remark in report.advice key i { <Quote remark={remark}/> }
    </div>
  </section>
}

view OutcomeCard(outcome: Outcome) {
  <li class="index-card">
    <header>
      <h3>{outcome.name}</h3>
      <VerdictBadge tally={outcome.round.tally}/>
    </header>
    <TallyBar tally={outcome.round.tally}/>
    <StreakMeter streak={outcome.round.streak}/>
    for i, tip in outcome.round.tips key i { <Quote remark={tip}/> }
  </li>
}

view TallyBar(tally: Tally) {
  live total = tally.absent + tally.present + tally.not_noticed

  <svg
    class="tally-bar"
    viewBox="0 0 {max(1, @total)} 1"
    preserveAspectRatio="none"
    aria-hidden="true"
  >
    <rect class="absent" width={tally.absent} height="1"/>
    <rect class="present" x={tally.absent} width={tally.present} height="1"/>
  </svg>
  <p class="row tally">
    <span class="absent">"{tally.absent} absent"</span>
    <span class="present">"{tally.present} present"</span>
    <span class="not_noticed">"{tally.not_noticed} not noticed"</span>
  </p>
}
