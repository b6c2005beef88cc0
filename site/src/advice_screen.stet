// All that listeners have written to a speaker, newest talk first.
import icons { Icon }
import locale
import ../../src/reports { Report }
import ./layout { Shell }
import ./progress_parts { Quote, VerdictBadge }
import ./talk_parts { card_count }

view AdviceScreen(before: Text? = none) at "/advice" in Shell {
  live page = await Server.reports.mine(before)

  <title>"Advice"</title>
  <header>
    <hgroup>
      <h1>"Advice for you"</h1>
      <p>"Only you can read this page."</p>
    </hgroup>
  </header>
  if @page.reports.is_empty() {
    <div class="empty">
      <Icon name={icons.message_square_quote}/>
      <p>"After your first talk, what your listeners wrote will be kept here."</p>
    </div>
  }
  for report in @page.reports key report.talk.id { <TalkAdvice report={report}/> }
  <nav class="row">
    if before is not none { <a href="/advice">"Newest talks"</a> }
    if @page.next is some(next) {
      <a href="/advice?before={next}" class="end">"Earlier talks"</a>
    }
  </nav>
}

view TalkAdvice(report: Report) {
  <section class="talk-advice">
    <div>
      <h2><a href="/talks/{report.talk.id}">{report.talk.title}</a></h2>
      <p class="muted">"{locale.moment_date(report.talk.opened_at)} · {card_count(report.talk)}"</p>
      for outcome in report.outcomes {
        <p class="outcome">{outcome.name}<VerdictBadge tally={outcome.round.tally}/></p>
      }
    </div>
    <div class="quotes">
      for i, remark in report.advice key i { <Quote remark={remark}/> }
      for outcome in report.outcomes {
        for i, tip in outcome.round.tips key i { <Quote remark={tip} about={outcome.name}/> }
      }
      if report.advice.is_empty() and report.outcomes.all(it => it.round.tips.is_empty()) {
        <p class="muted">"Nobody wrote any advice this time."</p>
      }
    </div>
  </section>
}
