// The club's latest cures, for the room to applaud.
import icons { Icon }
import locale
import ../../src/club { Cure }

pub view RecentCures(cures: List<Cure>) {
  if cures.is_empty() { return }

  <section>
    <h2>"A round of applause"</h2>
    <ul class="profiles">
      for i, cure in cures key i {
        <li class="cure">
          <span class="medal"><Icon name={icons.award}/></span>
          <span>
            <strong>"{cure.speaker} cured “{cure.habit}”"</strong>
            <small class="muted">{locale.moment_date(cure.at)}</small>
          </span>
        </li>
      }
    </ul>
  </section>
}
