// What everyone is working on, and what they've cured.
import icons { Icon }
import locale
import ../../src/club { Profile }
import ./layout { Named, Shell }
import ./talk_parts { HabitChips }

view ClubScreen() at "/club" in Shell {
  live profiles = await Server.club.profiles()

  <title>"The club"</title>
  <header>
    <hgroup>
      <h1>"The club"</h1>
      <p>"Habits and cures are shared. Streaks and advice stay with each speaker."</p>
    </hgroup>
  </header>
  <dl class="stats">
    <div><dt>"Members"</dt><dd>"{@profiles.size}"</dd></div>
    <div><dt>"Talks they've given"</dt><dd>"{@profiles.sum(it => it.talks_given)}"</dd></div>
    <div><dt>"Habits in practice"</dt><dd>"{@profiles.sum(it => it.practicing.size)}"</dd></div>
    <div><dt>"Habits cured"</dt><dd>"{@profiles.sum(it => it.cures.size)}"</dd></div>
  </dl>
  <ul class="profiles">
    for profile in @profiles { <ProfileCard profile={profile}/> }
  </ul>
}

view ProfileCard(profile: Profile) {
  <li class="card stack">
    <p class="row">
      <strong><Named name={profile.name}/></strong>
      <small class="end muted">
        <span class="talks-given">{profile.talks_given.with_noun("talk", "talks")}</span>
        " · "
        <span class="cards-given">
          {profile.cards_given.with_noun("card given", "cards given")}
        </span>
      </small>
    </p>
    <HabitChips names={profile.practicing}/>
    if profile.practicing.is_empty() { <p class="muted">"Not practicing anything just now."</p> }
    for i, cure in profile.cures key i {
      <p class="cure">
        <span class="medal"><Icon name={icons.award}/></span>
        <span>
          <strong>{cure.habit}</strong>
          <small class="muted">"Cured on {locale.moment_date(cure.at)}"</small>
        </span>
      </p>
    }
  </li>
}
