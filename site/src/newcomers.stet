// Both sides of the club's door.
import ../../share/direction
import ../../src/people
import ./signing_out { sign_out }

// What a newcomer sees in place of any screen.
pub view WaitingRoom() {
  <div class="card stack notice-card">
    <h1>"You're on the list"</h1>
    <p>"Ask a chair to let you in. This page will move on as soon as they have."</p>
    <a href="/account">"Change your name"</a>
    <button on.click={sign_out()}>"Sign out"</button>
  </div>
}

// Shows a chair who is waiting.
pub view Newcomers() {
  live everyone = Server.people.list()

  for person in @everyone else [] if person.role is :newcomer and not person.is_disabled {
    <div class="alert warning newcomer">
      <p>
        "{direction.without_turns(person.name)} ("
        // Otherwise a right-to-left name would carry off any digits that begin the address.
        <bdi dir="ltr">{person.email}</bdi>
        ") is waiting to join."
      </p>
      <div class="row">
        <button
          class="ghost"
          aria-label="Turn {person.email} away"
          on.click={await Server.people.turn_away(person.id)}
        >
          "Turn away"
        </button>
        <button aria-label="Let {person.email} in" on.click={await Server.people.let_in(person.id)}>
          "Let in"
        </button>
      </div>
    </div>
  }
}
