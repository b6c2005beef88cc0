// The meeting that's on, and who is in the room.
import calls
import icons { Icon }
import locale
import widgets/dialog
import ../../src/chairing
import ../../src/meetings { Attendee, CurrentMeeting }
import ./chair_controls { MemberField }
import ./layout { Named }

// This goes above the talks, so it stays short however many have come.
pub view MeetingBar(meeting: CurrentMeeting?, is_chair: Bool) {
  if meeting is some(current) {
    <div class="alert meeting-bar">
      <p>"This meeting began on {locale.date_time(current.began_at)}."</p>
      <div class="row">
        if is_chair { <EndButton began_at={current.began_at}/> }
        if current.am_here {
          <button on.click={await Server.meetings.check_out()}>"Check out"</button>
        } else {
          <button class="primary" on.click={await Server.meetings.check_in()}>"I'm here"</button>
        }
      </div>
    </div>
  } else if is_chair {
    <div class="alert meeting-bar">
      <p>"No meeting is on, so any member can mark a talk."</p>
      <button on.click={await Server.chairing.start_meeting()}>"Start a meeting"</button>
    </div>
  }
}

view EndButton(began_at: Moment) {
  live decision = calls.deciding_on(began_at)

  <button
    class="ghost"
    on.click={
      if await dialog.confirm(
        "End the meeting?",
        detail: "Everyone will be checked out.",
        accept: "End it",
        decline: "Not yet",
      ) {
        await Server.chairing.end_meeting(@decision.seen)
      }
    }
  >
    "End meeting"
  </button>
}

pub view Room(people: List<Attendee>, is_chair: Bool) {
  var is_asking = false

  <section class="room">
    <header>
      <h2>"In the room ({people.size})"</h2>
      if is_chair {
        <button on.click={@is_asking = true}><Icon name={icons.plus}/>"Check someone in"</button>
      }
    </header>
    if people.is_empty() { <p class="muted">"Everyone has checked out."</p> }
    <ul class="attendees">
      for person in people {
        <li>
          <Named name={person.name}/>
          if is_chair {
            <button
              class="ghost icon"
              aria-label="Check {person.name} out"
              data-tip="Check out"
              on.click={await Server.chairing.check_out(person.id)}
            >
              <Icon name={icons.x}/>
            </button>
          }
        </li>
      }
    </ul>
  </section>
  if @is_asking { <CheckInDialog on.close={@is_asking = false}/> }
}

view CheckInDialog(on.close) {
  <dialog.Dialog aria-label="Check someone in" on.close={on.close()}>
    <form
      on.submit={
        await Server.chairing.check_in(form)
        on.close()
      }
    >
      <h2>"Who has come?"</h2>
      <MemberField label="Member" name="member_id"/>
      <footer>
        <button type="button" on.click={on.close()}>"Cancel"</button>
        <button class="primary">"Check them in"</button>
      </footer>
    </form>
  </dialog.Dialog>
}
