// The first screen, which everyone keeps open during a meeting.
import ./layout { Shell }

view MeetingScreen() at "/" in Shell {
  <title>"Meeting"</title>
  <h1>"Meeting"</h1>
  <p class="empty">"Nobody is speaking right now."</p>
}
