// The talks that are waiting for their turn.
import calls
import icons { Icon }
import ../../src/chairing
import ../../src/lineup { ListedPlace }

pub view Lineup(places: List<ListedPlace>, is_chair: Bool) {
  <section class="lineup">
    <h2>"Line-up"</h2>
    if places.is_empty() {
      <p class="muted">"Nobody is waiting to speak. Why not you?"</p>
    }
    <ol class="list">
      for i, listed in places key listed.place.speaker_id {
        <PlaceRow listed={listed} number={i + 1} is_chair={is_chair}/>
      }
    </ol>
    if not places.any(listed => listed.is_mine) {
      <form
        class="row"
        on.submit={
          await Server.lineup.join(form)
          form.reset()
        }
      >
        <div>
          <input
            name="title"
            aria-label="Your next talk's title"
            placeholder="Your next talk's title"
            autocomplete="off"
            required
          />
        </div>
        <button>"Join the line-up"</button>
      </form>
    }
  </section>
}

view PlaceRow(listed: ListedPlace, number: Int, is_chair: Bool) {
  live title = listed.place.title
  live decision = calls.deciding_on(listed.place)

  <li>
    <span class="turn">"{number}"</span>
    <div><strong>{@title}</strong><small>{listed.speaker}</small></div>
    if is_chair {
      <button
        aria-label="Open {@title}"
        on.click={_ = await Server.chairing.call_up(@decision.seen)}
      >
        "Open"
      </button>
    }
    if listed.may_remove {
      <button
        class="ghost icon"
        aria-label="Take {@title} off the line-up"
        data-tip="Take off the line-up"
        on.click={await Server.lineup.remove(@decision.seen)}
      >
        <Icon name={icons.x}/>
      </button>
    }
  </li>
}
