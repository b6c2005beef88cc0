// The buttons that only a chair is shown.
import icons { Icon }
import locale
import text_search
import widgets/combobox
import widgets/dialog
import ../../src/chairing
import ../../src/talks { TalkSummary }
import ./layout { Field }
import ./talk_parts { belongs_to_meeting, card_count }

pub view OpenTalkButton() {
  var is_asking = false

  <button on.click={@is_asking = true}><Icon name={icons.plus}/>"Open a talk"</button>
  if @is_asking { <OpenTalkDialog on.close={@is_asking = false}/> }
}

view OpenTalkDialog(on.close) {
  <dialog.Dialog aria-label="New talk" on.close={on.close()}>
    <form
      on.submit={
        // allow(unchecked-edit): This adds a talk. The saved names are only offered as choices.
        _ = await Server.chairing.open(form)
        on.close()
      }
    >
      <h2>"Who is speaking?"</h2>
      <MemberField label="Speaker" name="speaker_id"/>
      <Field label="Title" name="title" autocomplete="off" required/>
      <footer>
        <button type="button" on.click={on.close()}>"Cancel"</button>
        <button class="primary">"Open for cards"</button>
      </footer>
    </form>
  </dialog.Dialog>
}

// Chooses any member of the club, and gives its form their id.
pub view MemberField(label: Str, name: HtmlName) {
  var search = ""
  live speakers = Server.chairing.speakers()
  live options = @speakers.map(all => matching(all, @search))

  <div>
    <label>
      {label}
      <combobox.SearchableSelect
        name={name}
        options={@options}
        mode={:auto_highlight}
        no_options="No member has that name."
        on.search={@search = value}
        required
      />
    </label>
  </div>
}

fn matching(speakers: [chairing.Speaker], search: Str) -> List<combobox.Option> {
  speakers
    .filter(speaker => text_search.contains(speaker.label, search))
    .map(speaker => combobox.Option { value: speaker.id, label: speaker.label })
}

// The caller draws a CloseDialog while `is_closing`, outside the stage and its colors.
pub view ChairButtons(talk: TalkSummary, edit is_closing: Bool) {
  fn cancel() {
    detail = "It will be removed, as if it had never been opened."
    if await dialog.confirm(
      "Cancel “{talk.title}”?",
      detail: detail,
      accept: "Remove it",
      decline: "Keep it",
      is_destructive: true,
    ) {
      await Server.chairing.cancel(talk.id)
    }
  }

  <div class="row end">
    if talk.card_count == 0 {
      <button class="ghost" aria-label="Cancel talk: {talk.title}" on.click={await cancel()}>
        "Cancel talk"
      </button>
    }
    <button aria-label="Close talk: {talk.title}" on.click={@is_closing = true}>
      <Icon name={icons.gavel}/>"Close talk"
    </button>
  </div>
}

// This isn't a `dialog.confirm`, whose words stay as they were while cards come in.
pub view CloseDialog(talk: TalkSummary, on.close) {
  <dialog.AlertDialog class="closing" aria-label="Close “{talk.title}”?" on.close={on.close()}>
    <form
      on.submit={
        await Server.chairing.close(talk.id)
        on.close()
      }
    >
      <h2>"Close “{talk.title}”?"</h2>
      <p>
        "No more cards will be taken, and {talk.speaker} will see the results. This can't be undone."
      </p>
      if belongs_to_meeting(talk) { <p class="card-count">"It has {card_count(talk)}."</p> }
      <WaitingFor talk={talk}/>
      <footer>
        <button type="button" on.click={on.close()}>"Not yet"</button>
        <button class="primary">"Close it"</button>
      </footer>
    </form>
  </dialog.AlertDialog>
}

pub view WaitingFor(talk: TalkSummary) {
  people = talk.waiting_for else return

  <p class="waiting">
    if people.is_empty() {
      <strong>"Everyone is done"</strong>
    } else {
      <strong>"Waiting for "</strong> {locale.list(people.map(person => person.name))}
    }
  </p>
}

pub view Latecomers(talk: TalkSummary) {
  if talk.latecomers.is_empty() { return }

  <div class="row latecomers">
    <span class="muted">"Came in after it was opened:"</span>
    for person in talk.latecomers {
      <button
        class="small"
        aria-label="Add {person.name} to {talk.title}"
        on.click={await Server.chairing.add_listener(talk.id, person.id)}
      >
        <Icon name={icons.plus}/>"Add {person.name}"
      </button>
    }
  </div>
}
