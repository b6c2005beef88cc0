// The dialog in which a member picks a common habit, or names one of their own.
import widgets/dialog
import ../../src/habits
import ./layout { Field }

table Suggestion | label: Str         | hint: Str {
  rushing        | "Rushing"          | "I speed up, and leave no pause between points."
  notes          | "Staring at notes" | "I look down for more than a glance."
  fillers        | "Filler words"     | "I say um, er, like or you know."
  monotone       | "Monotone"         | "My pitch and volume stay flat."
  fidgeting      | "Fidgeting"        | "I play with a pen, a ring or my hair."
  swaying        | "Swaying"          | "I rock or pace for no reason."
  trailing       | "Trailing off"     | "The ends of my sentences get lost."
  apologizing    | "Apologizing"      | "I say sorry for my nerves or my talk."
}

// `taken` has the names that aren't to be suggested.
pub view HabitChooser(taken: List<Text>, on.close) {
  var name = ""
  var hint = ""

  fn pick(suggestion: Suggestion) {
    @name = suggestion.label
    @hint = suggestion.hint
  }

  <dialog.Dialog aria-label="New habit" on.close={on.close()}>
    <form
      on.submit={
        _ = await Server.habits.choose(form)
        on.close()
      }
    >
      <h2>"What would you like to stop doing?"</h2>
      <div class="chips" role="group" aria-label="Common habits">
        for suggestion in Suggestion.all if not taken.has(suggestion.label) {
          <button
            type="button"
            class="small"
            aria-pressed={@name == suggestion.label}
            on.click={pick(suggestion)}
          >
            {suggestion.label}
          </button>
        }
      </div>
      <Field
        label="Habit"
        name="name"
        value={edit @name}
        placeholder="Pick one above, or name your own"
        autocomplete="off"
        required
      />
      <Field
        label="What should listeners watch for?"
        name="hint"
        value={edit @hint}
        placeholder="Optional"
        autocomplete="off"
      />
      <footer>
        <button type="button" on.click={on.close()}>"Cancel"</button>
        <button class="primary">"Start practicing"</button>
      </footer>
    </form>
  </dialog.Dialog>
}
