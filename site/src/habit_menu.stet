// What a member can do to one of their habits.
import editing { Draft }
import icons { Icon }
import widgets/dialog
import widgets/menus
import ../../src/habits { OwnHabit }
import ./layout { Field }

pub view HabitMenu(habit: OwnHabit) {
  var is_editing = false

  fn start_again() { _ = await Server.habits.choose(habit.name, habit.hint) }

  <menus.Menu class="ghost icon" aria-label="Change {habit.name}">
    view label() { <Icon name={icons.ellipsis}/> }
    if habit.status is :cured(_) {
      <menus.MenuItem on.click={await start_again()}>"It's back. Start again"</menus.MenuItem>
    } else {
      <menus.MenuItem on.click={@is_editing = true}>"Edit what to watch for"</menus.MenuItem>
    }
    if habit.status is :practicing {
      <menus.MenuItem on.click={await Server.habits.set_aside(habit.id)}>
        "Set aside"
      </menus.MenuItem>
    }
    if habit.may_remove {
      <menus.MenuItem on.click={await Server.habits.remove(habit.id)}>"Remove"</menus.MenuItem>
    }
  </menus.Menu>
  if @is_editing {
    <HintEditor habit={habit} on.close={@is_editing = false}/>
  }
}

view HintEditor(habit: OwnHabit, on.close) {
  var draft = Draft.of(habit.hint)

  <dialog.Dialog aria-label="Edit {habit.name}" on.close={on.close()}>
    <form
      edits={edit @draft}
      key={habit.id}
      on.submit={
        await Server.habits.set_hint(habit.id, form)
        on.close()
      }
    >
      <h2>{habit.name}</h2>
      <Field label="What should listeners watch for?" value={edit @draft} autofocus/>
      <footer>
        <button type="button" on.click={on.close()}>"Cancel"</button>
        <button class="primary">"Save"</button>
      </footer>
    </form>
  </dialog.Dialog>
}
