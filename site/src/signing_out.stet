// A half-written card is private, and a club may pass one device around, so pressing Sign out
// erases it. Stet's `erase_unsent_at_sign_out` would also erase it whenever a sign-in just ends.
import calls

var was_pressed = false

pub fn sign_out() {
  @was_pressed = true
  erase_drafts()
  Server.sign_out("/")
}

// A sign-out waits for a card that's on its way, which is stored again if it's refused.
task erase_after_saves {
  await calls.at_sign_out(() => {
    if @was_pressed { erase_drafts() }
  })
}

// The area has only this account's. `drafts.discard` would leave one that's being sent.
fn erase_drafts() {
  for key in Storage.keys(:unsent) { _ = Storage.set(:unsent, key, none) }
}
