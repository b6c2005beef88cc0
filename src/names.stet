// People's names: how they're shown, compared and sorted, and when one is refused. The characters
// that turn text around are in share/direction.stet, since the page needs them too.
import calls
import unicode
import extra/text_order
import server/members { Members }
import ../share/direction
import ./roles { Role }
import ./state { Names, State }

// ## Showing

pub fn name_of(db: State, user_id: Str) -> Text { db.names.get(user_id) else "" }

// The name on someone's talks, tips and advice. A newcomer may have taken a member's name.
pub fn signature_of(db: State, user_id: Str) -> Text {
  if db.former_members.has(user_id) { "A former member" } else { name_of(db, user_id) }
}

// ## Comparing

// Two people's names, or two habits', count as the same when their keys are. As a page does, it
// leaves out invisible characters, and takes any run of spaces for one.
pub fn name_key(name: Str) -> Text {
  visible = unicode.split_where(name, c => unicode.is_default_ignorable(c)).join("")
  fold_turkish_and_greek(unicode.name_key(unicode.words(visible).join(" ")))
}

const dot_above = '\u{307}'

// Turkish pairs i with İ and ı with I, and Greek drops its accents in capitals. A name's language
// isn't known, so every name loses those differences.
fn fold_turkish_and_greek(lowercase: Str) -> Text {
  var folded = "", letter: Char = ' '
  for c in unicode.nfd(lowercase).chars {
    if unicode.mark_category(c) is none {
      letter = if c == 'ı' { 'i' } else { c }
      folded.push_char(letter)
    } else if unicode.script(letter) is not :greek and not (letter == 'i' and c == dot_above) {
      folded.push_char(c)
    }
  }

  unicode.nfc(folded)
}

// ## Sorting
// There are two orders, which differ. Both ignore case.

// For the room, and whom a talk waits for. It ignores accents, so "Émile" precedes "Zoe".
pub fn sort_alphabetically<T: Copy + Owned>(edit items: List<T>, name: fn(T) -> Text) {
  text_order.sort_by(edit items, name)
}

// For the Club screen and the list of speakers. It goes by code point, so "Émile" follows "Zoe".
pub fn sorted_by_key<T: Copy + Owned>(items: [T], name: fn(T) -> Text) -> List<T> {
  items.sorted_by(item => name_key(name(item)))
}

// ## Names that can't be read

const blank_braille = '\u{2800}'

pub fn shows_something(name: Str) -> Bool {
  name.chars.any(c => {
    not (c.is_space()
      or unicode.is_default_ignorable(c)
      or unicode.category(c) is :control
      or c == blank_braille)
  })
}

pub fn check_is_legible(name: Str) {
  claim succeeds == (shows_something(name) and not direction.has_turns(name))

  if not shows_something(name) {
    fail calls.invalid("A name needs at least one character that can be seen.", field: "name")
  }

  if direction.has_turns(name) {
    fail calls.invalid(
      "A name can't have hidden characters that change the direction of text. Try typing it afresh.",
      field: "name",
    )
  }
}

// ## Names that are taken

// The mutations and the rules share this and its index, so it claims what it finds in terms of the
// rows alone.
pub fn holder_ids(names: Names, accounts: Members, name: Str) -> List<Text> {
  claim every id: Text { result.has(id) == holds(names, accounts, id, name) }

  ids = names.all_with_key(it => it.called, name_key(name)).keys()
  ids.filter(id => accounts.get(id) is some(person) and person.role > Role.newcomer.rank())
}

// A newcomer doesn't hold their name. An invited or a disabled account does.
pub spec fn holds(names: Names, accounts: Members, id: Str, name: Str) -> Bool {
  names.row(id) is some(saved)
    and name_key(saved) == name_key(name)
    and accounts.get(id) is some(person)
    and person.role >= Role.member.rank()
}

// Nobody's own name is taken, even if they've shared it since before names were kept apart.
pub fn is_taken(db: State, accounts: Members, id: Str, name: Str) -> Bool {
  claim result
    == (not holds(db.names, accounts, id, name)
      and any other: Text { holds(db.names, accounts, other, name) })

  holders = holder_ids(db.names, accounts, name)
  not holders.is_empty() and not holders.has(id)
}

pub fn check_is_free(db: State, accounts: Members, id: Str, name: Str) {
  if is_taken(db, accounts, id, name) {
    fail calls.invalid("That name is in use. Try adding an initial.", field: "name")
  }
}

// For someone who is to be a member, a chair or an admin. Anyone else holds their name already, so
// this only refuses a newcomer.
pub fn check_may_hold(db: State, accounts: Members, id: Str) {
  if db.names.get(id) is some(name) and is_taken(db, accounts, id, name) {
    fail calls.invalid("That name is in use, so this newcomer has to change their name first.")
  }
}
