// Which names count as the same, and which can be read. The claims about names go by these
// functions, so they can't judge them.
import unicode
import ../share/direction
import ./names { name_key, shows_something }

// Each is a different letter, with ways of writing it that were worked out by hand.
table Letter    | spellings: Str {
  i             | "i ı İ I i\u{307} I\u{307}"
  i_acute       | "í Í i\u{301} ı\u{301} İ\u{301}"
  i_dot_below   | "ị Ị ı\u{323} İ\u{323}"
  e             | "e E"
  e_acute       | "é É e\u{301}"
  z             | "z Z"
  z_dot         | "ż Ż z\u{307}"
  s_cedilla     | "ş Ş s\u{327}"
  iota          | "ι Ι ί Ί ϊ Ϊ ΐ ἶ ι\u{301}"
  omega         | "ω Ω ώ Ώ ὧ \u{2126}"
  sigma         | "σ ς Σ"
  cyrillic_i    | "и И"
  cyrillic_jot  | "й Й и\u{306}"
  persian_alef  | "ا"
  persian_madda | "آ ا\u{653}"
}

// `style` chooses among the letter's spellings.
data Keystroke { letter: Letter, style: u8 }

fn typed(keys: [Keystroke]) -> Text {
  var name = ""
  for key in keys {
    spellings = key.letter.spellings.split(' ').list()
    name.add(spellings[Int(key.style) % spellings.size])
  }

  name
}

test "a name is the same however each of its letters is written" (letters: List<(Letter, u8, u8)>) {
  one = typed(letters.map(((letter, style, _)) => Keystroke { letter, style }))
  other = typed(letters.map(((letter, _, style)) => Keystroke { letter, style }))
  expect name_key(one) == name_key(other)
}

test "another letter makes another name, whatever is around it" (
  before: List<Keystroke>,
  after: List<Keystroke>,
  style: u8,
) {
  keys = Letter.all.map(letter => name_key(typed(before + [Keystroke { letter, style }] + after)))
  expect Set.of(keys).size == Letter.all.size
}

fn every_char() -> List<Char> {
  List.filled_by(0x110000, code => Char.of(code)).filter_map(c => c)
}

test "no letter in Unicode makes another name in capitals, whether Turkish, Greek or neither" {
  set_time_limit(2m)
  missed = every_char().filter(c => unicode.is_lower(c)).filter(c => {
    small = unicode.nfd("{c}")
    turkish = small.replace("i", "İ")
    greek = if unicode.script(c) is :greek { small.replace("\u{301}", "") } else { copy small }
    [small, turkish, greek].any(form => name_key(unicode.upper(form)) != name_key("{c}"))
  })

  expect missed.is_empty()
}

test "no invisible character makes another name, wherever it's put" {
  set_time_limit(2m)

  // The gaps are at both ends, between spaces, and between a letter and its accent.
  pieces = ["", " ", "E", "\u{301}", "l", " ", " ", "I", "\u{307}", "ι", "\u{301}", " ", ""]
  for hidden in every_char().filter(c => unicode.is_default_ignorable(c)) {
    expect name_key(pieces.join("{hidden}")) == name_key("él iι")
  }
}

test "no space or invisible character shows anything, and every other letter and digit does" {
  set_time_limit(2m)
  for c in every_char() {
    if c.is_space() or unicode.is_default_ignorable(c) {
      expect not shows_something("\u{200e}{c} ")
    } else if unicode.is_letter(c) or unicode.is_digit(c) {
      expect shows_something("\u{200e}{c} ")
    }
  }
}

test "just the nine embeddings, overrides and isolates count as changing the direction of text" {
  set_time_limit(2m)
  expect every_char().filter(c => direction.has_turns("A{c}b")).map(c => Int(c).hex(4))
    == ["202a", "202b", "202c", "202d", "202e", "2066", "2067", "2068", "2069"]
}
