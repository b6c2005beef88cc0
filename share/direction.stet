// A turn is one of the nine hidden characters that change the direction of the text after them.

fn is_turn(c: Char) -> Bool { c is '\u{202a}'..='\u{202e}' | '\u{2066}'..='\u{2069}' }

pub fn has_turns(text: Str) -> Bool { text.chars.any(c => is_turn(c)) }

// For a name from old data that's put before other text. A <bdi> wouldn't do, since U+2069 ends it.
pub fn without_turns(text: Str) -> Text {
  text.chars.filter(c => not is_turn(c)).map(c => "{c}").join("")
}
