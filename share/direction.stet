// The hidden characters that change the direction of the text after them.

fn is_control(c: Char) -> Bool { c is '\u{202a}'..='\u{202e}' | '\u{2066}'..='\u{2069}' }

pub fn has_controls(text: Str) -> Bool { text.chars.any(c => is_control(c)) }
