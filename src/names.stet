// How a name or a label may be spelled.
must only panic explicitly

import unicode

// A person's name or a piece's label. Other people's terminals show it, as one word of a line.
pub type Name = Text where is_name(it)

fn is_name(text: Str) -> Bool {
  1 <= text.size <= 40 and text.chars.all(c => not c.is_space() and not c.is_unsafe_to_print())
}

// The name of a new session, which a steward may have to read from a status and type back. Saved
// sessions have a plain Name, so that whatever is on disk can be loaded and taken over.
pub type VisibleName = Name where it.chars.all(c => is_visible(c))

const blank_braille = '\u{2800}'  // Unicode counts it as a symbol, but it looks like a space.

fn is_visible(c: Char) -> Bool {
  unicode.is_printable(c) and not unicode.is_default_ignorable(c) and c != blank_braille
}
