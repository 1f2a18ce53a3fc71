// How a trainee's name is kept, and how it's told from another.
import unicode

// Unicode counts both of these as symbols, but a browser draws a gap for one and nothing for the
// other.
const blank_braille: Char = '\u{2800}'
const missing_object: Char = '\u{fffc}'

// A name is kept as its words, with one plain space between them. Invisible characters stay in a
// word, since some scripts and emoji need them, but don't make a word by themselves.
pub fn tidied(typed: Str) -> Text {
  parts = unicode.split_where(unicode.trim(typed), it => it.is_space() or it == blank_braille)
  parts.filter(part => not visible_part(part).is_empty()).join(" ")
}

// This is the same for two names that differ only in capitals, repeated spaces or invisible
// characters, and is empty for a blank one.
pub fn as_read(name: Str) -> Text { unicode.name_key(visible_part(tidied(name))) }

fn visible_part(text: Str) -> Text { unicode.split_where(text, is_invisible).join("") }

fn is_invisible(character: Char) -> Bool {
  unicode.is_default_ignorable(character)
    or unicode.category(character) is :control | :format
    or character == missing_object
}
