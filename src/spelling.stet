// Compares the names that a knitter types, for colors and pieces.
import unicode

pub fn is_same(a: Str, b: Str) -> Bool { unicode.name_key(a) == unicode.name_key(b) }

// The name in lower case, without its spaces, hyphens and characters that can't be seen.
pub fn bare(name: Str) -> Text {
  unicode.name_key(unicode.split_where(name, c => is_filler(c)).join(""))
}

pub fn names_a_sleeve(name: Str) -> Bool { bare(name).replace("sleeveless", "").contains("sleeve") }

pub fn says_held_double(name: Str) -> Bool { unicode.name_key(name).contains("held double") }

fn is_filler(c: Char) -> Bool {
  c.is_space()
    or unicode.is_default_ignorable(c)
    or unicode.category(c) is :dash_punctuation | :connector_punctuation
}
