// The kinds of text that people type.

const code_characters = ascii_set_where(c => c is 'A'..='Z' | '0'..='9' | '-' | '_' | '.')

// The department's name for a manhole or a pipe, such as MH-101. It has no lower case, so that
// mh-101 can't be recorded beside MH-101, and it can go in a path as it is.
pub type Code = Text
  where is_code(it),
    "must be 1 to 40 capitals, digits, '-', '_' or '.', and begin with a capital or a digit"

fn is_code(text: Str) -> Bool {
  1 <= text.size <= 40
    and text[0] is 'A'..='Z' | '0'..='9'
    and text.bytes.all(byte => code_characters.has(byte))
}

expect ["MH-101", "7", "A.1_2"].all(text => is_code(text))
expect not ["", "mh-101", "MH 101", "A/B", "..", "-A1"].any(text => is_code(text))

// A street, a material, or the name of a search.
pub type Name = Text where is_name(it), "must be 1 to 100 characters on one line"

fn is_name(text: Str) -> Bool {
  not text.is_blank()
    and text.char_count() <= 100
    and text.bytes.all(byte => byte >= ' ' and byte != 127)
}

expect is_name("Rue de l'Église")
expect not ["", " ", "a\nb", "a\u{0}"].any(text => is_name(text))
