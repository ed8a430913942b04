// The names that people give to cars and parts.

const name_bytes = ascii_set_where(c => c is 'a'..='z' | 'A'..='Z' | '0'..='9' | '-' | '_' | '.')

// A car's name, or a part's serial number or kind. It can go in a URL as it is.
pub type Name = Text
  where is_name(it),
    "must be 1 to 64 letters, digits, dots, dashes or underscores, and not begin with a dot"

fn is_name(text: Str) -> Bool {
  1 <= text.size <= 64 and text.bytes.all(byte => name_bytes.has(byte)) and text[0] != '.'
}

expect is_name("HUB-07_b.2") and is_name("7") and is_name("x".repeat(64))
expect ["", "..", "a/b", "a b", "ü"].all(text => not is_name(text)) and not is_name("x".repeat(65))
