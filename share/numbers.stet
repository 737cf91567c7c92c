// How structure numbers are compared.
import unicode

// Two structure numbers are the same if they differ only in their case or spacing, or in what a
// number that's pasted in may bring along: invisible characters, and another kind of dash.
pub fn number_key(number: Str) -> Text {
  seen = unicode.split_where(number, is_unseen).join("")
  unicode.name_key(unicode.split_where(seen, is_dash).join("-"))
}

fn is_unseen(c: Char) -> Bool {
  c.is_space() or unicode.is_default_ignorable(c) or unicode.category(c) == :control
}

// The swung dash and the minus signs aren't in the category.
fn is_dash(c: Char) -> Bool {
  unicode.category(c) == :dash_punctuation or c is '\u{2053}' | '\u{207b}' | '\u{208b}' | '\u{2212}'
}
