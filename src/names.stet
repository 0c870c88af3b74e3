// Compares names as a reader of the handover list would.
import unicode

pub const store_label = "(store)"

// Two names with the same key could be taken for each other, and one with an empty key looks blank.
// It ignores case, spacing, how an accent was typed, and hidden characters.
pub fn label_key(name: Str) -> Text {
  legible = unicode.split_where(name, is_hidden).join("")
  unicode.name_key(unicode.words(legible).join(" "))
}

// Pasted text often has these. A table shows each as nothing, or as U+FFFD.
fn is_hidden(char: Char) -> Bool {
  unicode.is_default_ignorable(char) or char.is_unsafe_to_print() or char == '\u{fffd}'
}
