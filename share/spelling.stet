// When two names count as one.
import unicode

// Names have the same key if they differ only in case or spacing.
pub fn name_key(name: Str) -> Text {
  visible = unicode.split_where(name, counts_for_nothing).join("")
  unicode.name_key(unicode.words(visible).join(" "))
}

// A soft hyphen, a zero-width space, or either form of a zero-width no-break space.
fn counts_for_nothing(char: Char) -> Bool {
  char is '\u{ad}' | '\u{200b}' | '\u{2060}' | '\u{feff}'
}
