// People and scanners write the same name in different ways.
import unicode

// What's left of a name without its case, the way that its accents were typed, or characters that
// can't be seen. Its words have one space between them.
pub fn key(name: Str) -> Text {
  var seen = ""
  for letter in name.chars {
    if not unicode.is_default_ignorable(letter) { seen.push_char(letter) }
  }

  unicode.name_key(unicode.words(seen).join(" "))
}
