// People and scanners write the same name in different ways, and sometimes misread one.
import unicode

const dot_above: Char = '\u{307}'

// What's left of a name without its case, the way that its accents and apostrophes were typed, the
// dots of its i's, or characters that can't be seen. Its words have one space between them.
pub fn key(name: Str) -> Text {
  var seen = ""
  for letter in name.chars {
    if not is_unseen(letter) { seen.push_char(letter) }
  }

  with_plain_i(unicode.name_key(unicode.words(seen).join(" "))).replace("’", "'")
}

// Tabs and line breaks are control characters too, but they count as spaces.
fn is_unseen(letter: Char) -> Bool {
  unicode.is_default_ignorable(letter)
    or (unicode.category(letter) is :control and not letter.is_space())
}

// Turkish pairs ı with I and i with İ, so case alone can't tell the four apart. In this text, which
// is in lower case, each becomes an i. It keeps any other accents, which may come before its dot.
fn with_plain_i(folded: Str) -> Text {
  var plain = "", is_on_i = false
  for part in unicode.nfd(folded.replace("ı", "i")).chars {
    if unicode.category(part) is not :nonspacing_mark { is_on_i = part == 'i' }
    if not (is_on_i and part == dot_above) { plain.push_char(part) }
  }

  plain
}

pub spec fn is_same(name: Text, other: Text) -> Bool { key(name) == key(other) }

pub spec fn are_told_apart(names: [Text]) -> Bool {
  every at, name in names {
    every earlier in 0..at { not is_same(names[earlier], name) }
  }
}

// Returns the first two names that have the same key, if there are any.
pub fn find_repeat(names: [Text]) -> (Text, Text)? {
  claim if result is none { names.all_distinct(name => name) and are_told_apart(names) }

  var seen = Map<Text, Text>()
  for at, name in names {
    invariant every earlier in names[..at] { seen.has(key(earlier)) }
    invariant are_told_apart(names[..at])

    if seen.get(key(name)) is some(first) { return (first, name) }
    seen[key(name)] = name
  }

  none
}

// The characters that a person sees. A letter with its accents is one, even if Unicode has no
// single code for it.
pub fn characters(text: Str) -> List<Text> { unicode.graphemes(text).map(one => Text(one)) }

// The two have the same length, and differ in just one place.
pub spec fn differ_in_one(word: [Text], other: [Text]) -> Bool {
  word.size == other.size and any slip in 0..word.size {
    every at in 0..word.size { (word[at] != other[at]) == (at == slip) }
  }
}

pub fn is_one_off(word: [Text], other: [Text]) -> Bool {
  claim result == differ_in_one(word, other)

  if word.size != other.size { return false }
  for at, character in word {
    if character != other[at] { return word[at + 1..] == other[at + 1..] }
  }

  false
}
