import ./records { Name, Tag }
import ./typing { letters }

fn is_slip(scanned: Str, loaded: Str) -> Bool {
  is_one_off(characters(Tag(scanned).code), characters(Tag(loaded).code))
}

test "a letter is the same in all its forms, and is no other letter" {
  for forms in letters {
    for form in forms {
      expect Tag(form).code == forms[0]
      expect letters.filter(other => key(other[0]) == key(form)) == [forms]
    }
  }
}

test "a letter is the same whichever letter it follows" {
  for form in letters.flat_map(forms => forms) {
    for forms in letters { expect key(form + forms[0]) == key(form) + key(forms[0]) }
  }
}

test "every control character is unseen, but for tabs and line breaks, which are spaces" {
  code = u8(each(0..0xa0))
  if 0x20 <= code < 0x7f { return }

  control = Char(code)
  expect key("1{control}2") == key(if code is 0x09..=0x0d | 0x85 { "1 2" } else { "12" })
  expect Tag("{control}A{control}1{control}").code == "A1"
  expect Name.of("{control}") is none
}

test "one character may be misread, wherever it is and however the tag was typed" {
  expect is_slip(each("XK4417", "UK4477", "UK441-", "uk 44i7"), "UK4417")
}

test "the same tag, or a dropped, extra, swapped or second character, isn't one off" {
  expect not is_slip(each("uk 4417", "UK441", "K4417", "UK44177", "UK4471", "UK4400", ""), "UK4417")
}

test "a letter is one character with all its accents" {
  // Unicode has no single code for the last two.
  letter = each("Ö", "o\u{308}", "Я", "q\u{308}", "ẹ\u{301}")
  expect is_slip("A{letter}1", "A01") and is_slip("A01", "A{letter}1")
  expect not is_slip("A{letter}1", "A001")
}

test "an accent that's lost is one character misread" {
  expect is_slip("AO1", "AÖ1") and is_slip("AQ1", "AQ\u{308}1")
}

test "characters are counted as they're printed, in capitals" {
  expect is_slip("ß1", "S51") and not is_slip("ß1", "B1")
}
