// Draws names, and the many ways in which people and scanners write the same one.
import random

// Each row is one letter, first as a capital and then in its other forms.
pub const letters: List<List<Text>> = [
  ["A", "a"],
  ["Å", "å", "A\u{30a}", "a\u{30a}", "\u{212b}"],
  ["Ø", "ø"],
  ["Ệ", "ệ", "E\u{323}\u{302}", "e\u{302}\u{323}", "ê\u{323}"],
  ["I", "i", "İ", "ı", "I\u{307}", "i\u{307}", "ı\u{307}", "İ\u{307}", "i\u{200b}\u{307}"],
  ["Í", "í", "ı\u{301}", "İ\u{301}", "i\u{307}\u{301}", "í\u{307}"],
  ["Ị", "ị", "ı\u{323}", "İ\u{323}", "i\u{323}\u{307}"],
  ["Z", "z"],
  ["Ż", "ż", "Z\u{307}"],
  ["Σ", "σ", "ς"],
  ["Я", "я"],
  ["0"],
  ["O", "o"],
  ["-"],
  ["'", "’"],
]

const spaces: List<Text> = [" ", "  ", "\t", "\r\n", "\u{85}", "\u{a0}", "\u{202f}", "\u{3000}"]
const ignorable: List<Text> = ["\u{ad}", "\u{200b}", "\u{200e}", "\u{2060}", "\u{feff}"]
const controls: List<Text> = ["\u{0}", "\u{2}", "\u{1d}", "\u{7f}", "\u{9f}"]
const unseen: List<Text> = ignorable + controls

// Returns the rows of a word's letters. It's short, so that two words are often the same.
pub fn word(edit rng: random.Rng) -> List<Int> {
  List.filled_by(1 + rng.below(2), _ => rng.below(letters.size))
}

pub fn in_capitals(words: [List<Int>]) -> Text {
  words.flat_map(rows => rows.map(row => letters[row][0])).join("")
}

// Writes the words in any form, with some space between them, and perhaps around them.
pub fn typed(edit rng: random.Rng, words: [List<Int>]) -> Text {
  var text = sometimes(edit rng, spaces) + sometimes(edit rng, unseen)
  for at, rows in words {
    if at > 0 {
      text += one_of(edit rng, spaces) + sometimes(edit rng, unseen)
    }

    for row in rows {
      text += one_of(edit rng, letters[row]) + sometimes(edit rng, unseen)
    }
  }

  text + sometimes(edit rng, spaces) + sometimes(edit rng, unseen)
}

fn one_of(edit rng: random.Rng, choices: [Text]) -> Text { choices[rng.below(choices.size)] }

fn sometimes(edit rng: random.Rng, choices: [Text]) -> Text {
  if rng.below(4) == 0 { one_of(edit rng, choices) } else { "" }
}
