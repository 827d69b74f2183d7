import random { Rng }

expect words_without_marks("the-dream, d.m.x.") == ["thedream", "dmx"]
expect words_between_marks("the-dream, d.m.x.") == ["the", "dream", "d", "m", "x"]
expect words_and_marks("the-dream, d.m.x.") == ["the", "-", "dream", ", ", "d.", "m.", "x."]

// --- Drawn names and ways to spell them, for the tests of titles and of performers ---

// Few of the words are ordinary ones.
pub table Word | plain: Str | fancy: Str {
  ac           | "ac"       | "AC"
  zoe          | "zoe"      | "Zoë"
  bjork        | "bjork"    | "BJO\u{308}RK"
  dont         | "dont"     | "Don’t"
  number       | "52"       | "５２"
  rain         | "雨"       | "雨\u{200b}"
  the          | "the"      | "The"
  x            | "x"        | "X"
  also         | "and"      | "AND"
  along        | "with"     | "With"
}

pub type Words = List<Word> where 1 <= it.size <= 4 and it.any(word => Int(word) < Int(Word.the))

const marks = "!\"#$%&'()*+,-./:;<=>?@[\\]^_`\{|}~’“”–—…·、（）★"

pub fn any_mark(edit rng: Rng) -> Text {
  "{rng.choice(marks.char_list()) else panic("there are some")}"
}

// Writes each word in either style, with spaces or any punctuation between them.
pub fn spell(words: [Word], edit rng: Rng) -> Text {
  var text = ""
  for at, word in words {
    mark = any_mark(edit rng)
    gaps: List<Text> = [" ", "\u{a0} ", mark, "{mark} ", " {mark}", " {mark} "]
    if at > 0 { text.add(gaps[rng.below(gaps.size)]) }
    text.add(if rng.below(2) == 0 { word.plain } else { word.fancy })
  }

  if rng.below(4) == 0 { text.add(any_mark(edit rng)) }
  text
}

// In a title, a bracket or a spaced dash starts an ending, and "&" is "and".
pub fn spell_in_title(words: [Word], edit rng: Rng) -> Text {
  var text = spell(words, edit rng)
  for mark in ["(", "[", "\{", "（", " - ", " – ", " — ", "&"] { text = text.replace(mark, ",") }
  if text.cut('<').1 is some(rest) and rest.has('>') { text = text.replace("<", ",") }
  text
}
