// Evens out the ways in which a name can be written, and cuts it into words. A mark is any
// punctuation or symbol, and there are three ways to cut because a mark can mean three things:
// - `words_without_marks` takes it to be inside a word, as in "D.M.X.". Songs are read this way.
// - `words_between_marks` takes it to part two words, as in "The-Dream". Performers are read both
//   ways, since nothing tells which is meant.
// - `words_and_marks` keeps it, for code that has to know which mark stands between two names.
import text_search
import unicode

pub const list_marks = ",;、\n"

// The dashes that text can have once it's folded, which turns most of them into "-".
pub const dashes = "-–—―"

// Drops invisible characters, and evens out full-width ones.
pub fn as_seen(text: Str) -> Text {
  unicode.nfkc(unicode.split_where(text, char => unicode.is_default_ignorable(char)).join(""))
}

// Also evens out case, accents and brackets.
pub fn fold(text: Str) -> Text {
  var folded = "", previous = ' '
  for char in with_angles_paired(text_search.fold(as_seen(text))) {
    if is_change_of_script(previous, char) { folded.push(' ') }
    folded.push_char(as_round_bracket(char))
    previous = char
  }

  folded
}

// A script with no spaces has none beside an English word either, as in "雨feat.ミク".
fn is_change_of_script(first: Char, second: Char) -> Bool {
  (first is 'a'..='z' and is_other_script(second))
    or (second is 'a'..='z' and is_other_script(first))
}

fn is_other_script(char: Char) -> Bool { char.utf8_size() > 1 and not is_gap(char) }

// Makes round brackets of each ">" and the nearest "<" before it. The "<" in "I <3 You" has none.
fn with_angles_paired(text: Str) -> List<Char> {
  var chars = text.char_list(), unpaired = List<Int>()
  for at in 0..chars.size {
    if chars[at] == '<' { unpaired.push(at) }
    if chars[at] == '>' and unpaired.pop() is some(start) {
      chars[start] = '('
      chars[at] = ')'
    }
  }

  chars
}

table as_round_bracket(char: Char) -> Char {
  '[' or '{' or '【' or '〔' or '〖' or '〈' or '《' => '('
  ']' or '}' or '】' or '〕' or '〗' or '〉' or '》' => ')'
  else => char
}

// Cuts text at its spaces, and drops each word's marks.
pub fn words_without_marks(text: Str) -> List<Text> {
  unicode.words(text).map(word => without_marks(word))
}

// Drops a word's marks, unless they're all it has.
pub fn without_marks(word: Str) -> Text {
  var plain = ""
  for char in word.chars {
    if not is_mark(char) { plain.push_char(char) }
  }

  if plain.is_empty() { word } else { plain }
}

// Leaves out words that are only punctuation, unless the whole name is, as with "!!!".
pub fn spelled_together(words: [Text]) -> Text { without_marks(words.join("")) }

// Cuts text at its spaces and its marks alike.
pub fn words_between_marks(text: Str) -> List<Text> {
  unicode.split_where(text, is_gap).filter(word => word != "").map(word => Text(word))
}

// Cuts text into tokens, which are words and single marks, each with the dots and spaces that
// follow it. Nothing is dropped, so they can be joined again.
pub fn words_and_marks(text: Str) -> List<Str> {
  var tokens = List<Str>(), start = 0, is_in_word = false
  for (at, char) in unicode.char_indices(text) {
    if at > 0 and not is_padding(char) and (is_gap(char) or not is_in_word) {
      tokens.push(text[start..at])
      start = at
    }

    is_in_word = not is_gap(char)
  }

  tokens.push(text[start..])
  tokens
}

// Returns a token without its dots and spaces.
pub fn bare(token: Str) -> Str { unicode.trim_where(token, is_padding) }

fn is_padding(char: Char) -> Bool { char == '.' or (char.is_space() and char != '\n') }

pub fn is_gap(char: Char) -> Bool { char.is_space() or is_mark(char) }

// The first test only saves looking up the commonest characters.
pub fn is_mark(char: Char) -> Bool {
  char is not 'a'..='z' | '0'..='9' and unicode.is_punctuation_or_symbol(char)
}
