// The words and marks that link one name to the next in a credit.
import unicode
import ./spelling { bare, dashes, is_gap, is_mark, list_marks, tokens_of }

pub const guest_words: List<Text> = ["feat", "featuring", "ft"]
pub const joining_words: List<Text> = guest_words + ["and", "with", "vs", "versus"]
pub const separators = "{list_marks}()&+/|×"

pub fn is_link(token: Str) -> Bool {
  text = bare(token)
  joining_words.has(text) or (text is not "" | "/" and separators.contains(text))
}

pub fn ends_with_link(text: Str) -> Bool {
  tokens_of(text).last() is some(last) and is_link(last) and bare(last) != ")"
}

// Puts spaces between a guest word and the words that punctuation joins it to, as in
// "Rain-feat:Bo".
pub fn free_guest_words(text: Str) -> Text {
  if not guest_words.any(word => text.contains(word)) { return text }

  var spaced = "", rest = text
  while not rest.is_empty() {
    (gap, from_word) = unicode.split_prefix_where(rest, is_gap)
    (word, after) = unicode.split_prefix_where(from_word, char => not is_gap(char))
    if guest_words.has(word) {
      spaced.add(if spaced.is_empty() { "{gap}{word} " } else { "{gap} {word} " })
      rest = from_guests_name(after)
    } else {
      spaced.add("{gap}{word}")
      rest = after
    }
  }

  spaced
}

// Skips what parts a guest word from the name. That can't be all the punctuation, since a name may
// be nothing else, as "!!!" is.
fn from_guests_name(text: Str) -> Str {
  mark = text.chars.first() else return text
  is_parting = is_mark(mark) and mark is not '(' | ')' and not text.starts_with("{mark}{mark}")
  rest = if is_parting { text[mark.utf8_size()..] } else { text }
  unicode.split_prefix_where(rest, char => char is ' ' | ':' or dashes.chars.has(char)).1
}

pub fn spell_out_with(text: Str) -> Text { text.replace(" w/", " with ").replace("(w/", "(with ") }
