// The words and marks that link one name to the next in a credit. This is the only module that
// parts a guest word from what it's written against.
import unicode
import ./spelling { bare, dashes, fold, is_gap, is_mark, list_marks, words_and_marks }

pub const guest_words: List<Text> = ["feat", "featuring", "ft"]
pub const joining_words: List<Text> = guest_words + ["and", "with", "vs", "versus"]
pub const separators = "{list_marks}()&+/|×"

pub fn is_link(token: Str) -> Bool {
  text = bare(token)
  joining_words.has(text) or (text is not "" | "/" and separators.contains(text))
}

pub fn ends_with_link(text: Str) -> Bool {
  words_and_marks(text).last() is some(last) and is_link(last) and bare(last) != ")"
}

// Folds a credit, or a title that may hold one. The dot of "feat.Bo" or "ft.Bo" leaves no doubt
// that the word ends there, so that much is settled for every reading.
pub fn fold_with_credits(text: Str) -> Text {
  fold(text).replace("feat.", "feat. ").replace("ft.", "ft. ")
}

// Returns the ways to read a folded credit, likeliest first. Any other mark leaves a doubt, since
// "ft" is a link in "Ann ft-Bo" but part of a name in "FT-Island". So does "w/".
pub fn readings_of(credit: Str) -> List<Text> {
  freed = free_guest_words(credit)
  var readings: List<Text> = [spell_out_with(freed)]
  if freed != credit { readings.push(spell_out_with(credit)) }
  if credit.contains("w/") { readings.push(credit.replace("w/", "w")) }
  readings
}

// Takes every guest word to be a link, and puts spaces between it and the words that marks join it
// to, as in "Rain-feat:Bo".
pub fn free_guest_words(text: Str) -> Text {
  if not guest_words.any(word => text.contains(word)) { return text }

  var spaced = "", rest = text
  while not rest.is_empty() {
    (gap, from_word) = unicode.split_prefix_where(rest, is_gap)
    (word, after) = unicode.split_prefix_where(from_word, char => not is_gap(char))
    if guest_words.has(word) {
      spaced.add(if spaced.is_empty() { "{gap}{word} " } else { "{gap} {word} " })
      rest = from_guests_name(after)
    } else {
      spaced.add("{gap}{word}")
      rest = after
    }
  }

  spaced
}

// Skips what parts a guest word from the name. That can't be all the punctuation, since a name may
// be nothing else, as "!!!" is.
fn from_guests_name(text: Str) -> Str {
  mark = text.chars.first() else return text
  is_parting = is_mark(mark) and mark is not '(' | ')' and not text.starts_with("{mark}{mark}")
  rest = if is_parting { text[mark.utf8_size()..] } else { text }
  unicode.split_prefix_where(rest, char => char is ' ' | ':' or dashes.chars.has(char)).1
}

pub fn spell_out_with(text: Str) -> Text { text.replace(" w/", " with ").replace("(w/", "(with ") }
