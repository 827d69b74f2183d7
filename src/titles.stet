// Reads a title for the song that it names and the guests that it credits. Two songs that are in
// doubt are taken to be the same, since spacing strangers apart does less harm than missing a
// repeat.
import unicode
import ./links { ends_with_link, fold_with_credits, free_guest_words, guest_words, spell_out_with }
import ./spelling { dashes, without_marks, words_without_marks, spelled_together }

const opening_marks = "( \"'“‘«"

// A title is cut into sections at its spaced dashes, and each of those into parts where a bracket
// opens. The very first part is its name, and the rest are its endings.
type Part { text: Text, follows_bracket: Bool = false }

// Returns a key that all recordings of a song share, such as "Rain" and "RAIN! (Live) - 2019".
pub fn song_key(title: Str) -> Text {
  words = words_without_marks(sections_of(title)[0][0].text.replace("&", " and "))

  // The first word is part of the name even if it's a guest word, as in "Ft. Worth Blues".
  for at in 1..words.size {
    if guest_words.has(words[at]) { return spelled_together(words[..at]) }
  }

  spelled_together(words)
}

// Finds the guests in a title such as "Rain (with Ann)" or "Rain ft. Ann - Live". A credit is the
// rest of its section, without any endings.
pub fn credits_in_title(title: Str) -> List<Text> {
  var credits = List<Text>()
  for section, parts in sections_of(title) {
    for index, part in parts {
      is_ending = section > 0 or index > 0
      words = unicode.words(part.text)
      at = words.find_where(word => starts_credit(without_marks(word), is_ending)) else continue
      rest = words[at + 1..].join(" ") + joined(parts[index + 1..])
      credits.push(without_endings(rest, opening_word: words[at]))
    }
  }

  credits
}

// A bracket at the start, as in "(Just Like) Rain", is part of the name, even inside quotes.
fn sections_of(title: Str) -> List<List<Part>> {
  words =
    unicode.words(fold_with_credits(title)).map(word => if is_dash(word) { "-" } else { word })
  marked = spell_out_with(words.join(" ")).replace(" - ", "\n")
  (_, rest) = unicode.split_prefix_where(marked, char => opening_marks.chars.has(char))
  var sections = rest.split('\n').map(section => parts_of(section))

  // The dash in "Rain feat. - Bo" only leads to the name, so the guest word is carried over it.
  for at in 1..sections.size {
    if guest_word_at_end(sections[at - 1]) is some(text) { sections[at].insert(0, Part { text }) }
  }

  sections
}

fn is_dash(word: Str) -> Bool { word.chars.all(char => dashes.chars.has(char)) }

fn parts_of(section: Str) -> List<Part> {
  var parts = List<Part>()
  for text in section.split('(') {
    parts.push(Part { text: free_guest_words(text), follows_bracket: not parts.is_empty() })
  }

  parts
}

fn joined(parts: [Part]) -> Text {
  parts.map(part => if part.follows_bracket { "({part.text}" } else { part.text }).join("")
}

fn guest_word_at_end(parts: [Part]) -> Text? {
  word = try unicode.words(parts[parts.size - 1].text).last()
  if guest_words.has(word) { word } else { none }
}

fn starts_credit(word: Str, is_ending: Bool) -> Bool {
  guest_words.has(word) or (is_ending and word == "with")
}

// Takes the endings off a credit such as "Bo) (Live)" or "Bo (Live)". A bracket that the credit
// goes on past, as in "Cy (UK) & Bo" or "f(x))", is part of a name. So is one that follows a link,
// as in "Bo & (Alexandros)".
fn without_endings(credit: Str, opening_word: Str) -> Text {
  var depth = 0, end = 0, is_in_name = false
  for at, byte in credit.bytes {
    if byte == '(' and depth < 0 { break }
    if byte == '(' and depth == 0 { is_in_name = ends_with_link("{opening_word} {credit[..at]}") }
    if byte == '(' { depth += 1 } else if byte == ')' { depth -= 1 }
    if depth < 0 or (depth == 0 and (is_in_name or byte is not ')' | ' ')) { end = at + 1 }
  }

  credit[..end]
}
