// Reads a title for the song that it names and the guests that it credits. Two songs that are in
// doubt are taken to be the same, since spacing strangers apart does less harm than missing a
// repeat.
import unicode
import ./links { ends_with_link, free_guest_words, guest_words, spell_out_with }
import ./spelling { dashes, fold, plain_word, plain_words, spelled_together }

const opening_marks = "( \"'“‘«"

// Returns a key that all recordings of a song share, such as "Rain" and "RAIN! (Live) - 2019".
pub fn song_key(title: Str) -> Text {
  words = plain_words(title_sections(title)[0][0].replace("&", " and "))

  // The first word is part of the name even if it's a guest word, as in "Ft. Worth Blues".
  for at in 1..words.size {
    if guest_words.has(words[at]) { return spelled_together(words[..at]) }
  }

  spelled_together(words)
}

// Cuts a title into sections at its spaced dashes, and each of those into parts where a bracket
// opens. The very first part is its name, and the rest are its endings. A bracket at the start, as
// in "(Just Like) Rain", is part of the name, even inside quotes.
fn title_sections(title: Str) -> List<List<Text>> {
  words = unicode.words(fold(title)).map(word => if is_dash(word) { "-" } else { word })
  marked = spell_out_with(words.join(" ")).replace(" - ", "\n")
  (_, rest) = unicode.split_prefix_where(marked, char => opening_marks.chars.has(char))
  rest.split('\n').map(section => section.split('(').map(part => free_guest_words(part)))
}

fn is_dash(word: Str) -> Bool { word.chars.all(char => dashes.chars.has(char)) }

// Finds the guests in a title such as "Rain (with Ann)" or "Rain ft. Ann - Live".
pub fn credits_in_title(title: Str) -> List<Text> {
  var credits = List<Text>()
  sections = title_sections(title)
  for section, parts in sections {
    for index, part in parts {
      is_ending = section > 0 or index > 0
      words = unicode.words(part)
      at = words.find_where(word => starts_credit(plain_word(word), is_ending)) else continue
      credit = ([words[at + 1..].join(" ")] + parts[index + 1..]).join("(")
      credits.push(without_endings(credit, opening_word: words[at]))
    }

    // The dash in "Rain feat. - Bo" only leads to the name.
    last_word = unicode.words(parts[parts.size - 1]).last() else continue
    if guest_words.has(last_word) and sections.get(section + 1) is some(next) {
      credits.push(without_endings(next.join("("), opening_word: last_word))
    }
  }

  credits
}

fn starts_credit(word: Str, is_ending: Bool) -> Bool {
  guest_words.has(word) or (is_ending and word == "with")
}

// Takes the endings off a credit such as "Bo) (Live)" or "Bo (Live)". A bracket that the credit
// goes on past, as in "Cy (UK) & Bo" or "f(x))", is part of a name. So is one that follows a link,
// as in "Bo & (Alexandros)".
fn without_endings(credit: Str, opening_word: Str) -> Text {
  var depth = 0, end = 0, is_in_name = false
  for at, byte in credit.bytes {
    if byte == '(' and depth < 0 { break }
    if byte == '(' and depth == 0 { is_in_name = ends_with_link("{opening_word} {credit[..at]}") }
    if byte == '(' { depth += 1 } else if byte == ')' { depth -= 1 }
    if depth < 0 or (depth == 0 and (is_in_name or byte is not ')' | ' ')) { end = at + 1 }
  }

  credit[..end]
}
