// Decides when two tracks name the same performer or the same song. Where that's in doubt, they're
// taken to be the same, since spacing two strangers apart does less harm than missing a repeat.
import text_search
import unicode

const guest_words: List<Text> = ["feat", "featuring", "ft"]
const separators = "(),;&+/[]"
const joining_words: List<Text> = guest_words + ["and", "with", "vs"]

// Returns the key for a category or a mood, which ignores only case and extra spaces.
pub fn tag_key(name: Str) -> Text { unicode.words(unicode.name_key(name)).join(" ") }

// Returns a key that all recordings of a song share, such as "Rain" and "RAIN! (Live) - 2019".
pub fn song_key(title: Str) -> Text {
  words = plain_words(title_parts(title)[0].replace("&", " and "))
  name = if words.find_where(word => guest_words.has(word)) is some(at) and at > 0 {
    words[..at]
  } else {
    words[..]
  }

  name.join("")
}

// Returns a key for each performer on a track, starting with the lead artist.
pub fn performer_keys(artist: Str, guests: Str, title: Str) -> List<Text> {
  var keys = List<Text>()
  for credit in [Text(artist), Text(guests)] + credits_in_title(title) {
    for key in keys_in_credit(credit) { keys.push_unique(key) }
  }

  keys
}

// Cuts a title at its brackets and spaced dashes, which gives its name and then its endings. A
// bracket at the very start, as in "(Just Like) Rain", is part of the name.
fn title_parts(title: Str) -> List<Text> {
  var marked = fold(unicode.trim(title)).replace("[", "(")
  for dash in [" - ", " – ", " — "] { marked = marked.replace(dash, "(") }
  marked.trim_prefix("(").split('(').map(part => Text(part))
}

// Finds the guests in a title such as "Rain (with Ann)" or "Rain ft. Ann - Live".
fn credits_in_title(title: Str) -> List<Text> {
  var credits = List<Text>()
  for index, part in title_parts(title) {
    words = unicode.words(part)
    if words.find_where(word => guest_words.has(plain_word(word))) is some(at) {
      credits.push(words[at + 1..].join(" "))
    } else if index > 0 and words.find_where(word => word == "with") is some(at) {
      credits.push(words[at + 1..].join(" "))
    }
  }

  credits
}

// Splits a credit such as "Ann, Bo & The Cats feat. Di" into its performers.
fn keys_in_credit(credit: Str) -> List<Text> {
  var keys = List<Text>()
  for piece in unicode.split_where(fold(credit), char => separators.chars.has(char)) {
    for name in plain_words(piece).split_where(word => joining_words.has(word)) {
      // "x" joins two names, but by itself it is one.
      if name.size == 1 and name[0] == "x" { keys.push("x") }
      for words in name.split_where(word => word == "x") {
        key = words.filter(word => word != "the").join("")
        if not key.is_empty() { keys.push(key) }
      }
    }
  }

  // A name such as "The The" has nothing left by now.
  if keys.is_empty() and not tag_key(credit).is_empty() { keys.push(tag_key(credit)) }
  keys
}

// Evens out case, accents, full-width brackets and abbreviations that run into the next name.
fn fold(text: Str) -> Text {
  folded = text_search.fold(unicode.nfkc(text))
  spaced = folded.replace("feat.", "feat. ").replace("ft.", "ft. ")
  spaced.replace(" w/", " with ").replace("(w/", "(with ")
}

fn plain_words(text: Str) -> List<Text> { unicode.words(text).map(word => plain_word(word)) }

// Drops a word's punctuation and invisible characters, unless that's all it has.
fn plain_word(word: Str) -> Text {
  var plain = ""
  for char in word.chars {
    if unicode.is_punctuation_or_symbol(char) or unicode.is_default_ignorable(char) { continue }
    plain.push_char(char)
  }

  if plain.is_empty() { word } else { plain }
}
