// Decides when two tracks have the same performer. Where that's in doubt they're taken to, since
// spacing two strangers apart does less harm than missing a repeat.
import unicode
import ./links { fold_with_credits, is_link, joining_words, readings_of, separators }
import ./spelling {
  bare, words_between_marks, words_without_marks, spelled_together, words_and_marks,
}
import ./tags { is_filler }
import ./titles { credits_in_title }

const brackets = ascii_set("()")

// This keeps a long list of guests from having a key for each of its stretches.
const max_pieces_in_name = 8

// Returns keys for the performers on a track, starting with the lead artist's. A performer may have
// several, and two tracks share a performer if they share any key.
pub fn performer_keys(artist: Str, guests: Str, title: Str) -> List<Text> {
  credits = [Text(artist), Text(guests)] + credits_in_title(title)
  Set.of(credits.flat_map(credit => keys_in_credit(credit))).keys()
}

// Splits a credit such as "Ann, Bo & The Cats feat. Di" into its performers.
fn keys_in_credit(credit: Str) -> List<Text> {
  folded = fold_with_credits(credit)
  var keys = readings_of(folded).flat_map(reading => keys_in_pieces(reading))

  // A name such as "And" or "+" has nothing left by now.
  if keys.is_empty() and unicode.trim(credit) != "" {
    keys.push(words_without_marks(folded).join(""))
  }

  keys
}

// A separator may be part of a name, as in "AC/DC", so the pieces on each side of one get a key
// together as well as apart.
fn keys_in_pieces(credit: Str) -> List<Text> {
  marked = with_suffixes_in_capitals(credit)
  pieces =
    unicode.split_where(marked, char => separators.chars.has(char)).filter(piece => piece != "")

  var keys = List<Text>()
  for count in 1..=min(pieces.size, max_pieces_in_name) {
    for first in 0..=pieces.size - count {
      joined = words_without_marks(pieces[first..first + count].join(""))
      parted = words_between_marks(pieces[first..first + count].join(" "))
      keys.append(keys_in_words(joined))
      if parted != joined { keys.append(keys_in_words(parted)) }
    }
  }

  if marked == credit { return keys }

  // "sammydavisJR" names somebody, but "JR" and "JRFRIENDS" don't.
  keys.filter(key => not key.bytes.all(byte => byte is 'A'..='Z')).map(key => key.lower_ascii())
}

fn keys_in_words(words: [Text]) -> List<Text> {
  var keys = List<Text>()
  for name in words.split_where(word => joining_words.has(word)) {
    // "x" joins two names, but by itself it is one.
    if performer_key(name) == "x" { keys.push("x") }
    for part in name.split_where(word => word == "x") {
      if performer_key(part) is some(key) { keys.push(key) }
    }
  }

  keys
}

// Leaves out "the", except from "The The". By itself it's only the end of "Cats, The".
fn performer_key(words: [Text]) -> Text? {
  rest = words.filter(word => word != "the")
  if not rest.is_empty() { return spelled_together(rest) }
  if words.size > 1 { words.join(" ") } else { none }
}

// A folded credit has no capitals, so they can mark its suffixes through every way of splitting it.
fn with_suffixes_in_capitals(credit: Str) -> Text {
  if not [",", "&", "and"].any(link => credit.contains(link)) { return credit }

  var marked = "", name = "", link = ""
  for run in words_and_marks(credit).chunks_by(token => is_link(token)) {
    if is_link(run[0]) {
      marked.add(run.join(""))
      link = run.map(token => bare(token)).join("").trim_chars(brackets)
      continue
    }

    // These two may join names or be part of one, so they end a suffix but don't end a name.
    end = run.find_where(token => bare(token) is "x" | "/") else run.size
    first = run[..end].join("")
    marked.add(if is_suffix(name, link, without_dots(first)) { first.upper_ascii() } else { first })
    marked.add(run[end..].join(""))

    // In "Cats, The & Friends", the name is still "Cats".
    text = without_dots(run.join(""))
    if text != "the" { name = text }
  }

  marked
}

fn is_suffix(name: Str, link: Str, part: Str) -> Bool {
  is_listed_suffix(link, part)
    and not is_filler(name)
    // "X Jr" and "!!! Jr" have no key but "jr", so "X, Jr." needs that one to be found.
    and (link != "," or keys_in_words(words_without_marks("{name} {part}")) != [Text(part)])
}

table is_listed_suffix(link: Str, part: Str) -> Bool {
  ","                            | "jr" or "sr" => true
  "&" or "and" or ",&" or ",and" | "friends" or "his orchestra" or "her orchestra" => true
  _                              | _            => false
}

fn without_dots(text: Str) -> Text { unicode.words(text.replace(".", "")).join(" ") }
