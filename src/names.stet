// Decides when two tracks name the same performer or the same song. Where that's in doubt, they're
// taken to be the same, since spacing two strangers apart does less harm than missing a repeat.
import text_search
import unicode

const guest_words: List<Text> = ["feat", "featuring", "ft"]
const list_marks = ",;、\n"
const separators = "{list_marks}()&+/|×"
const brackets = ascii_set("()")
const dashes = "-–—―"
const filler_dashes = "-‐–—"
const filler_words: List<Text> = ["n/a", "none"]
const opening_marks = "( \"'“‘«"
const joining_words: List<Text> = guest_words + ["and", "with", "vs", "versus"]

// This keeps a long list of guests from having a key for each of its stretches.
const max_pieces_in_name = 8

// Returns the key for a category or a mood. Accents and punctuation count.
pub fn tag_key(name: Str) -> Text { unicode.words(unicode.name_key(as_seen(name))).join(" ") }

// Returns the keys for a list such as "calm; sad".
pub fn tag_keys(list: Str) -> List<Text> {
  unicode
    .split_where(as_seen(list), char => list_marks.chars.has(char))
    .map(name => tag_key(name))
    .filter(key => key != "")
}

// Whether the text only says "nothing here", as "-" and "N/A" do, or shows nothing at all.
pub fn is_filler(text: Str) -> Bool {
  key = tag_key(text)
  filler_words.has(key) or key.chars.all(char => filler_dashes.chars.has(char))
}

// Returns a key that all recordings of a song share, such as "Rain" and "RAIN! (Live) - 2019".
pub fn song_key(title: Str) -> Text {
  words = plain_words(title_sections(title)[0][0].replace("&", " and "))

  // The first word is part of the name even if it's a guest word, as in "Ft. Worth Blues".
  for at in 1..words.size {
    if guest_words.has(words[at]) { return spelled_together(words[..at]) }
  }

  spelled_together(words)
}

// Returns keys for the performers on a track, starting with the lead artist's. A performer may have
// several, and two tracks share a performer if they share any key.
pub fn performer_keys(artist: Str, guests: Str, title: Str) -> List<Text> {
  credits = [Text(artist), Text(guests)] + credits_in_title(title)
  Set.of(credits.flat_map(credit => keys_in_credit(credit))).keys()
}

// Cuts a title into sections at its spaced dashes, and each of those into parts where a bracket
// opens. The very first part is its name, and the rest are its endings. A bracket at the start, as
// in "(Just Like) Rain", is part of the name, even inside quotes.
fn title_sections(title: Str) -> List<List<Text>> {
  words = unicode.words(fold(title)).map(word => if is_dash(word) { "-" } else { word })
  marked = spell_out_with(words.join(" ")).replace(" - ", "\n")
  (_, rest) = unicode.split_prefix_where(marked, char => opening_marks.chars.has(char))
  rest.split('\n').map(section => section.split('(').map(part => free_guest_words(part)))
}

fn is_dash(word: Str) -> Bool { word.chars.all(char => dashes.chars.has(char)) }

// Puts spaces between a guest word and the words that punctuation joins it to, as in
// "Rain-feat:Bo".
fn free_guest_words(text: Str) -> Text {
  if not guest_words.any(word => text.contains(word)) { return text }

  var spaced = "", rest = text
  while not rest.is_empty() {
    (gap, from_word) = unicode.split_prefix_where(rest, is_gap)
    (word, after) = unicode.split_prefix_where(from_word, char => not is_gap(char))
    if guest_words.has(word) {
      spaced.add(if spaced.is_empty() { "{gap}{word} " } else { "{gap} {word} " })
      rest = from_guests_name(after)
    } else {
      spaced.add("{gap}{word}")
      rest = after
    }
  }

  spaced
}

// Skips what parts a guest word from the name. That can't be all the punctuation, since a name may
// be nothing else, as "!!!" is.
fn from_guests_name(text: Str) -> Str {
  mark = text.chars.first() else return text
  is_parting = is_mark(mark) and mark is not '(' | ')' and not text.starts_with("{mark}{mark}")
  rest = if is_parting { text[mark.utf8_size()..] } else { text }
  unicode.split_prefix_where(rest, char => char is ' ' | ':' or dashes.chars.has(char)).1
}

// Finds the guests in a title such as "Rain (with Ann)" or "Rain ft. Ann - Live".
fn credits_in_title(title: Str) -> List<Text> {
  var credits = List<Text>()
  sections = title_sections(title)
  for section, parts in sections {
    for index, part in parts {
      is_ending = section > 0 or index > 0
      words = unicode.words(part)
      at = words.find_where(word => starts_credit(plain_word(word), is_ending)) else continue
      credit = ([words[at + 1..].join(" ")] + parts[index + 1..]).join("(")
      credits.push(without_endings(credit, opening_word: words[at]))
    }

    // The dash in "Rain feat. - Bo" only leads to the name.
    last_word = unicode.words(parts[parts.size - 1]).last() else continue
    if guest_words.has(last_word) and sections.get(section + 1) is some(next) {
      credits.push(without_endings(next.join("("), opening_word: last_word))
    }
  }

  credits
}

fn starts_credit(word: Str, is_ending: Bool) -> Bool {
  guest_words.has(word) or (is_ending and word == "with")
}

// Takes the endings off a credit such as "Bo) (Live)" or "Bo (Live)". A bracket that the credit
// goes on past, as in "Cy (UK) & Bo" or "f(x))", is part of a name. So is one that follows a link,
// as in "Bo & (Alexandros)".
fn without_endings(credit: Str, opening_word: Str) -> Text {
  var depth = 0, end = 0, is_in_name = false
  for at, byte in credit.bytes {
    if byte == '(' and depth < 0 { break }
    if byte == '(' and depth == 0 { is_in_name = ends_with_link("{opening_word} {credit[..at]}") }
    if byte == '(' { depth += 1 } else if byte == ')' { depth -= 1 }
    if depth < 0 or (depth == 0 and (is_in_name or byte is not ')' | ' ')) { end = at + 1 }
  }

  credit[..end]
}

fn ends_with_link(text: Str) -> Bool {
  tokens_of(text).last() is some(last) and is_link(last) and bare(last) != ")"
}

// Splits a credit such as "Ann, Bo & The Cats feat. Di" into its performers.
fn keys_in_credit(credit: Str) -> List<Text> {
  folded = fold(credit)
  freed = free_guest_words(folded)
  var keys = keys_in_pieces(spell_out_with(freed))

  // A guest word may also be part of a name, as in "FT-Island", and so may "w/".
  if freed != folded { keys.append(keys_in_pieces(spell_out_with(folded))) }
  if folded.contains("w/") { keys.append(keys_in_pieces(folded.replace("w/", "w"))) }

  // A name such as "And" or "+" has nothing left by now.
  if keys.is_empty() and unicode.trim(credit) != "" { keys.push(plain_words(folded).join("")) }
  keys
}

// A separator may be part of a name, as in "AC/DC", so the pieces on each side of one get a key
// together as well as apart.
fn keys_in_pieces(credit: Str) -> List<Text> {
  marked = with_suffixes_in_capitals(credit)
  pieces =
    unicode.split_where(marked, char => separators.chars.has(char)).filter(piece => piece != "")

  var keys = List<Text>()
  for count in 1..=min(pieces.size, max_pieces_in_name) {
    for first in 0..=pieces.size - count {
      // Punctuation may be inside a word, as in "D.M.X.", or between two, as in "The-Dream".
      joined = plain_words(pieces[first..first + count].join(""))
      parted = parted_words(pieces[first..first + count].join(" "))
      keys.append(keys_in_words(joined))
      if parted != joined { keys.append(keys_in_words(parted)) }
    }
  }

  if marked == credit { return keys }

  // "sammydavisJR" names somebody, but "JR" and "JRFRIENDS" don't.
  keys.filter(key => not key.bytes.all(byte => byte is 'A'..='Z')).map(key => key.lower_ascii())
}

// A folded credit has no capitals, so they can mark its suffixes through every way of splitting it.
fn with_suffixes_in_capitals(credit: Str) -> Text {
  if not [",", "&", "and"].any(link => credit.contains(link)) { return credit }

  var marked = "", name = "", link = ""
  for run in tokens_of(credit).chunks_by(token => is_link(token)) {
    if is_link(run[0]) {
      marked.add(run.join(""))
      link = run.map(token => bare(token)).join("").trim_chars(brackets)
      continue
    }

    // These two may join names or be part of one, so they end a suffix but don't end a name.
    end = run.find_where(token => bare(token) is "x" | "/") else run.size
    first = run[..end].join("")
    marked.add(if is_suffix(name, link, without_dots(first)) { first.upper_ascii() } else { first })
    marked.add(run[end..].join(""))

    // In "Cats, The & Friends", the name is still "Cats".
    text = without_dots(run.join(""))
    if text != "the" { name = text }
  }

  marked
}

fn is_suffix(name: Str, link: Str, part: Str) -> Bool {
  is_listed_suffix(link, part)
    and not is_filler(name)
    // "X Jr" and "!!! Jr" have no key but "jr", so "X, Jr." needs that one to be found.
    and (link != "," or keys_in_words(plain_words("{name} {part}")) != [Text(part)])
}

table is_listed_suffix(link: Str, part: Str) -> Bool {
  ","                            | "jr" or "sr" => true
  "&" or "and" or ",&" or ",and" | "friends" or "his orchestra" or "her orchestra" => true
  _                              | _            => false
}

// Cuts text into words and single marks, each with the dots and spaces that follow it.
fn tokens_of(text: Str) -> List<Str> {
  var tokens = List<Str>(), start = 0, is_in_word = false
  for (at, char) in unicode.char_indices(text) {
    if at > 0 and not is_padding(char) and (is_gap(char) or not is_in_word) {
      tokens.push(text[start..at])
      start = at
    }

    is_in_word = not is_gap(char)
  }

  tokens.push(text[start..])
  tokens
}

fn is_padding(char: Char) -> Bool { char == '.' or (char.is_space() and char != '\n') }

fn bare(token: Str) -> Str { unicode.trim_where(token, is_padding) }

fn is_link(token: Str) -> Bool {
  text = bare(token)
  joining_words.has(text) or (text is not "" | "/" and separators.contains(text))
}

fn without_dots(text: Str) -> Text { unicode.words(text.replace(".", "")).join(" ") }

fn keys_in_words(words: [Text]) -> List<Text> {
  var keys = List<Text>()
  for name in words.split_where(word => joining_words.has(word)) {
    // "x" joins two names, but by itself it is one.
    if performer_key(name) == "x" { keys.push("x") }
    for part in name.split_where(word => word == "x") {
      if performer_key(part) is some(key) { keys.push(key) }
    }
  }

  keys
}

// Leaves out "the", except from "The The". By itself it's only the end of "Cats, The".
fn performer_key(words: [Text]) -> Text? {
  rest = words.filter(word => word != "the")
  if not rest.is_empty() { return spelled_together(rest) }
  if words.size > 1 { words.join(" ") } else { none }
}

// Leaves out words that are only punctuation, unless the whole name is, as with "!!!".
fn spelled_together(words: [Text]) -> Text { plain_word(words.join("")) }

// Drops invisible characters, and evens out full-width ones.
fn as_seen(text: Str) -> Text {
  unicode.nfkc(unicode.split_where(text, char => unicode.is_default_ignorable(char)).join(""))
}

// Also evens out case, accents, brackets and abbreviations that run into a name.
fn fold(text: Str) -> Text {
  var folded = "", previous = ' '
  for char in with_angles_paired(text_search.fold(as_seen(text))) {
    if is_change_of_script(previous, char) { folded.push(' ') }
    folded.push_char(as_round_bracket(char))
    previous = char
  }

  folded.replace("feat.", "feat. ").replace("ft.", "ft. ")
}

// A script with no spaces has none beside an English word either, as in "雨feat.ミク".
fn is_change_of_script(first: Char, second: Char) -> Bool {
  (first is 'a'..='z' and is_other_script(second))
    or (second is 'a'..='z' and is_other_script(first))
}

fn is_other_script(char: Char) -> Bool { char.utf8_size() > 1 and not is_gap(char) }

// Makes round brackets of each ">" and the nearest "<" before it. The "<" in "I <3 You" has none.
fn with_angles_paired(text: Str) -> List<Char> {
  var chars = text.char_list(), unpaired = List<Int>()
  for at in 0..chars.size {
    if chars[at] == '<' { unpaired.push(at) }
    if chars[at] == '>' and unpaired.pop() is some(start) {
      chars[start] = '('
      chars[at] = ')'
    }
  }

  chars
}

table as_round_bracket(char: Char) -> Char {
  '[' or '{' or '【' or '〔' or '〖' or '〈' or '《' => '('
  ']' or '}' or '】' or '〕' or '〗' or '〉' or '》' => ')'
  else => char
}

fn spell_out_with(text: Str) -> Text { text.replace(" w/", " with ").replace("(w/", "(with ") }

fn plain_words(text: Str) -> List<Text> { unicode.words(text).map(word => plain_word(word)) }

// Drops a word's punctuation, unless that's all it has.
fn plain_word(word: Str) -> Text {
  var plain = ""
  for char in word.chars {
    if not is_mark(char) { plain.push_char(char) }
  }

  if plain.is_empty() { word } else { plain }
}

// Returns the words that are left if punctuation parts them as a space does.
fn parted_words(text: Str) -> List<Text> {
  unicode.split_where(text, is_gap).filter(word => word != "").map(word => Text(word))
}

fn is_gap(char: Char) -> Bool { char.is_space() or is_mark(char) }

// The first test only saves looking up the commonest characters.
fn is_mark(char: Char) -> Bool {
  char is not 'a'..='z' | '0'..='9' and unicode.is_punctuation_or_symbol(char)
}
