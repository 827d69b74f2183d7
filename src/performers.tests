import random { Rng }
import ./spelling { Word, Words, any_mark, fold, spell, spell_in_title }
import ./station { pick }
import ./titles { song_key }

fn is_same_performer(first: Str, second: Str) -> Bool {
  keys = performer_keys(second, "", "")
  performer_keys(first, "", "").any(key => keys.has(key))
}

// Returns the keys of a track that credits the name somewhere, and perhaps the host too.
fn keys_with(name: Str, host: Str, edit rng: Rng) -> List<Text> {
  match rng.below(5) {
    0 => performer_keys(name, "", "Rain")
    1 => performer_keys("{name} & {host}", "", "Rain")
    2 => performer_keys("{host} feat. {name}", "", "Rain")
    3 => performer_keys("{host}, {name} with {host}", "", "Rain")
    else => performer_keys(host, "{host}; {name}; {host}", "Rain")
  }
}

// Credits are drawn from a cast that's known, so a test can tell who is really on each track. Some
// of the acts are named like suffixes, and some only begin like one.
const plain_acts: List<Text> = ["Ann", "Bo Lee", "AC/DC", "Cats, The", "Lil Nas X", "Cy (UK)", "雨"]
const suffix_acts: List<Text> = ["JR", "S.R.", "Friends", "His Orchestra", "Her Orchestra"]
const acts: List<Text> = plain_acts + suffix_acts + ["Jr. Walker", "SR-71", "Friends of Di"]
const odd_acts: List<Text> = ["[Alexandros]", "(G)I-DLE", "D.M.X.", "!!!", "The The", "X"]

// --- Spellings of a name ---

expect performer_keys("Cats, The", "The Cats", "Rain") == ["cats"]
expect performer_keys("X feat. !!!", "The The", "Rain") == ["x", "!!!", "the the"]

test "a performer is found under another punctuation, even among others" {
  (first, second) = each(
    ("Tyler the Creator", "Tyler, The Creator"),
    ("AC-DC", "AC/DC"),
    ("The-Dream", "The Dream"),
    ("DMX", "D/M/X"),
    ("Bo the Cat", "Bo t.he) (Cat"),
    ("Bo WZ", "Bo W/Z"),
    ("Lil-Nas-X", "Lil Nas X"),
    ("Panic ! at the Disco", "Panic at the Disco"),
    ("Blood Sweat Tears", "Blood, Sweat & Tears"),
    ("The-The", "The The"),
    ("The X", "X."),
    ("Bo \u{200b}", "Bo"),
    ("abcdefgh", "a/b/c/d/e/f/g/h"),
  )
  expect is_same_performer(first, second)
  expect is_same_performer("Ann, {first} & Cy", "Di feat. {second}")
}

test "spellings of a performer match each other, and no stranger" (words: Words, seed: u16) {
  var rng = random.new(seed)
  for _ in 0..20 {
    first = keys_with(spell(words, edit rng), "Ann", edit rng)
    second = keys_with(spell(words, edit rng), "Bo", edit rng)
    expect first.any(key => second.has(key))
    expect not keys_with("The Lil X and Cy", "Di", edit rng).any(key => first.has(key))
  }
}

test "punctuation inside a performer's words makes no difference" (words: Words, seed: u16) {
  var rng = random.new(seed)
  plain = words.map(word => word.plain).join(" ")
  for _ in 0..20 {
    var chars = plain.char_list().map(char => "{char}")
    for _ in 0..3 { chars.insert(rng.below(chars.size + 1), any_mark(edit rng)) }
    keys = keys_with(chars.join(""), "Ann", edit rng)
    expect keys_with(plain, "Bo", edit rng).any(key => keys.has(key))
  }
}

// --- Credits with several names ---

test "a guest counts wherever the credit is written" {
  (artist, guests, title) = each(
    ("Ann", "Bo Lee", "Rain"),
    ("Ann feat. Bo Lee", "", "Rain"),
    ("Ann (ft. Bo Lee)", "", "Rain"),
    ("Ann feat.Bo Lee", "", "Rain"),
    ("Ann", "", "Rain (Duet with Bo Lee)"),
    ("Ann x Bo Lee", "", "Rain"),
    ("Ann", "", "Rain (feat. Bo Lée) [Live]"),
    ("Ann", "", "Rain featuring Bo Lee - Live"),
    ("Ann", "", "Rain (with Bo Lee)"),
    ("Ann", "", "Rain (With: Bo Lee)"),
    ("Ann", "", "Rain [w/ Bo Lee]"),
    ("Ann", "", "Rain,feat:Bo Lee"),
  )
  expect performer_keys(artist, guests, title) == ["ann", "bolee"]
}

// Where only punctuation parts two names, they may also be one.
expect performer_keys("Ann & Bo Lee", "", "Rain") == ["ann", "bolee", "annbolee"]
expect performer_keys("ANN; bo-lee", "Ann", "Rain") == ["ann", "bolee", "annbolee"]
expect performer_keys("Ann w/ Bo Lee", "", "Rain") == ["ann", "bolee", "annwbolee"]

expect performer_keys("Ann", "Bo; Cy, and Di", "Rain (feat. Ed & Flo)")
  == ["ann", "bo", "cy", "di", "bocy", "ed", "flo", "edflo"]

expect is_same_performer("Ann {each("×", "|", "、")} Bo", "Bo")
expect not is_same_performer("Ann [w/ Bo]", "Cy [w/ Di]")
expect not is_same_performer("Ann, Bo & The Cats", "Dogs, The feat. Annie")

test "guests and titles never hide the artist" (artist: Text, guests: Text, title: Text) {
  keys = performer_keys(artist, guests, title)
  expect performer_keys(artist, "", "").all(key => keys.has(key))
  expect performer_keys(guests, "", "").all(key => keys.has(key))
  expect unicode.trim(artist).is_empty() or not keys.is_empty()
}

test "\"versus\" parts names as \"vs\" does" (seed: u32) {
  var rng = random.new(seed)
  sides = rng.sample(acts + odd_acts, 2).map(act => with_suffixes(act, edit rng))
  long = sides.join(pick(edit rng, [" versus ", " Versus. "]))
  short = sides.join(" vs ")
  expect performer_keys(long, "", "") == performer_keys(short, "", "")

  // In a title, a word also gets a key together with a bracket that follows it.
  expect performer_keys("Di", "", "Rain (ft. {long})").map(key => key.replace("versus", "vs"))
    == performer_keys("Di", "", "Rain (ft. {short})")
}

// --- Guest words ---

test "a script with no spaces needs none around a guest word" {
  (host, guest) = each(("アン", "ミク"), ("雨", "周杰伦"), ("아이유", "슈가"), ("ฝน", "โบ"))
  word = each("feat.", "Feat. ", "ft.", "featuring", "ｆｅａｔ．")
  expect performer_keys("{host}{word}{guest}", "", "Rain")
    == performer_keys("{host} ft {guest}", "", "Rain")
  expect performer_keys("Ann", "", "{host}{word}{guest}")
    == performer_keys("Ann ft {guest}", "", "Rain")
  expect song_key("{host}{word}{guest}") == song_key(host)
}

// Each has the text before a guest word, and the text after the guest's name.
const titles_with_credit: List<(Text, Text)> = [
  ("Rain ", ""),
  ("Rain-", " (Live)"),
  ("Rain (", ")"),
  ("Rain [", "] - Live"),
  ("Rain (Demo, ", ") [Live]"),
  ("Rain - ", " (Live)"),
  ("Rain (with Cy ", ")"),
  ("Rain feat. Cy ", " - Live"),
]

test "a guest is found whatever punctuation follows the guest word" (seed: u32) {
  var rng = random.new(seed)
  for _ in 0..20 {
    act = pick(edit rng, plain_acts + odd_acts)
    mark = any_mark(edit rng)

    // Nothing could tell a mark from the start of "!!!", and a bracket would need closing.
    if fold(mark) is "(" | ")" or (act == "!!!" and fold(mark) is "!" | "...") { continue }
    gap = pick(edit rng, [" ", ". ", mark, "{mark} ", ".:", ".- ", " - ", " : "])
    credit = "{pick(edit rng, ["feat", "Ft", "FEATURING"])}{gap}{act}"
    (before, after) = titles_with_credit[rng.below(titles_with_credit.size)]
    for keys in [
      performer_keys("Di {credit}", "", "Rain"),
      performer_keys("Di", credit, "Rain"),
      performer_keys("Di", "", "{before}{credit}{after}"),
    ] {
      expect keys[0] == "di" and keys.has(performer_keys(act, "", "")[0])
      expect not keys.any(key => key.contains("live"))
    }
  }
}

// The punctuation may also be inside a name.
expect is_same_performer("FT-Island", "FTIsland")

// --- Guests in a title ---

expect performer_keys("Ann", "", "With You") == ["ann"]
expect performer_keys("Ann", "", "Rain (feat. !!!)") == ["ann", "!!!"]

test "a guest in a title is found under any spelling" (words: Words, seed: u16) {
  var rng = random.new(seed)
  for (before, after) in [("Rain (feat. ", ")"), ("Rain [with ", "] - Live"), ("Rain, ft ", "")] {
    keys = performer_keys("Ann", "", "{before}{spell_in_title(words, edit rng)}{after}")
    expect keys_with(spell(words, edit rng), "Bo", edit rng).any(key => keys.has(key))
  }
}

type Guests = List<Words> where 1 <= it.size <= 3

// Puts some of a name's words in brackets.
fn spell_with_brackets(words: [Word], edit rng: Rng) -> Text {
  words.map(word => ["({word.fancy})", "[{word.fancy}]", "{word.fancy}"][rng.below(3)]).join(" ")
}

test "a title's credit names all its guests, and none of its endings" (guests: Guests, seed: u16) {
  var rng = random.new(seed)
  joins: List<Text> = [", ", " & ", " and ", " with ", " feat. "]
  for (before, after) in [("Rain (feat. ", ")"), ("Rain [with ", "]"), ("Rain - ft. ", " & Cy")] {
    var credit = ""
    for at, guest in guests {
      if at > 0 { credit.add(joins[rng.below(joins.size)]) }
      credit.add(spell_with_brackets(guest, edit rng))
    }

    for ending in ["", " (Live)", " - Live", " (Live) [Demo]"] {
      keys = performer_keys("Ann", "", "{before}{credit}{after}{ending}")
      expect not keys.any(key => key.contains("live") or key.contains("demo"))
      for guest in guests {
        name = guest.map(word => word.plain).join(" ")
        expect performer_keys(name, "", "").all(key => keys.has(key))
      }
    }
  }
}

test "a name in brackets is a guest wherever a title's credit needs a name" {
  others = each("", "Bo & ", "Bo, ", "Bo and ", "Cy (UK) with ", "Bo vs. ")
  title = "Rain {each("", "- ")}feat. {others}[Alexandros]{each("", " (Live)", " - Live")}"
  keys = performer_keys("Ann", "", title)
  expect performer_keys("Ann", "{others}[Alexandros]", "Rain").all(key => keys.has(key))
  expect not keys.any(key => key.contains("live"))
}

expect not performer_keys("Ann", "", "Rain ({each("Dealing With", "Little Feat")}) (Live)")
  .has("live")

// If each unclosed credit ran to the end of the title, a long one would take minutes to read.
expect performer_keys("Ann", "", "Rain {"(w/".repeat(100)}") == ["ann"]

// --- Suffixes ---

// Changes the case of some letters, and puts dots after some.
fn with_dots(words: Str, edit rng: Rng) -> Text {
  var text = ""
  for char in words.chars {
    text.add(if rng.below(2) == 0 { "{char}" } else { "{char}".upper_ascii() })
    if char != ' ' and rng.below(4) == 0 { text.add(".") }
  }

  text
}

fn with_suffixes(act: Str, edit rng: Rng) -> Text {
  var text = Text(act)
  if rng.below(2) == 0 {
    text.add(pick(edit rng, [", ", ",", " , ", "，"]))
    text.add(with_dots(pick(edit rng, ["jr", "sr"]), edit rng))
  }

  if rng.below(2) == 0 {
    text.add(pick(edit rng, [" & ", "&", " and ", " AND ", ", and "]))
    text.add(with_dots(pick(edit rng, ["friends", "his orchestra", "her  orchestra"]), edit rng))
  }

  text
}

// Returns the keys of a track that credits these acts, wherever and however they're joined.
fn keys_of_cast(cast: [Text], edit rng: Rng) -> List<Text> {
  var credit = ""
  for act in cast {
    var joins: List<Text> = ["; ", " feat. ", " with ", " w/ ", " vs. ", " x ", " + ", " / "]
    if not suffix_acts.has(act) { joins.append([", ", " & ", " and "]) }
    if credit != "" { credit.add(pick(edit rng, joins)) }
    credit.add(with_suffixes(act, edit rng))
  }

  host = "Host {rng.below(1_000_000_000)}"
  match rng.below(4) {
    0 => performer_keys(credit, "", "Rain")
    1 => performer_keys(host, credit, "Rain")
    2 => performer_keys("{host} (feat. {credit})", "", "Rain")
    else => performer_keys(host, "", "Rain (with {credit}) - Live")
  }
}

test "two tracks share a key just when they share an act, whatever its suffixes" (seed: u32) {
  var rng = random.new(seed)
  for _ in 0..20 {
    cast = rng.sample(acts, rng.between(1, 3))
    other_cast = rng.sample(acts, rng.between(1, 3))
    keys = keys_of_cast(cast, edit rng)
    in_common = keys_of_cast(other_cast, edit rng).filter(key => keys.has(key))
    if other_cast.any(act => cast.has(act)) {
      expect not in_common.is_empty()
    } else if [cast, other_cast].all(some_acts => some_acts.any(act => suffix_acts.has(act))) {
      // "Ann, Jr.; Friends" may credit "JR & Friends", since only punctuation parts the two.
      expect in_common.all(key => suffix_acts.sum(act => key.count(song_key(act))) > 1)
    } else {
      expect in_common.is_empty()
    }

    for act in acts {
      expect performer_keys(act, "", "").any(key => keys.has(key)) == cast.has(act)
    }
  }
}

// A suffix only names nobody by itself. With the next piece, it may be the start of a name.
expect is_same_performer("Ann, Jr/Walker", "Jr Walker")
expect is_same_performer("Bo & Her Orchestra; S.R.", "Her Orchestra, Sr")

test "a name with a suffix is found without its comma, and keeps its lead" {
  name = each("Sammy Davis", "AC/DC", "Lil Nas X", "JR", "X", "The The", "!!!", "雨")
  rest = each("", " & Friends", " and His Orchestra", " feat. Bo")
  expect is_same_performer("{name}, Jr.{rest}", "{name} Jr")
  expect performer_keys("{name}, Jr.{rest}", "", "")[0] == performer_keys(name, "", "")[0]
}

test "where it doesn't follow a name and its own mark, a suffix is a performer" {
  (before, name) = each(
    (each("", ", ", "Cy; ", "Cy;, ", "Cy,\n", "Cy feat. , ", "Cy & ", "Cy, and "), "JR"),
    (each("", "& ", "and ", "Cy, ", "Cy; & ", "Cy\nand ", "Cy with ", "Cy & The "), "Friends"),
    ("{each("-", "N/A", "None", "Cy; n/a")}, ", "JR"),
    ("{each("-", "N/A", "None", "Cy; n/a")} & ", "Friends"),
  )
  expect is_same_performer("{before}{name}", name)
}

test "any other part that two names share still counts" {
  part = each(" (UK)", " & Sons", ", III", " & His Band", " (Jr.)", ", J-R", " & Friends!")
  expect is_same_performer("Ann{part}", "Bo{part}")
}

expect not is_same_performer("{each("X", "!!!", "The The")} & Friends", "Friends")
