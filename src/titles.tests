// Which titles are one song. The guests in a title are tested in performers.tests.
import random { Rng }
import ./performers { performer_keys }
import ./spelling { Words, spell_in_title }
import ./station { pick }

// --- Spellings of a song ---

test "recordings of a song share its key" {
  title = each(
    "Don't Go",
    " DON’T  GO! ",
    "Dont Go (Live)",
    "Don't Go [2011 Remaster]",
    "Don't Go - Radio Edit",
    "Don't Go – Acoustic (Live)",
    "Don't Go feat. Ann",
    "Don't Go（Live）",
    "Do\u{301}n't\u{a0}Go\u{200b}",
    "Dón't Go (with Ann)",
    "Don't Go !",
    "Don't ... Go",
    "Don't Go-feat. Ann",
    "Don't Go\u{2028}-\tLive",
    "“(Don't) Go”",
  )
  expect song_key(title) == "dontgo"
}

expect song_key("Salt & Honey") == song_key("Salt and Honey")

test "different songs have different keys" {
  titles = ["Go", "Go-Go", "Go With Me", "(Go) On", "?", "!", "Ft Worth", "Ft Knox", "雨", "雪"]
  expect Set.of(titles.map(title => song_key(title))).size == titles.size
}

const endings: List<Text> = ["", " (Live)", "[2011 Remaster]", " - Demo", " ft. Bo", "-Feat.Bo"]

test "spellings and recordings of a song share a key, which no other song has" (
  words: Words,
  other_words: Words,
  seed: u16,
) {
  var rng = random.new(seed)
  other = song_key(other_words.map(word => word.plain).join(" "))
  for ending in endings {
    key = song_key(spell_in_title(words, edit rng) + ending)
    expect key == song_key(words.map(word => word.plain).join(""))
    expect (key == other) == (words == other_words)
  }
}

// --- Endings ---

// Only the song column can tell that these are one song, as NOTES.md says.
expect song_key("Rain (On Me)") != song_key("Rain On Me")

expect song_key("AC<AC>AC") == "ac" and song_key("AC>AC<AC") == "acacac"
expect song_key("...Featuring Rain") == song_key("Featuring Rain")
expect song_key("(Just Like) Rain (Live)") == song_key("Just Like Rain")
expect song_key("Sweet Defeat.") == "sweetdefeat"

test "any bracket or spaced dash sets an ending or a guest apart" (words: Words) {
  title = words.map(word => word.fancy).join(" ")
  (open, close) = each(
    (each("(", "（"), ")"),
    (each("[", "［"), "]"),
    (each("\{", "\u{ff5b}"), "}"),
    ("【", "】"),
    ("〔", "〕"),
    ("〖", "〗"),
    (" {each("-‐‑‒–—―−－".char_list())} ", ""),
    (" {each("--", "——")} ", ""),
  )
  recording = "{title}{open}with Bo{close}"
  expect song_key(recording) == song_key(title)
  expect performer_keys("Ann", "", recording) == ["ann", "bo"]
}

const title_starts: List<Text> = ["", "", "Ft. ", "Feat ", "“Featuring” ", "I <3 ", "1 > ", "<Go> "]
const bracket_pairs: List<Text> = ["()", "[]", "\{}", "（）", "【】", "〈〉", "《》", "<>", "＜＞"]

fn any_ending(edit rng: Rng) -> Text {
  text = pick(edit rng, ["Live", "feat. Bo", "ft:Bo"])
  pair = pick(edit rng, bracket_pairs).char_list()
  bracketed = "{pair[0]}{text}{pair[1]}"
  pick(edit rng, [bracketed, " {bracketed}", " - {text}", " feat. Bo", " Ft-Bo"])
}

test "however a title starts, no endings change its song or hide its guest" (
  words: Words,
  seed: u16,
) {
  var rng = random.new(seed)
  name = words.map(word => word.fancy).join(" ")
  for start in title_starts {
    ending = List.filled_by(rng.between(1, 3), _ => any_ending(edit rng)).join("")
    expect song_key("{start}{name}{ending}") == song_key("{start}{name}")
    expect song_key("{start}{name} Again{ending}") != song_key("{start}{name}")
    expect performer_keys("Ann", "", "{start}{name}{ending}").has("bo") == ending.contains("Bo")
  }
}
