// Decides when two categories, moods or column names are the same, and when a cell is only a
// filler.
import unicode
import ./spelling { as_seen, list_marks }

// These are just the dashes that README.md calls fillers, which are hyphens and en and em dashes. A
// cell isn't folded, so they aren't spelling's `dashes`, and a minus sign or a bar is no filler.
const filler_dashes = "-‐–—"
const filler_words: List<Text> = ["n/a", "none"]

// Returns the key for a category or a mood. Accents and punctuation count.
pub fn tag_key(name: Str) -> Text { unicode.words(unicode.name_key(as_seen(name))).join(" ") }

// Returns the keys for a list such as "calm; sad".
pub fn tag_keys(list: Str) -> List<Text> {
  unicode
    .split_where(as_seen(list), char => list_marks.chars.has(char))
    .map(name => tag_key(name))
    .filter(key => key != "")
}

// Whether the text only says "nothing here", as "-" and "N/A" do, or shows nothing at all.
pub fn is_filler(text: Str) -> Bool {
  key = tag_key(text)
  filler_words.has(key) or key.chars.all(char => filler_dashes.chars.has(char))
}
