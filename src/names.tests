test "recordings of a song share its key" {
  title = each(
    "Don't Go",
    " DON’T  GO! ",
    "Dont Go (Live)",
    "Don't Go [2011 Remaster]",
    "Don't Go - Radio Edit",
    "Don't Go – Acoustic (Live)",
    "Don't Go feat. Ann",
    "Don't Go（Live）",
    "Do\u{301}n't\u{a0}Go\u{200b}",
    "Dón't Go (with Ann)",
  )
  expect song_key(title) == "dontgo"
}

expect song_key("Salt & Honey") == song_key("Salt and Honey")
expect song_key("(Just Like) Rain (Live)") == song_key("Just Like Rain")

test "different songs have different keys" {
  titles = ["Go", "Go-Go", "Go With Me", "(Go) On", "?", "!", "Ft Worth", "Ft Knox", "雨", "雪"]
  expect Set.of(titles.map(title => song_key(title))).size == titles.size
}

test "a guest counts wherever the credit is written" {
  (artist, guests, title) = each(
    ("Ann", "Bo Lee", "Rain"),
    ("Ann feat. Bo Lee", "", "Rain"),
    ("Ann (ft. Bo Lee)", "", "Rain"),
    ("Ann & Bo Lee", "", "Rain"),
    ("Ann feat.Bo Lee", "", "Rain"),
    ("Ann w/ Bo Lee", "", "Rain"),
    ("Ann", "", "Rain (Duet with Bo Lee)"),
    ("Ann x Bo Lee", "", "Rain"),
    ("ANN; bo-lee", "Ann", "Rain"),
    ("Ann", "", "Rain (feat. Bo Lée) [Live]"),
    ("Ann", "", "Rain featuring Bo Lee - Live"),
    ("Ann", "", "Rain (with Bo Lee)"),
  )
  expect performer_keys(artist, guests, title) == ["ann", "bolee"]
}

expect performer_keys("Ann", "Bo; Cy, and Di", "Rain (feat. Ed & Flo)")
  == ["ann", "bo", "cy", "di", "ed", "flo"]

expect performer_keys("Ann", "", "With You") == ["ann"]
expect performer_keys("Cats, The", "The Cats", "Rain") == ["cats"]
expect performer_keys("X feat. !!!", "The The", "Rain") == ["x", "!!!", "the the"]

test "guests and titles never hide the artist" (artist: Text, guests: Text, title: Text) {
  keys = performer_keys(artist, guests, title)
  expect performer_keys(artist, "", "").all(key => keys.has(key))
  expect performer_keys(guests, "", "").all(key => keys.has(key))
  expect tag_key(artist).is_empty() or not keys.is_empty()
}
