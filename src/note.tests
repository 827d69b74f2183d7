import ./helpers { brief_of, monday, songs }
import ./planner
import ./rules { Play }

fn note_for(brief: Brief, ignored_columns: [Text] = []) -> Text {
  write(brief, Week.new(brief, planner.plan(brief, 0)), monday, ignored_columns)
}

test "the note names each thin category, and what it lacks" {
  pattern_text = """
    mon 06-10: new, old, gold, gone
    firm: song spacing 2h for gold
    optional: artist spacing 3h
    optional: no slwo after slwo
    """
  rows = songs("new", 2) + songs("old", 5) + songs("gold", 1) + songs("spare", 1)
  expect note_for(brief_of(pattern_text, rows), ["guest"]) == """
    Week of 2027-01-11: 16 slots, 6 empty, 3 with a relaxed rule.

    Category  Songs  Artists  Slots  Most plays  Unplayed  Relaxed  Empty
    gone          0        0      4           0         0        0      4
    gold          1        1      4           2         0        1      2
    new           2        2      4           2         0        2      0
    old           5        5      4           1         1        0      0

    Too thin: gone
    - It has no tracks, so its slots are all empty.

    Too thin: gold
    - No track kept the firm rules in 2 of its slots, starting at 07:30 on 2027-01-11.
    - "artist spacing 3h" was relaxed in 1 of its slots.
    - "song spacing 2h for gold" needs at least 2 songs, and it has 1.
    - "artist spacing 3h" needs at least 3 artists, and it has 1.

    Too thin: new
    - "artist spacing 3h" was relaxed in 2 of its slots.
    - "artist spacing 3h" needs at least 3 artists, and it has 2.

    Worth checking
    - No track has the mood "slwo", which "no slwo after slwo" names.
    - No hour plays the category "spare".
    - The tracks' column "guest" isn't used.
    - Nothing is known of the week before, so pass its playlists with --after.

    """
}

test "a history that stops early is pointed out" {
  (minutes_before, ending) = each(
    (1440, "No category is too thin.\n"),
    (1441, "- The playlists given with --after end on 2027-01-09.\n"),
  )
  var brief = brief_of("mon 06-07: new", songs("new", 1))
  brief.history.push(Play {
    minute: calendar.start_of(monday) - minutes_before,
    track: brief.library[0],
  })

  expect note_for(brief).ends_with(ending)
}

test "the note speaks of --after exactly if a rule could reach a week that wasn't given" {
  is_given = List.filled_by(4, _ => each(true, false))
  rule = each(
    "song spacing {each("1d", "7d", "8d", "14d", "15d", "22d")}",
    "artist spacing {each("0m", "168h", "169h")}",
    "repeat shift {each("0m", "1h")} over {each(6, 7, 14)} days",
  )
  var brief = brief_of("sun 23-01: new, new\nfirm: {rule}", songs("new", 1))
  var unknown = List<Play>()
  for at, is_known in is_given {
    for slot in brief.slots {
      play = Play { minute: slot.minute - (4 - at) * 7 * 1440, track: brief.library[0] }
      if is_known { brief.history.push(play) } else { unknown.push(play) }
    }
  }

  could_break = brief.slots.any(slot => {
    play = Play { minute: slot.minute, track: brief.library[0] }
    rules.is_broken(brief.rules[0].demand, unknown, play)
  })

  // Rotation needs the last week, whatever the rules are.
  expect note_for(brief).contains("--after") == (could_break or not is_given[3])
}

test "the note passes no control character on to the terminal" {
  brief = brief_of("mon 06-07: new, \u{1b}gone", ["Rain,Ann,\u{1b}spare"])
  expect not note_for(brief, ["\u{1b}year"]).has('\u{1b}')
}
