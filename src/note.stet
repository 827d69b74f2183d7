// The note for the editor, which says which categories are too thin.
import printf
import time { Date }
import unicode { Align }
import ./brief { Brief }
import ./calendar { minutes_per_day, minutes_per_week }
import ./revision { Change }
import ./supply { Supply }
import ./week { Week }

// The brief is that of the whole week, even if only the end of it was planned.
pub fn write(brief: Brief, finished: Week, start: Date, ignored_columns: [Text]) -> Text {
  supplies = supply.measure(brief, finished)
  thin = supplies.filter(stock => stock.is_too_thin())
  relaxed = supplies.sum(stock => stock.relaxed_slots)

  var note = "Week of {start}: {finished.entries.size.with_noun("slot", "slots")}, "
  note.add("{finished.empty_count()} empty, {relaxed} with a relaxed rule.\n\n")
  note.add(table_of(supplies))
  if thin.is_empty() { note.add("\nNo category is too thin.\n") }
  for stock in thin {
    note.add(section("Too thin: {stock.category}", findings(stock)))
  }

  remarks = input_remarks(brief, ignored_columns) + history_remarks(brief, start)
  if not remarks.is_empty() { note.add(section("Worth checking", remarks)) }
  note
}

// This ends the note on a week that was revised.
pub fn list_changes(changes: [Change]) -> Text {
  if changes.is_empty() { return "\nNo changes.\n" }
  section("Changes", changes.map(change => describe(change)))
}

fn describe(change: Change) -> Text {
  reason: Text = match change.reason {
    :no_such_slot => "no such slot"
    :pinned => "pinned"
    :premiere => "premiere"
    :not_in_library => "not in the library"
    :wrong_category => "wrong category"
    :before_premiere => "before its premiere"
    :breaks(rule) => "\"{rule}\""
    :was_empty => "was empty"
  }

  ids = "{id_or_empty(change.old_id)} -> {id_or_empty(change.new_id)}"
  "{calendar.minute_text(change.minute)}: {ids} ({reason})"
}

fn id_or_empty(id: Str) -> Str {
  if id.is_empty() { "empty" } else { id }
}

fn section(title: Str, lines: [Text]) -> Text {
  var text = "\n{printf.replace_control_chars(title)}\n"
  for line in lines { text.add("- {printf.replace_control_chars(line)}\n") }
  text
}

fn table_of(supplies: [Supply]) -> Text {
  var rows: List<List<Text>> = [
    ["Category", "Songs", "Artists", "Slots", "Most plays", "Unplayed", "Relaxed", "Empty"],
  ]
  for stock in supplies {
    counts = [
      stock.songs,
      stock.artists,
      stock.slots,
      stock.most_plays,
      stock.unplayed_songs,
      stock.relaxed_slots,
      stock.empty_slots.size,
    ]
    rows.push([stock.category] + counts.map(count => "{count}"))
  }

  unicode.format_table(rows, [Align.left] + List.filled(rows[0].size - 1, Align.right))
}

fn findings(thin: Supply) -> List<Text> {
  if thin.songs == 0 { return ["It has no tracks, so its slots are all empty."] }

  var lines = List<Text>()
  for (cause, minutes) in [
    ("Every track was held", thin.empty_slots[..thin.held_slots]),
    ("No track kept the firm rules", thin.empty_slots[thin.held_slots..]),
  ] {
    first = minutes.first() else continue
    lines.push(
      "{cause} in {minutes.size} of its slots, starting at "
        + "{calendar.clock_text(first)} on {calendar.date_of(first)}."
    )
  }

  for rule, count in thin.slots_by_relaxed_rule {
    lines.push("\"{rule}\" was relaxed in {count} of its slots.")
  }

  for shortage in thin.shortages {
    lines.push(
      "\"{shortage.rule}\" needs at least {shortage.needed} {shortage.kind}s, "
        + "and it has {shortage.available}."
    )
  }

  lines
}

// These are often misspellings, which would otherwise switch a rule off unnoticed.
fn input_remarks(brief: Brief, ignored_columns: [Text]) -> List<Text> {
  var remarks = List<Text>()
  for rule in brief.rules {
    for mood in rule.demand.moods() {
      if not brief.library.any(track => track.moods.has(mood)) {
        remarks.push_unique("No track has the mood \"{mood}\", which \"{rule.text}\" names.")
      }
    }
  }

  played = Set.of(brief.slots.map(slot => slot.category))
  for category in Set.of(brief.library.map(track => track.category)) {
    if not played.has(category) { remarks.push("No hour plays the category \"{category}\".") }
  }

  for column in ignored_columns {
    if not column.is_empty() { remarks.push("The tracks' column \"{column}\" isn't used.") }
  }

  remarks
}

fn history_remarks(brief: Brief, start: Date) -> List<Text> {
  last = brief.history.last()
    else return ["Nothing is known of the week before, so pass its playlists with --after."]
  midnight = calendar.start_of(start)
  var remarks = List<Text>()
  if last.minute < midnight - minutes_per_day {
    remarks.push("The playlists given with --after end on {calendar.date_of(last.minute)}.")
  }

  // Only the weeks that lead up to this one without a break count.
  weeks_back = Set.of(brief.history.map(play => (midnight - 1 - play.minute) / minutes_per_week))
  var weeks = 0
  while weeks_back.has(weeks) { weeks += 1 }
  if weeks == 0 { return remarks }

  known_minutes = brief.slots[0].minute - midnight + weeks * minutes_per_week
  for rule in brief.rules {
    :spacing(spacing) = rule.demand else continue
    if spacing.minutes > 0 and spacing.reach() > known_minutes {
      given = weeks.with_noun("week", "weeks")
      remarks.push_unique("\"{rule.text}\" looks back further than the {given} given with --after.")
    }
  }

  remarks
}
