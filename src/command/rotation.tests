// Which song plays, among those that the rules allow.
import server/scenarios { run_command }
import ../helpers { songs }
import ../main { column_in, plan_next_week, plan_week, summary_of, with_rows }

// --- Taking turns ---

test "the same start gives the same week, and the next start another" with scenarios {
  with_rows("daily 06-07: new", songs("new", 20), () => {
    expect run_command(plan_week).exit_code == 0
    first = column_in("week", "id")
    expect run_command(plan_week).exit_code == 0 and column_in("week", "id") == first
    expect run_command("pattern tracks --start 2027-01-18 --out next").exit_code == 0
    expect column_in("next", "id") != first
  })
}

test "the rotation carries on from the week before" with scenarios {
  with_rows("daily 06-07: new", songs("new", 10), () => {
    expect run_command(plan_week).exit_code == 0 and run_command(plan_next_week).exit_code == 0
    ids = column_in("week", "id") + column_in("next", "id")
    expect Set.of(ids[..10]).size == 10 and ids[10..] == ids[..4]
  })
}

test "a song doesn't repeat in a slot that an unheard one could take" with scenarios {
  with_rows("mon 08-10: b, a", ["Rain,Ann,a", "Sun,Bo,a", "Moon,Cy,b", "Wind,Ann,b"], () => {
    result = run_command(plan_week)
    expect result.exit_code == 0 and column_in("week", "id") == ["4", "2", "3", "1"]
    expect summary_of(result) == [
      "Week of 2027-01-11: 4 slots, 0 empty, 0 with a relaxed rule.",
      "b 2 2 2 1 0 0 0",
      "a 2 2 2 1 0 0 0",
    ]
  })
}

// --- The morning's first song ---

test "the same song doesn't open every morning, even with no rules" with scenarios {
  with_rows("daily 06-10: new", songs("new", 4), () => {
    expect run_command(plan_week).exit_code == 0
    ids = column_in("week", "id")
    for slot in 4..ids.size { expect ids[slot] != ids[slot - 4] }
  })
}

// The default shift looks back two days, so a thin category has to repeat one or the other.
test "a song opens two mornings running only if that's listed, and never three" with scenarios {
  hours = "daily {each("06-07", "06-10")}: {each("new", "new, new, new", "new, old, new, old")}"
  rows = songs("new", each(2, 3, 4, 6, 8, 12)) + songs("old", 5)
  with_rows(hours, rows, () => {
    expect run_command(plan_week).exit_code == 0 and run_command(plan_next_week).exit_code == 0
    ids = column_in("week", "id") + column_in("next", "id")
    relaxed = column_in("week", "relaxed") + column_in("next", "relaxed")
    day = ids.size / 14
    for slot in day..ids.size by day {
      if ids[slot] != ids[slot - day] { continue }
      expect relaxed[slot].contains("repeat shift")
      expect slot == day or ids[slot] != ids[slot - 2 * day]
    }
  })
}

// These are the cases and the advice in README.md.
test "the editor's order decides whether spacing holds the morning's song" with scenarios {
  (count, spacing) = each((4, "optional: artist spacing 1h"), (12, "optional: song spacing 3h"))
  shift = "optional: repeat shift 1h over 2 days"
  is_shift_last = each(false, true)
  wishes = if is_shift_last { "{spacing}\n{shift}" } else { spacing }
  with_rows("daily: new, new, new, new\n{wishes}", songs("new", count), () => {
    expect run_command(plan_week).exit_code == 0
    ids = column_in("week", "id")
    relaxed = column_in("week", "relaxed")
    day = 24 * 4
    for slot in day + 6 * 4..ids.size by day {
      expect (ids[slot] != ids[slot - day]) == is_shift_last
      expect is_shift_last or relaxed[slot].contains("repeat shift")
    }
  })
}
