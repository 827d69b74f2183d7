// A filler such as "-" counts as a blank cell.
import server/scenarios { run_command, write_file }
import ../main { column_in, plan_after_last, plan_week, summary_of, with_files, with_rows }

test "a filler among the guests is nobody, and is copied as it was written" with scenarios {
  pattern_text = "mon 00-01: new, new, new, new, new, new, new, new\nfirm: artist spacing 1h"
  tracks_text = """
    id,title,artist,guests,category
    1,Rain,Ann,-,new
    2,Sun,Bo, - ,new
    3,Moon,Cy,—,new
    4,Wind,Di,—,new
    5,Snow,Ed,N/A,new
    6,Hail,Fay,n/a,new
    7,Mist,Gus,none,new
    8,Frost,Hal,None,new
    """
  with_files(pattern_text, tracks_text, () => {
    result = run_command(plan_week)
    expect result.exit_code == 0
    expect summary_of(result)
      == ["Week of 2027-01-11: 8 slots, 0 empty, 0 with a relaxed rule.", "new 8 8 8 1 0 0 0"]
    expect column_in("week", "guests").sorted()
      == ["-", "-", "N/A", "None", "n/a", "none", "—", "—"]
  })
}

test "a filler in the song column leaves the title to decide" with scenarios {
  tracks_text = """
    id,title,artist,song,category
    1,Rain,Ann,--,new
    2,Rain (Live),Bo,n/a,new
    3,Sun,Cy,--,new
    4,Moon,Di,NONE,new
    5,Pluie,Ed,Rain,new
    """
  with_files("mon 00-01: new, new, new\nfirm: song spacing 1h", tracks_text, () => {
    result = run_command(plan_week)
    expect result.exit_code == 0
    expect summary_of(result)
      == ["Week of 2027-01-11: 3 slots, 0 empty, 0 with a relaxed rule.", "new 3 5 3 1 0 0 0"]
  })
}

test "a filler is blank in an earlier week too" with scenarios {
  tracks_text = "id,title,artist,guests,song,category\n1,Sun,Bo,-,-,a\n2,Rain (Live),Cy,,,b"
  with_files("mon 00-01: a, b\nfirm: artist spacing 2h\nfirm: song spacing 2h", tracks_text, () => {
    write_file(
      "last",
      """
        date,day,time,id,title,artist,guests,song,category,mood,relaxed
        2027-01-10,sun,23:30,9,Rain,Ann,-,-,a,,
        """,
    )
    expect run_command(plan_after_last).exit_code == 1
    expect column_in("week", "id") == ["1", ""]
  })
}

test "a play is heard once, even if only one of its two files has fillers" with scenarios {
  with_rows("mon 0-1: new\nfirm: at most 2 calm in a row", ["Rain,Ann,new,calm"], () => {
    header = "date,time,id,title,artist,category,mood,guests,song"
    write_file("last", "{header}\n2027-01-10,23:30,9,Sun,Bo,new,calm,,")
    write_file("edited", "{header}\n2027-01-10,23:30,9,Sun,Bo,new,calm,-,n/a")
    expect run_command("{plan_after_last} --after edited").exit_code == 0
  })
}
