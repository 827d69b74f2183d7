// The command itself, and the only module that touches files.
import cli
import io
import system
import ./mistake { Mistake }
import ./note
import ./pattern { StartDate }
import ./pins
import ./planner
import ./playlist { Kept }
import ./revision { Revision }
import ./tracks
import ./week { Week }
import ./rules { Play }
import ./brief { Brief }

// Expands an hourly pattern of song categories into a week of playlists, and prints a note on
// which categories are too thin.
data Options {
  pattern: cli.File,      // the hourly patterns and the rules
  tracks: cli.File,       // the tagged tracks, as CSV
  start: StartDate,       // the week's first day, such as 2027-01-11
  out: cli.File,          // where to write the playlists, as CSV
  after: List<cli.File>,  // an earlier week's playlists to carry on from
  keep: cli.File?,        // this week's playlists, to change as little as possible
  from: Text?,            // plan only from this time on, such as "2027-01-13 14:00"
  pin: List<Text>,        // put a track in a slot, as in "2027-01-15 08:00=107"
} where from is none or keep is not none, "--from needs --keep"

Options is cli.Cli {
  pattern as "PATTERN",
  tracks as "TRACKS",
  start as "--start DATE",
  out as "--out FILE",
  after as "--after FILE",
  keep as "--keep FILE",
  from as "--from TIME",
  pin as "--pin TIME=ID"
}

// The only thing that's ever saved is the CSV of a checked week.
claim never uses files except [io.read_text, io.is_same_file, io.save]

claim before io.save(_, contents) {
  last playlist.to_csv returned text and contents == text.bytes
}

// That week was checked against the editor's rules, with any others giving way first.
claim before playlist.to_csv(_, finished) {
  last pattern.parse returned wanted and pattern.ends_with_rules(finished.rules, wanted)
}

// It has all the slots that the pattern gave, from --from on if that was given, and all the plays
// that were read from earlier weeks.
claim before playlist.to_csv(_, finished) {
  last pattern.Pattern.slots returned slots
    and last revision.parse_from returned from
    and finished.entries.map(entry => entry.slot)
      == if from is some(first) { slots.filter(slot => slot.minute >= first) } else { slots }
}

claim before playlist.to_csv(_, finished) {
  every playlist.parse(_, _, _) returned plays {
    every play in plays { finished.history.has(play) }
  }
}

// It plays only tracks of the library that was read, and none before the premiere that's given
// there.
claim before playlist.to_csv(_, finished) {
  last tracks.parse returned library and every entry in finished.entries {
    if entry.play is some(play) {
      library.tracks.has(play.track)
        and (play.track.premiere else entry.slot.minute) <= entry.slot.minute
    }
  }
}

// The rows that have aired are written as they were read, and the week was checked against them.
claim before playlist.to_csv(aired_rows, finished) {
  every playlist.parse_kept(_, _, _, _) returned kept {
    aired_rows == kept.aired_rows and every play in kept.aired_plays { finished.history.has(play) }
  }
}

// Each case holds the message for the user.
type Failure = bad_input(Text) | write_failed(Text)

fn read_input<T: Owned>(file: cli.File, out: Path, parse: fn(Str) -> T fails Mistake) -> T {
  path = file.path()
  text = io.read_text(path) catch e { fail Failure.bad_input(e.unquoted()) }
  is_out = io.is_same_file(path, out) catch e { fail Failure.bad_input(e.unquoted()) }
  if is_out { fail Failure.bad_input("--out would overwrite {path}") }
  parse(text) catch e { fail Failure.bad_input("{path}, line {e.line}: {e.message}") }
}

fn run(options: Options) -> Week {
  out = options.out.path()
  library = read_input(options.tracks, out, text => tracks.parse(text))
  wanted = read_input(options.pattern, out, text => pattern.parse(text, library.tracks))

  var history = List<Play>(), known = Set<Play>()
  for file in options.after {
    invariant every playlist.parse(_, _, _) returned plays {
      every play in plays { history.has(play) }
    }

    invariant every play: Play {
      if known.has(play) { history.has(play) }
    }

    // A play that two files list was only heard once.
    listed = read_input(file, out, text => playlist.parse(text, library.tracks, options.start))
    history.append(listed.filter(play => not known.has(play)))
    known.extend(listed)
  }

  history.sort_by(play => play.minute)
  whole = Brief {
    library: library.tracks,
    history,
    slots: wanted.slots(options.start),
    rules: wanted.all_rules(),
  }

  from = revision.parse_from(options.from, whole.slots, options.start) catch e {
    fail Failure.bad_input(e.message)
  }

  kept = if options.keep is some(file) {
    read_input(file, out, text => playlist.parse_kept(text, library.tracks, options.start, from))
  } else {
    Kept {}
  }

  brief = revision.remainder(whole, kept.aired_plays, from)
  pinned = pins.parse(options.pin, brief) catch e { fail Failure.bad_input(e.message) }
  asked = Revision.new(brief, kept.later_rows, pinned)
  seed = options.start.day_number()
  queues = planner.queue_premieres(brief, options.start)
  revised = planner.revise(brief, asked.requests, queues, seed) catch bad {
    fail Failure.bad_input(pins.explain(bad, pinned).message)
  }

  finished = Week.new(brief, revised.tracks)
  var editors_note = note.write(whole, finished, options.start, library.ignored_columns)
  if options.keep is not none {
    editors_note.add(note.list_changes(asked.changes(finished, revised)))
  }

  io.save(out, playlist.to_csv(kept.aired_rows, finished)) catch e {
    fail Failure.write_failed(e.unquoted())
  }

  io.write_stdout(editors_note) catch e {
    fail Failure.write_failed("the playlists were saved, but the note was lost: {e.unquoted()}")
  }

  finished
}

fn report(exit_code: u8, message: Str) -> u8 {
  io.report(exit_code, "playlists: {system.unquoted_line(message)}")
}

fn main() -> u8 {
  options = cli.read<Options>("playlists") catch e { return cli.report(e) }
  finished = run(options) catch failure {
    return match failure {
      :bad_input(message) => report(2, message)
      :write_failed(message) => report(3, message)
    }
  }

  empty = finished.empty_count()
  if empty == 0 { 0 } else { report(1, "{empty.with_noun("slot", "slots")} left empty") }
}
