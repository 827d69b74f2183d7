import ./pattern { Slot }
import ./rules { Play, Rule }
import ./tracks { Track }

// All that a week is planned from. The history is in order, and ends before the first slot.
pub data Brief {
  library: List<Track>,
  history: List<Play>,
  slots: List<Slot>,
  rules: List<Rule>,
  aired_count: Int = 0,  // How many of the history's last plays are this week's own.
}
