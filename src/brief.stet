import ./pattern { Slot }
import ./rules { Play, Rule }
import ./tracks { Track }

// All that a week is planned from. The history is in order, and ends before the first slot.
pub data Brief { library: List<Track>, history: List<Play>, slots: List<Slot>, rules: List<Rule> }
