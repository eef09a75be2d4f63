// What the page saved before it had a logbook, when each radio kept the work on just one dial.
// It's only read now.
import json { Json }
import ./dial { Serial }
import ./model { Model }
import ./snip { Snip }

// The work on one model. `was_mended` stayed true once any of its dials had been.
pub data Job {
  serial: Serial = 1,
  hole: Int,
  snips: List<Snip> = [],
  hints: u8 = 0,
  was_mended: Bool = false,
}

pub data Progress { latest: Model = :wren, jobs: Map<Model, Job> = Map() }
Progress is Json
