// What's kept between visits. A dial isn't, since its serial number makes it again.
import json { Json }
import ./dial { Dial, Serial, dials_a_model }
import ./model { Model }
import ./overlap { curve_of }
import ./plate { Plate }
import ./snip { Snip }
import ./station { is_mended }

// The work on one model. `was_mended` stays true once any of its dials has been.
pub data Job {
  serial: Serial = 1,
  hole: Int,
  snips: List<Snip> = [],
  hints: u8 = 0,
  was_mended: Bool = false,
}

pub data Progress { latest: Model = :wren, jobs: Map<Model, Job> = Map() }
Progress is Json

pub fn Progress.job(self, model: Model) -> Job {
  @jobs.get(model) else Job { hole: Plate(model).hole }
}

// Saves a change that a tab made to `seen`, which is the work on that radio as the tab knew it.
// A frozen tab misses other tabs' saves, and if it has missed one there, its change is dropped.
pub fn Progress.save(edit self, model: Model, seen: Job, changed: Job) {
  claim if (old self).job(model) == seen { identical(@job(model), changed) }

  // Work that the tab hasn't seen is never lost, on this radio or on another.
  claim every radio: Model {
    (radio == model and (old self).job(radio) == seen)
      or identical(@job(radio), (old self).job(radio))
  }

  if @job(model) == seen { @jobs[model] = changed }
}

// Saved text can be changed by hand, so a plate that breaks the rules gives way to a blank.
pub fn Job.plate(self, model: Model) -> Plate {
  claim result.model == model

  Plate.restore(model, @hole, @snips) else Plate(model)
}

pub fn Job.with_plate(self, plate: Plate) -> Job {
  claim identical(result.plate(plate.model), plate)

  Job { ..self, hole: plate.hole, snips: plate.snips }
}

// Whether the plate has been cut, and doesn't mend its dial yet.
pub fn Job.is_unfinished(self, model: Model) -> Bool {
  plate = @plate(model)
  not plate.snips.is_empty() and not is_mended(Dial(model, @serial).stations, curve_of(plate))
}

// The model's next dial, with a fresh blank. The first comes round again after the last.
pub fn Job.next(self, model: Model) -> Job {
  Job {
    serial: @serial % dials_a_model + 1,
    hole: Plate(model).hole,
    hints: 0,
    was_mended: @was_mended,
  }
}
