// What the page saved before it had a logbook, when each radio kept the work on just one dial, and
// how that's taken in. It's a part of logbook.stet, since no other module can build a Logbook.
part of logbook

// The work on one model. `was_mended` stayed true once any of its dials had been.
pub data Job {
  serial: Serial = 1,
  hole: Int,
  snips: List<Snip> = [],
  hints: u8 = 0,
  was_mended: Bool = false,
}

pub data EarlierSave { latest: Model = :wren, jobs: Map<Model, Job> = Map() }
EarlierSave is Json

// Each radio's work becomes that of the dial that it was on.
pub fn EarlierSave.to_logbook(self) -> Logbook {
  claim every id: DialId {
    if @jobs.get(id.model) is some(job) and job.serial == id.serial {
      is_taken_from(result.entry(id), job, id)
    } else {
      identical(result.entry(id), Entry.untouched(id.model))
    }
  }

  claim every model, job in @jobs {
    if job.was_mended { result.has_tick(model) }
  }

  var entries = Map<DialId, Entry>(), earlier_ticks = Set<Model>()
  for model, job in @jobs {
    invariant every id: DialId {
      if @jobs.get(id.model) is some(done)
          and done.serial == id.serial
          and not _rest.has(id.model) {
        entries.get(id) is some(entry) and is_taken_from(entry, done, id)
      } else {
        not entries.has(id)
      }
    }

    dial = Dial(model, job.serial)
    plate = SavedPlate { hole: job.hole, snips: job.snips }.to_plate(model)
    entries[dial.id] = Entry { ..Entry.untouched(model), hints: job.hints }.with_plate(dial, plate)
    if job.was_mended { earlier_ticks.add(model) }
  }

  Logbook { entries, earlier_ticks }
}

spec fn is_taken_from(entry: Entry, job: Job, id: DialId) -> Bool {
  plate = SavedPlate { hole: job.hole, snips: job.snips }.to_plate(id.model)
  mends = is_mended(Dial(id.model, id.serial).stations, curve_of(plate))
  identical(entry.plate.to_plate(id.model), plate)
    and entry.hints == job.hints
    and identical(
      entry.record,
      if mends { Record { plate: entry.plate, hints: job.hints } } else { none },
    )
}

pub fn EarlierSave.to_bookmarks(self) -> Bookmarks {
  var bookmarks = Bookmarks { latest: @latest }
  for model, job in @jobs { bookmarks.serials[model] = job.serial }
  bookmarks
}
