// Which radio is being mended, and the saved work on each.
import storage
import widgets/dialog
import ./rules/dial { Dial }
import ./rules/model { Model }
import ./rules/overlap { curve_of }
import ./rules/plate { Plate }
import ./rules/progress { Job, Progress }
import ./rules/station
import ./workshop

live saved = storage.slot("progress", Progress {}, on.outside_change: hear_other_tab())

// Each tab has its own radio out.
pub var model = @saved.value.latest

live job = @saved.value.job(@model)

// The job as this tab last saved it or heard of it, which tells whether another tab changed it.
var known_job = @job
tested claim @known_job == @job

pub live serial = @job.serial
pub live dial = Dial(@model, @serial)
pub live plate = @job.plate(@model)
pub live curve = curve_of(@plate)
pub live is_mended = station.is_mended(@dial.stations, @curve)

// Each hint shows one more of the maker's snips.
pub live scribes = @dial.maker.snips.first_items(Int(@job.hints)).list()
pub live has_more_hints = @scribes.size < @dial.maker.snips.size

pub fn take_hint() {
  if @has_more_hints { save(@job, Job { ..@job, hints: @job.hints + 1 }) }
}

pub fn was_mended(radio: Model) -> Bool { @saved.value.job(radio).was_mended }

pub fn take_down(radio: Model) {
  if radio == @model { return }
  workshop.clear_bench()
  @model = radio
  @known_job = @job
  @saved.change(it => it.latest = radio)
}

pub fn mount(next: Plate) {
  save(@job, @job.with_plate(next))
  if @is_mended and not @job.was_mended { save(@job, Job { ..@job, was_mended: true }) }
}

pub action change_dial() {
  skip if running

  workshop.drop_gesture()
  detail = "You’ll get new stations and a fresh blank, and this plate will be thrown away."
  asked_about = @job
  if asked_about.is_unfinished(@model)
      and not await dialog.confirm("Give up on this dial?", detail: detail, accept: "Give up") {
    return
  }

  workshop.clear_bench()
  save(asked_about, asked_about.next(@model))
}

// Undo would erase what the other tab has done, and an open question was about the old plate.
fn hear_other_tab() {
  if @job == @known_job { return }
  @known_job = @job
  workshop.clear_bench()
  change_dial.stop()
}

fn save(seen: Job, changed: Job) {
  radio = @model
  @saved.change(it => it.save(radio, seen, changed))
  @known_job = @job
}
