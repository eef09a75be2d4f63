// A game in which the player trims a radio's moving plate until every station is on its mark.
import widgets/dialog { ConfirmDialog }
import widgets/tabs
import widgets/toasts { ToastList }
import widgets/tooltips { Tooltips }
import ./keys
import ./notice
import ./saved_places
import ./saved_work
import ./shelf
import ./views/bench { Bench }
import ./views/cabinet { Cabinet }
import ./views/graph { Graph }
import ./views/help { Help }
import ./views/logbook { LogbookDialog }
import ./views/note { Note }
import ./views/picker { Nameplate, Picker }
import ./views/stations { Stations }
import ./views/tools { Tools }
import ./workshop

// No handler can change the plate behind the workbench's back, where Undo wouldn't know of it.
claim never uses shelf.mount except [workshop.work_on_plate]

claim never uses saved_work.save except [
  shelf.mount,
  shelf.take_hint,
  shelf.load,
  saved_work.copy_earlier_save,
]

claim never uses Storage.set except [saved_work.save, saved_places.mark]

// No plate is given up for a copy's until the player has said yes.
claim before shelf.load(_, given_up) { given_up.is_empty() or dialog.confirm returned true }

view Page() {
  <div class="workshop dark" on.keydown={keys.hear(event)}>
    <header>
      <h1>"Cut the Tuning Plate"</h1>
      <Picker/>
      <Help/>
    </header>
    <main>
      <tabs.Panel id="radios" class="job">
        <section class="work" aria-label="Workbench">
          <Note/>
          <Bench/>
          <Tools/>
          <Stations/>
          <Nameplate/>
        </section>
        <section class="results" aria-label="Radio">
          <Cabinet/>
          <Graph/>
        </section>
      </tabs.Panel>
    </main>
    <LogbookDialog/>
    <ConfirmDialog/>
    <ToastList class="dark" role={if notice.is_showing { "alert" } else { "region" }}/>
    <Tooltips/>
  </div>
}
