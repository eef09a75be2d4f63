// The row of radios along the top.
import icons { Icon }
import widgets/tabs { Tabs }
import ../rules/model { Model }
import ../saved_work
import ../shelf
import ../workshop
import ./logbook

pub view Picker() {
  <Tabs
    id="radios"
    aria-label="Radios"
    items={Model.all}
    selected={shelf.model}
    on.select={shelf.take_down(value)}
  >
    view label(model) {
      {model.title}
      if saved_work.logbook.has_tick(model) {
        <Icon name={icons.check}/>
        <span class="sr-only">" (mended)"</span>
      }
    }
  </Tabs>
}

pub view Nameplate() {
  <div class="nameplate">
    <p>"The {shelf.model.title} of {shelf.model.year}, dial {shelf.id.serial}"</p>
    <button class="small" aria-haspopup="dialog" on.click={logbook.open()}>
      <Icon name={icons.book_open}/>
      "Logbook"
    </button>
    <button class="ghost small" on.click={shelf.change_dial()}>"Another dial"</button>
    if shelf.best_plate is some(best) and best != shelf.plate {
      <button class="small" on.click={workshop.restore_best()}>"Restore best"</button>
    }
  </div>
}
