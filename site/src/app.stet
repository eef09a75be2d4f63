// A game in which the player trims a radio's moving plate until every station is on its mark.
import widgets/tooltips { Tooltips }
import ./keys
import ./views/bench { Bench }
import ./views/cabinet { Cabinet }
import ./views/graph { Graph }
import ./views/note { Note }
import ./views/stations { Stations }
import ./views/tools { Tools }

view Page() {
  <div class="workshop dark" on.keydown={keys.hear(event)}>
    <header>
      <h1>"Cut the Tuning Plate"</h1>
    </header>
    <main>
      <section class="work" aria-label="Workbench">
        <Note/>
        <Bench/>
        <Tools/>
        <Stations/>
      </section>
      <section class="results" aria-label="Radio">
        <Cabinet/>
        <Graph/>
      </section>
    </main>
    <Tooltips/>
  </div>
}
