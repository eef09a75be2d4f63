// A game in which the player trims a radio's moving plate until every station is on its mark.
import ./views/bench { Bench }
import ./views/graph { Graph }
import ./views/note { Note }
import ./workshop

view Page() {
  <div class="workshop dark" on.keydown.escape={workshop.drop_gesture()}>
    <header>
      <h1>"Cut the Tuning Plate"</h1>
    </header>
    <main>
      <section class="work" aria-label="Workbench">
        <Note/>
        <Bench/>
      </section>
      <section class="results" aria-label="Radio">
        <Graph/>
      </section>
    </main>
  </div>
}
