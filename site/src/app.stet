// A game in which the player trims a radio's moving plate until every station is on its mark.
import ./views/bench { Bench }
import ./views/graph { Graph }

view Page() {
  <div class="workshop dark">
    <header>
      <h1>"Cut the Tuning Plate"</h1>
    </header>
    <main>
      <section class="work" aria-label="Workbench">
        <Bench/>
      </section>
      <section class="results" aria-label="Radio">
        <Graph/>
      </section>
    </main>
  </div>
}
