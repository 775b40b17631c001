// A game in which the player sweeps a seabed with a side-scan sonar, and reads the shadows to tell
// a wreck's cargo from rocks.
import ./map { SeaMap }

view Page() {
  <div class="page dark">
    <header>
      <h1>"Shadows on the Seabed"</h1>
    </header>
    <main class="survey">
      <SeaMap/>
    </main>
  </div>
}
