import ./views/score { Score }
import ./views/yard { Yard }

view Page() {
  <main class="dark">
    <h1>"Rail Joint Shuffle"</h1>
    <div class="desk">
      <Score/>
      <Yard/>
    </div>
  </main>
}
