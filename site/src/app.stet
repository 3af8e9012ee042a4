import ./state/depot
import ./views/yard { Yard }

view Page() {
  <main class="dark">
    <h1>"Rail Joint Shuffle"</h1>
    <div class="desk">
      <h2 id="feel">{depot.fit?.pattern.feel.label else "No name"}</h2>
      <Yard/>
    </div>
  </main>
}
