import ./state/keys
import ./views/cab { Cab }
import ./views/score { Score }
import ./views/yard { Yard }

view Page() {
  <main class="dark" on.keydown={keys.press(event)} on.keyup={keys.release(event)}>
    <h1>"Rail Joint Shuffle"</h1>
    <Cab/>
    <div class="desk">
      <Score/>
      <Yard/>
    </div>
  </main>
}
