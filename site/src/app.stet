import widgets/toasts
import ./audio/playing
import ./audio/speaker { Speaker }
import ./audio/web_speaker { WebSpeaker }
import ./rules/ride
import ./state/keys
import ./views/book { Book }
import ./views/cab { Cab }
import ./views/scene { Scene }
import ./views/score { Score }
import ./views/sheet { Sheet }
import ./views/stillness  // Its task starts with the page.
import ./views/yard { Yard }

with Speaker = WebSpeaker {}

// No handler or task makes a clack of its own, or rolls the train without sounding its clacks.
claim never uses Speaker.play except [playing.play_stretch]
claim never uses ride.Ride.advance except [playing.play_stretch]

view Page() {
  <main class="dark" on.keydown={keys.press(event)} on.keyup={keys.release(event)}>
    <Scene/>
    <Cab/>
    <div class="desk">
      <Score/>
      <Yard/>
    </div>
    <Sheet/>
    <Book/>
    <toasts.ToastList/>
  </main>
}
