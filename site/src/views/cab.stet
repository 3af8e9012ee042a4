// The driver's controls and gauges.
import ../audio/speaker { Chime }
import ../rules/speed { one_mph, top_notch }
import ../state/audibility
import ../state/driver
import ../state/hands { Lever }
import ../state/position
import ./slider { Slider }

pub view Cab() {
  <section class="cab panel" aria-label="Cab">
    <button
      class="primary start"
      on.click={if driver.notch == 0 { driver.get_going() } else { driver.set_throttle(0) }}
    >
      if driver.notch == 0 { "All aboard!" } else { "Roll to a stop" }
    </button>
    <Throttle/>
    <HeldButton lever={:brake} label="Brake" key_cap="B" class="brake"/>
    <Gauges/>
    <div class="horn" role="group" aria-label="The horn and its chimes">
      <HeldButton lever={:horn} label="Horn" key_cap="H" class="whole"/>
      for chime in Chime.all {
        <HeldButton lever={:chime(chime)} label={chime.note} key_cap={chime.key_cap}/>
      }
    </div>
  </section>
}

view Throttle() {
  <div class="throttle">
    <header><h2>"Throttle"</h2><p>"Keys 0 to {top_notch}"</p></header>
    <Slider
      id="throttle"
      class="lever"
      aria-label="Throttle"
      max={top_notch}
      setting={driver.notch}
      on.set={driver.set_throttle(value)}
    />
    <div class="notches" aria-hidden="true">
      for notch in 0..=top_notch {
        <span class.current={notch == driver.notch}>"{notch}"</span>
      }
    </div>
    <div role="status">
      if audibility.is_missing { <div class="notice">"This browser can't play sound"</div> }
      if audibility.needs_tap {
        <div class="notice plea">"Tap or press a key for sound"</div>
      }
    </div>
  </div>
}

view Gauges() {
  live mph = F64(driver.journey.speed) / F64(one_mph)
  live tempo = driver.journey.bars_a_minute(position.bar.track)

  <dl class="gauges">
    <div><dt>"mph"</dt><dd id="speed">{@mph.to_fixed(0)}</dd></div>
    <div><dt>"bars a minute"</dt><dd id="tempo">{@tempo.to_fixed(0)}</dd></div>
  </dl>
}

// The page hears a key being let go, since the focus may have left this button by then. The empty
// on.pointermove makes the button follow a pointer that slides off it.
view HeldButton(lever: Lever, label: Str, key_cap: Str, ...button) {
  <button
    class="plain held"
    aria-label={label}
    aria-keyshortcuts={key_cap}
    aria-pressed={hands.is_held(lever)}
    on.pointerdown={if event.button == 0 { hands.hold(:pointer(event.id), lever) }}
    on.pointermove={}
    on.pointerup={hands.let_go(:pointer(event.id))}
    on.pointercancel={hands.let_go(:pointer(event.id))}
    on.contextmenu.prevent={}
    on.keydown={if event.key is " " | "Enter" { hands.hold(:key(event.code), lever) }}
    ...
  >
    <strong>{label}</strong>
    <small>"hold " <kbd>{key_cap}</kbd></small>
  </button>
}
