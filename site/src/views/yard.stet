// The yard, where the player makes up the train and picks its track.
import icons { Icon }
import extra/sortable { Sortable }
import ../rules/naming
import ../rules/stock { Car }
import ../rules/track { Track }
import ../rules/train { Train, max_cars }
import ../state/depot
import ./vehicles

// A car's tag stays the same as it's moved past cars of other kinds, so it keeps the focus.
data Coupled { index: Size, car: Car, tag: Text }

fn tagged(cars: [Car]) -> List<Coupled> {
  List.filled_by(cars.size, index => {
    car = cars[index]
    Coupled { index, car, tag: "{car.name}-{cars[..index].count(other => other == car)}" }
  })
}

pub view Yard() {
  <section class="yard panel" aria-label="Yard">
    <Consist/>
    <Sidings/>
    <Tracks/>
  </section>
}

view Consist() {
  live cars = depot.chosen.train.cars

  <div>
    <header>
      <h2>"Your train"</h2>
      <p id="car-count">
        "{@cars.size} of {max_cars} cars" if @cars.size > 1 { ". Drag to reorder." }
      </p>
    </header>
    <div class="consist" tabindex="-1">
      if @cars.is_empty() { <p>"The engine is running light. Couple a car below."</p> }
      <Sortable
        items={tagged(@cars)}
        id={coupled => coupled.tag}
        name={coupled => "{coupled.car.label}"}
        label="Cars behind the engine"
        flow={:across}
        on.move={depot.shunt(value.from.index, value.to.index)}
      >
        view row(coupled) {
          <span class="coupled paint-{coupled.car.name}">{coupled.car.label}</span>
          <button
            class="ghost icon small"
            aria-label="Uncouple car {coupled.index + 1}, {coupled.car.label}"
            on.click={depot.uncouple(coupled.index)}
          >
            <Icon name={icons.x}/>
          </button>
        }
      </Sortable>
    </div>
  </div>
}

view Sidings() {
  live is_full = depot.chosen.train.cars.size == max_cars

  <div>
    <header>
      <h2>"Couple a car"</h2>
      <p>
        if @is_full {
          "The train is full. Uncouple one first."
        } else {
          "Each shows the feel that it would bring."
        }
      </p>
    </header>
    <div class="sidings">
      for car in stock.cars {
        <button
          class="plain choice"
          aria-label="Couple {car.label}"
          disabled={@is_full}
          on.click={depot.couple(car)}
        >
          <svg viewBox="{car.length / 2 - 28} -18 56 19" aria-hidden="true">
            <vehicles.Drawing vehicle={car}/>
          </svg>
          <strong>{car.label}</strong>
          if depot.chosen.train.coupled(car) is some(longer) {
            <Forecast train={longer} track={depot.track}/>
          } else {
            <small>"no room"</small>
          }
        </button>
      }
    </div>
  </div>
}

view Tracks() {
  <div>
    <header><h2>"Switch track"</h2><p>"One rail makes one bar."</p></header>
    <div class="tracks">
      for track in Track.all {
        <button
          class="plain choice"
          aria-label="{track.label}, {track.rail} ft rails"
          aria-pressed={track == depot.track}
          on.click={depot.switch_to(track)}
        >
          <strong>"{track.label} " <span>"{track.rail} ft"</span></strong>
          <Forecast train={depot.chosen.train} track={track}/>
        </button>
      }
    </div>
  </div>
}

view Forecast(train: Train, track: Track) {
  live fit = naming.name_feel(train, track)

  <small class.named={@fit is not none}>{@fit?.pattern.feel.label else "no name"}</small>
}
