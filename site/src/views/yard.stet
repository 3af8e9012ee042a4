// The yard, where the player makes up the train and lays its route.
import icons { Icon }
import extra/sortable { Sortable }
import ../rules/naming
import ../rules/route { Section, max_rails, max_sections }
import ../rules/stock
import ../rules/track { Track }
import ../rules/train { Train, max_cars }
import ../state/depot
import ./rows { tagged_list }
import ./vehicles

pub view Yard() {
  <section class="yard panel" aria-label="Yard">
    <Consist/>
    <Sidings/>
    <Sections/>
    <Tracks/>
  </section>
}

// A car never changes its kind, so a row is known by that as well as its tag. An example or a swap
// that brings another kind brings a new row.
view Consist() {
  live cars = depot.train.cars
  live list = tagged_list(@cars, max_cars, on.move: depot.shunt(value.from, value.to))

  // The focus mustn't pass to the next car, or a second Enter would uncouple that too.
  fn uncouple(index: Size) {
    @list.retire(index)
    depot.uncouple(index)
  }

  <div>
    <header>
      <h2>"Your train"</h2>
      <p id="car-count">
        "{@cars.size} of {max_cars} cars" if @cars.size > 1 { ". Drag to reorder." }
      </p>
    </header>
    <div class="consist" tabindex="-1">
      if @cars.is_empty() { <p>"The engine is running light. Couple a car below."</p> }
      <Sortable
        items={@list.rows}
        id={coupled => (coupled.item, coupled.tag)}
        name={coupled => "{coupled.item.label}"}
        label="Cars behind the engine"
        flow={:across}
        on.move={@list.move(value.from.index, value.to.index)}
      >
        view row(coupled) {
          <span class="coupled paint-{coupled.item.name}">{coupled.item.label}</span>
          <button
            class="ghost icon small"
            aria-label="Uncouple car {coupled.index + 1}, {coupled.item.label}"
            on.click={uncouple(coupled.index)}
          >
            <Icon name={icons.x}/>
          </button>
        }
      </Sortable>
    </div>
  </div>
}

view Sidings() {
  live is_full = depot.train.cars.size == max_cars

  <div>
    <header>
      <h2>"Couple a car"</h2>
      <p>
        if @is_full {
          "The train is full. Uncouple one first."
        } else {
          "Each shows the feel that it would bring."
        }
      </p>
    </header>
    <div class="sidings">
      for car in stock.cars {
        <button
          class="plain choice"
          aria-label="Couple {car.label}"
          disabled={@is_full}
          on.click={depot.couple(car)}
        >
          <svg viewBox="{car.length / 2 - 28} -18 56 19" aria-hidden="true">
            <vehicles.Drawing vehicle={car}/>
          </svg>
          <strong>{car.label}</strong>
          if depot.train.coupled(car) is some(longer) {
            <Forecast train={longer} track={depot.selected_track}/>
          } else {
            <small>"no room"</small>
          }
        </button>
      }
    </div>
  </div>
}

// A section's track and rails are changed in place, so a row is known by its tag alone. None is
// retired, so the focus stays where a section was removed, and a second Enter removes the next.
view Sections() {
  live sections = depot.route.sections
  live list =
    tagged_list(@sections, max_sections, on.move: depot.move_section(value.from, value.to))

  <div>
    <header class="with-button">
      <h2>"Your route"</h2>
      <p id="section-count">
        "{@sections.size} of {max_sections} sections" if @sections.size > 1 { ". Drag to reorder." }
      </p>
      <button class="small" disabled={not depot.planned.can_add()} on.click={depot.add_section()}>
        <Icon name={icons.plus}/>"Add a section"
      </button>
    </header>
    <div class="sections" tabindex="-1">
      <Sortable
        items={@list.rows}
        id={laid => laid.tag}
        name={laid => describe(laid.item)}
        label="Sections of the route"
        flow={:across}
        on.move={@list.move(value.from.index, value.to.index)}
      >
        view row(laid) {
          <button
            class="plain section"
            aria-label="Section {laid.index + 1}, {describe(laid.item)}"
            aria-pressed={laid.index == depot.planned.selected}
            on.click={depot.select(laid.index)}
          >
            "{laid.item.track.label} ×{laid.item.rails}"
          </button>
          <button
            class="ghost icon small"
            aria-label="Remove section {laid.index + 1}"
            disabled={not depot.planned.can_remove()}
            on.click={depot.remove_section(laid.index)}
          >
            <Icon name={icons.x}/>
          </button>
        }
      </Sortable>
    </div>
  </div>
}

fn describe(section: Section) -> Text {
  "{section.track.label}, {section.rails.with_noun("rail", "rails")}"
}

view Tracks() {
  <div>
    <header>
      <h2>"Section {depot.planned.selected + 1}"</h2>
      <p>"Pick its track. One rail makes one bar."</p>
    </header>
    <div class="tracks">
      for track in Track.all {
        <button
          class="plain choice"
          aria-label="{track.label}, {track.rail} ft rails"
          aria-pressed={track == depot.selected_track}
          on.click={depot.switch_to(track)}
        >
          <strong>"{track.label} " <span>"{track.rail} ft"</span></strong>
          <Forecast train={depot.train} track={track}/>
        </button>
      }
    </div>
    <Rails/>
  </div>
}

view Rails() {
  live rails = depot.planned.section().rails

  <div class="rails">
    <button class="small" disabled={@rails == 1} on.click={depot.set_rails(@rails - 1)}>
      <Icon name={icons.minus}/>"Remove a rail"
    </button>
    <output id="rail-count">{@rails.with_noun("rail", "rails")}</output>
    <button class="small" disabled={@rails == max_rails} on.click={depot.set_rails(@rails + 1)}>
      <Icon name={icons.plus}/>"Add a rail"
    </button>
  </div>
}

view Forecast(train: Train, track: Track) {
  live fit = naming.name_feel(train, track)

  <small class.named={@fit is not none}>{@fit?.pattern.feel.label else "no name"}</small>
}
