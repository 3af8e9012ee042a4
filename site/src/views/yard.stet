// The yard, where the player makes up the train and lays its route.
import icons { Icon }
import extra/sortable { Sortable }
import ../rules/naming
import ../rules/route { Section, max_rails, max_sections }
import ../rules/stock { Car }
import ../rules/track { Track }
import ../rules/train { Train, max_cars }
import ../state/depot
import ./vehicles

// Two cars or sections may be just alike, so each row has a tag that moves with it and keeps the
// focus. The tags that aren't in use come last.
fn new_tags(count: Size) -> List<Int> { List.filled_by(count, index => Int(index)) }

fn move_tag(edit tags: List<Int>, from: Size, to: Size) {
  tag = tags.remove(from)
  tags.insert(to, tag)
}

pub view Yard() {
  <section class="yard panel" aria-label="Yard">
    <Consist/>
    <Sidings/>
    <Sections/>
    <Tracks/>
  </section>
}

data Coupled { index: Size, car: Car, tag: Int }

view Consist() {
  var tags = new_tags(max_cars)
  live cars = depot.train.cars
  live rows =
    List.filled_by(@cars.size, index => Coupled { index, car: @cars[index], tag: @tags[index] })

  fn move(from: Size, to: Size) {
    move_tag(edit @tags, from, to)
    depot.shunt(from, to)
  }

  fn uncouple(index: Size) {
    move_tag(edit @tags, index, max_cars - 1)
    depot.uncouple(index)
  }

  <div>
    <header>
      <h2>"Your train"</h2>
      <p id="car-count">
        "{@cars.size} of {max_cars} cars" if @cars.size > 1 { ". Drag to reorder." }
      </p>
    </header>
    <div class="consist" tabindex="-1">
      if @cars.is_empty() { <p>"The engine is running light. Couple a car below."</p> }
      <Sortable
        items={@rows}
        id={coupled => (coupled.car, coupled.tag)}
        name={coupled => "{coupled.car.label}"}
        label="Cars behind the engine"
        flow={:across}
        on.move={move(value.from.index, value.to.index)}
      >
        view row(coupled) {
          <span class="coupled paint-{coupled.car.name}">{coupled.car.label}</span>
          <button
            class="ghost icon small"
            aria-label="Uncouple car {coupled.index + 1}, {coupled.car.label}"
            on.click={uncouple(coupled.index)}
          >
            <Icon name={icons.x}/>
          </button>
        }
      </Sortable>
    </div>
  </div>
}

view Sidings() {
  live is_full = depot.train.cars.size == max_cars

  <div>
    <header>
      <h2>"Couple a car"</h2>
      <p>
        if @is_full {
          "The train is full. Uncouple one first."
        } else {
          "Each shows the feel that it would bring."
        }
      </p>
    </header>
    <div class="sidings">
      for car in stock.cars {
        <button
          class="plain choice"
          aria-label="Couple {car.label}"
          disabled={@is_full}
          on.click={depot.couple(car)}
        >
          <svg viewBox="{car.length / 2 - 28} -18 56 19" aria-hidden="true">
            <vehicles.Drawing vehicle={car}/>
          </svg>
          <strong>{car.label}</strong>
          if depot.train.coupled(car) is some(longer) {
            <Forecast train={longer} track={depot.selected_track}/>
          } else {
            <small>"no room"</small>
          }
        </button>
      }
    </div>
  </div>
}

data Laid { index: Size, section: Section, tag: Int }

view Sections() {
  var tags = new_tags(max_sections)
  live sections = depot.route.sections
  live rows = List.filled_by(@sections.size, index => Laid {
    index,
    section: @sections[index],
    tag: @tags[index],
  })

  fn move(from: Size, to: Size) {
    move_tag(edit @tags, from, to)
    depot.move_section(from, to)
  }

  <div>
    <header class="with-button">
      <h2>"Your route"</h2>
      <p id="section-count">
        "{@sections.size} of {max_sections} sections" if @sections.size > 1 { ". Drag to reorder." }
      </p>
      <button class="small" disabled={not depot.planned.can_add()} on.click={depot.add_section()}>
        <Icon name={icons.plus}/>"Add a section"
      </button>
    </header>
    <div class="sections" tabindex="-1">
      <Sortable
        items={@rows}
        id={laid => laid.tag}
        name={laid => describe(laid.section)}
        label="Sections of the route"
        flow={:across}
        on.move={move(value.from.index, value.to.index)}
      >
        view row(laid) {
          <button
            class="plain section"
            aria-label="Section {laid.index + 1}, {describe(laid.section)}"
            aria-pressed={laid.index == depot.planned.selected}
            on.click={depot.select(laid.index)}
          >
            "{laid.section.track.label} ×{laid.section.rails}"
          </button>
          <button
            class="ghost icon small"
            aria-label="Remove section {laid.index + 1}"
            disabled={not depot.planned.can_remove()}
            on.click={depot.remove_section(laid.index)}
          >
            <Icon name={icons.x}/>
          </button>
        }
      </Sortable>
    </div>
  </div>
}

fn describe(section: Section) -> Text {
  "{section.track.label}, {section.rails.with_noun("rail", "rails")}"
}

view Tracks() {
  <div>
    <header>
      <h2>"Section {depot.planned.selected + 1}"</h2>
      <p>"Pick its track. One rail makes one bar."</p>
    </header>
    <div class="tracks">
      for track in Track.all {
        <button
          class="plain choice"
          aria-label="{track.label}, {track.rail} ft rails"
          aria-pressed={track == depot.selected_track}
          on.click={depot.switch_to(track)}
        >
          <strong>"{track.label} " <span>"{track.rail} ft"</span></strong>
          <Forecast train={depot.train} track={track}/>
        </button>
      }
    </div>
    <Rails/>
  </div>
}

view Rails() {
  live rails = depot.planned.section().rails

  <div class="rails">
    <button class="small" disabled={@rails == 1} on.click={depot.set_rails(@rails - 1)}>
      <Icon name={icons.minus}/>"Remove a rail"
    </button>
    <output id="rail-count">{@rails.with_noun("rail", "rails")}</output>
    <button class="small" disabled={@rails == max_rails} on.click={depot.set_rails(@rails + 1)}>
      <Icon name={icons.plus}/>"Add a rail"
    </button>
  </div>
}

view Forecast(train: Train, track: Track) {
  live fit = naming.name_feel(train, track)

  <small class.named={@fit is not none}>{@fit?.pattern.feel.label else "no name"}</small>
}
