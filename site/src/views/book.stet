// The pattern book, which lists the stored feels and stamps those that the player has found.
import icons { Icon }
import ../rules/patterns { Feel }
import ../state/depot
import ../state/driver
import ../state/position
import ../state/stamps
import ./staff { Staff }

pub view Book() {
  live has_two_trains = depot.setups.aside is not none and not depot.setups.is_example

  <section class="book panel" aria-label="Pattern book">
    <header tabindex="-1">
      <h2>"Pattern book"</h2>
      <p>
        <strong id="stamp-count">"{stamps.found.size} of {Feel.all.size} found."</strong>
        " Make a feel with your own train to earn its stamp, or press one to hear it."
      </p>
      <button class="small" disabled={depot.setups.aside is none} on.click={depot.take_back()}>
        if @has_two_trains { "My other train" } else { "Back to my train" }
      </button>
    </header>
    <div class="tickets">
      for feel in Feel.all { <Ticket feel={feel}/> }
    </div>
  </section>
}

view Ticket(feel: Feel) {
  live is_found = stamps.found.has(feel)

  <button
    class="plain ticket"
    class.found={@is_found}
    aria-label={if @is_found { "Hear {feel.label}, found" } else { "Hear {feel.label}" }}
    aria-current={position.bar.fit?.pattern.feel == feel}
    on.click={
      depot.borrow_example(feel)
      driver.get_going()
    }
  >
    <strong>{feel.label}</strong>
    if @is_found { <span class="stamp">"Found"</span> } else { <Icon name={icons.play}/> }
    <svg viewBox="-22 -52 342 72" aria-hidden="true">
      <Staff pattern={feel.bars[0]} width={300.0}/>
    </svg>
  </button>
}
