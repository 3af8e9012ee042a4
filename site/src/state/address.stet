// Keeps the setup in the page's address, so that it outlasts a reload and can be sent to a friend.
import browser
import router
import widgets/toasts
import ../rules/link
import ./depot

live showing_link = link.write(depot.setups.showing)

// This is read as the page opens, before the address is written over.
var was_link_damaged = router.query("ride") is some(text) and link.parse(text) is none

task follow_train {
  restart on depot.train, depot.route, depot.setups.aside, depot.setups.is_example

  write_address()
}

// Browsers limit how often an address may change, and dragging the seat would pass that limit.
task follow_seat {
  restart on depot.seat

  await sleep(400ms)
  write_address()
}

// The address keeps the setup that's set aside too, under a name that says whether the one that's
// showing is an example.
fn write_address() {
  match depot.setups.aside {
    some(own) if depot.setups.is_example =>
      router.replace("?ride={@showing_link}&mine={link.write(own)}")
    some(other) => router.replace("?ride={@showing_link}&other={link.write(other)}")
    none => router.replace("?ride={@showing_link}")
  }
}

task report_damaged_link {
  if @was_link_damaged {
    toasts.show("That link's train couldn't be read, so here's a shuffle instead.", kind: :warning)
  }
}

pub action copy_link() {
  skip if running

  if await Clipboard.write("{window.origin}{window.location.pathname}?ride={@showing_link}") {
    toasts.show("Copied a link to this train.", kind: :success)
  } else {
    toasts.show("This browser wouldn't copy it. The address bar has the same link.", kind: :warning)
  }
}
