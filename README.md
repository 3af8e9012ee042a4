# Rail Joint Shuffle

A web page where a train is the drum kit. Each axle clacks as it crosses a rail joint, so the cars that you couple and the length of the rails make the rhythm. The page writes out the bar, names its feel, and synthesizes all of its sound.

- **Drive.** Press *All aboard!*, or set the throttle with its slider or the keys 0 to 8. Hold B to brake.
- **Make up a train** of the engine and up to five cars, drag them into order, and pick one of five tracks. Each car and track shows the feel that it would bring.
- **Move your seat** by clicking or dragging along the train. That moves the accents.
- **Sound the horn** with H, or play its five chimes with A, S, D, F and G. Every control is on the screen too.
- **Fill the pattern book.** It has sixteen feels. Press one to hear it, or make it yourself to earn its stamp.

The page's address holds your train, so *Copy link* shares it. Stamps stay in your browser.

It's written in Stet, whose pages are experimental. It has been tried only in Chromium.

    stet run --watch                 # serves the page
    stet prove --thorough            # proves the claims
    stet test --thorough --scripts   # runs the tests, which need Node 22.15 and Chromium

## The rules

**Each axle sounds exactly once for each joint that it crosses.** It's proved that any stretch of a ride gives one clack for each axle and each joint that it reached, and no others, whatever the throttle and brake are doing. Placing the axles along the train, and passing the clacks to the speaker, are only tested.

**Distances are whole units, and another steady speed alters only the tempo.** Cars, axles, rails and the seat are in whole feet, and the train's progress is a whole number of far smaller units. It's proved that which clacks sound depends only on the distance covered, and that at a steady speed each one's time is its distance divided by that speed, rounded up to a millisecond. The gauges are only tested.

**The named feel is the closest stored pattern, or none if all are too far off.** One rail is one bar, and any axle may be its downbeat. A pattern's miss is the furthest that a clack is from its nearest note, or a note from its nearest clack. More than a thirty-second of the bar is too far. It's proved that the miss is measured that way, that no stored pattern at any axle's downbeat is closer than the named one, and that there's no name just when all are too far off. Reading the patterns from their text, breaking ties and drawing the bar are only tested.

**Nearer axles are louder.** It's proved that within 300 feet of the seat, a nearer axle gets a higher volume than a further one, and none is silenced. That no train is longer, and that each clack is given its own axle's volume, are only tested. Each kind of vehicle has its own tone too.

It's also proved that an axle's place in the bar is just where it meets a joint, and that the seat is always on the train. The controls, the pictures, the horn, links and stamps are only tested. The tests check the clacks' samples and what the speaker is asked to play, but not what comes out of Web Audio.

## Where the brief was silent

- Switching track or changing cars takes effect at once, even at speed, so the written bar is always the one that's playing. The change itself makes no clack.
- The seat changes the accents, and never the name. It keeps its distance from the front as cars change, unless the train gets too short for it.
- In a tie, the downbeat that's nearer the front wins, and then the earlier pattern.
- A feel may have several stored bars, such as a shuffle of two beats or of four. The book shows one.
- The brake overrides the throttle while it's held, and the train pulls away again afterward.
- The clacks and the picture run a tenth of a second behind the controls, which keeps the beat even. If the page stalls for longer, so does the train.
- A hidden tab plays on, unless the browser slows its timers.

## The code

In site/src, rules/ has the rules and their claims, with no vars or views. state/ has what the page remembers, audio/ makes the sound, and views/ draws.

It uses Stet's look, icons, toasts and extra/sortable. It leaves out widgets/shortcuts, which reports only presses, since the brake and the horn have to hear a key being let go. It leaves out widgets/tooltips too, since each hint is printed on its control, where a finger doesn't have to hover.
