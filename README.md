# Rail Joint Shuffle

A web page where a train is the drum kit. Each axle clacks as it crosses a rail joint, so the cars that you couple and the length of the rails make the rhythm. The page writes out the tune, names each bar's feel, and synthesizes all of its sound.

- **Drive.** Press *All aboard!*, or set the throttle with its slider or the keys 0 to 8. Hold B to brake.
- **Make up a train** of the engine and up to five cars, and put them in order by dragging or by keyboard, where the focus stays with the car that you moved. Each car and track shows the feel that it would bring.
- **Lay a route** of one to eight sections, each of one to eight rails of one of five tracks. The last leads back to the first, making a lap. *From the top* puts the train back where a ride starts, at the same speed.
- **Move your seat** by clicking or dragging along the train. That changes which axles are loudest.
- **Hear where "one" is** with *Accent the downbeat*, the switch by the large bar. Each bar's downbeat rings as a bell, and the tune's panel puts a diamond round its dot.
- **Sound the horn** with H, or play its five chimes with A, S, D, F and G. Every control is on the screen too.
- **Fill the pattern book.** It has sixteen feels. Press one to hear it, or make it yourself to earn its stamp.

One section is selected, initially the first. The track buttons set its track, and two more add and remove its rails. *Add a section* puts a copy after it, and selects that. Sections are put in order as cars are, and any but a lone one can be removed. Forecasts and stamps go by the selected section's track, as if it were the whole route. Only changing the cars or a section's track earns a stamp.

A ride starts with the nose at the route's start, and the rest of the train back along the route's end. A change takes effect at once, even at speed, and makes no clack. The nose keeps its distance into the lap, less whole laps if the route is now too short. That goes for examples and swaps too.

*Accent the downbeat* takes effect at once, even at speed, and makes no sound of its own. It's off when the page opens, and isn't part of the setup or the address. Examples and swaps leave it as it is. It earns no stamp, and doesn't make an example yours.

On a touch screen, a tap or a sideways drag sets the throttle or the seat. A swipe up or down that starts on either just scrolls the page, and a finger that lands there while the page is moving sets nothing.

A key that types a letter from A to Z, in either case, works the control that has that letter printed on it, or none. Any other key, such as a digit or a Cyrillic letter, goes by its place on a QWERTY keyboard. Letting go of a key always releases what it held.

While the browser has the sound stopped, or hasn't yet started it, the train waits, and the controls still take their settings. After half a second the page says "Tap or press a key for sound". A tap anywhere or any key asks for the sound, and the train goes on from where it was.

While you listen to an example, your own setup (cars, route and seat) is set aside, and *Back to my train* brings it back. An example is one section of four rails. Change its cars or its route and it's yours too. The button then reads *My other train*, and swaps the two. Just one setup is kept aside: pressing an example while a setup of yours is showing puts that one aside instead, with no warning.

A button stays where you pressed it, so a second press on that spot presses it again. If the press changed the height of something above it, the page scrolls by as much. In a window too tall for that, a gap opens above the button's panel or at the page's foot, until the next press. The notice of a new stamp or a copied link lets presses through, and goes by itself.

The page's address holds both setups, so they outlast a reload. *Copy link* shares the train that's showing. A route is written as in `?ride=prairie4.coast2-20-boxcar`, and a lone section of four rails as just its track. One that's malformed or outside the limits is a damaged link. Stamps stay in your browser.

It's written in Stet, whose pages are experimental. It has been tried only in Chromium.

    stet run --watch                 # serves the page
    stet prove --thorough            # proves the claims
    stet test --thorough --scripts   # runs the tests, which need Node 22.15 and Chromium

## The rules

The proofs about clacks, the tune and accents follow a *stretch* of the ride, which is what the page plays in one frame, with one train on one route. It's only tested that the page joins its stretches end to end, and plays each with the train, route and tune that are showing.

**Each axle sounds exactly once for each joint that it crosses,** including where sections meet and where the lap comes round. Every rail begins with a joint, so a change of rails travels down the train and makes a fill.

- *Proved:* A train lists each of its vehicles' axles once, in its right place. A route has its sections' rails end to end, with a joint where each begins and nowhere else, in every lap. Any stretch of a ride gives one clack for each axle and each joint that it reached, and no others, whatever the throttle and brake are doing. The speaker is handed each of those clacks once, and no other code can hand it any. While the speaker says that its sound is stopped, the train keeps its place and speed. The rule for changing the route keeps the nose's distance into the lap, less whole laps, and the one for *From the top* puts it at the start. Both keep its speed.
- *Only tested:* That the page uses those two rules, and that the first measures a lap correctly. That the speaker reports the browser's sound truly, and books each clack with Web Audio.
- *One exception:* In a browser with no Web Audio the train rides in silence, and the page says "This browser can't play sound".

**Distances are whole units, and another steady speed alters only the tempo.** Cars, axles, rails and the seat are in whole feet, and the train's progress is a whole number of far smaller units.

- *Proved:* Which clacks sound depends only on the distance covered. At a steady speed the train covers its speed times the time, and each clack's time is its distance divided by that speed, rounded up to a millisecond. The rule for booking a clack on the audio clock never moves it closer to the earlier ones. Nor does it book one for the past, if a stretch is at most a tenth of a second and the ride at most three years.
- *Only tested:* How many miles an hour each notch gives, the gauges, that the ride keeps up with the clock in stretches that short, that the speaker uses that rule, and that no clack is booked late. So an even beat is only tested.

**The written tune is exactly what sounds, on every lap and at any speed.** Each rail makes one bar. It begins as the engine's front axle meets that rail's joint, and has every clack from then until just before the next bar begins. So in a fill an axle may clack several times, or never.

The tune's panel draws each bar from its beginning, and marks the one that's playing, which is bar 1 until the engine first clacks. The large bar, its name, the book's highlight and "bars a minute" follow that one. The large bar is drawn from its downbeat, or from its beginning if it has no name.

- *Proved:* For any train and route, the tune has one bar for each rail, and a bar begins just when the engine's front axle meets a joint. At every foot of a ride, on any lap and whatever the speed, an axle sounds if the tune has its note there, and not otherwise. The tune has no other notes. The rule for the bar that's playing gives the one whose rail is under the engine's front axle, or bar 1 before the engine's first clack.
- *Only tested:* Drawing the tune and the large bar, and that the mark, the gauge and the book keep time with the sound.

**The large bar shows a dot that you can see for each clack.** It's in its vehicle's lane, at its own foot of the bar, and a larger one is louder. Dots that would touch are put one above the other, and a lane that has any in the tune is made tall enough for them.

- *Proved:* The rule for a lane gives one dot for each of its vehicle's clacks, at that clack's place in the bar. Any two dots of a lane are further apart than the largest dot is wide.
- *Only tested:* Drawing them there, their sizes, and that they stay inside their lanes, on a desk and on a phone.

**Each bar's name is the closest stored pattern to its own clacks, or none if all are too far off.** Any of its clacks may be the downbeat. A pattern's miss is the furthest that a clack is from its nearest note, or a note from its nearest clack. More than a thirty-second of the bar is too far. Among equally close patterns the earlier one wins, with feels in the book's order and a feel's bars in their stored order. Only then does the downbeat whose axle is nearer the front win, and of two clacks of one axle, the earlier.

A name needn't have one clack for each note: several clacks may stand for one note, or one clack for two notes. The staff shows the named pattern, with the real clacks as dots below it. That's deliberate, as are the stored bars and the thirty-second.

- *Proved:* For every bar of any tune, and every forecast, the miss is measured that way from all its clacks, no stored pattern at any clack's downbeat is closer than the named one, and a name is given unless all are too far off. Ties are broken that way. Two trains that clack out the same loop have the same forecast, whichever axle starts it, and on any rails. In a forecast, an axle's place in the bar is just where it meets a joint.
- *Only tested:* Reading the stored patterns from their text, in the book's order, which is compared with a slow model. That a forecast is the name of every bar on a route of that track alone. Showing the name and the forecasts.

**With *Accent the downbeat* on, each bar has exactly one accented clack, and it's the one that the tune marks, on every lap and at any speed.** That's the clack that the large bar is drawn from: the downbeat of a named bar, or the engine's front axle in a bar with no name. Another axle that lands at the same moment isn't accented, and nor are the same axle's other clacks in a fill. Clacks that come before the engine's first in a ride count as the end of the last bar. The accents follow any change of cars or route at once, so a bar that's changed as it plays may be heard with two accents, or none. An accent is known by its tone, and is no louder for it.

- *Proved:* For any train and route, each bar of the tune has one of its notes as its downbeat, chosen that way. In any lap, that clack sounds once in the stretch of the ride that reaches it, whatever the speed, and no other clack of the bar is taken for a downbeat. While the switch is on, the speaker is told to accent just the clacks that are.
- *Only tested:* That the page plays by the switch's setting. Drawing the mark on that note, and ringing the bell for it. That it's within 1 dB of the same clack unaccented, by A-weighted energy. That its tone stands out: the bell is unlike every vehicle's voice, and in what Chromium renders of five rides, with far downbeats or the loudest piles of clacks, its pitch rings at least 20 dB stronger at the accent than anywhere else in the bar. That it doesn't clip with the horn over it.

**With the switch off, the page sounds as it would without one.**

- *Proved:* With it off, the speaker is told to accent no clack. On or off, it's handed the same clacks, each with its own time, vehicle, volume and side.
- *Only tested:* That a clack that isn't accented has its vehicle's voice and nothing more, and that the switch makes no sound and is no part of the setup.

**Nearer axles are louder, with the switch on or off.** That goes by A-weighted energy, for any two kinds of vehicle, and for an accent too. Axles that land together add up, so a pile of far ones may outweigh a near one.

- *Proved:* From any seat on any train, a nearer axle gets a higher volume than a further one, and none gets less than 8% of full volume. Each clack is handed to the speaker with its own axle's volume and vehicle. The seat is always on the train. The rule for changing the cars or the route keeps its distance from the front, unless the train gets too short.
- *Only tested:* That the yard uses that rule, that Web Audio is given that volume, the side that a clack comes from, and that each kind of vehicle has its own tone. That the nine vehicles' voices and the bell are within 0.08 dB of one another, and that on random trains a nearer axle's volume is higher by more than that. That nearer is louder in all that Web Audio is given on eight random rides, with the switch on and off. That no voice clips, and nor does a busy train with the horn over it.

**The setup that you set aside is never lost by changing an example, swapping or reloading.** It is lost if you press an example while another setup of yours is showing, since that one takes its place.

- *Proved:* The rules for changing the cars, the route or the seat leave it as it was, and so does the one for going from one example to another. The button's rule brings it back, and neither loses a setup of yours nor makes an example yours. An example sets aside the setup of yours that was showing.
- *Only tested:* That each control uses its rule, the button's words, and keeping both setups in the address. That a pressed button stays put, which is tried with random setups at the top, middle and bottom of nine windows.

**Laying a route changes just the section that you meant, stays within the limits, and keeps the selection with its section.**

- *Proved:* The rules for setting, adding, removing and moving a section leave the others as they were. A copy is selected when it's added. When a section is moved, or one that isn't selected is removed, the selected section has the same track and rails as before.
- *Not proved:* That the selection doesn't jump to another section that's just like it. That the page keeps to the limits: its buttons are disabled there, which is tested, and the limits are checked on every change.

The controls, the pictures, the horn, asking for sound, links and stamps are only tested. So is the rule that scrolling never changes the throttle or the seat, and a finger that stops a flick was tried only by hand. What's proved about the whole page takes it that Stet's vars and views work as documented.

The proofs and the page tests stop at the `Speaker` port. Past it, site/test/web_audio.mjs drives the built page in Chromium, on clocks of its own. It checks each clack that's booked, and renders the sound to check its strikes, their loudness, the horn's pitches and clipping. site/test/accents.mjs does the same for the accent's bell. No test hears a real sound card, or times a real frame. By hand, in headless Chromium on its own clocks, the largest tune kept its beat for a lap at notch 8, with no frame over 0.05 seconds. site/test/keyboards.mjs sends the key events of other keyboards.

## Where the brief was silent

- The selection stays with its section as others are moved or removed. If it's removed itself, the next one is selected, or else the last. An example, a swap or a reload selects the first.
- After *From the top*, bar 1 is marked until the engine clacks again, as at the start of a ride.
- The landscape is that of the bar that's playing.
- The tune's bars are drawn to one scale, and clacks that sound together are piled up.
- While a route of several tracks is playing, a screen reader isn't told each bar's name.
- An accented clack has the bell's voice in place of its vehicle's, with its own volume and side. So the accent has one tone, whichever vehicle plays it.
- A clack is accented by the switch and the tune as they are when its axle meets the joint.
- The seat changes the volumes, and never the name or the downbeat. It keeps its distance from the front as cars change, unless the train gets too short for it.
- A feel may have several stored bars, such as a shuffle of two beats or of four. The book shows one.
- The brake overrides the throttle while it's held, and the train pulls away again afterward.
- The clacks and the picture run a tenth of a second behind the controls, which keeps the beat even. If the page stalls for longer, so does the train, as it can when a slow device changes cars or a long route. So a very slow page plays slower than its gauge says.
- If the sound device sticks, the train waits for it, with no message. The device's own delay isn't made up for, so on a slow one the sound trails the picture.
- The address takes the seat once it has rested for 0.4 seconds, and every other change at once. A reload before then puts the seat back.
- A hidden tab plays on, unless the browser slows its timers, which slows the train.

## Limits

- Where an accent lands with another axle of its own kind, that moment may be up to 3 dB quieter than with the switch off. It's 2.8 dB in `?ride=quarry-56-caboose-caboose`.
- In a high-contrast theme the tune doesn't mark the bar that's playing. In a dark one, the diamonds and the vehicles' names in the large bar can hardly be seen.
- On a screen narrower than 340 pixels, the yard is cut off and the page scrolls sideways. Large text does the same on a phone.
- On a phone, a first touch that holds the horn is silent, with no message.
- The horn and the brake ignore a click with no pointer or key going down, which some assistive tools send.
- While one finger holds a chime, another can't press *Roll to a stop*.
- If copying a link fails, the page points to the address bar, whose link also has the setup that's set aside.
- If the address's second setup is damaged, it's dropped with no message.
- If the stored stamps can't be read, the book starts empty, with no message.

## The code

In site/src, rules/ has the rules and their claims, with no vars or views. state/ has what the page remembers, audio/ makes the sound, with the claims about the speaker in playing.stet, and views/ draws.

It uses Stet's look, icons, toasts and extra/sortable. It leaves out widgets/shortcuts, which reports only presses, since the brake and the horn have to hear a key being let go. It leaves out widgets/tooltips too, since each hint is printed on its control, where a finger doesn't have to hover.
