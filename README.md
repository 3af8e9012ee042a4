# Rail Joint Shuffle

This is a web page where you play a train as if it were a drum kit. Each axle clacks as it crosses a joint between two rails, so the cars that you couple and the length of the rails make a rhythm. The page writes that rhythm out, names its feel, and synthesizes all of its sound.

## Run it

You need Stet and Node 22.15 or later. Run this in the project's folder, and open http://127.0.0.1:8080.

    stet run --watch

## Make a rhythm

1. The page opens with an engine and a boxcar on prairie rails. Press *All aboard!*, and you'll hear a **Shuffle** at 44 bars a minute.
2. Under *Couple a car*, press *Tanker*. Its three axles turn the shuffle into a **Swing**, and you earn that feel's stamp in the pattern book.
3. Press the × beside the tanker under *Your train*, and the shuffle is back.
4. Press *Add a section*, and then *Coast*. Its rails are longer, so the same train plays a **Tresillo** there. The tune now has eight bars, with a fill wherever the rails change.
5. Turn on *Accent the downbeat*, and a bell tells you where "one" is in each bar.

The address now ends in `?ride=prairie4.coast4-20-boxcar`, and *Copy link* shares it.

As you ride, the keys 0 to 8 set the throttle. Hold B to brake, and H to sound the horn. Click along the train to move your seat, which changes the axles that are loudest. To hear what else a train can play, press a feel in the pattern book.

## What's proved, and what's only tested

These are proved for every train and route.

- **Clacks.** Each axle sounds exactly once for each joint that it crosses, and nothing else clacks. The train waits while the sound is stopped.
- **Speed.** Another steady speed alters only the tempo. No clack is booked for the past, or pulled toward the earlier ones.
- **The tune.** It has one bar for each rail, and just the clacks that sound, on every lap.
- **The large bar.** Each clack gets a dot at its place, and no dot hides another in its lane.
- **Names.** A bar's name, or a forecast, is the closest stored pattern, or none if all are too far off. Two trains that clack out the same loop have the same forecast.
- **Accents.** Each bar has one downbeat. With the switch on just that clack is accented, and with it off none is. The switch changes no clack's time, volume or side.
- **Volume.** A nearer axle gets a higher volume, and none gets less than 8%. The seat is always on the train.
- **Changes.** Changing the cars, the route or the seat never loses the setup that's set aside, and nor does a swap. Changing one section leaves the others as they were. On another route, the nose keeps its distance into the lap.

The proofs are about the rules, and about what's handed to the speaker in one frame. The rest is only tested: that the controls use those rules, that the frames join up into an even beat, all that's drawn, how loud each voice is to the ear, the horn, links and stamps. [The checks](#the-checks) says just where each proof stops.

## The rules

### The train and the seat

A train is the engine and up to five cars. You put them in order by dragging or by keyboard, and the focus stays with the car that you moved. Cars, axles, rails and the seat are in whole feet, and the train's progress is a whole number of far smaller units.

You move the seat by clicking or dragging along the train. It keeps its distance from the front as the cars change, unless the train gets too short. It changes the volumes, and never the name or the downbeat.

Nearer axles are louder, by A-weighted energy, for any two kinds of vehicle and for an accent too. Each kind has its own tone. Axles that land together add up, so a pile of far ones may outweigh a near one.

### The route

A route has one to eight sections, each of one to eight rails of one of five tracks. The last leads back to the first, making a lap. Every rail begins with a joint, including where sections meet and where the lap comes round. So a change of rails travels down the train and makes a fill, in which an axle may clack several times in a bar, or never.

One section is selected. The track buttons set its track, and two more add and remove its rails. *Add a section* puts a copy after it, and selects that. Sections are put in order as cars are, and any but a lone one can be removed. The selection stays with its section as sections are moved or removed. If that one is removed, the next is selected, or else the last. Opening the page, an example, a swap or a reload selects the first.

### Riding

*All aboard!* starts the train, and the slider or the keys set the throttle. The brake overrides the throttle while it's held, and the train pulls away again afterward.

A ride starts with the nose at the route's start, and the rest of the train back along the route's end. *From the top* puts it back there, at the same speed. A change takes effect at once, even at speed, and makes no clack. The nose keeps its distance into the lap, less whole laps if the route is now too short. That goes for examples and swaps too.

The clacks and the picture run a tenth of a second behind the controls, which keeps the beat even. A hidden tab plays on.

While the browser has the sound stopped, or hasn't yet started it, the train waits, and the controls still take their settings. After half a second the page says "Tap or press a key for sound". A tap anywhere or any key asks for the sound, and the train goes on from where it was. In a browser with no Web Audio the train rides in silence, and the page says "This browser can't play sound".

### The tune and the large bar

Each rail makes one bar. It begins as the engine's front axle meets that rail's joint, and has every clack from then until just before the next bar begins.

The tune's panel draws each bar from its beginning, all to one scale, and piles up clacks that sound together. It marks the bar that's playing, which is bar 1 until the engine first clacks, and again after *From the top*. The large bar, its name, the book's highlight, the landscape and "bars a minute" follow that bar. While a route of several tracks is playing, a screen reader isn't told each bar's name.

The large bar is drawn from its downbeat, or from its beginning if it has no name. Its staff shows the named pattern, and below that each real clack has a dot that you can see, in its vehicle's lane and at its own foot of the bar. A larger dot is louder. Dots that would touch are put one above the other, and a lane that has any in the tune is made tall enough for them.

### Names

Each bar is named by the stored pattern that's closest to its own clacks, any of which may be the downbeat. A pattern's miss is the furthest that a clack is from its nearest note, or a note from its nearest clack. More than a thirty-second of the bar is too far, and a bar that's too far from them all has no name.

Among equally close patterns the earlier one wins, with feels in the book's order and a feel's bars in their stored order. Only then does the downbeat whose axle is nearer the front win, and of two clacks of one axle, the earlier.

A feel may have several stored bars, such as a shuffle of two beats or of four, and the book shows one. Several clacks may stand for one note, or one clack for two notes. That's deliberate, as are the stored bars and the thirty-second.

Each car and track has a forecast of the feel that it would bring. Forecasts go by the selected section's track, as if it were the whole route.

### Accents

With *Accent the downbeat* on, each bar has exactly one accented clack, and the tune's panel puts a diamond round its dot. It's the clack that the large bar is drawn from: the downbeat of a named bar, or the engine's front axle in a bar with no name. Another axle that lands at the same moment isn't accented, and nor are the same axle's other clacks in a fill. Clacks that come before the engine's first in a ride count as the end of the last bar.

An accented clack has the bell's voice in place of its vehicle's, with its own volume and side. So it's known by its one tone, and is no louder. It goes by the switch and the tune as they are when its axle meets the joint, so a bar that's changed as it plays may be heard with two accents, or none.

The switch takes effect at once, and makes no sound of its own. With it off, as it is when the page opens, the page sounds as it would without one. It isn't part of the setup or the address, so examples and swaps leave it as it is. It earns no stamp, and doesn't make an example yours.

### The pattern book and your setups

The book has sixteen feels. Make one yourself to earn its stamp, which stays in your browser. Only changing the cars or a section's track earns a stamp, and it goes by the selected section as forecasts do.

Press a feel to hear an example, which is on one section of four rails. Your own setup (cars, route and seat) is set aside, and *Back to my train* brings it back. Change the example's cars or its route and it's yours too. The button then reads *My other train*, and swaps the two.

The setup that's aside is never lost by changing an example, swapping or reloading. But just one is kept: pressing an example while a setup of yours is showing puts that one aside instead, with no warning.

### Links

The page's address holds both setups, so they outlast a reload. It takes every change at once, except that the seat has to rest for 0.4 seconds, and a reload before then puts the seat back. *Copy link* shares the train that's showing.

A link has the route, the seat and the cars, as in `?ride=prairie4.coast2-20-boxcar`. A lone section of four rails is written as just its track. A route that's malformed or outside the limits makes a damaged link.

### Keys, touch and buttons

A, S, D, F and G play the horn's five chimes. Every control that has a key is on the screen too. A key that types a letter from A to Z, in either case, works the control that has that letter printed on it, or none. Any other key, such as a digit or a Cyrillic letter, goes by its place on a QWERTY keyboard. Letting go of a key always releases what it held.

On a touch screen, a tap or a sideways drag sets the throttle or the seat. A swipe up or down that starts on either just scrolls the page, and a finger that lands there while the page is moving sets nothing.

A button stays where you pressed it, so a second press on that spot presses it again. If the press changed the height of something above it, the page scrolls by as much. In a window too tall for that, a gap opens above the button's panel or at the page's foot, until the next press. The notice of a new stamp or a copied link lets presses through, and goes by itself.

## Limits

- Stet's pages are experimental, and this one has been tried only in Chromium.
- Where an accent lands with another axle of its own kind, that moment may be up to 3 dB quieter than with the switch off. It's 2.8 dB in `?ride=quarry-56-caboose-caboose`.
- If the page stalls for over a tenth of a second, so does the train, as it can when a slow device changes cars or a long route. So a very slow page plays slower than its gauge says, as does a hidden tab whose timers the browser slows.
- If the sound device sticks, the train waits for it, with no message. The device's own delay isn't made up for, so on a slow one the sound trails the picture.
- In a high-contrast theme the tune doesn't mark the bar that's playing. In a dark one, the diamonds and the vehicles' names in the large bar can hardly be seen.
- On a screen narrower than 340 pixels, the yard is cut off and the page scrolls sideways. Large text does the same on a phone.
- On a phone, a first touch that holds the horn is silent, with no message.
- The horn and the brake ignore a click with no pointer or key going down, which some assistive tools send.
- While one finger holds a chime, another can't press *Roll to a stop*.
- If copying a link fails, the page points to the address bar, whose link also has the setup that's set aside.
- If the address's second setup is damaged, it's dropped with no message.
- If the stored stamps can't be read, the book starts empty, with no message.

## The code

In site/src, rules/ has the rules and their claims, with no vars or views. audio/ makes the sound, with the claims about the speaker in playing.stet, and views/ draws. state/ has what the page remembers: depot.stet has the setup, driver.stet runs the ride, and position.stet says where the train is as it's seen and heard. The page tests share helpers.tests.

It uses Stet's look, icons, toasts and extra/sortable. It leaves out widgets/shortcuts, which reports only presses, since the brake and the horn have to hear a key being let go. It leaves out widgets/tooltips too, since each hint is printed on its control, where a finger doesn't have to hover.

## The checks

    stet prove --thorough            # proves the claims
    stet test --thorough --scripts   # runs the tests, which need Chromium too

The proofs about clacks, the tune and accents follow a *stretch* of the ride, which is what the page plays in one frame, with one train on one route. It's only tested that the page joins its stretches end to end, and plays each with the train, route, tune and switch that are showing. What's proved about the whole page takes it that Stet's vars and views work as documented.

| Subject | Where the proofs stop, and what's tested from there |
|-|-|
| Clacks | The proofs cover where the axles and joints are, and that no other code hands the speaker a clack. It's tested that the speaker reports the browser's sound truly, and books each clack with Web Audio. |
| Speed | A clack's time is proved up to a millisecond's rounding. That none is booked for the past needs a stretch of at most a tenth of a second, and a ride of at most three years. It's tested that stretches are that short, that the speaker uses the rule and is never late, and what speed each notch and gauge gives. |
| The tune | The rule for the bar that's playing is proved. It's tested that the mark, the gauge and the book keep time with the sound. |
| The large bar | The dots' sizes, and that they stay inside their lanes, are tested on a desk and on a phone. |
| Names | The miss and the ties are proved. Reading the patterns from their text, in the book's order, is compared with a slow model. It's tested that a forecast is the name of every bar on a route of that track alone. |
| Accents | The proofs end with what the speaker is told. It's tested that just those clacks ring the bell, within 1 dB of the same clack unaccented. The bell is unlike every vehicle's voice, and in five rendered rides, with far downbeats or the loudest piles of clacks, its pitch is at least 20 dB stronger at the accent than in the rest of the bar. |
| Volume | It's tested that Web Audio is given each clack's volume and side, that each kind of vehicle has its own tone, and that the nine voices and the bell are within 0.08 dB of one another. On random trains a nearer axle's volume is higher by more than that, and on eight random rides nearer is louder in all that Web Audio is given, with the switch on and off. No voice clips, and nor does a busy or accented train with the horn over it. |
| Changes | The rules for *From the top*, for keeping the seat, and for setting a setup aside for an example are proved too. Measuring a lap, and keeping both setups in the address, are tested. The selected section is proved to keep its track and rails as sections are moved or others removed, but not that the selection can't jump to one just like it. The route's limits are checked on every change, and it's tested that the buttons are disabled there. |
| Controls | These are only tested, as is asking for sound. That a pressed button stays put is tried with random setups at the top, middle and bottom of nine windows. A finger that stops a flick was tried only by hand. |

The page tests stop at the `Speaker` port. Past it, the scripts in site/test drive the built page in Chromium, on clocks of their own. web_audio.mjs checks each clack that's booked, and renders the strikes and the horn. loudness.mjs checks that nearer is louder, and accents.mjs checks the bell. keyboards.mjs sends the keys of other keyboards, and copying.mjs refuses to copy a link.

No test hears a real sound card, or times a real frame. By hand, in headless Chromium on its own clocks, the largest tune kept its beat for a lap at notch 8, with no frame over 0.05 seconds.
