# Reviews

## 2027-01-08, at fd465cd

I found three small bugs, and none in the clacks, the names, the accents or the keeping of setups.

### What I tried

All of it was on the built page, in headless Chromium. I didn't listen to it, or try another browser or a real phone.

- 3,000 random changes on a moving train, on simulated clocks: cars, route, seat, examples, swaps, the switch and *From the top*. Each of some 19,000 clacks and bells had the time and volume that a separate model gave. So did the tune's notes, names and downbeats, and the mark on the bar that's playing.
- A lap of the largest tune at notch 8 on real clocks, with accents. The beat stayed even, and stopped sound came back with a tap.
- The rendered sound of 14 rides, most chosen for their loud piles of axles, at notches 1 and 8. Wherever I could measure it, the accent was about 3 dB or more over the rest of its bar. Nothing clipped, even with the horn and the brake.
- Mouse, key and touch input: triple clicks at each limit on a slowed CPU, drags, an example pressed while a car is lifted, and held controls. Damaged and huge links, reloads, Back, and widths from 320 to 1,300 pixels.

### Bugs, worst first

1. **After a car is moved past another of its kind by keyboard, the keys work on the wrong car.**
   - *Input:* Open `?ride=prairie-20-boxcar-boxcar-tanker`, and focus the first boxcar's handle. Press Space, Right, Right and Space to move it to the tail. Then press Tab and Enter to uncouple it.
   - *Right:* `boxcar-tanker`. The focus should stay with the car that was moved, as it does for other cars and for sections that are alike. The page itself announces "Dropped Boxcar, 3 of 3".
   - *Seen:* The focus goes to car 1, which is uncoupled instead. That leaves `tanker-boxcar`.
2. **The large bar hides a clack when two axles of one car land together.**
   - *Input:* Open `?ride=quarry-64-hopper`.
   - *Right:* Six dots to see, as in the tune's panel. The legend says "6 clacks in each 32 ft bar. Each dot is a clack", and README.md says that the real clacks are drawn as dots.
   - *Seen:* Five. The hopper's two clacks at 8 feet look like one.
3. **On a phone that's 320 pixels wide, the yard is cut off and the page scrolls sideways.**
   - *Input:* Open the page at that width, with any train. From 340 up it's fine.
   - *Right:* No sideways scrolling, which the ticket for routes asked for on a phone.
   - *Seen:* The page is 325 wide. The yard spills out of its panel, and the screen's edge cuts "1 of 5 cars", the last column of cars and *Add a section*.

### For the owner to decide

README.md names the first four, and I saw each.

- **One press can discard a train for good, with no warning.** Open `?ride=coast-7-hopper-diner`, and press Waltz, Prairie and March. The hopper and diner are gone. You asked for just one setup aside, but the page never says so, and a route of eight sections now takes much longer to lay again.
- **A change partway through a bar can give it two accents or none,** though the ticket says exactly one. Ride `?ride=prairie-20-boxcar` with the switch on, and couple a tanker at about 20 feet: the bell rings at 8 and at 36, both in bar 1. Uncouple that tanker at the same place instead, and bar 1 has no bell.
- **A stuck sound device freezes the train with no message.** With the audio clock held for ten seconds, the gauge stayed at 32 mph, and the brake didn't lower it.
- **A very slow page plays slower than its gauge says.** At five frames a second, notch 4 played 29 bars a minute while the gauge read 59. At ten it was right.
- **If copying fails, the page says "The address bar has the same link".** The address also has the setup that's set aside, so sharing it shares that too.
- **A damaged second setup is dropped silently.** `?ride=prairie-20-boxcar&mine=coast-7-hop` opens with no warning and nothing set aside, though a damaged `ride` is reported.
- **On a touch screen, a scroll that starts on the throttle or the train also sets that slider.** One swipe took a standing train to notch 8.

## 2027-01-08, a second look, at 0c28dcc

I looked where the review above didn't, and found three more bugs. The first can lose a setup. None is in the sound or the names. The code is the same, so the three above are still open.

### What I tried

All of it was on the built page, in headless Chromium on real clocks. I didn't listen to it, or try another browser, a real phone or a screen reader.

- Pressing the same spot again and again, at several scroll positions and at widths from 360 to 1,920 pixels.
- 900 random clicks, keys and drags on a moving train, with a key pressed during each drag. Nothing panicked or stuck, all 175 forecasts came true, and 30 reloads lost nothing.
- Six minutes in a tab that was really hidden, at notches 1 and 4: the beat stayed even. Six minutes with five diners at notch 8: the script's memory stayed at about 4 MB.
- The picture against the sound, at notches 1 and 8. A wheel met a joint within 0.07 seconds of each clack that I timed.
- Stamps in two tabs, and with storage full, blocked or damaged. Leaving a ride for another page, and coming back.
- Two fingers at once, a first touch before sound is allowed, keys held while the focused button goes, edits while a section is lifted, high contrast and large text.

### Bugs, worst first

1. **Pressing *My other train* twice can discard a setup for good, since the button jumps away and an example takes its place.**
   - *Input:* In a window of 1,366 by 768, open `?ride=prairie4.coast4-20-boxcar&other=coast-7-hopper-diner`. Scroll down 500 pixels, so that the tune and the button both show. Click the button, and click again without moving the mouse, as you would to compare the two.
   - *Right:* The eight-bar tune is back, and the hopper and diner are aside. The ticket that added the button says "each press swaps the two", and that swapping never loses the setup that's aside.
   - *Seen:* The first click moves the button up by 50 pixels, so the second presses March. The address is `?ride=prairie-20&mine=coast-7-hopper-diner`, and the eight-bar tune is gone, with no warning or way back. A double click does the same. On a phone that's 390 wide, with the button in mid-screen, it moves 234 pixels, and a tap a second later presses Waltz. It kept still when I had scrolled to the page's very end.
2. **On a phone, tapping one car's button several times couples a car of another kind.**
   - *Input:* On a touch screen that's 390 wide, open `?ride=prairie-20-boxcar`, and scroll *Couple Coach* to mid-screen. Tap its middle four times, without moving your finger.
   - *Right:* `boxcar-coach-coach-coach-coach`. The button should stay under the finger, as *Add a section* and *Add a rail* do.
   - *Seen:* `boxcar-coach-coach-coach-ore`. The third tap moves all the cars' buttons down by 41 pixels, so the fourth lands on Ore car. It's the same at 360 and 412 wide.
3. **In a high-contrast theme, the tune doesn't mark the bar that's playing, and its diamonds can hardly be seen.**
   - *Input:* Turn on forced colors with a dark theme, as Windows' contrast themes do. I used Chromium's emulation. Open `?ride=prairie4.coast4-20-boxcar`, and turn on *Accent the downbeat*.
   - *Right:* Bar 1 is marked, and each bar has a diamond to see. The tickets ask for both marks, and that the downbeat's "doesn't rest on color alone".
   - *Seen:* All eight bars have the same frame, in the light theme too. In the dark one the diamonds, and the vehicles' names in the large bar, are nearly black on black, at a contrast of about 1.4 to 1.

### For the owner to decide

I saw each of these. README.md names the last two.

- **On a phone, a first touch that holds the horn is silent, with no message.** Held for three seconds, it lit up and made no sound, and then tooted as the finger lifted. The page asks for a tap only while the train is waiting.
- **The horn and the brake ignore a bare click,** one with no pointer or key going down, which some assistive tools send.
- **While one finger holds a chime, another can't press *Roll to a stop*.** It can work the throttle and the other chimes.
- **Large text makes a phone scroll sideways.** At 390 wide, the page is 406 wide with the browser's text at 20 pixels, and 487 at 24. This may be the first review's third bug again.
- **Stamps that can't be read all vanish, with no message.** With `{"found":["swing","tresillo","rumba"]}` stored as `stamps`, the book says "0 of 16 found". So renaming a feel would empty the book of anyone who had its stamp. The old text is kept as `stamps.unread`, but the page doesn't offer it.
- **A hidden tab whose timers are slowed plays at a tenth of its speed.** I had to slow them myself, to one a second. Notch 4 then gave 12 clacks in 30 seconds, where 117 were due.
- **A reload just after moving the seat puts it back.** The address takes the seat only after 0.4 seconds.
