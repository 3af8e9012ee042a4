# Reviews

## 2027-01-08, at fd465cd

I found three small bugs, and none in the clacks, the names, the accents or the keeping of setups.

### What I tried

All of it was on the built page, in headless Chromium. I didn't listen to it, or try another browser or a real phone.

- 3,000 random changes on a moving train, on simulated clocks: cars, route, seat, examples, swaps, the switch and *From the top*. Each of some 19,000 clacks and bells had the time and volume that a separate model gave. So did the tune's notes, names and downbeats, and the mark on the bar that's playing.
- A lap of the largest tune at notch 8 on real clocks, with accents. The beat stayed even, and stopped sound came back with a tap.
- The rendered sound of 14 rides, most chosen for their loud piles of axles, at notches 1 and 8. Wherever I could measure it, the accent was about 3 dB or more over the rest of its bar. Nothing clipped, even with the horn and the brake.
- Mouse, key and touch input: triple clicks at each limit on a slowed CPU, drags, an example pressed while a car is lifted, and held controls. Damaged and huge links, reloads, Back, and widths from 320 to 1,300 pixels.

### Bugs, worst first

1. **After a car is moved past another of its kind by keyboard, the keys work on the wrong car.**
   - *Input:* Open `?ride=prairie-20-boxcar-boxcar-tanker`, and focus the first boxcar's handle. Press Space, Right, Right and Space to move it to the tail. Then press Tab and Enter to uncouple it.
   - *Right:* `boxcar-tanker`. The focus should stay with the car that was moved, as it does for other cars and for sections that are alike. The page itself announces "Dropped Boxcar, 3 of 3".
   - *Seen:* The focus goes to car 1, which is uncoupled instead. That leaves `tanker-boxcar`.
2. **The large bar hides a clack when two axles of one car land together.**
   - *Input:* Open `?ride=quarry-64-hopper`.
   - *Right:* Six dots to see, as in the tune's panel. The legend says "6 clacks in each 32 ft bar. Each dot is a clack", and README.md says that the real clacks are drawn as dots.
   - *Seen:* Five. The hopper's two clacks at 8 feet look like one.
3. **On a phone that's 320 pixels wide, the yard is cut off and the page scrolls sideways.**
   - *Input:* Open the page at that width, with any train. From 340 up it's fine.
   - *Right:* No sideways scrolling, which the ticket for routes asked for on a phone.
   - *Seen:* The page is 325 wide. The yard spills out of its panel, and the screen's edge cuts "1 of 5 cars", the last column of cars and *Add a section*.

### For the owner to decide

README.md names the first four, and I saw each.

- **One press can discard a train for good, with no warning.** Open `?ride=coast-7-hopper-diner`, and press Waltz, Prairie and March. The hopper and diner are gone. You asked for just one setup aside, but the page never says so, and a route of eight sections now takes much longer to lay again.
- **A change partway through a bar can give it two accents or none,** though the ticket says exactly one. Ride `?ride=prairie-20-boxcar` with the switch on, and couple a tanker at about 20 feet: the bell rings at 8 and at 36, both in bar 1. Uncouple that tanker at the same place instead, and bar 1 has no bell.
- **A stuck sound device freezes the train with no message.** With the audio clock held for ten seconds, the gauge stayed at 32 mph, and the brake didn't lower it.
- **A very slow page plays slower than its gauge says.** At five frames a second, notch 4 played 29 bars a minute while the gauge read 59. At ten it was right.
- **If copying fails, the page says "The address bar has the same link".** The address also has the setup that's set aside, so sharing it shares that too.
- **A damaged second setup is dropped silently.** `?ride=prairie-20-boxcar&mine=coast-7-hop` opens with no warning and nothing set aside, though a damaged `ride` is reported.
- **On a touch screen, a scroll that starts on the throttle or the train also sets that slider.** One swipe took a standing train to notch 8.
