# Reviews

## 2027-01-09, at 8622267

I played the built page in Chromium, by keyboard, mouse and emulated touch, in windows from 320 to 1280 wide. I tried odd and damaged links, a dare's redo with U, Back and Forward, two tabs, a dropped tab, double clicks, other keyboard layouts and about 1,100 random steps. On the rules, I rode 7,500 rough roads over the five courses, and none panicked. I found no wrong score, best or amount of asphalt. No real phone or other browser was tried.

### Bugs, worst first

**1. A road that was brought back is lost when the browser drops its hidden tab, if another tab has thrown a road away meanwhile.**

- Input: pave some of Mesa Steps, and press C and then U. Switch to a second tab, pave a little of Dry Creek, and press C. Let the browser drop the first tab (I used DevTools' `Page.crash`), and reload that tab.
- Right: "Bring back my road on Mesa Steps". README.md says that a dropped page "counts as a reload", and that the last road thrown away is remembered. Without the C and U, the same steps do give that.
- Seen: "Bring back my road on Dry Creek". The Mesa Steps road, which was still open, is gone.

**2. On Dvorak and Colemak keyboards, a command's letter steers, and a steering key gives a command.** I sent the `key` and `code` that each layout sends.

- Input, Dvorak: press E (`e`, `KeyD`) on the title, and then beside "Start paving".
- Input, Colemak: press R (`r`, `KeyS`) during a ride. Then pause, and press that key, which is also WASD's brake.
- Right: E switches the kind and "changes nothing else", and R rides again, as README.md and the buttons say. A steering key that goes down in a menu only "counts as held when the game goes on".
- Seen, Dvorak: on the title E does nothing. Beside "Start paving" it sets the paver off, still in a race. In the pause menu the same key, which is WASD's hurry, does switch the kind.
- Seen, Colemak: R brakes, and the ride goes on. In the pause menu the brake key abandons the ride and starts the countdown again.

**3. On a phone, the "Link copied" notice covers the pads, so the next ride can't start on time.**

- Input: at 390 by 800, by touch, ride home and tap "Dare a friend". A second later tap "Ride again", and during the countdown put a thumb on Throttle and keep it there.
- Right: the bike leaves at "Go!", as it does without the notice, since README.md offers the pads as controls and the clock runs.
- Seen: the notice lies over Throttle, Brake, Lean back and part of Lean forward for 5 seconds, and takes the touch. The bike was still at 0 mph with 6.23 s on the clock, after the notice had gone. It needs a fresh press.

### For the owner to decide

- **Answering a dare can cost the player's own road for good.** Only one road is remembered. Open a link, press G, pave a few yards and leave, and the changed road, which can set no best, replaces the player's own, which could. The ticket asks for this, but nothing warns of it.
- **A changed road sets no best, even if the link was the player's own.** README.md says so, and the ticket doesn't say. The player is told only after U and a ride home, and never during the dare.
- **A killed browser, or a phone that closes a sleeping tab, loses the open road,** as README.md says. I only tried a dropped tab, but a phone can do this while the player is in another app, pasting a dare.
- **A link's time and eggs aren't checked,** as README.md says. A link that claims 0.00 s opens as an ordinary dare.
- **With a Russian layout, letter commands do nothing,** though WASD steers. I tried G, N, C and P. Each has a button.
- **Pause ignores a tap while another finger holds a pad.** The lever does work with a second finger.

## 2027-01-09, again, at c35c554

The code hasn't changed since the review above, so its three bugs are still open. I looked elsewhere, and found one small bug.

- **The rules.** On 100 links over the five courses, before and after G, the built page's asphalt and hopper matched a separate model of the paver exactly. The fingerprints, knocks and gold rides also pass as JavaScript. In 2,000 rides on altered roads, some with random controls, no bike got stuck or got home through the ground.
- **The page, in Chromium.** I tried keys held through commands, focus after menus and the slider, Caps Lock, blocked and full storage, closing hidden and frozen tabs, quitting the browser, copying a link over plain HTTP, 22 window sizes, large text, high contrast, turning a phone during a ride, a processor six times slower, 100 seconds on the line and four minutes on the title. No real phone or other browser was tried.
- **A false alarm.** With DevTools' `Input.dispatchTouchEvent`, lifting a thumb that has held Throttle all the way home clicks the result's button under it. Two other ways of emulating that long press give no click.

### Bug

**1. A held ↑ or ↓ goes on moving the lever after G, U or C, so the paver waits with the wrong tilt.**

- Input: open TICKET.md's creek link, and press G and then →. Over the gap, hold ↓, as for a takeoff. Press G, and let go of ↓ a fifth of a second later.
- Right: the lever is level, as the friend had it there, which both the ticket and README.md ask for. It is level if P is pressed just before that G.
- Seen: the paver waits at 46.5 yards with "Down 16%", or "Down 32%" if ↓ is held for a second.
- So too for U: with ↑ held a moment too long, a road that was paved level came back with "Up 16%", and not "with the lever as it last paved".
- So too through the title: hold ↑ while paving, press C, wait a second and choose Dry Creek. The new road's lever runs to "Up 32%", though README.md says that for a key held in a menu "only a fresh press moves the lever".

### For the owner to decide

- **The open road is lost in two more ways than README.md spells out.** One is closing a tab that the browser has dropped, without going back to it. The other is ending the browser by SIGTERM, as a computer that shuts down may do. Closing a live, hidden or frozen tab keeps the road.
- **An egg run's link that loses its last few characters opens as a different dare, without a word.** `&eggs=44` cut to `&eggs=4` says that the friend brought 4 eggs, which is 2,000 points less to beat. Cut to `&eg`, it's a race. A link that's cut within its letters is refused.
- **Larger text hides buttons on a small screen.** With the browser's text at 20 px in place of 16, the foreman's line covers "Ride it" and "Redo this gap" at 667 by 331. At 320 by 454 the title's courses are off the screen. At 24 px and 390 wide, an egg run's score loses its last digit. At 16 px, nothing was covered at any of the 22 sizes.
- **If the browser can't save, its notice covers all four pads on a phone,** much as in bug 3 above. This one has a Dismiss button, and was still up after a whole ride.
