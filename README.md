# Pave Out, Ride Back

A game in a web page. You steer a paver's slow, floating plate out across the desert, filling hollows and shaping ramps from one load of asphalt. Then you ride a motorcycle home on exactly that road, over the gaps that the paver went round.

It's written in Stet and drawn in HTML and SVG. Stet's pages are experimental, and this one has only been tried in Chromium.

    stet run --watch    # serves it at http://127.0.0.1:8080, and needs Node 22.15 or later
    stet test           # runs the tests. With --scripts it also runs those in test/, which need Python
    stet prove          # proves the claims
    stet release        # writes the site to site/dist

## How to play

Use the arrow keys, WASD or the pads on the screen. A key that's held in a menu counts as held when the game goes on, as hurry, throttle, brake or lean. But only a fresh press moves the lever: after N, G, U, the title or a pause, a key or pad that was already down leaves it alone. N, G and U end a drag of its slider too.

- **Paving.** ↑ and ↓ tilt the plate, ← levels it and → hurries the paver. The white dots show where the plate will go if you leave the lever alone. At a gap, stay low to the edge, climb while you go round, and come down along the blue ramp. That will be your takeoff.
- **Riding.** ↑ is the throttle, ↓ is the brake, and ← and → lean. Cold asphalt is fast, hot asphalt is soft and slow, and so is a mat under two inches or bare dirt. Asphalt takes 24 seconds to set, so hurrying out leaves a softer road. You may wait on the start line, but the clock runs. Holding a lean flips the bike, on the road or in the air, and the result says so after every flip, without guessing at its cause.
- **Scoring.** You get 100 points for each second under 30, and 10 for each ton left in the hopper. An egg run adds 50 for each whole egg. A crash scores nothing. There are five courses, and your best on each is kept in the browser.
- **Other keys.** R rides the same road again, as hot as it was the first time. G paves again from just before the latest gap, N paves from the start, C shows the courses, U brings back the road that you last threw away, E switches between the race and the egg run, P or Escape pauses, and M turns the sound on.
- **Other keyboard layouts.** The arrow keys steer on every layout. So do the keys in WASD's places, unless they type a command's letter. Such a key never steers, on any screen, even when its command isn't on offer. So on Dvorak the key in D's place is just E, and on Colemak the one in S's place is just R.
- **Notices,** such as "Link copied" or that your changes couldn't be saved, hang from the top of the window. None lies over a pad, the lever or Pause. One may cover the map, or on a narrow screen the hopper, until it goes or is dismissed.

### The egg run

Outside a dare, any road can be ridden as a race, or as an egg run, where smoothness counts too.

- E switches between them. So does a button on the title, in the pause menu, beside "Start paving" and on a result. The browser remembers the choice, which starts as the race. The ride behind the title is always a race.
- Until the bike leaves the line, even while you pave or during the countdown, switching changes nothing else. During a ride it isn't offered. After one, it rides again, as R does.
- A choice that's made in another tab doesn't change the road that's open in this one. It applies from the next road that's begun or brought back.
- Each ride starts with a crate of 48 eggs, and each that's whole at home adds 50 points. An empty crate doesn't end the ride.
- The jolt is the road's whole push on the bike during a 5 ms tick, in any direction, over the bike's weight. That's 1 g at rest, and 0 in the air.
- A knock begins when the jolt reaches 2 g, and ends after 250 ms in a row below that. It breaks one egg on reaching 2 g, a second at 3 g, and so on, up to 12, or as many as are left. The tick in which the bike crashes breaks none.
- A knock that breaks eggs leaves a splat where it began, on the road and on the map. If the bike's center was over a gap, it's drawn at the nearer lip.
- Splats stay through R, G, N and U, until the next ride leaves the line, the course is left or the race is chosen. Choosing the egg run again doesn't bring them back.
- Once an egg run is home, G is offered as if the bike had crashed at the biggest splat, the first ridden of equals. So it isn't offered if nothing broke, or if that splat is too near home for any gap to be the cause.
- While you build a ramp for an egg run, the foreman says that a lower one lands softer. Before any jump, of either kind, he says to lean forward for a moment in the air, since holding the lean flips the bike.
- Egg runs have their own bests and medals, and the title shows those of the chosen kind. Bests from before there were egg runs are race bests.

### Bringing a road back

Nothing asks before it throws a road away, since starting again should be quick. There's an undo instead.

- The game remembers one road, in the browser: the last that you paved or changed and then threw away, by N, G, C, Next, U, a reload or closing the page. So U can be undone too.
- A road on which the paver hasn't moved since it was begun, or since G redid it, never replaces that one. Neither does a friend's road as it came, or the one behind the title.
- U brings it back. So does **Bring back my road**, on the title, in the pause menu, on a result and beside "Start paving". The button names the course if that isn't the present one, and so always does on the title, where none has been chosen.
- Neither is offered unless there's a different road to bring back. A road from a link always differs from one of your own, even if the link is yours, since it can't set a record. During a dare, any remembered road is offered.
- An unfinished road comes back with the paver waiting where it was, and the lever as it last paved. A finished one comes back with the bike on the line, waiting for you. Either is just as hot as when the plate stopped, and can set a record unless it began as a link's.
- If the browser drops a hidden page and later reloads it, that counts as a reload, whatever other tabs did meanwhile. But a browser that's killed, or a phone that closes a sleeping tab, gives the page no warning, and then the road that was open isn't remembered.
- A saved road that can't be read is ignored, and the scores are kept.
- A second G, before the paver has moved, goes back a gap further. Its button then says "Redo the gap before".

### Links

Once you're home, **Dare a friend** copies a link to your road and your time, and after an egg run your eggs.

- Riding a road from a link sets no record. Nothing checks the time or the eggs in a link, as it's a dare between friends.
- An egg run's link also has `&eggs=` and the whole eggs. It opens as an egg run, and compares scores instead of times. A link without `eggs` is a race. During a dare you can't switch, and your own choice is left alone.
- `eggs` must be a number from 0 to 48, written in digits alone, or the link is damaged. Without `road` it's ignored, and stays in the address.
- The road and its eggs stay in the address until N, C, Next or U ends the dare, so until then a reload offers the friend's road as it came. A damaged link is refused, and they're taken out of the address at once.
- Links have no version. **A link that's been shared must go on giving the same road, and the same ride for the same controls.** So the five courses, the paver, the cooling, the bike and what breaks an egg can't be retuned.

### Changing a friend's road

You can answer a dare with a better ramp.

- On a link's road, G is offered wherever it is on your own, and as a button beside "Ride it". It goes back to the same place, with the lever as your friend had it and the rest of the asphalt back in the hopper.
- The dare goes on, in the link's kind. After a G the result compares scores, even in a race, since the hoppers may differ. That's so even if you pave just what your friend did. A race on a road that's only been ridden compares times.
- The score to beat is your friend's, on the road as it came, however often you redo it.
- **Dare a friend** copies the changed road, with your time and any eggs.
- Once the paver has moved, a changed road is remembered like any other that's thrown away. U brings it back without the dare, in your chosen kind, and E works on it.
- A changed road never sets a best, even once it's been brought back or redone again, and even if the link was your own. During the dare its result only compares you with your friend. It's after U that a result says that it sets no best. G never goes back to the start, so part of it is always your friend's work, and a best needs a road of your own.

## Limits

- Pause ignores a tap while another finger holds a pad.
- On a layout without Latin letters, the letter commands do nothing, though each has a button.
- Text that's larger than the browser's usual can cover buttons on a small screen.
- An egg run's link that's cut short within `&eggs=44` can open as a different dare.
- Closing a dropped tab without going back to it loses the road that was open.
- With the slider focused, a Page Up that's held as a pause ends still moves the lever.

## The rules that it keeps

The proofs are about the game's own steps, such as paving, riding, redoing and bringing a road back. A *run* is one trip out and back, and it moves on in *ticks* of 5 ms. For every rule below, it's only tested that the page's keys, buttons and links use those steps rightly. So a redo is proved to keep the score to beat, for example, but that G makes that redo is only tested.

**Asphalt on the ground and in the hopper always adds up to the starting load.**

- Proved: this holds to the pound in every run, and the load is that course's own, even after a redo or from a link. None is laid in a gap. A redo keeps the earlier stretches as they were, and puts the rest back in the hopper. The dashboard's two amounts still add up once they're rounded to tenths of a ton.
- Only tested: that the picture and the dashboard show those amounts, that each course's ground has the gaps that it lists, and where a redo begins.

**The motorcycle rides the exact profile that was laid.** Only its wheels and the rider's head can hit the road.

- Proved: the top of the asphalt is where the plate passed, the paver never touches it again, and neither riding nor riding again changes the road. The same moves always lay the same road at the same times, and a link's code and its count of eggs read back as the course, time, moves and eggs that were written. A code is either refused or gives a whole road.
- Proved: each point of the road, every half yard, bears a wheel at the height that was laid, less the sinking, and the bike is always given its own run's road. The rider's head meets the top of the asphalt, which runs straight from one point to the next, and meets nothing in a gap. A bike can't carry on with a wheel driven past its spring's travel.
- Only tested: resting a round wheel on those points, against a slow model. So are parking the bike and its motion, since no claim says what the springs, the engine or the brake do. So is the picture: the asphalt and land of every course, and both tires along the asphalt of Dry Creek.

**Wheels sink according to how long each stretch has had to cool.**

- Proved: each stretch cools from when the plate passed it, and the sinking falls steadily to nothing over 24 seconds. A wheel never sinks further than the asphalt is deep, and of two equally deep stretches, the older is never the softer. Whenever a run works out how far a wheel sinks, moving or parked, it uses the time on its own clock, and every step moves that clock on until the run is over.
- Only tested: that the bike's body rides lower by that much and is slowed by it, that the drawn tires and the drawn heat go by the same clock, and that this clock keeps up with real time and stops for a pause. Below ten frames a second, the whole game slows down.

**A road that's brought back is exactly the one that was thrown away.**

- Proved: a road that's put in its saved form and taken out again has the same course, asphalt, heat and hopper, with the plate where it was or the bike waiting, and no score to beat. The saved form reads back from its text. Only the road that's being played is put in that form, and never the one behind the title.
- Only tested: when a road is remembered and offered, including that a friend's road isn't until you've paved on it, that a dropped page remembers the road that a reload would, and that U then shows that road, with its lever.

**Whole eggs and the counts on this ride's splats always add up to 48, and no egg mends during a ride.**

- Proved: both hold in every egg run, and every ride leaves the line with 48. The crate bears one jolt for each step that the bike takes, and knocks begin, end and break eggs by the numbers above. A score has just the eggs that reached home, at 50 points each.
- Only tested: that the jolt is the road's push, that the dashboard, the road and the map show those counts, how long splats stay after their ride, and where G goes back to.

**Eggs never change the road or the ride.** The same controls give the same path and time, with or without them.

- Proved: given the same controls, two runs that differ only in their eggs have the same road, bike, clock and ending after every tick. Choosing a kind changes none of those.
- Only tested: that switching on the page changes nothing else, and when it's offered.

**A best is only set by a ride of its own kind, from the line to the flag, on the player's own road.**

- Proved: a run's kind can be chosen only before its bike has left the line, and no tick changes it. A score is considered for a best only when the current ride has reached home with it, and never behind the title or on a road that's marked as a link's. A dare's road has that mark, and keeps it through paving, riding, redoing, switching kind, being saved and being brought back.
- Only tested: that the page opens a link as a dare, that a score is saved under its own course and kind, that the title shows the chosen kind's, and that bests from before there were egg runs still open.

**Up to the earliest place that G has gone back to, a changed road is exactly the friend's.**

- Proved: a dare begins with just the moves that it's given. Paving and riding never change the part that's still the friend's, in its asphalt or in when that was laid. A redo keeps that part up to where it goes back.
- Only tested: that the page gives it the link's moves, where G goes back to and when it's offered, the lever there, and the link that a changed road is shared by.

**The score to beat is the friend's, on the road as it came, however often that road is redone.**

- Proved: it's made from the dare's time and eggs, and the hopper that the dare's own moves leave. Paving, riding, riding again and redoing never change it, or the kind of ride.
- Only tested: that the page hands over the link's time and eggs, that E does nothing in a dare, and what the result says, including whether it compares times or scores.

**A link that's been shared goes on giving the same road and the same ride.**

- Proved: today's numbers decide how deep the asphalt is laid on given ground, how far a spring can close or the rider's head can drop before it's a crash, and how many eggs a jolt breaks. The claims write those numbers out again, so changing one fails a proof.
- Only tested: the rest. site/src/rules/dare.tests has fingerprints of every course's ground, of a road on each, and of eleven rides, tick by tick. run.tests, beside it, has the knocks of six egg runs. If one fails, undo the change to the game, and leave its numbers alone.

It's also proved that:

- the plate's slope moves toward its tilt by about a sixth of the difference every half yard at most, and never passes it, and the plate never digs into the ground
- the bike stays on the start line until the ride's clock is running and the throttle is opened, and then moves one 5 ms step for each 5 ms on that clock
- a ride ends when the bike crashes or its center reaches home, and never otherwise, though that the flag is drawn there is only tested
- a score is made from that ride's clock and that road's hopper, and a faster ride, a fuller hopper or more whole eggs never scores less
- entering a score replaces a course's best only if it's higher, and neither gives any other course a best nor changes one

The proofs say nothing about a step that stops with an error (a panic). That could come from:

- a number that's too big for 64 bits
- a course whose contour is malformed or whose start line is over a gap, which the tests rule out for all five
- starting a ride or a dare on an unfinished road, or saving a road whose plate is more than half a yard behind its asphalt, which are checked on every call

The claims about which road and time the bike is given, and about which scores and roads are kept, also rely on Stet's experimental model of a page.

Everything else is only tested, including the controls, that only a fresh press moves the lever, which keys steer, where notices lie, the menus, copying and opening a link, taking it out of the address, and that gold of either kind can be won on every course. Scripts play the page in Chromium with other keyboard layouts, drop a hidden tab, and check that the paver's engine can be heard, and stops for a pause or for M. The other sounds are only tested for raising no errors, and no person has listened to any of them.

## The code

- site/src/rules/ has the rules and their claims, and knows nothing of the page. Start with road.stet and run.stet.
- site/src/scene/ draws the picture, and site/src/panels/ has the dashboard, the controls and the menus.
- site/src/game.stet has the state and the frame loop, and app.stet puts the page together.

The page uses Stet's look, icons, dialogs, toasts and shortcuts. It leaves out these parts:

- extra/data_table, since the score is a short receipt with nothing to sort or filter
- widgets/tabs, since a course's card starts a game and doesn't switch a panel, and the kind of ride is a command that the menus have too
- widgets/tooltips, since every control has its name on it, apart from the usual icons for pause and sound
- widgets/shortcuts for the four steering keys, since it hears presses and these are held
