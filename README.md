# Pave Out, Ride Back

This is a game in a web page. You steer a paver's slow, floating plate out across the desert, filling hollows and shaping ramps from one load of asphalt. Then you ride a motorcycle home on exactly that road, over the gaps that the paver went round. A fast ride and asphalt left over both earn points.

It's written in Stet and drawn in HTML and SVG. With Stet and Node 22.15 or later, run this and open http://127.0.0.1:8080.

    stet run --watch

## Your first road

Steer with the arrow keys, WASD or the pads on the screen. The foreman's line, just above the pads, tells you what to do next.

1. Choose **Dry Creek**, and click **Start paving**. The white dots show where the plate will go if you leave the lever alone. Leave it level until the gap.
2. When the foreman says to tilt all the way up, hold ↑. The plate climbs while the paver goes round the gap.
3. When he says to tilt down, hold ↓ instead. The plate comes down by the blue ramp, and lays your takeoff.
4. When he says to level off, press ←. You can hold → to hurry to the far end, but let go there, since it also leans the bike.
5. Once the bike appears, hold ↑ for the throttle, all the way to the flag. You needn't lean on this course.

If you crash, press G to *redo* the road from just before the gap. Once you're home, you can try the other four courses, ride an *egg run* with a crate that breaks on hard landings, or send a friend a *dare*, which is a link to your road and your time.

### An example

This link is a dare on Dry Creek. Open it, and hold ↑ until the result is up.

    http://127.0.0.1:8080/?road=creek-9000-IIIIIIIIIIIIIIIIIIIIIIIIIIIIIIIIIIIIIIIIIIIIIIIIIIIIIIIIIIIIIIIIIIIIIIIIIIIIIIIIIIIIIIIIIIIIIIIIIIIIIIIIIIIIIIIIIIIIIIIIIIQQQQQQQQQQQDDDDDDDDDDDDDDDDIIIIIIIIIIIIIIIIIIIIIIIIIIIIIIIIIIIIIIIIIIIIIIIIIIIIIIIIIIIIIIIIIIIIIIIIIIIIIIIIIIIIIIIIIIII

The bike gets home in 8.64 s and scores 2,267, which is 2,136 for the time and 131 for the asphalt that's left. The result says "You beat your friend by 0.36 s."

## What's proved, and what's only tested

The proofs are about the game's own steps, such as paving, riding and redoing. It's only tested that the page's keys, buttons and links use those steps rightly, and that the page shows what they give. A *run* is one trip out and back, and it moves on in *ticks* of 5 ms.

**Asphalt on the ground and in the hopper always adds up to the starting load.** This is proved to the pound for every run, with its course's own load, and for the dashboard's two amounts once they're rounded. It's also proved that none is laid in a gap, and that a redo keeps the earlier stretches and puts the rest back in the hopper. It's only tested where a redo begins, and that each course's ground has the gaps that it lists.

**The motorcycle rides the exact profile that was laid,** and only its wheels and the rider's head can hit the road. It's proved that the top of the asphalt is where the plate passed, that no later paving or riding changes it, and that the bike is always given its own run's road. Each point of that road, every half yard, bears a wheel at the height that was laid, less the sinking. The head meets the asphalt as it runs straight between those points, and meets nothing in a gap. A bike can't carry on with a wheel driven past its spring's travel. Resting a round wheel on the points is only tested, against a slow model. Parking the bike and its motion are only tested too, since no claim says what the springs, the engine or the brake do.

**Wheels sink according to how long each stretch has had to cool.** It's proved that each stretch cools from when the plate passed it, and that the sinking falls steadily to nothing over 24 seconds. A wheel never sinks further than the asphalt is deep, and of two equally deep stretches, the older is never the softer. Sinking always goes by the run's own clock, which every tick moves on until the run is over. It's only tested that the bike rides lower and slower for it, and that the clock keeps up with real time and stops for a pause.

**A road that's brought back is exactly the one that was thrown away.** It's proved that a saved road reads back from its text, with the same course, asphalt, heat and hopper, with the plate where it was or the bike waiting, and with no dare. Only the road that's being played is saved, and never the one behind the title, or a friend's that you haven't paved on. The rest of when a road is remembered and offered is only tested, and so is where its lever is left.

**Whole eggs and the counts on this ride's splats always add up to 48, and no egg mends during a ride.** Both are proved. It's also proved that every ride leaves the line with 48, that the crate bears one jolt for each of the bike's steps, and that knocks go by the numbers under "The egg run". It's only tested that the jolt is the road's push, and how long splats stay.

**Eggs never change the road or the ride.** It's proved that with the same controls, two runs that differ only in their eggs have the same road, bike, clock and ending after every tick, and that choosing a kind of ride changes none of those.

**A best is only set by a ride of its own kind, from the line to the flag, on the player's own road.** It's proved that the kind can't change once the bike has left the line, and that a score is entered only when the current ride has reached home with it, on a road that began as your own. A friend's road never becomes your own, even by being redone, saved and brought back. A score replaces a best only if it's higher, and leaves the other courses alone. It's only tested that each kind's bests are saved in their own place, and that older ones still open.

**A changed road is exactly the friend's, up to the earliest place that a redo has gone back to.** It's proved that a dare begins with just the moves that it's given, and that paving, riding and redoing never change that part, in its asphalt or in when that was laid.

**The score to beat is the friend's, on the road as it came, however often that road is redone.** It's proved to come from the dare's time and eggs, and the hopper that its own moves leave. Paving, riding and redoing never change it, or the kind of ride. Whether a result compares times or scores is only tested.

**A link that's been shared goes on giving the same road, and the same ride for the same controls.** Links have no version, so the five courses, the paver, the cooling, the bike and what breaks an egg can't be retuned. It's proved that a link reads back as the course, time, moves and eggs that were written, that it's either refused or gives a whole road, and that the same moves always lay the same road at the same times. The claims also write out today's numbers for the asphalt's depth, for a crash and for breaking eggs, so changing one fails a proof. The rest is only tested, by the fingerprints of every course and of eleven rides in site/src/rules/dare.tests, and by the knocks of six egg runs in run.tests. If one fails, undo the change to the game, and leave its numbers alone.

These smaller rules are proved too.

- The plate's slope moves toward its tilt by at most about a sixth of the difference every half yard, and never passes it. The plate never digs into the ground.
- The bike stays on the line until the ride's clock is running and the throttle is opened, and then moves one step for each tick. The ride ends when it crashes or its center reaches home, and never otherwise.
- A score is made from that ride's clock, that road's hopper and the eggs that reached home, at 50 points each. A faster ride, a fuller hopper or more whole eggs never scores less.

The proofs say nothing about a step that stops with an error. That could come from a number that's too big for 64 bits, or from a course with a malformed contour or a start line over a gap, which the tests rule out for all five. It could also come from starting a ride or a dare on an unfinished road, or saving one whose plate is more than half a yard behind its asphalt, which are checked on every call. The claims about which road and time the bike is given, and which scores and roads are kept, rely on Stet's experimental model of a page.

Everything else is only tested, including the controls, the menus, the notices, the picture, and that gold of either kind can be won on every course. The tires are checked against the drawn asphalt on Dry Creek alone. Scripts check in Chromium that the paver's engine can be heard, and stops for a pause, for M and at the title. The other sounds are only tested for raising no errors, and no person has listened to any of them.

## The finer rules

### Paving, riding and scoring

- While you pave, ↑ and ↓ tilt the plate, ← levels it and → hurries the paver. At a gap it's best to stay low to the edge, since you'll land there.
- While you ride, ↑ is the throttle, ↓ is the brake, and ← and → lean. You may wait on the start line, but the clock runs.
- Cold asphalt is fast. Hot asphalt is soft and slow, and so is a mat under two inches or bare dirt. It takes 24 seconds to set, so hurrying out leaves a softer road.
- Holding a lean flips the bike, on the road or in the air, and the result says so after every flip, without guessing at its cause. Before any jump, the foreman says to lean forward for just a moment in the air.
- You get 100 points for each second under 30, 10 for each ton left in the hopper and 50 for each whole egg. A crash scores nothing.
- The browser keeps your best on each course. Races and egg runs have their own bests and medals, and the title shows those of the chosen kind. Bests from before there were egg runs are race bests.

### Keys and notices

| Key | What it does |
|-|-|
| R | It rides the same road again, as hot as it was the first time. |
| G | It redoes the road from just before the latest gap. Until the paver moves, another G goes back a gap further, and its button says "Redo the gap before". |
| N | It paves again from the start. |
| C | It shows the title, with the courses. |
| U | It brings back the road that you last threw away. |
| E | It switches between the race and the egg run. |
| P or Escape | It pauses the game, or goes on. |
| M | It turns the sound on or off. |

- A key that's held in a menu counts as held when the game goes on, as hurry, throttle, brake or lean. But only a fresh press moves the lever, so a key or pad that was down before N, G, U, the title or a pause leaves it alone. N, G and U end a drag of its slider too.
- The arrow keys steer on every keyboard layout. So do the keys in WASD's places, unless they type a command's letter, as E does on Dvorak and R does on Colemak. Such a key never steers, even when its command isn't on offer.
- Notices, such as "Link copied" or that your changes couldn't be saved, hang from the top of the window, and never cover a pad, the lever or Pause. One may cover the map, or on a narrow screen the hopper, until it goes or is dismissed.

### The egg run

- Outside a dare, any road can be ridden as a race or as an egg run. E switches, and so does a button on the title, in the pause menu, beside "Start paving" and on a result. Until the bike leaves the line, that changes nothing else. During a ride it isn't offered, and after one it rides again, as R does.
- The browser remembers the choice, which starts as the race. One that's made in another tab applies from the next road that's begun or brought back. The ride behind the title is always a race.
- Each ride starts with 48 eggs, and an empty crate doesn't end it. While you build a ramp, the foreman says that a lower one lands softer.
- The *jolt* is the road's whole push on the bike during a tick, in any direction, over the bike's weight. That's 1 g at rest, and 0 in the air.
- A *knock* begins when the jolt reaches 2 g, and ends after 250 ms in a row below that. It breaks one egg on reaching 2 g, a second at 3 g, and so on, up to 12, or as many as are left. The tick in which the bike crashes breaks none.
- A knock that breaks eggs leaves a *splat* where it began, on the road and on the map, or at the nearer lip if the bike's center was over a gap. Splats stay through R, G, N and U. They go for good when the next ride leaves the line, the course is left or the race is chosen.
- Once an egg run is home, G is offered as if the bike had crashed at the biggest splat, the first ridden of equals. So it isn't offered if nothing broke, or if that splat is too near home for any gap to be the cause.

### Bringing a road back

- Nothing asks before it throws a road away, since starting again should be quick. Instead the browser remembers one road, the last that you paved or changed and then threw away by N, G, C, Next, U, a reload or closing the page. So U can be undone too.
- A road counts only if you've moved the paver since it was begun or last redone. So a friend's road as it came never replaces the remembered one, and nor does the one behind the title.
- If the browser drops a hidden page and later reloads it, that counts as a reload, whatever other tabs did meanwhile.
- U brings the road back. So does **Bring back my road**, on the title, in the pause menu, on a result and beside "Start paving". The button names the course if that isn't the present one, and always does on the title.
- Neither is offered unless there's a different road to bring back. A road from a link always differs from one of your own, and during a dare any remembered road is offered.
- An unfinished road comes back with the paver waiting where it was, and the lever as it last paved. A finished one has the bike waiting on the line. Either is as hot as when the plate stopped, and comes in your chosen kind of ride, without any dare.
- A saved road that can't be read is ignored, and the bests are kept.

### Dares

- Once you're home, **Dare a friend** copies a link to the road as it now is, with your time. After an egg run it adds `&eggs=` and your whole eggs.
- A link with `eggs` is an egg run, and one without is a race. During a dare you can't switch, and your own choice is left alone.
- `eggs` must be a number from 0 to 48, in digits alone, or the link is damaged. Without `road` it's ignored, and stays in the address.
- The road and its eggs stay in the address until N, C, Next or U ends the dare, so until then a reload offers the friend's road as it came. A damaged link is refused, and they're taken out at once.
- You can answer with a better ramp. G is offered wherever it is on your own road, and as a button beside "Ride it". It goes back to the same place, with the lever as your friend had it, and the dare goes on.
- During a dare, the result compares you only with your friend. A race that's only been ridden compares times. An egg run compares scores, and so does a race after any G, since the hoppers may differ, even if you pave just what your friend did.
- A road that began as a link's never sets a best, even if the link was your own. G never goes back to the start, so part of it always came from the link. The result says so once U has brought it back. Any other road that's brought back can set a best.

## Limits

- Stet's pages are experimental, and this one has only been tried in Chromium.
- Below ten frames a second, the whole game slows down.
- Pause ignores a tap while another finger holds a pad.
- On a layout without Latin letters, the letter commands do nothing, though each has a button.
- With the slider focused, a Page Up that's held as a pause ends still moves the lever.
- Text that's larger than the browser's usual can cover buttons on a small screen.
- Nothing checks the time or the eggs in a link, as it's a dare between friends.
- An egg run's link that's cut short within `&eggs=44` can open as a different dare.
- The road that was open is lost if the browser is killed, if a phone closes its sleeping tab, or if you close a dropped tab without going back to it.

## The code

    stet test       # runs the tests. With --scripts it also runs those in test/, which need Python
    stet prove      # proves the claims
    stet release    # writes the site to site/dist

The source is in site/src/, and the page's tests share helpers.tests.

- rules/ has the rules and their claims, and knows nothing of the page. Start with road.stet, run.stet and origin.stet, which says whose road a run is on.
- game.stet has the state and the frame loop. bests.stet and remembered_road.stet have what the browser keeps, and leaving.stet deals with a page that's hidden or closed.
- A key goes from keyboard.stet to commands.stet or steering.stet, and input.stet knows what's held.
- scene/ draws the picture, panels/ has the dashboard, the controls and the menus, and app.stet puts the page together.

The page uses Stet's look, icons, dialogs, toasts and shortcuts, and leaves out these parts.

- It has no extra/data_table, since the score is a short receipt with nothing to sort or filter.
- It has no widgets/tabs, since a course's card starts a game and doesn't switch a panel, and the kind of ride is a command that the menus have too.
- It has no widgets/tooltips, since every control has its name on it, apart from the usual icons for pause and sound.
- The four steering keys don't use widgets/shortcuts, since that hears presses and these are held.
