# Pave Out, Ride Back

A game in a web page. You steer a paver's slow, floating plate out across the desert, filling hollows and shaping ramps from one load of asphalt. Then you ride a motorcycle home on exactly that road, over the gaps that the paver went round.

It's written in Stet and drawn in HTML and SVG. Stet's pages are experimental, and this one has only been tried in Chromium.

    stet run --watch    # serves it at http://127.0.0.1:8080, and needs Node 22.15 or later
    stet test           # runs the tests
    stet prove          # proves the claims
    stet release        # writes the site to site/dist

## How to play

Use the arrow keys, WASD or the pads on the screen.

- **Paving.** ↑ and ↓ tilt the plate, ← levels it and → hurries the paver. The white dots show where the plate will go if you leave the lever alone. At a gap, stay low to the edge, climb while you go round, and come down along the blue ramp. That will be your takeoff.
- **Riding.** ↑ is the throttle, ↓ is the brake, and ← and → lean. Cold asphalt is fast, hot asphalt is soft and slow, and so is a mat under two inches or bare dirt. Asphalt takes 24 seconds to set, so hurrying out leaves a softer road. You may wait on the start line, but the clock runs.
- **Scoring.** You get 100 points for each second under 30, and 10 for each ton left in the hopper. A crash scores nothing. There are five courses, and your best on each is kept in the browser.
- **Other keys.** R rides the same road again, as hot as it was the first time. G paves again from just before the latest gap, N paves from the start, C shows the courses, P or Escape pauses, and M turns the sound on.

Once you're home, **Dare a friend** copies a link to your road and your time. Riding someone else's road sets no record, and nothing checks the time in a link.

## The rules that it keeps

**Asphalt on the ground and in the hopper always adds up to the starting load.** This is proved, to the pound, for every road that the program can make. It's also proved that none is laid in a gap, and that the dashboard's two amounts still add up once they're rounded to tenths of a ton. That the picture and the dashboard show those amounts is only tested.

**The motorcycle rides the exact profile that was laid.** It's proved that the top of the asphalt is where the plate passed, that the paver never touches it again, and that neither riding nor riding again changes the road. It's proved that each point of the road, every half yard, bears a wheel at the height that was laid, less the sinking. Resting a round wheel on those points is only tested, against a slow model. So are the bike's motion, and that the drawn tire runs along the drawn asphalt.

**Wheels sink according to how long each stretch has had to cool.** It's proved that each stretch cools from when the plate passed it, and that the sinking falls steadily to nothing over 24 seconds. It's proved that a wheel never sinks further than the asphalt is deep, and that of two equally deep stretches, the older is never the softer. That the bike is given the right time, and is slowed by sinking, is only tested.

It's also proved that:

- the plate's slope moves toward its tilt by about a sixth of the difference every half yard at most, and never passes it, and the plate never digs into the ground
- a score is made from that ride's clock and that road's hopper, and a faster ride or a fuller hopper never scores less
- entering a score replaces a course's best only if it's higher, and leaves the other courses alone

The proofs say nothing about a call that overflows a 64-bit number. Everything else is only tested, including the controls, the menus, saving, the links, and that gold can be won on every course. The sound is only tested for raising no errors, and nobody has listened to it.

## The code

- site/src/rules/ has the rules and their claims, and knows nothing of the page. Start with road.stet and run.stet.
- site/src/scene/ draws the picture, and site/src/panels/ has the dashboard, the controls and the menus.
- site/src/game.stet has the state and the frame loop, and app.stet puts the page together.

The page uses Stet's look, icons, dialogs, toasts and shortcuts. It leaves out these parts:

- extra/data_table, since the score is a three-line receipt with nothing to sort or filter
- widgets/tabs, since a course's card starts a game and doesn't switch a panel
- widgets/tooltips, since every control has its name on it, apart from the usual icons for pause and sound
- widgets/shortcuts for the four steering keys, since it hears presses and these are held
