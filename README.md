# Riding the Domino Wave

A game in a web page, drawn on a 2D canvas. You run along the tops of giant dominoes as they fall across a desert, and use your weight to hurry, stall or steer the wave on the way to an oasis. It's written in Stet, whose pages are experimental, and has been tried only in Chromium.

    stet run --watch    # serves it at http://127.0.0.1:8080, and needs Node 22.15 or later
    stet prove          # proves the claims
    stet test           # runs the tests, of which the page's need Chromium, and with --scripts Python
    stet release        # writes the site to site/dist

## How to play

| Key | What it does |
|-|-|
| → or D | Runs. At an edge you lean out, which hurries the fall but costs balance, so let go when the arc over your head turns red. |
| ← or A | Hangs back, which slows the fall to a crawl. Use it to let a dust devil cross. |
| ↑ ↓ or W S | Steers a teal domino into its far or near branch. Left alone it topples both, and you follow the side that you last leaned to, or else the near one. |
| Space | Leaps to the ring on the other branch. A red domino is a dead end, so leap before it sinks. |
| P or Escape, R, M | Pauses, starts again, and turns the sound off or on. |

P, R and M go by the Latin letter, so a layout without those letters doesn't have them. During a run or a pause they give way to a running or steering key, which goes by its place. R does that on Colemak, where it's in the place of S.

The pads on the screen do the same for a finger or a mouse. Pause and Mute act once for each tap, whatever other fingers are doing. A card's buttons take only a finger that's alone, so a thumb that's still trying to leap can't press one.

A key for running, hanging back or steering that's down as a pause ends acts at once, whether it went down before the pause or during it. Space during a pause never leaps. A pause lets go of the pads. Leaving the window pauses too, and then a key from before has to be pressed again.

There are six crossings, from dawn to night, and a wild desert for each seed from 1 to 999999, which has an address such as `/?seed=4021`. A crossing has four stars: for arriving, for collecting all the water, for making par, and for sparing every camp. Water can be reached only while its domino is nearly upright, so you have to be at the crest. A dust devil keeps to the track that's marked on the sand.

Your best time, water, count and camps spared are kept in the browser when you arrive, and needn't come from one run. A single run that wins all four stars is **Flawless**, and the desert's record says so from then on. Stars gathered over several runs don't earn that. A record from before there were camps keeps its figures and stars, with no camps spared.

A record that can't be read, or has a negative figure, counts as no record for that desert alone, until an arrival there replaces it. The records share one saved text, so if that isn't JSON at all, none can be read.

Each of the six crossings can be run flawlessly. A wild desert needn't be possible to run perfectly.

### Waypoints

- **A waypoint is the wide domino where a fork's branches meet.** It's reached the first time that the runner stands on it, and replaces the one before. The map flags the latest. A runner who's lost just as they touch down on it hasn't reached it.
- **After a loss, "From the waypoint" starts a new run** with everything as it was when the latest was reached, the clock too. That's the same moment however often you go back, even if it was a bad one.
- **While a result offers that, Escape does nothing.** On any other result it opens the menu.
- **Nothing moves until you press a key or pad** for running, hanging back, steering or leaping. A key that's been held since before you went back has to be pressed again.
- **Arriving wins the stars for the figures at the oasis,** and they go into the record. **It's never Flawless after going back,** since the desert then took more than one run.
- **"Run again", "Start again", R, the menu and a reload forget the waypoint,** so it's never offered in another desert or after a fresh start.

### Camps

- **Every fork has one camp,** in the path of the second domino of one branch. That domino is purple, and flies a banner. In the six crossings, and in wild deserts with an odd seed, the first fork's camp is on the branch without water. With an even seed it's on the branch with water. From there the forks alternate. Camps change nothing else about a desert, or about how it falls.
- **A camp is flattened when its domino starts to fall,** whether it's pushed or tipped, and wherever the runner is. Standing on it without tipping it does no harm, and flattening a camp never ends a run. Tents that go down after the ending don't count, in the figures or on the map.
- **The fork's hint says which way to steer.** If that takes you away from the water, leap across past the camp, and start a new wave. The ring is purple while it's on a standing camp's domino.
- **You steer only while you stand on the fork, and only until it leans 22 degrees,** so you have to keep up with the crest. From then on, if it's set to topple the camp's branch, the hint is "Too late to steer clear." until the camp is flattened. Every other hint comes before that one.
- **On a standing camp's domino, or the one before it,** the hint to start a new wave gives way to a warning that it would flatten the camp. That says to leap back if there's a ring, and otherwise to go on.
- **The hint to leap for the water** comes when no other applies but "Too late", and the fork's other branch has uncollected water on a standing domino that's ahead of the runner's feet.

### Leaps and strides

- **A dawdler may find no leap.** A runner who topples both branches and dawdles on the broken one can find that the other has sunk, and the hint says that it's out of reach.
- **"Out of reach" may not be final.** It's true of that instant, and a ring can still come as the dominoes move.
- **A leap that's asked for in mid-step goes to where the ring is at take-off,** which may not be where it was at the press.
- **A leap has no limit across the row.** Only its length along the row is limited, so it crosses up to 15 m, whatever rock is between. Beside a break, a leap over and a leap back get past one standing gap without tipping anything, which is slower than running.
- **A stride is measured between dominoes,** and is 1.1 m. The runner's feet can go nearly 5 m along the row to reach one that's falling, and 3.3 m across at a fork. A step onto a sunken domino can end in quicksand.

## The rules it keeps

These are proved for every course and however you play, except where they say "only tested". They're about the game's rules and not its page: that your keys reach the run, and that the page shows and saves what the rules say, is only tested. They don't rule out a crash. Going back to a waypoint starts a new run, and they hold for each run. A tick is 1/120 of a second.

### The wave

- **A domino starts falling exactly when a falling neighbor touches it or the runner tips it,** wherever the runner is. It never rises again. Running on a domino always tips it, and the runner can't tip one from the air, or while hanging back.
- **Each domino is counted once.** The count is how many have started to fall by the run's ending, and the rest haven't moved by then. It's never more than the course has.
- **At a fork, contact decides which branches fall,** as it does everywhere. A domino never touches one that's further off than its own height, or that it has been steered clear of. Only a fork can be steered.
- **Each course has a route from end to end whose gaps are all short enough to carry the wave.** However it's ridden, a falling domino keeps falling until it has toppled a neighbor or leans 64 degrees. By 45 degrees it has toppled each neighbor that's in its way across such a gap.
- **A fork on that route topples at least one branch,** after any steering, partial or reversed.

### The runner

- **Standing dominoes are too far apart to cross.** The runner leaves a domino only by stepping to a neighbor that's within a stride, or by leaping, and standing neighbors are never within a stride.
- **Running puts your weight forward and hanging back puts it behind.** In the formula for a fall's speed, weight in front always adds speed, and weight behind takes some away, down to a creep. That the domino under you follows this formula is only tested.
- **A leap lands on the other branch of the same fork.** It goes to the nearest domino that, at take-off, is within 7 m along the row and has sunk no more than 0.65 m. If there's one, a runner on foot who asks to leap always does. The sand never takes them as they touch down, though it can a twentieth of a second later.
- **"Leap! Press Space." is the hint only while there's somewhere to land,** and the runner is on foot or about to be. One who's about to land can still be swallowed before they can leap. One who's on foot on a dead end and can leap always gets the hint. Which dominoes are dead ends, and that a press just before touchdown is remembered, are only tested.
- **The hint to leap for the water comes only when the other branch has water ahead,** uncollected and on a standing domino. A runner with such water always gets some hint. The order of the hints is only tested.
- **"Hold → to start a new wave from here" is never the hint on a standing camp's domino, or the one before it.** The warning about a new wave comes only there, and says to leap back just when there's somewhere to land. That it's given, and that such a wave does flatten the camp, are only tested.

### Scores and records

- **Only a runner who rides the last domino arrives, and only one on foot is swallowed.** The rest of what ends a run, such as lost balance or a dust devil, is only tested.
- **Water is collected exactly when the runner stands on its domino while that leans 24 degrees or less.**
- **A camp counts as flattened exactly when its domino has started to fall by the run's ending,** on the ending's own tick too. Each counts once, and all the others are spared.
- **The clock counts every tick from the first fall to the ending.** After that, the result never changes.
- **A run is Flawless exactly when it isn't from a waypoint, and arrives within par, with all the water and no camp flattened.** How long par is, and which stars a lesser run wins, are only tested.
- **Adding a score to a record keeps the best of each figure, and never loses a star.** The record is Flawless exactly when it already was, or that run was. No two deserts share a record, and the others are left alone. Only `play` in game.stet calls for a score to be saved.
- **A record with a negative figure counts as none, and no run earns one.** Any other record that has been read counts as it is. That one which can't be read doesn't stop the others being read is only tested.

### Waypoints and seeds

- **Going back gives the same moment every time.** That's the whole run, as it was when the runner first stood on the latest waypoint. Nothing in it moves until it's told to go on. That moment may be too late to reach the oasis from.
- **A waypoint is always from the run's own desert, and a fresh start has none.** Going back is possible exactly when a run is lost after reaching one. That each way of starting again makes a fresh start is only tested.
- **Every wild desert is made from its own seed, with the same settings:** three forks, dust devils, and the first camp by the water just when the seed is even. That the desert comes out as those ask is only tested.

### Where the proofs stop

"Touches" and "within a stride" mean what the formulas in contact.stet say. That these match real geometry is only tested, against rectangles drawn with real sines, and to within 30 mm. The tests try generated heights, gaps, tilts and depths, and each step and push of erratic play. The formulas allow for both dominoes' heights, and for a neighbor that has sunk away, but differ from real geometry in three ways:

- A domino that sinks first goes down through its neighbor, and counts as level with it.
- If the next domino leans further than the one behind, only the top edge of the one behind can meet it. So the two can overlap at the foot.
- A stride is measured in the side view, between the dominoes and not between footprints.

A leap is measured from the runner's feet to a domino's top back edge, and it's only tested that those points are where they're drawn. The wave is proved to pass on one domino at a time. That it reaches the oasis is only tested, and it can be steered into a broken branch and end there. The proofs about contact say nothing of lengths near 10^15 mm, where the arithmetic would overflow.

### Only tested

- That a domino doesn't pass through the one it leans on, until they sink, and that none is drawn inside one that's standing, however a fork is steered.
- That fallen dominoes sink, that only the domino under the runner feels their weight, and that it changes the wave's pace by enough to matter.
- That a seed gives the desert that it always has. The six crossings and 500 or so wild deserts are compared with fixed fingerprints, and one run of each crossing with a fixed time.
- That a desert's rows vary, fork around rocks and meet again at a wide domino, and that each of its forks is on the route.
- That each fork has one camp, where the rules above put it, that flattening one doesn't end a run, that the fork's hint names the key that spares it, and that "Too late" comes only when the camp is going to fall.
- That steering a fork topples the branch you chose, and that a stalled wave can be escaped by a leap. You can still be too late, if the other branch has fallen and sunk.
- That deserts can be crossed, dust devils and all. A program plays a few dozen seeds with a player's controls, and runs each of the six crossings flawlessly while deciding five times a second. It isn't perfect: toppling both branches, it brakes too late for a devil in about one wild desert in 300.
- The page: its keys, pads, other hints, map and pause, that a second finger can pause and mute, that a held key acts once, that a pause doesn't change what held keys do, that the result offers to go back until you choose, that the picture then keeps still until a key or pad is pressed, that an address opens its desert, that it shows and saves the run's figures, and that a record from before the camps opens. test/legible.py checks the contrast of its words in screenshots, including the warning that a save has failed.

Tests check that dominoes are drawn where the rules have them, that a camp is on a phone's screen from two dominoes before its fork, that its banner is purple at every hour, that the ring has the right color and shows through rock, that a devil's track is dark, with pale sides that show at night, and which sounds are called for. The rest of the picture was checked by eye, and nobody has listened to the sound.

## The code

- site/src/rules/ is the game without the page, in whole millimeters and 120 ticks a second. Read it in this order: domino, course, contact, weight, wave, footing, runner, run, journey. outline.tests has the real geometry that the tests go by.
- site/src/picture/ draws a run, starting from scene.stet.
- site/src/game.stet has the state and the loop, and the views are beside it.

The page uses Stet's look, icons, dialogs and shortcuts. It leaves widgets/shortcuts out of the running keys, because that hears presses and these are held. It leaves widgets/toasts out of the hints, because a hint has to go the moment that it stops being true, and extra/gestures out of the pads, because nothing is dragged or pinched.
