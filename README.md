# Riding the Domino Wave

This is a game in a web page, drawn on a 2D canvas. You run along the tops of giant dominoes as they fall across a desert, on the way to an oasis. Standing dominoes are too far apart to cross, and fallen ones sink, so you ride the wave between them. Your weight hurries it, stalls it or steers it.

## Start the game

You need Stet, and Node 22.15 or later. Run this in the project's folder, and open http://127.0.0.1:8080.

    stet run --watch

## Play your first crossing

A crossing has four stars: for arriving, for collecting all the water, for making par (the time above the clock), and for sparing every camp. A single run that wins all four is **Flawless**.

1. Choose **First Light** on the menu.
2. Hold ↑, and keep it down all the way. At the fork, it steers the wave into the far branch, which has the water and no camp.
3. Hold → to tip the first domino and run with the wave. Keep to the crest, since water can be reached only while its domino is nearly upright.
4. Let go of → for a moment whenever the arc over your head turns red. Try running for 1.5 s and resting for 0.2 s, by turns.

At that pace the result is "3 of 3 water", "19.0 s, par 21", "1 of 1 camps spared" and "Flawless". If you have Chromium, this plays the same run and prints that result.

    stet eval site/src/app.stet 'tab = start_crossing(); tab.key_down("up"); run_with_rests(tab); tab.texts(css("dialog"))'

Later crossings need the other keys too, and a hint says when. The pads on the screen do the same for a finger or a mouse.

| Key | What it does |
|-|-|
| → or D | You run. At an edge you lean out, which hurries the fall but costs balance. |
| ← or A | You hang back, which slows the fall to a crawl. Use it to let a dust devil cross. A devil keeps to the track that's marked on the sand. |
| ↑ ↓ or W S | You steer a fork, which is a teal domino, into its far or near branch. Steer away from a purple domino with a banner, which would fall on a camp. |
| Space | You leap to the ring on the other branch. A red domino is a dead end, so leap before it sinks. |
| P or Escape, R, M | These pause, start again, and turn the sound off or on. |

The wide domino where a fork's branches meet is a **waypoint**. If you lose after reaching one, the result offers to take you back to it.

There are six crossings, from dawn to night, and each can be run flawlessly. There's also a wild desert for each seed from 1 to 999999, at an address such as `/?seed=4021`, which may not allow a flawless run. When you arrive, the browser keeps that desert's best time, water, count of dominoes and camps spared.

## What is proved

These rules are proved for every course, however you play. They're about the game's rules and not its page, and they don't rule out a crash. Going back to a waypoint starts a new run, and they hold for each run. A tick is 1/120 of a second.

### The wave

- **A domino starts falling exactly when a falling neighbor touches it or the runner tips it,** wherever the runner is. It never rises again. Running on a domino always tips it, and the runner can't tip one from the air, or while hanging back.
- **Each domino is counted once.** The count is how many have started to fall by the run's ending, and the rest haven't moved by then. It's never more than the course has.
- **At a fork, contact decides which branches fall,** as it does everywhere. A domino never touches one that's further off than its own height, or that it has been steered clear of. Only a fork can be steered.
- **Each course has a route from end to end whose gaps are all short enough to carry the wave.** However it's ridden, a falling domino keeps falling until it has toppled a neighbor or leans 64 degrees. By 45 degrees it has toppled each neighbor that's in its way across such a gap. A fork on that route topples at least one branch, after any steering, partial or reversed.

### The runner

- **Standing dominoes are too far apart to cross.** The runner leaves a domino only by stepping to a neighbor that's within a stride, or by leaping, and standing neighbors are never within a stride.
- **Running puts your weight forward, and hanging back puts it behind.** In the formula for a fall's speed, weight in front always adds speed, and weight behind takes some away, down to a creep.
- **A leap lands on the other branch of the same fork.** It goes to the nearest domino that, at take-off, is within 7 m along the row and has sunk no more than 0.65 m. If there's one, a runner on foot who asks to leap always does. The sand never takes them as they touch down, though it can a twentieth of a second later.

### Hints

- **"Leap! Press Space." comes only while there's somewhere to land,** and the runner is on foot or about to be. One who's on foot on a dead end and can leap always gets it. One who's about to land can still be swallowed before they can leap.
- **The hint to leap for the water comes only when the fork's other branch has water ahead of the runner's feet,** uncollected and on a standing domino. A runner with such water always gets some hint.
- **"Hold → to start a new wave from here" never comes on a standing camp's domino, or the one before it.** The warning that a new wave would flatten the camp comes only there. It says to leap back if there's somewhere to land, and otherwise to go on.

### Scores and records

- **Only a runner who rides the last domino arrives, and only one on foot is swallowed.**
- **Water is collected exactly when the runner stands on its domino while that leans 24 degrees or less.**
- **A camp counts as flattened exactly when its domino has started to fall by the run's ending,** on the ending's own tick too. That's whether it's pushed or tipped, and wherever the runner is, but just standing on it does no harm. Each camp counts once, and all the others are spared. Tents that go down after the ending don't count.
- **The clock counts every tick from the first fall to the ending.** After that, the result never changes.
- **A run is Flawless exactly when it isn't from a waypoint, and arrives within par, with all the water and no camp flattened.**
- **Adding a score to a record keeps the best of each figure, and never loses a star.** So a record's figures needn't come from one run, but it's Flawless exactly when it already was, or that run was. No two deserts share a record, and the others are left alone. Only `play` in game.stet calls for a score to be saved.
- **A record with a negative figure counts as none, and no run earns one.** Any other record that has been read counts as it is.

### Waypoints and seeds

- **Going back gives the same moment every time.** That's the whole run, clock and all, as it was when the runner first stood on the latest waypoint. Nothing in it moves until it's told to go on.
- **Going back is possible exactly when a run is lost after reaching a waypoint.** A waypoint is always from the run's own desert, and a fresh start has none.
- **Every wild desert is made from its own seed, with the same settings.** Those ask for three forks, for dust devils, and for the first camp to be by the water just when the seed is even.

## What is only tested

Nothing else is proved. Tests check the following.

- **The wave.** Fallen dominoes sink, and until then none passes through the one it leans on. Only the domino under the runner feels their weight, which acts by the formula and changes the wave's pace by enough to matter. Steering a fork topples the branch you chose. The wave reaches the oasis, though the proof passes it on just one domino at a time.
- **The geometry.** In the proofs, "touches" and "within a stride" mean what the formulas in contact.stet say. Tests hold those to within 30 mm of rectangles drawn with real sines, for generated heights, gaps, tilts and depths, and for each step and push of erratic play. A leap is measured from the runner's feet to a domino's top back edge, and tests check that those points are where they're drawn.
- **The runner.** Lost balance or a dust devil ends a run, and flattening a camp doesn't. A stalled wave can be escaped by a leap, and a press just before touchdown is remembered.
- **The hints.** Tests cover their order, the other hints, and which dominoes are dead ends. The fork's hint names the key that spares its camp, and "Too late" comes only when the camp is going to fall. The warning about a new wave is given, and such a wave does flatten the camp.
- **Scores and records.** Tests cover how long par is, which stars a lesser run wins, and the reading of old and damaged records.
- **The deserts.** A desert comes out as its settings ask. Its rows vary, fork around rocks and meet again at a wide domino, and each fork is on the route and has its camp. A seed gives the desert that it always has: the six crossings and 500 or so wild deserts are compared with fixed fingerprints, and one run of each crossing with a fixed time.
- **Crossing them.** A program crosses a few dozen deserts with a player's controls, dust devils and all, and runs each of the six crossings flawlessly while deciding five times a second. It isn't perfect: toppling both branches, it brakes too late for a devil in about one wild desert in 300.
- **The page.** Your keys and pads reach the run, and the page shows and saves what the rules say. Tests cover the map, addresses, pauses, held keys, a second finger, going back and starting afresh. A script checks the contrast of the page's words in screenshots, including the warning that a save has failed.
- **The picture and the sound.** Dominoes are drawn where the rules have them, and never inside one that's standing, however a fork is steered. A camp is on a phone's screen from two dominoes before its fork, and its banner is purple at every hour. The ring has the right color and shows through rock, and a devil's track is dark, with pale sides that show at night. The right sounds are called for.

The rest of the picture was checked only by eye, and nobody has listened to the sound. Stet's pages are experimental, and this one has been tried only in Chromium. Nobody has tried a real phone.

## Fine points and limits

### Keys, pads and pauses

- The keys for moving, which run, hang back and steer, go by their places, and of two opposite ones the later wins. With Ctrl, Alt or Meta held, a key is left to the browser.
- P, R and M go by the Latin letter, so a layout without those letters doesn't have them. During a run or a pause they give way to a key for moving, as R does on Colemak, where it's in the place of S. They do nothing on the menu, and act once if they're held.
- A key for moving that's down as a pause ends acts at once, whether it went down before or during the pause. Space during a pause never leaps, and a pause lets go of the pads.
- Leaving the window pauses too. After that, or after going back to a waypoint, a key that was already down has to be pressed again. After a fresh start, it acts with its next repeat.
- Escape on a result opens the menu, but does nothing while the result offers to go back.
- Pause and Mute act once for each tap, whatever other fingers are doing. A card's buttons take only a lone finger, so a thumb that's still trying to leap can't press one.
- Below ten frames a second, the game slows down and doesn't jump ahead.

### Forks and camps

- A fork that's left alone topples both branches, and you follow the side that you last leaned to, or else the near one. The wave can also be steered into a broken branch, and end there.
- You steer only while you stand on the fork, and only until it leans 22 degrees, so you have to keep up with the crest. From then on, if it's set to topple the camp's branch, the hint is "Too late to steer clear." until the camp is flattened.
- Every fork has one camp, in the path of the second domino of one branch. The ring is purple on that domino while it stands. The map shows a camp as flattened only if it counts. Camps change nothing else about a desert, or about how it falls.
- In the six crossings, and in wild deserts with an odd seed, the first fork's camp is on the branch without water. With an even seed it's on the branch with water. From there the forks alternate.
- If sparing a camp takes you away from the water, leap across past the camp, and start a new wave. The hint to leap for the water gives way to every other but "Too late", which comes last.

### Leaps and strides

- If you topple both branches and dawdle on the broken one, the other can sink, and the hint says that it's out of reach. A ring can still come as the dominoes move.
- A leap that's asked for in mid-step goes to where the ring is at take-off, which may not be where it was at the press.
- A leap has no limit across the row, so it crosses up to 15 m, whatever rock is between. Beside a break, a leap over and a leap back get past one standing gap without tipping anything, which is slower than running.
- A stride is 1.1 m, measured in the side view, between the dominoes and not between footprints. The runner's feet can go nearly 5 m along the row to reach one that's falling, and 3.3 m across at a fork. A step onto a sunken domino can end in quicksand.
- The formulas for contact allow for both dominoes' heights and for a neighbor that has sunk away, but take two shortcuts. A domino that sinks first goes down through its neighbor, and counts as level with it. And if the next domino leans further than the one behind, only the top edge of the one behind can meet it, so the two can overlap at the foot.
- The proofs about contact say nothing of lengths near 10^15 mm, where the arithmetic would overflow.

### Going back

- Each waypoint replaces the one before, and the map flags the latest. A runner who's lost just as they touch down on one hasn't reached it.
- "From the waypoint" goes back even to a moment that's too late to reach the oasis from. The run then waits for a key or pad for moving or leaping.
- Arriving after going back wins the stars for the figures at the oasis, and they go into the record.
- "Run again", "Start again", R, the menu and a reload all make a fresh start, which forgets the waypoint.

### Saved records

- A record from before there were camps keeps its figures and stars, with no camps spared.
- A damaged record counts as none for that desert alone, until an arrival there replaces it. The records share one saved text, so if that isn't JSON at all, none can be read.

## The code

    stet prove            # proves the claims
    stet test             # runs the tests, of which the page's need Chromium
    stet test --scripts   # also runs test/legible.py, which needs Python
    stet release          # writes the site to site/dist

The code is in site/src.

- rules/ is the game without the page, in whole millimeters and ticks. Read it in this order: domino, course, contact, weight, wave, footing, runner, run, journey. promises.stet has what's proved of each tick, under this README's headings. guide.stet plays behind the menu, and outlook.stet has what it shares with the hints.
- picture/ draws a run, starting from scene.stet.
- game.stet has the state and the loop. keys.stet says what each key does on each screen, input.stet keeps what's held, and hint.stet chooses the hint. The views are beside them, starting from app.stet.

A file's tests are beside it, under the same name. app.tests plays whole runs, and waypoint.tests goes back to waypoints. The page's tests press and read it through helpers.tests, twin.tests plays along to tell them what to press, and rules/samples.tests has small courses to share.

The spec functions, the real geometry in rules/outline.tests, the model of the keys in pause.tests, and the limits that claims and tests spell out all check the code, so keep them apart from it.

The page uses Stet's look, icons, dialogs and shortcuts. It leaves widgets/shortcuts out of the keys that are held, since that hears only presses. It leaves widgets/toasts out of the hints, which have to go as soon as they stop being true, and extra/gestures out of the pads, since nothing is dragged or pinched.
