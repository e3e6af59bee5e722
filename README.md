# Riding the Domino Wave

A game in a web page, drawn on a 2D canvas. You run along the tops of giant dominoes as they fall across a desert, and use your weight to hurry, stall or steer the wave on the way to an oasis. It's written in Stet, whose pages are experimental, and has been tried only in Chromium.

    stet run --watch    # serves it at http://127.0.0.1:8080, and needs Node 22.15 or later
    stet prove          # proves the claims
    stet test           # runs the tests, of which the page's need Chromium
    stet release        # writes the site to site/dist

## How to play

| Key | What it does |
|-|-|
| → or D | Runs. At an edge you lean out, which hurries the fall but costs balance, so let go when the arc over your head turns red. |
| ← or A | Hangs back, which slows the fall to a crawl. Use it to let a dust devil cross. |
| ↑ ↓ or W S | Steers a teal domino into its far or near branch. Left alone it topples both, and you follow the side that you last leaned to, or else the near one. |
| Space | Leaps to the ring on the other branch. A red domino is a dead end, so leap before it sinks. |
| P or Escape, R, M | Pauses, starts again, and turns the sound off or on. |

The pads on the screen do the same for a finger or a mouse.

There are six crossings, from dawn to night, and a wild desert for each seed from 1 to 999999, which has an address such as `/?seed=4021`. A crossing has three stars: for arriving, for collecting all the water, and for making par. Water can be reached only while its domino is nearly upright, so you have to be at the crest. Your best time, water and count are kept in the browser, and needn't come from one run.

## The rules it keeps

These are proved for every course and every input, of calls that return.

- **A domino starts falling only when a neighbor touches it or the runner tips it.** It always does then, and it never rises again. The runner can't tip one from the air, or while hanging back.
- **Each domino is counted once.** The count is the size of the set of those that have started to fall, and one that isn't in the set hasn't moved.
- **At a fork, contact decides which branches fall.** That's the first rule, which makes no exception for forks. A domino never touches one that's further off than its own height, or that it has been steered clear of.
- **Standing dominoes are too far apart to cross.** The runner leaves a domino only by stepping to a neighbor that's within a stride, or by leaping to the other branch, and standing neighbors are never within a stride.
- **Each course has a route from end to end whose gaps are all short enough to carry the wave.** A domino that falls straight has closed such a gap by the time it leans 45 degrees.
- **Running puts your weight forward and hanging back puts it behind.** In the formula for a fall's speed, weight in front always adds speed and weight behind always takes some away, down to a creep.
- **A result doesn't change once the run has ended,** and merging it into a record never loses a star.

These are only tested.

- That the formula for contact matches real geometry, and that a domino doesn't pass through the one it leans on.
- That a wave really does travel the whole route, that fallen dominoes sink, and that weight changes the wave's pace by enough to matter.
- That a seed always gives the same desert, and that its rows vary, fork around rocks and meet again.
- That steering a fork topples the branch you chose, and that a stalled wave can be escaped by a leap. You can still be too late, if the other branch has fallen and sunk.
- That deserts can be crossed, dust devils and all. A program plays a few dozen seeds with a player's controls, and wins every star of the six crossings while deciding five times a second.
- The page: its keys, pads, figures, hints, map, pause and records.

Tests check that dominoes are drawn where the rules have them, and which sounds are called for. The rest of the picture was checked by eye, and nobody has listened to the sound.

## The code

- site/src/rules/ is the game without the page, in whole millimeters and 120 ticks a second. Read it in this order: domino, course, contact, weight, wave, runner, run.
- site/src/picture/ draws a run, starting from scene.stet.
- site/src/game.stet has the state and the loop, and the views are beside it.

The page uses Stet's look, icons, dialogs and shortcuts. It leaves widgets/shortcuts out of the running keys, because that hears presses and these are held. It leaves widgets/toasts out of the hints, because a hint has to go the moment that it stops being true, and extra/gestures out of the pads, because nothing is dragged or pinched.
