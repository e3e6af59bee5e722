# Reviews

## 2027-01-09, at adfcdf4

**No bug found.** There are five rough edges below, for the owner to decide.

### What I tried

- **The rules:** 2,500 erratic journeys over the crossings and wild deserts, going back up to three times in each, and about 175,000 scripts of held keys. Nothing panicked, and going back always gave the same moment. All 999,999 wild deserts have three camps, waypoints and devils, and no gap that's neither short enough nor a red dead end.
- **The page, in tests:** losing and going back at each of Moon Run's five waypoints, odd seeds in the address and the field, two tabs that set one record, full storage, old and damaged records, and phones from 320 px wide.
- **The built page, in Chromium in real time:** going back by Enter, a held Enter, Space, a double click and a tap, pausing during the wait, arriving afterward, two fingers at once, and a mouse that slides off a pad.

I didn't listen to the sound, or try another browser or a real phone.

### For the owner to decide

Each was seen on the page. "Wait" means with no key held.

1. **A waypoint can be hopeless.** The README allows "a bad one". In Broken Road, hold → 3.2 s, wait 0.4 s, hold → 4.8 s, wait 2.8 s, press Space, hold → 5 s, press Space, wait 2.6 s, and hold → 2.8 s. "From the waypoint" goes back to 20.6 s, under "Hold → to go on." Holding → is swallowed at 21.0 s, and each other key at once. I found no way on, so only a fresh start helps, and by the rules such a waypoint would replace a good one. It was 8 of about 42,000 waypoints in random play. Should it be passed over?
2. **Escape on a result forgets the waypoint.** Lose after a waypoint, and press Escape once the result is up. The menu opens, and there's no way back. The README says only that Escape pauses, so a player who's stepping away can lose most of Moon Run. Should it do nothing while there's a waypoint?
3. **The hints at a red domino can mislead a late runner,** both ways. Each is true of its own instant, which is all that's proved.
   - In Broken Road, hold → 3 s, wait 0.5 s, hold → 6 s, wait 3.5 s, and hold →. "Leap! Press Space." shows at 13.5 s, in mid-step. Press it at once, and the runner makes no leap, and is swallowed on touching down at 13.6 s.
   - In Broken Road, keep ↑ held. Hold → 4.4 s, wait 0.6 s, hold → 3.8 s, press Space, hold ← 2.3 s, press Space, and hold →. At 12.9 s the hint is "The wave stops here, and the other branch is out of reach", which the README calls a lost run. But at 13.6 s it's "Leap! Press Space.", and that leap is made.
4. **A leap to the ring can be lost 0.05 s after it lands.** Only the instant of touching down is proved safe. In Broken Road, hold → 4 s, ← 0.7 s and → 6.9 s, press Space, hold ← 0.4 s, press Space, and hold →. The runner lands and is swallowed at 12.8 s, unless another leap was asked for in the air.
5. **Pause isn't always heard.** With one finger on the Run pad, a second finger's tap on Pause does nothing, and the run goes on. On a Russian keyboard layout the P key does nothing either, though Escape doesn't depend on the layout.

## 2027-01-09, at cee1b4f

**No bug found.** This review looked where the one above didn't. It adds four rough edges for the owner to decide, and the five above are still open.

### What I tried

- **Doing as the hints say:** 9,000 runs over the crossings and 294 wild deserts, at five paces and with up to 0.4 s to react. I also stalled for about 900 devils, up to 2.75 s each, and every one had several ways past.
- **The wave and the camera:** 2,500 erratic runs. Every fallen domino sank, the runner followed the side they'd leaned to wherever both branches fell, and neither they nor the ring left a phone's, tablet's or laptop's screen.
- **The rules as JavaScript:** the tests of levels, deserts and journeys pass with `--js`, so the page's seeds give the deserts that the fingerprints fix.
- **The released page, in Chromium in real time:** blocked storage, Caps Lock, clicks beside a card, a double click on Pause, leaving mid-run and coming Back, turning a phone with a pad held, large text, high contrast, and windows up to 3440 px wide. Three minutes on the menu kept 60 frames a second, with the heap under 5 MB.
- **The sound, by measuring it:** a crossing's tones play without clipping, and none is made while muted.

Still nobody has listened to the sound, or tried another browser or a real phone.

### For the owner to decide

Each was seen on the page. "Wait" means without →.

6. **Holding the key that the fork's hint names doesn't always spare the camp.** In First Light, keep ↑ held from the start. Hold → 1.5 s, wait 0.2 s, hold → 3.6 s, wait 0.5 s, and hold →. "Hold ↑ to steer clear" shows until 6.0 s, and by 8.0 s it's "Camps 0 of 1". Without the second wait the camp is spared. A runner who ran for 1 s and rested for 0.5 s by turns, steering as told, lost a camp in 82 of 300 deserts. The README says that water needs the runner at the crest, but neither it nor the game says that steering does. Should they?
7. **A key that's down when a pause ends isn't heard.** In First Light, hold → 1.5 s and press P. Hold → to be ready, and press P again. The runner stands still, is told to "Hold → to climb the wave" while it's held, and is swallowed at about 7 s. The same goes for keeping → held through both presses. I sent no repeats of →, as a keyboard sends none once another key has been pressed. The README warns of this only for going back, where the run waits. Should a pause wait too?
8. **On a camp's domino, the hint says to tip it.** In Broken Road, keep ↓ held. Hold → 1.5 s, wait 0.2 s, hold → 5 s, wait 0.8 s, hold → 0.3 s, press Space, and wait. The runner stands on the purple domino with "Camps 2 of 2", under "Hold → to start a new wave from here." Doing so makes it "Camps 1 of 2". Should it say to leap back?
9. **A leap that's asked for in mid-step can miss the ring.** At the press in 8, the ring is teal and on the domino before the camp's, yet the leap goes to the camp's. It goes by where the ring is at take-off, up to a step later. That's what's proved, but the table of keys says "Leaps to the ring". For a runner who rested 0.5 s after each second it was 567 of about 75,000 presses, of which 24 missed the water that the ring was on. For a brisk runner who steered, it was none of 48,000.
