# Reviews

## 2027-01-09, at adfcdf4

**No bug found.** There are five rough edges below, for the owner to decide.

### What I tried

- **The rules:** 2,500 erratic journeys over the crossings and wild deserts, going back up to three times in each, and about 175,000 scripts of held keys. Nothing panicked, and going back always gave the same moment. All 999,999 wild deserts have three camps, waypoints and devils, and no gap that's neither short enough nor a red dead end.
- **The page, in tests:** losing and going back at each of Moon Run's five waypoints, odd seeds in the address and the field, two tabs that set one record, full storage, old and damaged records, and phones from 320 px wide.
- **The built page, in Chromium in real time:** going back by Enter, a held Enter, Space, a double click and a tap, pausing during the wait, arriving afterward, two fingers at once, and a mouse that slides off a pad.

I didn't listen to the sound, or try another browser or a real phone.

### For the owner to decide

Each was seen on the page. "Wait" means with no key held.

1. **A waypoint can be hopeless.** The README allows "a bad one". In Broken Road, hold → 3.2 s, wait 0.4 s, hold → 4.8 s, wait 2.8 s, press Space, hold → 5 s, press Space, wait 2.6 s, and hold → 2.8 s. "From the waypoint" goes back to 20.6 s, under "Hold → to go on." Holding → is swallowed at 21.0 s, and each other key at once. I found no way on, so only a fresh start helps, and by the rules such a waypoint would replace a good one. It was 8 of about 42,000 waypoints in random play. Should it be passed over?
2. **Escape on a result forgets the waypoint.** Lose after a waypoint, and press Escape once the result is up. The menu opens, and there's no way back. The README says only that Escape pauses, so a player who's stepping away can lose most of Moon Run. Should it do nothing while there's a waypoint?
3. **The hints at a red domino can mislead a late runner,** both ways. Each is true of its own instant, which is all that's proved.
   - In Broken Road, hold → 3 s, wait 0.5 s, hold → 6 s, wait 3.5 s, and hold →. "Leap! Press Space." shows at 13.5 s, in mid-step. Press it at once, and the runner makes no leap, and is swallowed on touching down at 13.6 s.
   - In Broken Road, keep ↑ held. Hold → 4.4 s, wait 0.6 s, hold → 3.8 s, press Space, hold ← 2.3 s, press Space, and hold →. At 12.9 s the hint is "The wave stops here, and the other branch is out of reach", which the README calls a lost run. But at 13.6 s it's "Leap! Press Space.", and that leap is made.
4. **A leap to the ring can be lost 0.05 s after it lands.** Only the instant of touching down is proved safe. In Broken Road, hold → 4 s, ← 0.7 s and → 6.9 s, press Space, hold ← 0.4 s, press Space, and hold →. The runner lands and is swallowed at 12.8 s, unless another leap was asked for in the air.
5. **Pause isn't always heard.** With one finger on the Run pad, a second finger's tap on Pause does nothing, and the run goes on. On a Russian keyboard layout the P key does nothing either, though Escape doesn't depend on the layout.
