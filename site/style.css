@import "stet/look";

@palette { color: #ffb454; gray: warm }

:root {
  --radius: 14px;
  --font-heading: "Iowan Old Style", "Palatino Linotype", Palatino, Georgia, serif;
  --ink: #fff6e8;
  --faint-ink: #e6d3cf;
  --glass: rgb(36 22 52 / 72%);
  --panel: #2a1b3d;
  --edge: rgb(255 246 232 / 22%);
  --gold: #ffc857;
}

main { position: fixed; inset: 0; overflow: hidden; color: var(--ink); background: #e8a06c; outline: none }
canvas { display: block; width: 100%; height: 100% }

.eyebrow { color: var(--gold); font-size: 0.78rem; font-weight: 600; letter-spacing: 0.16em; text-transform: uppercase }

.star { display: inline-flex; color: rgb(255 246 232 / 40%) }
.star.won { color: var(--gold) }
.star.won svg { fill: currentColor }
.flawless { color: var(--gold); font-family: var(--font-heading); font-style: italic; font-weight: 700 }

button:not(.primary) { color: var(--ink); background: rgb(255 246 232 / 8%); border: 1px solid var(--edge) }
button:not(.primary):hover { background: rgb(255 246 232 / 18%) }
button.primary { color: #2a1b3d; background: var(--gold); font-weight: 700 }

/* Stet draws these, as when a save fails. The game's pale ink reaches them, so they need a dark ground. */
#notices { color: var(--ink); background: #a3162e }
#notices button { padding-inline: 10px; text-decoration: none }

/* The figures along the top. */
.hud {
  position: absolute;
  inset: 12px 12px auto;
  display: flex;
  align-items: center;
  gap: 8px 24px;
  max-width: 1040px;
  margin-inline: auto;
  padding: 8px 10px 8px 20px;
  border-radius: 18px;
  background: var(--glass);
}
.hud h1 { margin: 0; font-size: 1.25rem; white-space: nowrap }
.hud dl { display: flex; gap: 18px; margin: 0 0 0 auto }
.hud dt { color: var(--faint-ink); font-size: 0.72rem; white-space: nowrap }
.hud dd { min-width: 3.6rem; margin: 0; font-size: 1.15rem; font-weight: 700; font-variant-numeric: tabular-nums; white-space: nowrap }

.hud-buttons { display: flex; gap: 6px }
.hud-buttons button { width: 40px; height: 40px; touch-action: none }
/* A finger that came down on an icon would go unheard if the icon changed before it lifted. */
.hud-buttons svg { pointer-events: none }

.chart { flex: 1; min-width: 0; height: 44px }
.chart path { fill: none; stroke: rgb(255 246 232 / 75%); stroke-width: 2; stroke-linecap: round }
.chart-camp { fill: #a445ff; stroke: white; stroke-width: 1.2; stroke-linejoin: round }
.chart-camp.flattened { fill: #a99fb5; stroke: #a99fb5 }
.chart-water { fill: #4cc3ff }
.chart-waypoint { fill: var(--gold); stroke: var(--gold); stroke-width: 2; stroke-linejoin: round }
.chart-oasis { fill: #3fd0cf; stroke: #6fb85a; stroke-width: 3 }
.chart-runner { fill: #ff4a5f; stroke: white; stroke-width: 1.5 }

/* The hint goes over the horizon, just above the camps' banners and where the player is looking. */
.hints { position: absolute; inset: max(20%, 76px) 12px auto; display: grid; justify-items: center; pointer-events: none }
.hints p { margin: 0; padding: 8px 20px; border-radius: 20px; background: var(--glass); font-size: 1.1rem; font-weight: 600; text-align: center }
.hints p.urgent { background: #c81e3a }

/* The pads along the bottom. */
.pads { position: absolute; inset: auto 12px 12px; display: flex; justify-content: space-between; align-items: end; user-select: none; -webkit-user-select: none }
.pad-group { display: flex; gap: 8px }
.pads button.pad { flex-direction: column; gap: 2px; width: 84px; height: 64px; padding: 0; background: var(--glass); font-size: 0.75rem; touch-action: none }
.pads button.pad[aria-pressed="true"] { color: #2a1b3d; background: var(--gold) }
.pad svg { width: 24px; height: 24px }
.pad kbd { padding: 0; border: 0; color: inherit; background: none; font: 700 0.95rem/24px var(--font-sans) }

/* The cards for a pause and a result. */
dialog { width: min(27rem, 100vw - 24px); padding: 24px; border: 1px solid var(--edge); color: var(--ink); background: var(--panel); text-align: center }
dialog::backdrop { background: rgb(26 14 40 / 10%); backdrop-filter: none }
dialog h2 { margin-top: 4px; font: 700 1.9rem/1.1 var(--font-heading) }
dialog p:not(.eyebrow, .flawless) { color: var(--ink) }
dialog p.muted { color: var(--faint-ink) }
dialog .muted + .muted { margin-top: -12px }
dialog footer { display: flex; flex-wrap: wrap; justify-content: center; gap: 8px }

/* A result keeps to one side, so that the ending stays in view. */
@media (orientation: landscape) { dialog.result { margin-left: max(16px, 3vw) } }
@media (orientation: portrait) { dialog.result { margin-top: 12px } }

.help { display: grid; gap: 8px; padding: 0; list-style: none; text-align: left }
.help li { display: flex; flex-direction: row-reverse; justify-content: space-between; gap: 12px; margin: 0 }
dialog kbd { color: var(--gold); border-color: var(--edge); background: none }
dialog kbd kbd, .help kbd { min-width: 1.7rem; font: 600 0.85rem/1.5 var(--font-sans); text-align: center; white-space: nowrap }
dl.shortcuts { text-align: left }
dl.shortcuts > div { padding-block: 4px; border: 0 }
dl.shortcuts dt { color: var(--faint-ink) }

.goals { display: grid; grid-template-columns: repeat(4, 1fr); align-items: start; gap: 4px; padding: 0; list-style: none }
.goals li { display: grid; justify-items: center; gap: 6px; margin: 0; font-size: 0.9rem }
dialog .flawless { margin-block: -4px 8px; font-size: 1.5rem; line-height: 1.1 }
.goals svg { width: 46px; height: 46px; stroke-width: 1.4 }

/* The menu. */
.menu {
  position: absolute;
  inset: 50% auto auto max(16px, 3vw);
  translate: 0 -50%;
  display: grid;
  gap: 16px;
  width: min(28rem, 100vw - 32px);
  max-height: calc(100% - 24px);
  padding: 28px;
  overflow-y: auto;
  border-radius: 24px;
  background: rgb(36 22 52 / 86%);
  box-shadow: 0 20px 60px rgb(36 22 52 / 35%);
}
.menu h1 { margin: 0; font-size: clamp(2.1rem, 9vw, 3.2rem); line-height: 1 }
.menu h1 small { display: block; margin-bottom: 4px; color: var(--gold); font-size: 0.45em; font-style: italic; letter-spacing: 0.01em; font-weight: 400 }
.menu p { margin: 0; color: var(--faint-ink) }

.crossings { display: grid; grid-template-columns: 1fr 1fr; gap: 8px; margin: 0; padding: 0; list-style: none }
.crossings li { margin: 0 }
.menu button.crossing {
  display: grid;
  grid-template-columns: 1fr auto;
  align-content: start;
  justify-items: start;
  gap: 2px 4px;
  width: 100%;
  height: 100%;
  padding: 10px 12px 13px;
  overflow: hidden;
  background-image: linear-gradient(90deg, var(--zenith), var(--haze));
  background-position: bottom;
  background-size: 100% 4px;
  background-repeat: no-repeat;
}
.crossing strong { grid-column: 1 / -1; font-size: 1rem }
.crossing small { color: var(--faint-ink) }
.crossing:focus { outline: 2px solid var(--gold); outline-offset: 0 }
.crossing svg { width: 14px; height: 14px }
.crossing .flawless { grid-column: 1 / -1; font-size: 0.9rem; line-height: 1 }
.stars { display: flex }
.hour-dawn { --zenith: #7c8fd6; --haze: #ffd3a8 }
.hour-morning { --zenith: #3f93d2; --haze: #fbe9c8 }
.hour-noon { --zenith: #2a86cf; --haze: #ffffff }
.hour-afternoon { --zenith: #4a8fa8; --haze: #ffc05a }
.hour-sunset { --zenith: #8a4fc4; --haze: #ff7f42 }
.hour-night { --zenith: #303c94; --haze: #ccd8ff }

.wild { display: grid; grid-template-columns: 1fr auto; align-items: end; gap: 8px }
.wild button { align-self: end }
.wild label { color: var(--faint-ink); font-weight: 400 }
.wild input { width: 100%; border-color: var(--edge); color: var(--ink); background: rgb(0 0 0 / 25%) }

/* On a narrow screen, the figures close up to leave room for the map. */
@media (max-width: 900px) {
  .hud { column-gap: 12px }
  .hud h1 { font-size: 1rem }
  .hud dl { gap: 10px }
  .hud dd { min-width: 2.7em; font-size: clamp(0.85rem, 4.2vw, 1rem) }
}

/* An upright phone has the map on a row of its own, and the pads under the thumbs. */
@media (max-width: 640px) and (orientation: portrait) {
  .hud { inset: 8px 8px auto; flex-wrap: wrap; gap: 0 8px; padding: 8px 8px 4px 14px }
  .hud h1 { position: absolute; opacity: 0; pointer-events: none }
  .hud dl { flex: 1; justify-content: space-between; gap: 4px; margin: 0 }
  .chart { order: 1; flex-basis: 100%; height: 34px }
  .hints { top: max(17%, 108px) }
  .hints p { font-size: 1rem }
  .pads { inset: auto 8px 12px }
  .pad-group { flex-wrap: wrap; gap: 6px; max-width: 50% }
  .pads button.pad { width: 68px; height: 56px; font-size: 0.7rem }
  .pads button.pad-leap { width: 142px }
  .pads button.pad-back, .pads button.pad-forward { width: min(84px, 21vw); height: 118px }
}

@media (orientation: portrait) {
  .menu { inset: 12px auto auto 50%; translate: -50% 0; gap: 10px; padding: 18px }
}

/* A narrow card has no room for four stars beside its best time. */
@media (max-width: 410px) {
  .menu button.crossing { padding-inline: 8px }
  .crossing small { grid-column: 1 / -1 }
  .crossing .flawless { grid-column: auto; font-size: 0.75rem }
  .crossing svg { width: 12px; height: 12px }
}

@media (max-height: 480px) {
  .hud { top: 6px; gap: 12px; padding-block: 2px }
  .hud dl { gap: 8px }
  .hints { top: 62px }
  .hints p { padding-block: 4px; font-size: 0.95rem }
  .menu { gap: 8px; padding: 14px 18px }
  .menu h1 { font-size: 1.7rem }
  .menu h1 small { display: inline; font-size: 0.7em }
  .menu button.crossing { padding-block: 4px 7px }
  dialog { padding-block: 16px }
  dl.shortcuts { display: none }
  dialog.result { padding-block: 10px }
  dialog.result :is(p, ul, h2, footer, .muted + .muted) { margin-block: 0 4px }
  dialog.result h2 { font-size: 1.5rem }
  dialog.result .flawless { font-size: 1.2rem }
  .goals svg { width: 28px; height: 28px }
}
