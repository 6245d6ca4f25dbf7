@import "stet/look";

@palette { color: #b4502a; gray: warm }

:root {
  --font-heading: "Iowan Old Style", "Palatino Linotype", Palatino, Georgia, serif;
  --night: #141a2b;
  --paper: #f6efe0;
  --ink: #33241a;
  --faded-ink: #6f5b49;
  --rule: #dccfb6;
}

main {
  display: grid;
  grid-template: "title stage" auto "notebook stage" minmax(0, 1fr) / clamp(24rem, 32vw, 34rem) minmax(0, 1fr);
  height: 100dvh;
  background: var(--paper);
  color: var(--ink);
}

main > header {
  grid-area: title;
  display: grid;
  grid-template-columns: 1fr auto;
  align-items: center;
  padding: 0.9rem 1.25rem 0.5rem;
}
main > header > p { grid-column: 1 / -1; margin: 0; color: var(--faded-ink); }
h1 { margin: 0; font-size: 1.75rem; font-style: italic; line-height: 1.15; }

.notebook {
  grid-area: notebook;
  container-type: inline-size;
  position: relative;
  display: flex;
  flex-direction: column;
  gap: 0.9rem;
  padding: 0.2rem 1.25rem 1.25rem;
  overflow-y: auto;
}
.notebook > * { flex: none; }

/* The workbench */

.bench { display: grid; grid-template-columns: minmax(0, 1fr); gap: 0.55rem; }
.toolbar { display: flex; align-items: center; }
.toolbar .end { margin-inline-start: auto; }

.presets { display: grid; grid-template-columns: repeat(5, minmax(0, 1fr)); gap: 0.25rem; }
.presets button {
  display: grid;
  justify-items: center;
  justify-content: center;
  gap: 0;
  padding: 0.15rem 0 0.25rem;
  border-radius: 0.5rem;
  font-size: 0.8rem;
}
.presets button:hover, .choose:hover { background: #7a3b1210; }
:is(.presets button, .choose)[aria-pressed="true"] { background: #7a3b121c; font-weight: 600; }
.thumbnail { display: block; width: 3.6rem; height: auto; }

#sheet {
  position: relative;
  aspect-ratio: 700 / 380;
  border-radius: 0.6rem;
  box-shadow: 0 0 0 1px var(--rule);
  /* Each square of the graph paper is 5 mm. */
  background:
    linear-gradient(90deg, #7a5b3216 1px, transparent 0) 0 0 / calc(100% / 14) 100%,
    linear-gradient(#7a5b3216 1px, transparent 0) 0 0 / 100% calc(100% / 7.6),
    #fffcf4;
  cursor: grab;
  touch-action: none;
  user-select: none;
}
#sheet canvas { position: absolute; width: 100%; height: 100%; filter: drop-shadow(0 1px 1.5px #4a2a1080); }
.pin { position: absolute; display: grid; translate: -50% -50%; pointer-events: none; }

.ruler {
  position: absolute;
  right: calc(100% / 14);
  bottom: 0.5rem;
  width: calc(100% / 7);
  border-bottom: 2px solid;
  color: var(--faded-ink);
  font-size: 0.7rem;
  text-align: center;
}

.handle {
  width: 13px;
  height: 13px;
  min-height: 0;
  padding: 0;
  border: 2px solid var(--primary);
  border-radius: 50%;
  background: white;
  transition: scale 0.1s;
}
.handle.held, .handle:focus-visible { background: var(--primary); scale: 1.3; }

#sheet.punching { cursor: crosshair; }
.pin.hole-sized { width: calc(100% * 34 / 700); aspect-ratio: 1; }
.punch, .scar { width: 100%; height: 100%; min-height: 0; padding: 0; border-radius: 50%; }
.scar { border: 1px dashed var(--faded-ink); }
.punch { border: 2px solid var(--primary); opacity: 0; }
#sheet:hover .punch, .punch:focus-visible { opacity: 1; }

.hint { margin: 0; color: var(--faded-ink); font-size: 0.8rem; text-align: center; }

.balance-mark {
  display: inline-block;
  width: 14px;
  height: 14px;
  border: 1.5px solid var(--ink);
  border-radius: 50%;
  background: repeating-conic-gradient(var(--ink) 0 25%, white 0 50%);
}

.nut { display: grid; grid-template-columns: auto 1fr 3.4rem; align-items: center; gap: 0.75rem; }
.nut input { width: 100%; }
.nut output { text-align: end; font-variant-numeric: tabular-nums; white-space: nowrap; }

.figures { display: grid; grid-template-columns: 3fr 4fr 5.4fr; gap: 0.5rem; margin: 0; }
.figures > div { display: block; }
.figures dt { display: flex; align-items: center; gap: 0.3rem; color: var(--faded-ink); font-size: 0.75rem; }
.figures dd { margin: 0; font: 600 1.15rem var(--font-heading); }
.figures small { color: var(--faded-ink); font: 0.72rem var(--font-sans); }

/* The shelf */

.shelf { display: grid; grid-template-columns: minmax(0, 1fr); gap: 0.25rem; }
.shelf header { display: grid; grid-template-columns: auto 1fr auto; align-items: center; gap: 0.6rem; }
.shelf h2 { margin: 0; font: 600 1rem var(--font-heading); }
.shelf p { margin: 0; color: var(--faded-ink); font-size: 0.8rem; }
.shelf h2 small { color: var(--faded-ink); font: 0.72rem var(--font-sans); }
.shelf [role="status"] { color: var(--primary); font-size: 0.75rem; line-height: 1.1; text-align: end; }
.keep { min-width: 4.75rem; }

.shelf ul { display: grid; grid-template-columns: repeat(auto-fill, minmax(3.6rem, 1fr)); gap: 3px; margin: 0; padding: 0; }
.shelf li { position: relative; display: grid; margin: 0; border-radius: 0.5rem; background: #fffcf4; }
.choose {
  display: grid;
  justify-content: start;
  align-content: start;
  gap: 0;
  padding: 0 0.25rem 0.15rem;
  border-radius: 0.5rem;
  font-size: 0.68rem;
  line-height: 1.3;
  text-align: start;
  white-space: nowrap;
}
.choose .thumbnail { width: 3.2rem; }
.choose .distance { margin-top: 2px; color: var(--primary); font-size: 0.72rem; line-height: 1; }
/* It stays beside the weight, so a distance has the whole width below. */
.remove { position: absolute; right: 0; top: 1.4rem; width: 1.3rem; min-width: 0; height: 1.3rem; min-height: 0; padding: 0; }
.remove svg { width: 0.8rem; height: 0.8rem; }

/* The field notes */

/* pictures/flights.stet has the same three colors. */
.whirl { --fall: #ffcf5c; }
.flutter { --fall: #ff8fc0; }
.dive { --fall: #6fdcff; }

.notes { --row-background: var(--paper); --border: var(--rule); font-size: 0.85rem; }
.notes :is(th, td) { height: 2.3rem; padding: 0.1rem 0.4rem; }
.notes th:first-child { text-align: start; }
.recall { display: flex; align-items: center; gap: 0.3rem; padding: 0; white-space: nowrap; }
.recall small { color: var(--faded-ink); }

.count {
  display: inline-block;
  min-width: 1.8rem;
  border-radius: 1rem;
  background: var(--fall);
  font-weight: 600;
  text-align: center;
}
.count.zero { background: none; color: var(--faded-ink); font-weight: 400; }

.journal [role="tabpanel"] { margin: 0; padding: 0.2rem 0 0; }

.trophies { display: grid; gap: 0.35rem; margin: 0.4rem 0 0; padding: 0; line-height: 1.25; }
.trophies li { display: flex; align-items: center; gap: 0.7rem; margin: 0; }
.trophies svg { flex: none; width: 1.25rem; height: 1.25rem; color: #a8977e; }
.trophies .met svg { color: #2f7d46; }
.trophies small { display: block; color: var(--faded-ink); }

/* The help */

.help { width: min(36rem, 100vw - 2rem); }
.help .shortcuts { display: grid; grid-template-columns: repeat(auto-fit, minmax(13rem, 1fr)); gap: 0 2rem; }
.falls { display: grid; grid-template-columns: 4.5rem 1fr; align-items: baseline; gap: 0.5rem 0.75rem; }
.falls dt { color: var(--ink); }

/* The scene */

.stage {
  --background: #343e5e;
  --muted-foreground: #b8bdd2;
  grid-area: stage;
  user-select: none;
  display: grid;
  grid-template: "scene" minmax(0, 1fr) "controls" auto / minmax(0, 1fr);
  min-width: 0;
  background: var(--night);
  color: #f4ecdf;
}

.scene { grid-area: scene; position: relative; overflow: hidden; }
.scene > canvas { position: absolute; inset: 0; width: 100%; height: 100%; }

#air { cursor: pointer; touch-action: none; }
#air.grabbing { cursor: grab; }

.controls {
  grid-area: controls;
  display: flex;
  flex-wrap: wrap;
  align-items: center;
  justify-content: center;
  gap: 0.6rem 1.5rem;
  padding: 0 1rem 0.8rem;
}
.controls > p { flex-basis: 100%; margin: 0; color: #c9c5d6; font: italic 0.95rem var(--font-heading); text-align: center; }
.controls .row { --gap: 0.5rem; flex-wrap: nowrap; }
.controls .segmented { background: #222a42; }
.controls .segmented button { flex: none; padding-inline: 0.75rem; }
.controls .ghost:hover { background: #343e5e; }
.toss { padding-inline: 1.4rem; border: 0; background: #ffcf5c; color: #2a1a08; font-weight: 700; }
.toss:hover { background: #ffdd8a; }

.close-up {
  grid-area: scene;
  place-self: start end;
  z-index: 1;
  width: 13.5rem;
  /* This leaves room for the arrowheads of pictures/flights.stet. */
  margin: max(0.75rem, 12px);
  padding: 0.55rem 0.75rem;
  border: 1px solid #ffffff1f;
  border-radius: 0.75rem;
  background: #111730e6;
  font-size: 0.75rem;
  pointer-events: none;
}
.close-up canvas { display: block; width: 100%; height: 8.5rem; }
.close-up header, .close-up dl > div { display: flex; justify-content: space-between; gap: 0.5rem; }
.close-up strong { color: var(--fall); }
.close-up dl { display: block; margin: 0; font-variant-numeric: tabular-nums; }
.close-up :is(dt, dd) { margin: 0; font-size: inherit; }

/* The meadow */

.legend {
  position: absolute;
  /* overlook.stet keeps the seeds below this. */
  inset: 0 0 auto;
  height: 56px;
  display: flex;
  align-items: center;
  justify-content: center;
  gap: 1.75rem;
  margin: 0;
  padding: 0 0.5rem;
  font-size: 0.85rem;
}
.legend li { display: flex; align-items: center; gap: 0.3rem; margin: 0; line-height: 1.15; }
.legend small { display: block; color: #c9c5d6; white-space: nowrap; }

.tag {
  flex: none;
  width: 1.15rem;
  border-radius: 50%;
  color: var(--night);
  font-size: 0.75rem;
  font-weight: 700;
  line-height: 1.15rem;
  text-align: center;
}

.results {
  --row-background: transparent;
  --border: #ffffff1f;
  grid-area: scene;
  place-self: start center;
  z-index: 1;
  width: min(44rem, 100% - 1.5rem);
  /* This stops short of the lanes of overlook.stet, and of the tags that stand above them. */
  max-height: calc(100% - 30px - min(30%, 150px) - 20px - 0.75rem);
  margin-top: 0.75rem;
  padding: 0 0.5rem;
  border: 1px solid #ffffff1f;
  border-radius: 0.75rem;
  background: #111730e6;
  font-size: 0.85rem;
  font-variant-numeric: tabular-nums;
}
.results :is(th, td) { height: auto; padding: 0.3rem 0.4rem; white-space: nowrap; }
.results tbody tr:hover { --row-background: #ffffff0d; }
.results th { background: #111730; }
.results tr:last-child td { border-bottom: 0; }
.results strong { font: 600 1.1rem var(--font-heading); }
.results small { color: #c9c5d6; }
.results .count { min-width: 2.7rem; color: var(--night); }
.results .count.zero { color: #c9c5d6; }
.entrant { display: flex; align-items: center; gap: 0.4rem; min-height: 0; padding: 0; white-space: nowrap; }

.picker { flex-basis: 100%; display: flex; flex-wrap: wrap; justify-content: center; gap: 0.3rem; padding-top: 0.3rem; }
.picker button {
  display: grid;
  justify-items: center;
  justify-content: center;
  gap: 0;
  min-width: 3.9rem;
  padding: 0.1rem 0.25rem 0.2rem;
  border-radius: 0.5rem;
  background: #1c2339;
  color: #c9c5d6;
  font-size: 0.72rem;
  white-space: nowrap;
}
.picker button:hover { background: #2a3350; }
.picker button[aria-pressed="true"] { background: #343e5e; box-shadow: inset 0 0 0 2px #ffcf5c; color: white; }
.picker .thumbnail { width: 3.2rem; }
.picker .distance { color: #f4ecdf; }
.picker span:has(> .distance) { padding-inline: 0.1rem; }
.champion span { display: flex; align-items: center; gap: 0.25rem; padding-inline: 0.2rem; }
.champion svg { width: 0.8rem; height: 0.8rem; }
.champion :is(svg, strong) { color: #ffcf5c; }
.controls > .refusal { color: #ffcf5c; }

.from-bench { display: none; }
.toasts { --toasts-inset: auto 1rem 6rem auto; }

/* On a narrow screen the close-up lies below the scene, and on a phone the whole page scrolls. */

@media (max-width: 74rem) {
  .stage { grid-template: "scene" minmax(0, 1fr) "controls" auto "close-up" auto / minmax(0, 1fr); }
  .close-up {
    grid-area: close-up;
    place-self: center;
    display: grid;
    grid-template-columns: 8.5rem 1fr;
    gap: 0 0.75rem;
    width: min(24rem, 100% - 1.5rem);
    margin-top: 0;
  }
  .toasts { --toasts-inset: 1rem 1rem auto auto; }
  .close-up canvas { grid-area: 1 / 1 / 3; height: 5.75rem; }

  /* The picks slide in two rows, so that a full shelf doesn't part the meadow from its buttons. */
  .picker {
    flex: 0 0 calc(100% + 2rem);
    display: grid;
    grid: auto auto / auto-flow max-content;
    justify-content: safe center;
    /* It runs to the screen's edges, where a pick that's cut off shows that there are more. */
    margin-inline: -1rem;
    padding-inline: 0.5rem;
    overflow-x: auto;
  }
}

@media (max-width: 54rem), (max-height: 30rem) {
  main { grid-template: "title" "stage" "notebook" / minmax(0, 1fr); height: auto; }
  .from-bench { display: block; }
  .scene { height: min(118vw, 72svh); }
  .stage:has(.results) { grid-template: "scene" "results" "controls" / minmax(0, 1fr); }
  .results { grid-area: results; max-height: none; margin: 0 0 0.4rem; }
  .meadow { height: min(90vw, 60svh); }
  .legend { justify-content: space-evenly; gap: 0; font-size: 0.72rem; }
  .legend li { display: grid; grid-template-columns: auto auto; justify-content: start; gap: 0 0.2rem; }
  .legend .thumbnail { width: 2.6rem; }
  .legend li > :last-child { grid-column: 1 / -1; }
  .notebook { width: min(36rem, 100%); margin-inline: auto; padding-top: 0.75rem; }
}

/* A phone that's held sideways has little height, so the meadow takes most of it. */
@media (max-height: 30rem) {
  .meadow { height: min(90vw, 80svh); }
}

/* The results take the place of the names, except where they lie below the scene. */
@media (width > 54rem) and (height > 30rem) {
  .stage:has(.results) .legend { display: none; }
}

/* Where the scene is narrow, a result takes two lines. */
@media (max-width: 40rem), (54rem < width <= 66rem) {
  .results { width: calc(100% - 0.5rem); padding: 0 0.15rem; font-size: 0.7rem; }
  .results :is(th, td) { padding-inline: 0.12rem; font-size: inherit; }
  .results strong { font-size: 0.95rem; }
  .results small { display: block; font-size: inherit; }
  .results .count { min-width: 2.1rem; }
  .entrant { line-height: 1.15; text-align: start; }
  .entrant .thumbnail { width: 2.6rem; }
}

@media (max-width: 40rem) {
  .entrant { display: grid; grid-template-columns: auto auto; justify-content: start; gap: 0 0.2rem; }
  .entrant > :last-child { grid-column: 1 / -1; }
}

/* A touch screen's controls are larger, so these make room for them. */
@media (pointer: coarse), (max-width: 54rem) {
  .shelf ul { grid-template-columns: repeat(auto-fill, minmax(6.25rem, 1fr)); }
  .shelf li { grid-template-columns: 1fr auto; }
  .entrant { min-height: 2.5rem; }
  .remove { position: static; width: 2.5rem; height: auto; }
}

/* Beside the scene, a finger's shelf is one row that slides, so the newest note stays in view. */
@media (pointer: coarse) and (width > 54rem) and (height > 30rem) {
  .notebook { gap: 0.5rem; }
  .shelf ul { grid-template-columns: none; grid-auto-flow: column; grid-auto-columns: 6.75rem; overflow-x: auto; }
}

@media (pointer: coarse) {
  @container (max-width: 25rem) {
    .toolbar .segmented svg, .recall small { display: none; }
  }
}
