@import "stet/look";

@palette { color: #f2b85b; gray: cool }

:root {
  --font-heading: "Iowan Old Style", "Palatino Linotype", Palatino, Georgia, serif;
  --font-size: 15px;
  --radius: 10px;
  --night: #15112a;
  --dusk: #221c3f;
  --edge: #3a3263;
  --cream: #f8ecd2;
  --hushed: #b9b0d6;
  --lamplight: #f7c873;
  --ink: #1d1630;
}

html, body { background: var(--night) }

.bedroom {
  --background: var(--night);
  --foreground: var(--cream);
  --card: var(--dusk);
  --popover: var(--dusk);
  --secondary: var(--edge);
  --muted: var(--edge);
  --accent: var(--edge);
  --border: var(--edge);
  --muted-foreground: var(--hushed);
  display: grid;
  grid-template-columns: minmax(0, 1fr);
  gap: 0.75rem;
  /* The stage leaves room for the shelf beneath it, unless that would cramp the panel. */
  max-width: clamp(74rem, (100dvh - 13.5rem) * 960 / 620 + 23rem, 100rem);
  margin-inline: auto;
  padding: 0.75rem 1.25rem 1.25rem;
  color: var(--cream);
  background: var(--night);
}

h1, h2, h3 { margin: 0; font-family: var(--font-heading); font-weight: 500 }
p { margin: 0 }

#masthead { display: flex; flex-wrap: wrap; align-items: center; gap: 0.25rem 1.5rem }
#masthead h1 { margin-inline-end: auto; font-size: 1.6rem; font-style: italic; color: var(--lamplight) }

/* A screen has a stage, and a panel beside it. */
.screen {
  display: grid;
  grid-template-columns: minmax(0, 1fr) 19.5rem;
  gap: 1rem;
}

.stage { position: relative; align-self: start }
.stage canvas { display: block; width: 100%; border-radius: 14px; background: var(--dusk) }
.stage.dragged canvas { touch-action: none; cursor: grab }
.stage.dragged canvas:active { cursor: grabbing }

.panel {
  display: flex;
  flex-direction: column;
  gap: 0.75rem;
  padding: 1rem 1.15rem;
  border-radius: 14px;
  background: var(--dusk);
  /* The stage sets the row's height, and a longer panel scrolls. */
  contain: size;
  overflow-y: auto;
}

.panel > * { flex: none; margin-block: 0 }
.panel h2 { font-size: 1.45rem }

.caption {
  position: absolute;
  inset: auto 0 0.3rem;
  padding-inline: 1rem;
  font: italic 1.1rem/1.25 var(--font-heading);
  text-align: center;
  text-shadow: 0 1px 4px #000, 0 0 10px #000;
  pointer-events: none;
}

.tasks { display: grid; gap: 0.35rem; margin: 0; padding: 0; list-style: none }
.tasks li { display: flex; align-items: center; gap: 0.5rem; margin: 0 }
.tasks li > span { display: flex; color: var(--hushed) }
.tasks .unbroken { white-space: nowrap }
.tasks .met, .tasks .met > span { color: #a9dfa8 }

.hint { display: grid; gap: 0.5rem }
.hint > * { margin-block: 0 }

.hours { display: flex; justify-content: space-between }
.hours button { width: 2.1rem; height: 2.1rem; border: 1px solid var(--edge); border-radius: 50%; text-align: center }
.hours button:disabled { opacity: 0.4 }
.hours .done { border-color: var(--lamplight); color: var(--lamplight) }
.hours [aria-pressed="true"] { background: var(--lamplight); color: var(--ink); font-weight: 600 }

/* The card keeps out of the right third of the picture, where the bed is. */
.goodnight {
  position: absolute;
  inset: 17% 34% auto 0;
  display: grid;
  justify-items: center;
  gap: 0.7rem;
  width: fit-content;
  max-width: min(90%, 26rem);
  margin-inline: auto;
  padding: 1.1rem 2rem;
  border-radius: 14px;
  background: rgb(21 17 42 / 0.88);
  text-align: center;
}

.goodnight h2 { color: var(--lamplight); font-size: 1.6rem }

/* A portrait is a small shadow in its own pool of light. */
.portrait {
  box-sizing: border-box;
  display: block;
  width: 4.4rem;
  height: 4.4rem;
  padding: 0.45rem;
  border-radius: 10px;
  background: radial-gradient(circle, #ffe9b4 20%, #f0b878);
  fill: var(--ink);
}

.nameplate { display: grid; grid-template-columns: auto 1fr; align-items: center; gap: 0.75rem }
.nameplate h3 { margin-bottom: 0.3rem; font-size: 1.15rem }

.features { display: flex; flex-wrap: wrap; gap: 0.25rem; margin: 0; padding: 0; list-style: none }
.features li { display: flex; align-items: center; gap: 0.25rem; margin: 0; padding: 0.05rem 0.5rem; border-radius: 1rem; background: var(--edge); font-size: 0.85rem }
.traits { display: flex; flex-wrap: wrap; align-items: center; gap: 0.25rem 0.5rem }
.height { font-size: 0.85rem }

.shelf { display: flex; flex-wrap: wrap; gap: 0.3rem }

.tile {
  display: grid;
  flex: none;
  justify-items: center;
  align-content: start;
  gap: 0;
  width: auto;
  min-width: 5.4rem;
  padding: 0.4rem 0.4rem 0.25rem;
  border-radius: 14px;
  line-height: 1.25;
}

.tile .portrait { margin-bottom: 0.2rem }
.tile small { color: var(--hushed); font-size: 0.75rem }
.tile:hover { background: var(--dusk) }
.tile[aria-pressed="true"] { background: var(--edge); box-shadow: inset 0 0 0 2px var(--lamplight) }

.switches { display: flex; gap: 0.4rem }
.light-switch { min-width: 11.5rem; border: 1px solid var(--lamplight); color: var(--lamplight); background: none }
.light-switch.on { color: var(--ink); background: var(--lamplight) }

.bright .panel { gap: 0.45rem }
.bright .caption { color: var(--ink); text-shadow: none }
/* The panel has no room to spare, so this sits in a corner of the picture, above the labels. */
.goodbye { position: absolute; top: 0.5rem; right: 0.5rem }
.hand { display: block; width: 3.2rem; height: 3.2rem; stroke-width: 5; paint-order: stroke }

.recipe { display: grid; grid-template-columns: auto 1fr; align-items: center; gap: 0.25rem 0.7rem }
.recipe .hand { width: 2.2rem; height: 2.2rem }
.recipe h3 { color: var(--lamplight); font-size: 1.15rem }
.recipe ul { grid-column: 1 / -1; margin: 0; padding: 0; list-style: none; font-size: 0.85rem; line-height: 1.3 }
.recipe li { margin: 0 }
.wrists { font-size: 0.85rem; line-height: 1.3 }
.record { padding: 0.5rem 0.7rem; border-radius: 10px; background: var(--edge); font-size: 0.9rem }

[role="tabpanel"] { margin: 0; padding: 0 }
[role="tablist"] { margin: 0 }

.patterns { display: grid; grid-template-columns: repeat(3, 1fr); gap: 0.15rem }
.patterns .tile { min-width: 0; font-size: 0.85rem }
.patterns .portrait { width: 3.8rem; height: 3.4rem }
.verdict h3 { margin-bottom: 0.3rem; font-size: 1.15rem }

.joints { display: grid; gap: 0.4rem }
.joints label { display: flex; justify-content: space-between; align-items: center; margin: 0 }
.joints input { width: 72% }

.wanted small { display: block; margin-bottom: 0.2rem; color: var(--hushed) }
.wanted .features { display: contents }
.parent { display: grid; grid-template-columns: auto minmax(0, 1fr); align-items: center; gap: 0.7rem }
.parent label { gap: 0.15rem }
.buttons { display: grid; grid-template-columns: auto 1fr; gap: 0.5rem }

.album { padding: 1rem 1.15rem; border-radius: 14px; background: var(--dusk) }
.album header { display: flex; flex-wrap: wrap; align-items: start; justify-content: space-between; gap: 0.5rem }
.album h2 { font-size: 1.45rem }
.album ul { display: grid; grid-template-columns: repeat(auto-fill, minmax(8.6rem, 1fr)); gap: 0.5rem 0.25rem; margin: 0.75rem 0 0; padding: 0; list-style: none }
.album li { position: relative; display: flex; flex-direction: column; align-items: center; margin: 0 }
.album .dreams { display: flex; align-items: center; gap: 0.4rem; margin-top: 0.5rem; color: var(--lamplight) }
.album .star { margin-bottom: 0.3rem; color: var(--lamplight); font-size: 0.8rem; line-height: 1.25; text-align: center }
.album .star svg { position: absolute; top: -0.1rem; left: calc(50% + 1.9rem); width: 1.8rem; height: 1.8rem; fill: #ffd24d; color: var(--ink); stroke-width: 1; pointer-events: none }
.album .dream { margin: auto 0 0.4rem }
.album .tile { width: 100%; text-align: center }
.album button.tile:hover { background: var(--edge) }
.album .portrait { width: 6rem; height: 5.4rem }
.unknown .portrait { display: grid; place-items: center; border: 1px dashed #5a5090; color: #8378b5; background: none; font: italic 2rem var(--font-heading) }

@media (max-width: 58rem) {
  .bedroom { padding-inline: 0.6rem }
  #masthead { display: grid; grid-template-columns: 1fr auto; gap: 0.25rem 0.5rem }
  #masthead nav { grid-area: 2 / 1 / auto / -1 }
  #masthead [role="tablist"] { justify-content: space-around }
  .screen { grid-template-columns: minmax(0, 1fr); gap: 0.6rem }
  .panel { contain: none }
  /* A swipe on the picture may be a drag, so it leaves some of the window to scroll by. */
  .stage canvas { max-width: calc(80svh * 960 / 620); margin-inline: auto }
  .stage .caption { position: static; min-height: 2.9em; padding-top: 0.4rem; color: var(--cream); font-size: 1rem }
  .goodbye { position: static; width: 100%; margin-top: 0.4rem }
  .goodnight { position: static; width: auto; max-width: none; background: var(--dusk) }
}

@media (max-width: 40rem) {
  #masthead h1 { font-size: 1.2rem }
  .stage canvas { max-width: calc(80svh * 640 / 620) }
  .light-switch { min-width: 0 }
  .light-switch span { position: absolute; width: 1px; height: 1px; overflow: hidden; clip-path: inset(50%) }
  .album ul { grid-template-columns: repeat(3, minmax(0, 1fr)) }
  .album .portrait { width: 5rem; height: 4.6rem }
}
