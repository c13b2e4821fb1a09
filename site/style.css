@import "stet/look";

/* The one warm color is the street lamp that the water catches. */
@palette { color: #f2b85c; gray: cool }

:root {
  --night: #071119;
  --panel: #0e1e2a;
  --edge: #22394a;
  --mist: #93aebf;
  --lamp: #f7c778;
  --radius: 10px;
  --font-heading: "Iowan Old Style", "Palatino Linotype", Palatino, Georgia, serif;
}

/* The look's grays become the blues of the night. */
.page {
  --card: var(--panel);
  --popover: var(--panel);
  --secondary: #1a3040;
  --muted: #1a3040;
  --accent: var(--edge);
  --border: var(--edge);
  --muted-foreground: var(--mist);
}

html, body { background: var(--night) }

/* The puddle is as wide as it can be while it and its controls still fit in the window. */
.page {
  display: grid;
  grid-template-columns: minmax(0, max(40rem, (100dvh - 12.5rem) * 1.6)) 17rem;
  gap: 1rem 1.5rem;
  place-content: center;
  min-height: 100dvh;
  padding: 1rem 1.5rem;
  background: radial-gradient(80rem 50rem at 35% 30%, #0c2130, var(--night));
}

.page > header {
  grid-column: 1 / -1;
  display: flex;
  flex-wrap: wrap;
  align-items: baseline;
  gap: 0.1rem 1.25rem;

  h1 { font-size: 1.9rem; font-style: italic; font-weight: 400; color: #f5ead6 }
  p { flex: 1; color: var(--mist) }
  .actions { display: flex; gap: 0.25rem; align-self: center; margin-inline-start: auto }
}

.tagline { position: relative }
.tagline:has(.unsaved) { visibility: hidden }

.unsaved {
  position: absolute;
  inset: -0.15rem auto -0.15rem 0;
  z-index: 1;
  display: grid;
  place-content: center;
  padding-inline: 0.75rem;
  border-radius: var(--radius);
  background: #4a2320;
  color: #ffd9d2;
  font-weight: 600;
  visibility: visible;

  &.afloat { position: fixed; inset: 0.25rem 1.5rem auto auto; width: 17rem; padding-block: 0.3rem }
}

input[type="range"] { width: 100%; margin: 0; accent-color: var(--lamp) }

/* The water */

.puddle {
  position: relative;
  aspect-ratio: 16 / 10;
  overflow: hidden;
  border-radius: 1.5rem;
  background: #123044;
  box-shadow: 0 0 0 1px var(--edge), 0 1.5rem 4rem -1.5rem #1b4d6b80;
  cursor: crosshair;
  touch-action: none;
  user-select: none;
  -webkit-user-select: none;

  > * { position: absolute; inset: 0; width: 100%; height: 100%; pointer-events: none }
  &.watching { cursor: pointer }
  &.pointing { cursor: default }
  > .frame, > .selecting { width: auto; height: auto; border: 1px dashed var(--lamp) }
  > .selecting { border-style: solid; background: #f7c77814 }
  > .handle { translate: -50% -50%; border-radius: 50%; background: var(--lamp) }
}

/* This keeps the page as long as it was, and takes no room in it. */
.prop { position: absolute; top: 0; width: 1px; visibility: hidden }

.lines { fill: none; stroke: #d9eefb; stroke-linecap: round; stroke-linejoin: round }
.ink { stroke-width: 60 }
.glow { stroke: #f7c77850; stroke-width: 220 }

.invitation {
  display: grid;
  place-content: center;
  gap: 0.4rem;
  color: #cfe3ef;
  font: italic clamp(1.15rem, 3vw, 2rem) var(--font-heading);
  text-align: center;

  small { color: var(--mist); font: 0.95rem var(--font-sans) }
}

/* The bar under the water */

.bar { display: flex; align-items: center; gap: 0.5rem; min-height: 4.5rem; padding-top: 0.75rem }

.tools {
  flex-wrap: wrap;
  gap: 0.4rem;

  .word { position: relative; flex: 1 1 6rem; max-width: 18rem; margin: 0 0.25rem 0 0 }
  .word input { width: 100%; background: var(--panel) }
  .figure { padding: 0 }
  .figure .lines { width: 3rem; height: auto; stroke-width: 480 }
  .primary { min-height: 2.75rem; padding-inline: 1.1rem; font-size: 1rem }

  [role="alert"] {
    position: absolute;
    bottom: calc(100% + 0.5rem);
    width: max-content;
    max-width: 85vw;
    padding: 0.4rem 0.75rem;
    border-radius: var(--radius);
    background: #4a2320;
    color: #ffd9d2;
  }
}

.transport {
  gap: 1rem;

  .play { flex: none; width: 3rem; height: 3rem; border-radius: 50% }
  .track { flex: 1; min-width: 0 }
  .reading { width: 6.2rem; text-align: end; color: var(--mist); font-variant-numeric: tabular-nums }
}

/* The margin is half the width of the slider's thumb, so that the thumb stops under each marker. */
.moments {
  position: relative;
  height: 1.5rem;
  margin-inline: 8px;

  button {
    position: absolute;
    width: 1.5rem;
    height: 1.5rem;
    translate: -50%;
    border-radius: 50%;
    background: #f7c77824;
    color: var(--lamp);
    font-size: 0.8rem;
    font-weight: 600;
    text-align: center;
  }

  button:hover { background: var(--lamp); color: var(--night) }
}

/* The panel beside the water */

aside {
  display: flex;
  flex-direction: column;
  gap: 1.25rem;

  section { display: grid; gap: 0.7rem }
  h2 { font: 600 0.75rem var(--font-sans); letter-spacing: 0.08em; text-transform: uppercase; color: var(--mist) }
  .heading { display: flex; align-items: baseline; justify-content: space-between }
}

.gallery {
  ul { display: grid; gap: 0.3rem; margin: 0; padding: 0; list-style: none }
  li { gap: 0.1rem; padding: 0.25rem; border: 1px solid var(--edge); border-radius: var(--radius); background: var(--panel) }
  li:has(.current) { border-color: #f7c77880 }
  > button { min-height: 2.5rem }
}

.drawing {
  display: grid;
  grid-template-columns: minmax(0, 1fr) auto auto;
  flex: 1;
  align-items: center;
  min-width: 0;

  .preview { display: flex; align-items: center; justify-content: start; gap: 0.6rem }
  .lines { width: 4rem; border-radius: 7px; background: #14354b; stroke-width: 320 }
  .share { color: var(--mist); font-size: 0.8rem; white-space: nowrap }
  .sharp { grid-column: 1 / -1; justify-self: start; padding-block: 0.4rem 0.15rem; color: var(--mist); font-size: 0.8rem }
  .sharp:has(:checked) { color: var(--lamp) }
  &.current .lines { stroke: var(--lamp) }
}

.arranging {
  .segmented, .changes { display: flex; width: 100% }
  .changes { gap: 0.3rem }
  button { flex: 1; min-height: 2.25rem; padding-inline: 0.4rem }
  [aria-pressed="true"] { background: var(--night); color: var(--lamp) }
  p { margin: 0 }
}

.weather {
  font-variant-numeric: tabular-nums;

  .allowed { color: var(--lamp); font-weight: 600 }
  dl { display: grid; grid-template-columns: repeat(3, 1fr); gap: 0.5rem }
  dl div { display: flex; flex-direction: column-reverse }
  dd { margin: 0; font-size: 1.3rem }
  dt { color: var(--mist); font-size: 0.8rem; font-weight: 400 }
  p { margin: 0; color: var(--mist); font-size: 0.8rem }
  .lifting { display: flex; align-items: center; justify-content: space-between }
}

/* The list scrolls by itself. If it could stretch the page, the water would shift under the pen. */
@media (width > 56rem) {
  aside { contain: size }
  aside .gallery { display: flex; flex-direction: column; min-height: 0 }
  .gallery ul { overflow-y: auto; margin: -0.2rem; padding: 0.2rem }
}

@media (width <= 56rem) {
  /* A scroll bar that came or went would resize the water. */
  html { overflow-y: scroll }

  .page { grid-template-columns: minmax(0, 1fr); align-content: start; gap: 0.75rem; padding: 0.75rem }

  /* A phone on its side still shows all of the water at once. */
  main { width: min(100%, max(20rem, (100dvh - 6rem) * 1.6)); margin-inline: auto }
  .puddle { border-radius: 1rem }
  .transport { gap: 0.6rem }

  /* The water is at least 6rem shorter than the window, so with the header gone it's clear of this. */
  .unsaved.afloat { inset: auto 0 0; width: auto; border-radius: 0 }
  .page:has(.unsaved) { padding-bottom: 4rem }
  html:has(.unsaved) { scroll-padding-bottom: 4rem }

  /* The drops and the pieces' controls are next to the water, so that it's in view as they're used. */
  aside:not(:has(.gallery > .primary)) .weather { order: -1 }
  .gallery > .primary, .arranging { order: -1 }

  .page > header {
    h1 { font-size: 1.4rem }
    p { order: 1; flex-basis: 100% }
    column-gap: 0;
  }
}

@media (width <= 34rem) {
  .tools .word { flex-basis: calc(100% - 14rem); max-width: none }
  .tools .primary { flex: 1 1 60% }
  .transport .reading { width: 5.4rem; font-size: 0.8rem }
}
