@import "stet/look";

@palette { color: #f2c14e; gray: cool }

:root {
  --font-heading: "Iowan Old Style", "Palatino Linotype", Palatino, Georgia, serif;
  --radius: 10px;
}

/* It's always evening at the millpond, whatever the device prefers. */
:root:has(.dark) {
  --background: #08181d;
  --foreground: #eaf3ee;
  --card: #153139;
  --popover: #10272e;
  --muted-foreground: #9db9ba;
  --foam: #b8f1f5;
  --sunlight: #f7d372;
}

body {
  background: radial-gradient(80rem 50rem at 35% 40%, #11333a, transparent) var(--background);
}

.millpond {
  --pond-width: clamp(20rem, min(100dvh - 5.5rem, 100vw - 28rem), 56rem);
  width: fit-content;
  min-height: 100dvh;
  margin-inline: auto;
  background: none;
}

.millpond > header {
  display: flex;
  align-items: center;
  height: 4.25rem;
  padding-inline: 0.5rem 0;
}

h1 {
  margin: 0 auto 0 0;
  font-size: 1.6rem;
  font-weight: 500;
  white-space: nowrap;
}

h1 i { color: var(--sunlight) }

main {
  display: grid;
  grid-template:
    "pond title" auto
    "pond pictures" auto
    "pond controls" 1fr
    / var(--pond-width) 23rem;
  gap: 1.1rem 2.25rem;
}

#pond {
  grid-area: pond;
  width: 100%;
  aspect-ratio: 1;
  border-radius: 7%;
  touch-action: none;
  -webkit-tap-highlight-color: transparent;
}

#pond:focus-visible {
  outline: 2px solid #4a8794;
  outline-offset: 0;
}

#pond.playable { cursor: pointer }

main > hgroup { grid-area: title }

main h2 {
  margin: 0;
  font-family: var(--font-heading);
  font-size: 2.1rem;
  font-weight: 500;
}

.caption {
  margin: 0;
  font-size: 0.75rem;
  letter-spacing: 0.12em;
  text-transform: uppercase;
  color: var(--sunlight);
}

.advice {
  min-height: 3em;
  margin: 0.25rem 0 0;
  font-size: 1rem;
  color: var(--muted-foreground);
}

.pictures {
  grid-area: pictures;
  display: grid;
  grid-template-columns: 1fr 1fr;
  gap: 1rem;
}

.pictures figure {
  display: grid;
  grid-template-columns: 1fr auto;
  align-items: center;
  align-content: start;
  margin: 0;
}

.pictures :is(.mosaic, .veil) { grid-column: span 2 }

.pictures small {
  display: block;
  color: var(--muted-foreground);
}

.pictures small.whole { color: var(--sunlight) }

.veil {
  display: grid;
  place-items: center;
  aspect-ratio: 1;
  border: 1px dashed #2a5c68;
  border-radius: var(--radius);
  font-size: 1.75rem;
  color: var(--muted-foreground);
}

.cross {
  stroke: #04161c;
  stroke-width: 13;
  stroke-linecap: round;
}

[data-color="green"] .cross { stroke: var(--foreground) }

.pictures figcaption {
  margin-top: 0.4rem;
  font-size: 0.875rem;
  color: var(--foreground);
}

.mosaic {
  display: block;
  width: 100%;
}

.controls {
  grid-area: controls;
  display: grid;
  gap: 0.75rem;
  align-content: start;
}

.picker {
  display: grid;
  grid-template-columns: 3.5rem 1fr;
  align-items: center;
}

.picker > span {
  font-size: 0.875rem;
  color: var(--muted-foreground);
}

.picker .segmented {
  display: flex;
  width: 100%;
  background: var(--card);
}

.picker button {
  flex: auto;
  min-height: 2.4rem;
  padding-inline: 0.4rem;
}

.picker button[aria-pressed="true"] {
  background: #2a5c68;
  color: var(--foreground);
}

.picker small {
  margin: 0;
  font-size: inherit;
  line-height: inherit;
  opacity: 0.75;
}

.tools {
  display: grid;
  grid-auto-flow: column;
  grid-auto-columns: 1fr;
  gap: 0.5rem;
}

.tools button {
  min-height: 2.6rem;
  padding-inline: 0.25rem;
  border-color: #24454d;
  background: var(--card);
}

.standing {
  display: flex;
  align-items: center;
  gap: 0.75rem;
  min-height: 4.75rem;
  padding: 0.6rem 1rem;
  border: 1px solid #24454d;
  border-radius: var(--radius);
}

.standing p {
  flex: 1;
  margin: 0;
  font-size: 1rem;
  line-height: 1.35;
}

.standing button { min-height: 2.75rem }

.standing.solved {
  border-color: var(--sunlight);
  background: rgb(247 211 114 / 0.1);
}

dialog {
  width: min(38rem, 100vw - 1.5rem);
  max-width: none;
}

.dialog-header {
  display: flex;
  align-items: center;
  justify-content: space-between;
}

.dialog-header h2 {
  margin: 0;
  font-family: var(--font-heading);
  font-size: 1.7rem;
  font-weight: 500;
}

.tip {
  margin: 0;
  font-size: 0.8rem;
  color: var(--muted-foreground);
}

@media (hover: none) {
  .tip { display: none }
}
