@import "stet/look";

@palette { color: #f2c14e; gray: cool }

:root {
  --font-heading: "Iowan Old Style", "Palatino Linotype", Palatino, Georgia, serif;
  --radius: 10px;
}

/* It's always evening at the millpond, whatever the device prefers. */
:root:has(.dark) {
  --background: #08181d;
  --foreground: #eaf3ee;
  --card: #153139;
  --popover: #10272e;
  --muted-foreground: #9db9ba;
  --foam: #b8f1f5;
  --sunlight: #f7d372;
}

body {
  background: radial-gradient(80rem 50rem at 35% 40%, #11333a, transparent) var(--background);
}

.millpond {
  /* The panel takes 25.25rem of the 28, and the rest leaves room for a scrollbar. */
  --pond-width: clamp(20rem, min(100dvh - 5.5rem, 100vw - 28rem), 56rem);
  width: fit-content;
  min-height: 100dvh;
  margin-inline: auto;
  background: none;
}

.millpond > header {
  display: flex;
  align-items: center;
  height: 4.25rem;
  padding-inline: 0.5rem 0;
}

h1 {
  margin: 0 auto 0 0;
  font-size: 1.6rem;
  font-weight: 500;
  white-space: nowrap;
}

h1 i { color: var(--sunlight) }

main {
  display: grid;
  grid-template:
    "pond title" auto
    "pond advice" auto
    "pond pictures" auto
    "pond controls" 1fr
    / var(--pond-width) 23rem;
  gap: 0.75rem 2.25rem;
}

#pond {
  grid-area: pond;
  width: 100%;
  aspect-ratio: 1;
  border-radius: 7%;
  touch-action: none;
  -webkit-tap-highlight-color: transparent;
}

#pond:focus-visible {
  outline: 2px solid #4a8794;
  outline-offset: 0;
}

#pond.playable { cursor: pointer }

main > hgroup { grid-area: title }

main h2 {
  margin: 0;
  font-family: var(--font-heading);
  font-size: 2.1rem;
  font-weight: 500;

  /* A made pond's name may be one long word, in any script. */
  overflow-wrap: anywhere;
  text-align: left;
}

.caption {
  margin: 0;
  font-size: 0.75rem;
  letter-spacing: 0.12em;
  text-transform: uppercase;
  color: var(--sunlight);
}

.advice {
  grid-area: advice;
  min-height: 3em;
  margin: -0.4rem 0 0;
  font-size: 1rem;
  color: var(--muted-foreground);
}

.pictures {
  grid-area: pictures;
  display: grid;
  grid-template-columns: 1fr 1fr;
  gap: 1rem;
}

.pictures figure {
  display: grid;
  grid-template-columns: 1fr auto;
  align-items: center;
  align-content: start;
  margin: 0;
}

.pictures :is(.mosaic, .veil) { grid-column: span 2 }

.pictures small {
  display: block;
  color: var(--muted-foreground);
}

.pictures small.whole { color: var(--sunlight) }

.veil {
  display: grid;
  place-items: center;
  aspect-ratio: 1;
  border: 1px dashed #2a5c68;
  border-radius: var(--radius);
  font-size: 1.75rem;
  color: var(--muted-foreground);
}

.cross {
  stroke: #04161c;
  stroke-width: 13;
  stroke-linecap: round;
}

[data-color="green"] .cross { stroke: var(--foreground) }

.pictures figcaption {
  margin-top: 0.4rem;
  font-size: 0.875rem;
  color: var(--foreground);
}

.mosaic {
  display: block;
  width: 100%;
}

.controls {
  grid-area: controls;
  display: grid;
  gap: 0.75rem;
  align-content: start;
}

.picker {
  display: grid;
  grid-template-columns: 3.5rem 1fr;
  align-items: center;
}

.picker > span {
  font-size: 0.875rem;
  color: var(--muted-foreground);
}

.picker .segmented {
  display: flex;
  width: 100%;
  background: var(--card);
}

.picker button {
  flex: auto;
  min-height: 2.4rem;
  padding-inline: 0.4rem;
}

.picker button[aria-pressed="true"] {
  background: #2a5c68;
  color: var(--foreground);
}

.picker small {
  margin: 0;
  font-size: inherit;
  line-height: inherit;
  opacity: 0.75;
}

.tools {
  display: grid;
  grid-auto-flow: column;
  grid-auto-columns: 1fr;
  gap: 0.5rem;
}

.tools button {
  min-height: 2.6rem;
  padding-inline: 0.25rem;
  border-color: #24454d;
  background: var(--card);
}

/* Five tools fit in one row only with each icon above its word. */
.tools.stacked button {
  flex-direction: column;
  gap: 0.15rem;
  padding-block: 0;
  font-size: 0.8rem;
  line-height: 1;
}

.standing {
  display: flex;
  align-items: center;
  gap: 0.75rem;
  min-height: 4.75rem;
  padding: 0.6rem 1rem;
  border: 1px solid #24454d;
  border-radius: var(--radius);
}

.standing p {
  flex: 1;
  margin: 0;
  font-size: 1rem;
  line-height: 1.35;
}

.standing button { min-height: 2.75rem }

.standing button:not(.primary) {
  min-width: 2.75rem;
  border-color: #24454d;
  background: var(--card);
}

.standing.solved {
  border-color: var(--sunlight);
  background: rgb(247 211 114 / 0.1);
}

dialog {
  width: min(38rem, 100% - 1.5rem);
  max-width: none;
}

dialog.confirm {
  width: min(26rem, 100% - 1.5rem);
  overflow-wrap: anywhere;
}

.dialog-header {
  display: flex;
  align-items: center;
  justify-content: space-between;
}

.dialog-header h2 {
  margin: 0;
  font-family: var(--font-heading);
  font-size: 1.7rem;
  font-weight: 500;
}

.tip {
  margin: 0;
  font-size: 0.8rem;
  color: var(--muted-foreground);
}

@media (hover: none) {
  .tip { display: none }
}

/* A short laptop screen has no room for the tip, or for pictures at their full size. */
@media (max-height: 44rem) {
  .millpond > header { height: 3.25rem }

  .pictures { grid-template-columns: 9rem 9rem }

  .controls { gap: 0.5rem }

  .standing { min-height: 4rem }

  .tip { display: none }
}

/* On a small or upright screen the panel is compact, and its pictures are beside the title. */
@media (orientation: portrait) and (max-width: 64rem), (max-width: 48rem), (max-height: 34rem) {
  .millpond > header {
    height: 3rem;
    padding: 0;
  }

  .millpond > header span,
  .tip,
  .picker > span,
  .picker .wide-only,
  #target small { display: none }

  h1 { font-size: 1.25rem }

  /* On the narrowest phones, it's the title that gives way to the pictures. */
  main > hgroup { container-type: inline-size }

  main h2 { font-size: min(1.35rem, 20cqi) }

  .caption {
    font-size: 0.65rem;
    overflow-wrap: anywhere;
  }

  .advice {
    min-height: 2.6em;
    margin: 0;
    font-size: 0.85rem;
    line-height: 1.3;
  }

  /* The captions change during play, so they mustn't set the size of anything. */
  .pictures {
    grid-template-columns: repeat(2, minmax(0, 1fr));
    gap: 0.5rem;
  }

  .pictures figure { grid-template-columns: minmax(0, 1fr) auto }

  .veil + figcaption small {
    visibility: hidden;
    overflow: hidden;
  }

  .pictures figcaption,
  .pictures small {
    margin-top: 0.15rem;
    font-size: 0.7rem;
    line-height: 1.15;
    white-space: nowrap;
  }

  .controls {
    grid-template-columns: 1fr 5.5rem;
    gap: 0.4rem;
  }

  .tools,
  .standing { grid-column: span 2 }

  .picker { display: block }

  .picker button {
    padding-inline: 0.15rem;
    font-size: 0.85rem;
  }

  .standing {
    gap: 0.4rem;
    min-height: 3.5rem;
    padding: 0.3rem 0.4rem 0.3rem 0.75rem;
  }

  /* The Stroke button has to be within reach of the pond, so it comes first. */
  .standing { order: -1 }

  .standing p { font-size: 0.9rem }

  /* The pond lies between the pictures and the controls. */
  .millpond { width: min(100% - 1rem, max(24rem, 100dvh - 27rem)) }

  /* Two equal pictures need 14rem, since the forecast has its caption and its switch below it. */
  main {
    grid-template:
      "title pictures" auto
      "advice advice" auto
      "pond pond" auto
      "controls controls" auto
      / minmax(0, 1fr) clamp(14rem, 66%, 16rem);
    gap: 0.4rem 0.5rem;
    padding-bottom: 0.5rem;
  }

  #pond {
    /* That leaves room for everything else, and for a margin below it. */
    max-width: max(18rem, 100dvh - 26.25rem);
    margin-inline: auto;
  }
}

/* On a phone that's on its side, the pond takes the whole height, to the left of everything else. */
@media (orientation: landscape) and (max-height: 34rem) and (min-width: 38rem) {
  .millpond {
    /* Wherever this is used, 100% is the width that's left beside a scrollbar, which 100vw isn't. */
    --pond-width: min(100dvh - 0.5rem, 100% - 24rem);
    width: calc(var(--pond-width) + 23.5rem);
    padding-left: calc(var(--pond-width) + 0.75rem);
  }

  .millpond > header { height: 2.5rem }

  #pond {
    position: fixed;
    top: 0.25rem;
    left: calc(50% - (var(--pond-width) + 23.5rem) / 2);
    width: var(--pond-width);
    max-width: none;
  }

  main { gap: 0.15rem 0.5rem }
}
