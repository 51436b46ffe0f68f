/* The workshop is laid out as the game is, in style.css, but for what's here. */
.workshop {
  --start-width: 10rem;
  grid-template:
    "pond title title" auto
    "pond advice advice" auto
    "pond start moves" auto
    "pond controls controls" 1fr
    / calc(var(--pond-width) + 1.25rem) var(--start-width) calc(22rem - var(--start-width));
  column-gap: 1rem;
}

.workshop :global(#pond) { width: var(--pond-width) }

.naming {
  grid-area: title;
  display: grid;
  grid-template-columns: minmax(0, 1fr) 7rem;
  gap: 0.3rem 0.75rem;
  align-content: start;
  align-items: center;
}

.naming h2 {
  grid-column: 1 / -1;
  font: 0.75rem / 1.5 var(--font-sans);
  letter-spacing: 0.12em;
}

.naming input {
  width: 100%;
  min-height: 2.8rem;
  font-family: var(--font-heading);
  font-size: 1.4rem;
}

.sides { display: block }

.advice { margin-top: 0 }

#start {
  grid-area: start;
  margin: 0;
}

#start figcaption {
  margin-top: 0.4rem;
  font-size: 0.875rem;
  color: var(--foreground);
}

#start small {
  display: block;
  color: var(--muted-foreground);
}

.palette svg {
  width: 1.9rem;
  height: 1.9rem;
}

/* One of the colors and paddles is in hand. */
.controls .palette button[aria-pressed="true"],
.controls :global([aria-label="Paddle"] button[aria-pressed="true"]) {
  box-shadow: inset 0 0 0 2px var(--sunlight);
}

.tools .ready {
  background: var(--primary);
  color: var(--primary-foreground);
}

.standing { min-height: 4rem }

/* On a short laptop screen, the start gives way so that Finish stays in view. */
@media (max-height: 44rem) {
  .workshop { --start-width: 7.5rem }
}

@media (orientation: portrait) and (max-width: 64rem), (max-width: 48rem), (max-height: 34rem) {
  .workshop {
    grid-template:
      "title start" auto
      "advice advice" auto
      "pond pond" auto
      "controls controls" auto
      "moves moves" auto
      / minmax(0, 1fr) 6.25rem;
    column-gap: 0.75rem;
  }

  .workshop :global(#pond) { width: 100% }

  .naming { grid-template-columns: minmax(0, 1fr) }

  .naming h2 { font-size: 0.65rem }

  .naming input { font-size: 1.15rem }

  #start figcaption,
  #start small {
    margin-top: 0.15rem;
    font-size: 0.7rem;
    line-height: 1.15;
  }

  .palette { grid-column: span 2 }

  .standing {
    order: 0;
    min-height: 3.5rem;
  }
}

@media (orientation: landscape) and (max-height: 34rem) and (min-width: 38rem) {
  .workshop :global(#pond) { width: var(--pond-width) }
}
