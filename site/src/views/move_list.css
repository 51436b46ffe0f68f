section {
  grid-area: moves;
  display: grid;
  gap: 0.4rem;
  align-content: start;
}

/* It's as tall as the start beside it, however many moves it has. */
ol {
  height: var(--start-width);
  margin: 0;
  padding: 0;
  overflow-y: auto;
  border: 1px solid #24454d;
  border-radius: var(--radius);
  list-style: none;
  scrollbar-width: thin;
}

ol:empty { border-style: dashed }

li {
  display: flex;
  align-items: center;
  gap: 0.3rem;
  margin: 0;
  padding-left: 0.3rem;
  font-size: 0.8rem;
  white-space: nowrap;
}

li:nth-child(odd) { background: var(--card) }

li > :global(svg) { flex: none }

li > span {
  position: relative;
  flex: 1;
  min-width: 0;
}

b {
  flex: 0 0 1rem;
  font-weight: 600;
  text-align: center;
  color: var(--sunlight);
}

li button {
  width: 1.75rem;
  min-width: 0;
  height: 1.75rem;
  min-height: 0;
}

p {
  margin: 0;
  font-size: 0.875rem;
}

small { color: var(--muted-foreground) }

p small { display: block }

@media (orientation: portrait) and (max-width: 64rem), (max-width: 48rem), (max-height: 34rem) {
  ol {
    height: auto;
    min-height: 2.75rem;
  }

  li {
    gap: 0.5rem;
    padding-left: 0.6rem;
    font-size: 0.9rem;
  }

  li button {
    width: 2.75rem;
    height: 2.75rem;
  }

  p {
    order: -1;
    display: flex;
    justify-content: space-between;
  }
}
