.summary {
  display: flex;
  align-items: center;
  justify-content: space-between;
  gap: 0.75rem;
}

.summary p { margin: 0 }

.summary a { flex: none }

h3 {
  margin: 0.5rem 0 0;
  font-family: var(--font-heading);
  font-size: 1.15rem;
  font-weight: 500;
}

.ponds {
  display: grid;
  grid-template-columns: repeat(auto-fill, minmax(5.6rem, 1fr));
  gap: 0 0.5rem;
  margin-block: 0.2rem 0;
}

.ponds a {
  display: grid;
  gap: 0.35rem;
  padding: 0.5rem;
  border: 1px solid transparent;
  border-radius: var(--radius);
  color: var(--foreground);
  font-size: 0.8rem;
  text-decoration: none;
}

.ponds a:hover { background: #18373f }

.ponds a[aria-current] { border-color: var(--sunlight) }

.ponds a:not(.solved, :hover) :global(.mosaic) { opacity: 0.55 }

.ponds a > span {
  display: flex;
  align-items: center;
  gap: 0.3rem;
  white-space: nowrap;
}

.ponds small { color: var(--muted-foreground) }

.solved > span { color: var(--sunlight) }

h3 small {
  margin-left: 0.5rem;
  font: 0.8rem var(--font-sans);
}

.weathers {
  display: grid;
  grid-template-columns: repeat(3, 1fr);
  gap: 0.5rem;
  margin-top: 0.5rem;
}

.weathers button {
  display: block;
  padding-block: 0.4rem;
  background: #1c414a;
}

.weathers small { display: block }
