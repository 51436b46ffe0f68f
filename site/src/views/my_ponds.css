ul {
  margin: 0.2rem 0 0;
  padding: 0;
  list-style: none;
}

p { margin: 0 }

li {
  display: flex;
  align-items: center;
  gap: 0.2rem;
  margin: 0;
}

a {
  flex: 1;
  display: grid;
  grid-template-columns: 3.25rem minmax(0, 1fr);
  align-items: center;
  gap: 0.75rem;
  padding: 0.4rem 0.5rem;
  border: 1px solid transparent;
  border-radius: var(--radius);
  color: var(--foreground);
  text-decoration: none;
}

a:hover { background: #18373f }

a[aria-current] { border-color: var(--sunlight) }

bdi {
  overflow-wrap: anywhere;
  text-align: left;
}

button {
  min-width: 2.75rem;
  min-height: 2.75rem;
}
