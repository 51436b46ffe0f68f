p, ul { margin-block: 0 1rem }

ul {
  display: grid;
  gap: 0.3rem;
  padding-left: 1.1rem;
}

b {
  font-weight: 600;
  color: var(--sunlight);
}

.generations {
  margin-block: 0 1rem;
  display: grid;
  grid-template-columns: repeat(3, 1fr);
  gap: 1rem;
}

.generation {
  margin: 0;
  text-align: center;
}

.generation svg {
  width: min(100%, 8rem);
  margin-inline: auto;
  fill: none;
}

.grid {
  stroke: #2a4c55;
  stroke-width: 0.03;
}

.whirlpool { stroke: var(--foam) }

.generation:first-child .whirlpool { stroke: white }

.whirlpool rect {
  fill: rgb(70 190 220 / 0.18);
  stroke-width: 0.04;
}

.arrow {
  stroke-width: 0.2;
  stroke-linecap: round;
  stroke-linejoin: round;
}

@media (prefers-reduced-motion: no-preference) {
  .arrow { animation: turn 5s linear infinite }
}

@keyframes turn {
  to { rotate: 1turn }
}

.keys :global(dl) {
  display: grid;
  grid-template-columns: repeat(3, 1fr);
  gap: 0 1.75rem;
}
