.topics {
  display: grid;
  grid-template-columns: repeat(auto-fit, minmax(min(18rem, 100%), 1fr));
  gap: 1.5rem 2rem;
}

section { display: grid; align-content: start; gap: 0.6rem; font-size: 0.95rem }
h3 { color: var(--hint); font-size: 1.1rem }
.example { --thumbnail-width: 10.6rem; height: 11rem }

.little-board {
  display: grid;
  grid-template: 4fr 3fr 4fr / repeat(5, 1fr);
  max-width: 19rem;
  border: 6px solid #8a592b;
  border-radius: 8px;
  background: #f6eed9;
  color: var(--ink);
  font-size: 1.4rem;
}

.little-board > * { display: grid; place-content: center; background: var(--team, none) }
