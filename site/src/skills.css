.skills {
  display: flex;
  flex-wrap: wrap;
  align-content: start;
  gap: 0.9rem 1.5rem;
  padding: 1.1rem 1rem;
  overflow-y: auto;
  scrollbar-width: thin;
}

.group { flex: 1 1 13rem }

h2 { display: flex; align-items: center; gap: 0.4rem; width: 100%; font-size: 1.15rem }
h2.ready { color: var(--right) }
h3 { margin-bottom: 0.35rem }
p { width: 100%; color: var(--soft-text); font-size: 0.8rem }

ul {
  display: grid;
  grid-template-columns: repeat(auto-fill, minmax(min(14rem, 100%), 1fr));
  gap: 2px 0.75rem;
  margin: 0 -0.4rem;
  padding: 0;
  list-style: none;
}

li {
  display: flex;
  align-items: center;
  gap: 0.45rem;
  margin: 0;
  padding: 0.25rem 0.4rem;
  border-radius: 6px;
}

li.practicing { background: #ffab701f; color: var(--wrong) }
li.cleared { color: var(--right) }
.skill { flex: 1 }

.pips { display: flex; gap: 3px }

i {
  width: 0.6rem;
  height: 0.6rem;
  border: 1px solid;
  border-radius: 50%;
  opacity: 0.45;
  transition: background 400ms, opacity 400ms;
}

i.lit { background: currentColor; opacity: 1 }
