.page { max-width: 84rem; margin: auto; padding: 0.6rem 1.25rem 1.25rem; background: none }

header { display: flex; align-items: center; gap: 0.25rem; margin-bottom: 0.6rem }

h1 {
  display: flex;
  flex: 1;
  align-items: center;
  gap: 0.6rem;
  font-size: 1.65rem;
  white-space: nowrap;
}

h1 img { width: 1.2em; height: 1.2em }

.alert { margin-bottom: 0.6rem }

/* The house takes the height that the board leaves, so that a whole end fits in the window. */
main {
  --house-width: clamp(22rem, 100dvh - 16.5rem, min(40vw, 35rem));
  display: grid;
  grid-template:
    "board board board"
    "house coach skills" / var(--house-width) minmax(0, 1fr) 16rem;
  gap: 1rem;
}

.house-area { grid-area: house }
.board-area { grid-area: board }
.skills-area { grid-area: skills; display: grid }

/* The coach is as tall as the house, so the skills can't push its buttons off the screen. */
.coach-area {
  grid-area: coach;
  display: grid;
  align-self: start;
  min-height: calc(var(--house-width) * 490 / 474);
}

@media (width < 72rem) {
  main {
    grid-template: "board board" "house coach" "skills skills" / minmax(0, 1fr) minmax(0, 1fr);
  }
  .coach-area { align-self: stretch; min-height: 0 }
}

/* A phone has room for one picture above the question, so it shows the one that she needs. */
@media (width < 46rem) {
  .page { padding-inline: 0.6rem }
  h1 { font-size: 1.35rem }
  .label { position: absolute; width: 1px; overflow: hidden; clip-path: inset(50%) }
  main { grid-template: "house" "coach" "board" "skills" / minmax(0, 1fr); gap: 0.6rem }
  main.at-board { grid-template-areas: "board" "coach" "house" "skills" }
  .house-area { width: min(100%, max(19rem, 44svh)); margin-inline: auto }
}
