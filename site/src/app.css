.page { max-width: 84rem; margin: auto; padding: 0.6rem 1.25rem 1.25rem; background: none }

header { display: flex; align-items: center; gap: 0.25rem; margin-bottom: 0.6rem }
h1 { display: flex; flex: 1; align-items: center; gap: 0.6rem; font-size: 1.65rem; white-space: nowrap }
h1 img { width: 1.2em; height: 1.2em }

/* The house takes the height that the board leaves, so that a whole end fits in the window. */
main {
  display: grid;
  grid-template:
    "board board board"
    "house coach skills" / clamp(22rem, 100dvh - 17.5rem, min(40vw, 35rem)) minmax(0, 1fr) 16rem;
  gap: 1rem;
}

.house-area { grid-area: house }
.coach-area { grid-area: coach; display: grid }
.board-area { grid-area: board }
.skills-area { grid-area: skills; display: grid }
