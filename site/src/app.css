.page { max-width: 84rem; margin: auto; padding: 0.6rem 1.25rem 1.25rem; background: none }

header { display: flex; align-items: center; gap: 0.25rem; margin-bottom: 0.6rem }

h1 {
  display: flex;
  flex: 1;
  align-items: center;
  gap: 0.6rem;
  font-size: 1.65rem;
  white-space: nowrap;
}

h1 img { width: 1.2em; height: 1.2em }

.alert { margin-bottom: 0.6rem }

/* The house takes the height that the board leaves, so that a whole end fits in the window. */
main {
  --room: calc(100dvh - 16.5rem);
  --house-width: clamp(22rem, var(--room), min(40vw, 35rem));
  --house-height: calc(var(--house-width) * 490 / 474);
  display: grid;
  grid-template:
    "board board board"
    "house coach skills" / var(--house-width) minmax(0, 1fr) 16rem;
  gap: 1rem;
}

#house-area { grid-area: house }
#board-area { grid-area: board }

/* The skills scroll by themselves, so that looking through them leaves the board in view. */
.skills-area {
  grid-area: skills;
  display: grid;
  max-height: max(var(--house-height), var(--room) + 1rem);
}

.alert + main { --room: calc(100dvh - 20.5rem) }

/* The coach is as tall as the house, so the skills can't push its buttons off the screen. */
.coach-area {
  grid-area: coach;
  display: grid;
  align-self: start;
  min-height: var(--house-height);
}

/* WindowSize.small_laptop */
@media (width >= 72rem) and (height < 56rem) {
  .page { padding-bottom: 0.25rem }
}

/* WindowSize.skills_below */
@media (width < 72rem) {
  main {
    grid-template: "board board" "house coach" "skills skills" / minmax(0, 1fr) minmax(0, 1fr);
  }
  .coach-area { align-self: stretch; min-height: 0 }
  .skills-area { max-height: none }
}

/* WindowSize.one_picture */
@media (width < 46rem) or (height < 37.5rem) or ((width < 72rem) and (height < 48rem)) {
  .page { padding: 0.25rem 0.5rem 1.25rem }
  header { margin-bottom: 0.25rem }
  header button { min-height: 2.25rem }
  h1 { font-size: 1.35rem }
  .label { position: absolute; width: 1px; overflow: hidden; clip-path: inset(50%) }
  .alert { margin-bottom: 0.25rem; padding-block: 0.25rem }
  main { grid-template: "house" "coach" "board" "skills" / minmax(0, 1fr); gap: 0.4rem }
  main.at-board { grid-template-areas: "board" "coach" "house" "skills" }

  /* A house under 17.5rem wide would leave a near miss too little white to see. */
  #house-area { width: min(100%, max(17.5rem, 42svh)); margin-inline: auto }
  main > div { scroll-margin-top: 0.25rem }
}

/* WindowSize.header_below_coach */
@media (width < 38rem) and (height < 41.5rem) {
  .page {
    display: grid;
    grid-template: "alert" "house" "coach" "header" "board" "skills" / minmax(0, 1fr);
  }
  .page:has(.at-board) { grid-template-areas: "alert" "board" "coach" "header" "house" "skills" }
  .alert { grid-area: alert; padding-inline: 0.5rem; font-size: 0.8125rem }
  header { grid-area: header }
  main { display: contents }
  main > div { margin-bottom: 0.2rem }
}

/* WindowSize.coach_beside_picture */
@media ((width >= 38rem) and (height < 37.5rem))
    or ((46rem <= width < 72rem) and (height < 48rem)) {
  /* The header goes over the picture, which leaves the coach the whole height. */
  .page {
    display: grid;
    grid-template:
      "alert alert" "header coach" "house coach" 1fr "board skills"
      / clamp(17.5rem, 76svh, 100vw - 23.5rem) minmax(0, 1fr);
    column-gap: 0.5rem;
  }
  .page:has(.at-board) {
    grid-template-areas: "alert alert" "header coach" "board coach" "house skills";
  }
  .alert { grid-area: alert }
  header { grid-area: header }
  h1 { font-size: 1.15rem }
  main { display: contents }
  main > div { margin-bottom: 0.5rem }
  #house-area { width: 100% }

  /* Scrolling back to a picture has to show the top of the coach too. */
  #house-area, #board-area { align-self: start; scroll-margin-top: 3rem }
}
