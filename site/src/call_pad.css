.pad { display: grid; grid-template-columns: 1fr; gap: 0.6rem; container-type: inline-size }

.calls {
  display: grid;
  grid-template-columns: 3.4rem repeat(8, minmax(0, 1fr));
  gap: 0.3rem;
  align-items: center;
}

.name { font-weight: 700 }

.chosen {
  border-radius: 0.6rem;
  outline: 4px solid var(--hint);
  background: var(--hint);
  color: var(--ink);
}

.totals { display: grid; grid-template-columns: repeat(9, minmax(0, 3.4rem)); gap: 0.3rem }

/* Each button for points is a little stone. */
.points, .total {
  display: grid;
  place-content: center;
  width: 100%;
  min-height: 0;
  aspect-ratio: 1;
  padding: 0;
  border: 3px solid #c3cad3;
  border-radius: 50%;
  background: var(--team);
  color: var(--on-team);
  font-size: 1.2rem;
  font-weight: 800;
  transition: scale 120ms;
}

/* Each for a total is a painted number. */
.total { border-color: var(--team); border-radius: 0.5rem; background: #f6eed9; color: var(--ink) }
.typed { outline: 3px solid var(--hint); background: var(--hint) }

.teams { grid-template-columns: 1fr 1fr }

.teams button {
  justify-content: center;
  min-height: 3rem;
  border: 3px solid #c3cad3;
  border-radius: 2rem;
  background: var(--team);
  color: var(--on-team);
  font-size: 1.2rem;
  font-weight: 800;
  text-align: center;
}

.blank { min-height: 2.75rem; border: 1px solid #6584ab; border-radius: 2rem; background: #1f3b5e }
.tried { opacity: 0.35; text-decoration: line-through }
.tried.typed { opacity: 1 }

@media (hover: hover) {
  :is(.points, .total):not(.tried):hover { scale: 1.12 }
  .blank:hover { background: var(--panel-edge) }
}

@container (width < 24rem) {
  .calls { grid-template-columns: repeat(8, minmax(0, 1fr)); gap: 0.2rem }
  .totals { gap: 2px }
  .name { display: none }
}

@container (width > 30rem) {
  .blank {
    grid-area: 1 / 2 / 3;
    width: 6rem;
    height: auto;
    border-radius: 1rem;
    white-space: normal;
  }
}

/* WindowSize.two_row_pad */
@media ((width < 46rem) and (height < 46rem)) or (height < 37.5rem) {
  .pad { gap: 0.35rem; max-width: 36rem }

  @container (20.2rem < width < 36rem) {
    .calls { grid-template-columns: repeat(8, minmax(0, 1fr)); gap: 2px }
    .name { display: none }
    .points { border-width: 2px; font-size: 1.1rem }
    .blank {
      grid-area: 1 / 2 / 3;
      width: 3.9rem;
      height: auto;
      padding: 0;
      border-radius: 1rem;
      font-size: 0.875rem;
      white-space: normal;
    }
  }
}

/* WindowSize.header_below_coach */
@media (width < 38rem) and (height < 41.5rem) {
  /* Under a picture, the buttons mustn't grow taller as the window gets wider. */
  .pad { gap: 2px; max-width: 21.5rem }
}
