.coach { display: flex; flex-direction: column; gap: 0.9rem; min-width: 0; outline: none }

.progress { display: flex; align-items: center; gap: 0.25rem }
#end-number { flex: 1 }
.step { padding: 0.3rem 0.65rem; border-radius: 1rem }
.step.now { background: var(--hint); color: var(--ink) }
.step.done { color: var(--right) }
.step.done::before { content: "✓ " }

.words { display: flex; flex: 1; flex-direction: column; gap: 0.8rem; font-size: 1rem }
h2 { font-size: 1.8rem; line-height: 1.15 }

.confirmation { color: var(--right) }
.celebration { font-weight: 700 }

.close-ups { display: flex; gap: 1rem }
.close-ups:empty { display: none }

.recap { display: grid; gap: 0.35rem; font-size: 0.875rem }
.next { min-height: 3rem; border-radius: 2rem; font-size: 1.05rem; font-weight: 700 }
.summary { font-size: 1.1rem; font-weight: 700 }
.choices { display: flex; flex-wrap: wrap; gap: 0.5rem }
.choices button { flex: 1 1 auto }

.tone-hint { --tone: var(--hint) }
.tone-wrong { --tone: var(--wrong) }
.tone-right { --tone: var(--right) }

.advice {
  display: grid;
  gap: 0.3rem;
  padding: 0.75rem 0.9rem;
  border: 1px solid color-mix(in srgb, var(--tone) 45%, transparent);
  border-radius: 10px;
  background: color-mix(in srgb, var(--tone) 9%, var(--night));
  font-size: 1rem;
  line-height: 1.4;
}

h3 {
  display: flex;
  align-items: center;
  gap: 0.4rem;
  color: var(--tone);
  font: 700 1rem var(--font-sans);
}

.giveaway { font-weight: 700 }

/* WindowSize.small_laptop */
@media (width >= 72rem) and (height < 56rem) {
  /* The most that the coach says has to fit beside the house. */
  .coach { gap: 0.5rem; padding: 0.75rem 1rem }
  .words { gap: 0.45rem }
  h2 { font-size: 1.55rem }
  .advice { gap: 0.15rem; padding: 0.5rem 0.75rem; line-height: 1.3 }
  .recap { font-size: 0.8rem }
}

/* WindowSize.one_picture */
@media (width < 46rem) or (height < 37.5rem) or ((width < 72rem) and (height < 48rem)) {
  .coach { gap: 0.35rem; padding: 0.5rem }
  .step { padding-block: 0.1rem }
  h2 { font-size: 1.2rem }
  .advice { gap: 0.15rem; padding: 0.35rem 0.55rem; font-size: 0.875rem; line-height: 1.3 }
  h3, .summary { font-size: 0.92rem }
  .next { min-height: 2.75rem; font-size: 0.95rem }

  /* What she can do without goes below her buttons, where it can't push them off the screen. */
  .words { display: contents; font-size: 0.875rem; line-height: 1.3 }
  .close-ups, .recap { order: 1; margin-top: 0.25rem }
}

/* WindowSize.header_below_coach */
@media (width < 38rem) and (height < 41.5rem) {
  .coach { gap: 0.15rem; padding: 0.2rem 0.4rem 0.4rem }
  .step { padding-block: 0 }
  h2 { font-size: 1.05rem }
  .words, .advice, h3 { font-size: 0.8125rem; line-height: 1.2 }
  .advice { gap: 1px; padding: 0.2rem 0.4rem }
}
