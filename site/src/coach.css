.coach { display: flex; flex-direction: column; gap: 0.9rem; min-width: 0 }

.progress { display: flex; align-items: center; gap: 0.25rem }
#end-number { flex: 1 }
.step { padding: 0.3rem 0.65rem; border-radius: 1rem }
.step.now { background: var(--hint); color: var(--ink) }

.words { display: flex; flex: 1; flex-direction: column; gap: 0.8rem }
h2 { font-size: 1.8rem; line-height: 1.15 }

.next { min-height: 3rem; border-radius: 2rem; font-size: 1.05rem; font-weight: 700 }
