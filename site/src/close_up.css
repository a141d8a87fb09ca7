figure { display: flex; align-items: center; gap: 0.5rem; margin: 0; font-weight: 700 }
svg { flex: none; width: 4.5rem; height: 4.5rem; border: 2px solid var(--hint); border-radius: 50%; background: var(--ice) }
