figure {
  display: flex;
  align-items: center;
  gap: 0.5rem;
  margin: 0;
  font-size: 0.9rem;
  font-weight: 700;
}

svg {
  flex: none;
  width: 5.25rem;
  height: 5.25rem;
  border: 2px solid var(--hint);
  border-radius: 50%;
  background: var(--ice);
}

/* WindowSize.one_picture */
@media (width < 46rem) or (height < 37.5rem) or ((width < 72rem) and (height < 48rem)) {
  svg { width: 3.6rem; height: 3.6rem }
}
