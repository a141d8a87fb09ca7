.hand {
  --card-size: 2.6rem;
  display: flex;
  align-items: center;
  gap: 1rem;
  color: var(--soft-text);
  font-size: 1rem;
}

#card-in-hand {
  position: relative;
  z-index: 2;
  cursor: grab;
  touch-action: none;
  user-select: none;
}

#carried-card { transition: translate 200ms, scale 200ms }
#carried-card.held { scale: 0.65; cursor: grabbing; transition: scale 200ms }

/* WindowSize.header_below_coach */
@media (width < 38rem) and (height < 41.5rem) {
  .hand { --card-size: 2rem; font-size: 0.8125rem }
}
