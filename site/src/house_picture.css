svg {
  display: block;
  width: 100%;
  height: auto;
  border-radius: 14px;
  background: radial-gradient(circle at 50% 44%, var(--ice) 62%, #d9e9f7);
}

.thumbnail { width: var(--thumbnail-width, 7rem); border-radius: 8px }

.sliding {
  transform-box: fill-box;
  transform-origin: center;
  animation: slide-in 700ms cubic-bezier(0.1, 0.7, 0.25, 1) backwards;
}

@keyframes slide-in {
  from { transform: translateY(480px) rotate(-200deg) }
}

.shade { fill: none; stroke: #0f3a72; stroke-opacity: 0.3; animation: appear 500ms }

.cutoff {
  fill: none;
  stroke: var(--ink);
  stroke-width: 2;
  stroke-dasharray: 6 4;
  animation: appear 500ms;
}

.arrow {
  fill: #a21cdb;
  stroke: white;
  stroke-width: 1.5;
  stroke-linejoin: round;
  animation: appear 500ms;
}

.rank { animation: appear 200ms backwards }
.rank circle { fill: var(--team) }

.rank text {
  fill: var(--on-team);
  font-size: 19px;
  font-weight: 800;
  text-anchor: middle;
  dominant-baseline: central;
}

@keyframes appear {
  from { opacity: 0 }
}
