.end-card {
  position: relative;
  display: grid;
  place-content: center;
  width: 1.45em;
  height: 1.7em;
  padding-top: 0.3em;
  border-radius: 0.16em;
  /* The dot is the hole that it hangs by. */
  background: radial-gradient(circle at 50% 0.24em, #6b5420 0.09em, transparent 0.11em) #fffdf6;
  box-shadow: 0 0.08em 0.16em #0009;
  color: #171717;
  font: 800 var(--card-size, 1.5rem) / 1 var(--font-sans);
  transform-origin: 50% 0.24em;
  animation: swing 800ms ease-out;
}

.ringed { outline: 3px solid #a21cdb }

@keyframes swing {
  0% { rotate: 16deg }
  30% { rotate: -10deg }
  55% { rotate: 6deg }
  80% { rotate: -2deg }
}
