.board {
  display: grid;
  grid-template-columns: 6rem 1fr 1fr 9.5rem;
  border: 8px solid;
  border-color: #a9743f #8a592b #6d431d;
  border-radius: 10px;
  background: #f6eed9;
  color: var(--ink);
  box-shadow: 0 6px 18px #0007;
  outline: none;
  transition: box-shadow 250ms;
}

.board.open { box-shadow: 0 0 0 3px var(--hint), 0 0 26px #8fd0ff88 }

.names, .half { display: grid; grid-template-rows: 3.35rem 2.4rem 3.35rem }
.initials { display: none }
.half > div { display: grid; grid-template-columns: repeat(8, minmax(0, 1fr)) }
.band { background: linear-gradient(#0000, #0002) var(--team); color: var(--on-team) }
.numbers { place-items: center; font: 700 1.55rem / 1 var(--font-sans) }

.names span {
  display: grid;
  place-content: center;
  border-right: 2px solid #0003;
  font-weight: 800;
  letter-spacing: 0.08em;
  text-transform: uppercase;
}

.hook {
  position: relative;
  display: flex;
  align-items: start;
  justify-content: center;
  min-width: 0;
  padding: 0.4rem 0 0;
  border-radius: 0;
  color: inherit;
  opacity: 1;
}

.hook:disabled { cursor: default }
.hook:focus-visible { outline: 3px solid var(--ink); outline-offset: -3px; background: #fff6 }
.hook.lit { background: var(--hint); box-shadow: inset 0 -4px var(--team, transparent) }
.band .hook { border-right: 1px solid #0002 }

/* The brass peg. */
.band .hook::before {
  content: "";
  position: absolute;
  top: 0.5rem;
  width: 0.5rem;
  height: 0.5rem;
  border-radius: 50%;
  background: radial-gradient(circle at 35% 30%, #fff3c4, #80601c 70%);
  box-shadow: 0 1px 2px #000a;
}

.hook-mark {
  position: absolute;
  bottom: 0.3rem;
  padding: 0.2rem 0.45rem;
  border-radius: 1rem;
  background: var(--ink);
  color: white;
  font: 700 0.95rem / 1 var(--font-sans);
}

.rail { display: grid; border-left: 6px solid #8a592b }

.rail .hook {
  --card-size: 1.25rem;
  flex-wrap: wrap;
  align-content: center;
  gap: 0.3rem 0.2rem;
  padding: 0.3rem;
}

.rail-name {
  width: 100%;
  font-size: 0.8rem;
  font-weight: 800;
  letter-spacing: 0.08em;
  text-align: center;
  text-transform: uppercase;
}

@media (hover: hover) {
  .hook:enabled:hover { background: #fff6 }
}

/* WindowSize.small_board */
@media (width < 64rem) or (height < 37.5rem) or ((width < 72rem) and (height < 48rem)) {
  .board { --card-size: 1.2rem; grid-template-columns: 4rem 1fr 1fr 7rem }
  .names { font-size: 0.7rem }
  .numbers { font-size: 1.2rem }
  .hook-mark { padding-inline: 0.3rem }
}

/* WindowSize.one_picture */
@media (width < 46rem) or (height < 37.5rem) or ((width < 72rem) and (height < 48rem)) {
  .board { grid-template-columns: 1.4rem minmax(0, 1fr); border-width: 6px }
  .full { display: none }
  .initials { display: grid; font-size: 0.9rem }
  .initials, .half { grid-template-rows: 2.6rem 1.5rem 2.6rem; border-bottom: 6px solid #8a592b }
  .hook-mark { padding-inline: 0.2rem }
  .rail { grid-column: 1 / -1; min-height: 2.8rem; border-left: none }
  .rail .hook { --card-size: 1.1rem; align-items: center }
  .rail-name { width: auto; margin-right: 0.4rem }
  .rail .hook-mark { position: static }
}
