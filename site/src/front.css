.frame { position: relative; text-align: center }

h1 {
  margin: 0 0 2cqi;
  color: var(--red);
  font: 700 7.3cqi / 1 var(--font-heading);
  letter-spacing: 0.02em;
  text-shadow: 0.25cqi 0.25cqi var(--paper), 0.5cqi 0.5cqi var(--gold);
  text-transform: uppercase;
}

h1 small {
  display: block;
  color: var(--sea);
  font: italic 400 5cqi / 1.3 var(--font-heading);
  text-shadow: none;
  text-transform: none;
}

.seal {
  position: absolute;
  top: 3.2cqi;
  display: grid;
  place-content: center;
  width: 12.4cqi;
  height: 12.4cqi;
  border-radius: 50%;
  outline: 1px dashed var(--paper);
  outline-offset: -0.7cqi;
  background: var(--sea);
  color: var(--paper);
  font: italic 1.9cqi / 1 var(--font-heading);
}

.seal b { display: block; color: var(--gold); font: 700 3.9cqi / 1 var(--font-heading) }
.net { left: 2.4cqi; rotate: -10deg }
.depth { right: 2.4cqi; rotate: 10deg }

.plate {
  position: relative;
  overflow: hidden;
  border: 2px solid var(--ink);
  border-radius: 16cqi 16cqi 1cqi 1cqi;
  box-shadow: 0 0 0 3px var(--gold);
}

/* Each half of the picture is a button. */
.nudge {
  position: absolute;
  top: 0;
  align-items: end;
  width: 50%;
  height: 100%;
  padding: 0 1.4cqi 3.8cqi;
  border: 0;
  outline: 0;
  background: none;
  box-shadow: none;
  touch-action: manipulation;
  -webkit-tap-highlight-color: transparent;
}

.nudge.low { left: 0; justify-content: start }
.nudge.high { right: 0; justify-content: end }

.nudge span {
  display: flex;
  align-items: center;
  gap: 0.3em;
  padding: 0.1em 0.6em;
  border: 1px solid var(--ink);
  border-radius: 1em;
  background: var(--crop);
  color: var(--ink);
  font-size: 0.8rem;
}

.nudge:hover span { background: var(--shell) }
.nudge:focus-visible span { outline: 2px solid var(--shell); outline-offset: 2px }

.ribbon {
  position: relative;
  align-self: center;
  min-width: 62cqi;
  margin: -2.6cqi 0 0;
  padding: 1.3cqi 6cqi;
  background: var(--red);
  clip-path: polygon(0 0, 100% 0, 96% 50%, 100% 100%, 0 100%, 4% 50%);
  color: var(--shell);
  font: 700 max(3.6cqi, 1rem) / 1.15 var(--font-heading);
  letter-spacing: 0.03em;
}

.progress {
  display: grid;
  flex: 1;
  place-content: center;
  min-height: 2.8em;
  font-style: italic;
  line-height: 1.25;
}

.controls {
  display: grid;
  grid-template-columns: 7rem 1fr 7rem;
  align-items: center;
  gap: 0.4rem 1.1rem;
  padding-top: 0.6rem;
  border-top: 1px solid var(--rule);
}

.controls button { height: 2.75rem; font-size: 1.05rem }
.controls p { font-size: 0.9rem; font-style: italic; white-space: nowrap }
.controls b { font-style: normal }

.current { grid-area: 2 / 1 / auto / -1 }
.current b { margin-right: 0.3em }

/* The label's width is fixed, or the slider would shift under the finger that moves it. */
.volume { display: grid; grid-template-columns: 3.4rem 1fr; align-items: center; gap: 0.4rem }
.volume p { display: grid; line-height: 1.15 }

[role="alert"] { margin-top: 0.5rem; color: var(--red) }

@container (width < 480px) {
  .controls { grid-template-columns: 1fr 1fr }
  .volume { grid-area: 2 / 1 / auto / -1 }
  .current { grid-row: 3 }
}
