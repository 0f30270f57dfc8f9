@import "stet/look";

@palette { color: #a8321f; gray: warm }

/* The inks that the packet is printed in. */
:root {
  --paper: #f3e7c9;
  --ink: #25211f;
  --faded: #65563f;
  --rule: #c3af85;
  --red: #a8321f;
  --gold: #dfb04a;
  --sea: #0f3b48;
  --shell: #fbf3df;
  --unripe: #a9d36a;

  --font-sans: "Iowan Old Style", "Palatino Linotype", Palatino, Georgia, "Liberation Serif", serif;
  --font-heading: var(--font-sans);
  --font-size: 1rem;
  --radius: 3px;
}

/* Each arm's crop has its own color, and a darker one for printing on paper. */
.low { --crop: #f0714b; --crop-ink: #b8401f }
.high { --crop: #f7c23c; --crop-ink: #9a6a00 }

html { background: #081c26 }
p { margin: 0 }

/* Where the two sides can lie next to each other, the whole print is scaled to fit the window. */
@media (width >= 64rem) {
  html { font-size: clamp(0.79rem, min(2.05vh, 1.23vw), 1.5rem) }

  /* The crab stays in view while the back is scrolled to the end of a full tin. In a window
     that's too short for the whole front, its top gives way, so the controls can be reached. */
  .front { position: sticky; top: min(0.5rem, 100dvh - 47.5rem); align-self: start }
}

main {
  display: flex;
  flex-wrap: wrap;
  place-content: center;
  gap: 1.75rem;
  min-height: 100dvh;
  padding: 1rem 0.6rem;
  background: radial-gradient(ellipse at 50% 20%, #17434e, #081c26 80%);
}

/* A phone needs all its width for the calendar's dots. */
@media (width < 400px) {
  main { padding-inline: 0.15rem }
}

.packet {
  container-type: inline-size;
  display: flex;
  flex-direction: column;
  width: min(100%, 38rem);
  border-radius: 2.2rem 2.2rem 0.3rem 0.3rem / 1.8rem 1.8rem 0.3rem 0.3rem;
  background: var(--paper) repeating-linear-gradient(#0000 0 3px, #8a6d3308 3px 4px);
  box-shadow: inset 0 0 3rem #b58f4655, 0 1rem 2.5rem #0009;
  color: var(--ink);
}

.flap {
  padding: 0.5rem 1rem 0.35rem;
  border-bottom: 1px dashed var(--faded);
  color: var(--faded);
  font-size: min(0.72rem, 2.4cqi);
  letter-spacing: 0.16em;
  text-align: center;
  text-transform: uppercase;
}

.frame {
  display: flex;
  flex: 1;
  flex-direction: column;
  margin: 1.6cqi 2cqi 2cqi;
  padding: 1.8cqi 2.2cqi;
  border: 4px double var(--sea);
}

.back header { display: flex; align-items: center; gap: 0.5rem; margin-bottom: 0.35rem }

.back h2 {
  flex: 1;
  margin: 0;
  color: var(--red);
  font: 700 max(4.2cqi, 1rem) / 1.1 var(--font-heading);
  letter-spacing: 0.04em;
  text-transform: uppercase;
}

.notice { display: flex; align-items: center; gap: 0.6rem; margin-bottom: 0.5rem }
.notice p { flex: 1; color: var(--red); font-size: 0.9rem; line-height: 1.22 }

:where(button:not(.primary, .danger)), select {
  border: 1px solid var(--faded);
  background-color: transparent;
  color: var(--ink);
}

button:where(:enabled:hover:not(.primary, .danger)) { background-color: var(--shell) }
button { font-weight: 700 }

dialog { background: var(--paper) }

/* The small buttons that go with a tune. */
.buttons { display: flex; align-items: center; gap: 0.2rem }
.action { height: 1.5rem; min-height: 0; padding: 0 0.45rem; font-size: 0.75rem }
.action:is([aria-pressed="true"], [aria-expanded="true"]) { background: var(--red); color: var(--shell) }

/* On a phone or a tablet, each button is big enough for a finger. */
@media (width < 64rem), (pointer: coarse) {
  main :is(.back, .slip, .toasts, dialog) :is(button, input) { min-width: 40px; min-height: 40px }
}
