.headings, li { display: grid; grid-template-columns: 2.9rem 8.4rem 1fr 5rem; align-items: center }

.headings {
  padding: 0.15rem 0;
  background: var(--sea);
  color: var(--paper);
  font-size: 0.66rem;
  letter-spacing: 0.08em;
  text-transform: uppercase;
}

.headings > span:not(.arms), .variety { padding-left: 0.4rem }
.arms { display: flex; justify-content: space-around }
.arms span { color: var(--crop) }

/* The rows have to be equally high, for each one's lines to meet the dots above it. */
ol {
  display: grid;
  flex: 1;
  grid-auto-rows: minmax(1.9rem, 1fr);
  margin: 0;
  padding: 0;
  overflow: hidden;
  border: 1px solid var(--sea);
  list-style: none;
}

li { position: relative; margin: 0; box-shadow: 0 1px #c3af8599 }
li[aria-current="true"] .variety b { color: var(--red) }
li[aria-current="true"] .month { background: var(--red); color: var(--shell) }

.month {
  display: grid;
  place-content: center;
  height: 100%;
  font-size: 0.72rem;
  font-weight: 700;
  letter-spacing: 0.06em;
  text-transform: uppercase;
}

.spring .month { background: #9dbb6a66 }
.summer .month { background: #e9bd4a66 }
.autumn .month { background: #d9834e55 }
.winter .month { background: #7fa6b055 }

.variety { display: grid; font-size: 0.86rem; line-height: 1.05; white-space: nowrap }
.variety small { color: var(--faded); font-size: 0.72rem; font-style: italic }

li > svg {
  position: absolute;
  grid-area: 1 / 3 / 2 / 4;
  width: 100%;
  height: 100%;
  overflow: visible;
}

line { stroke: var(--crop-ink); stroke-width: 1.7 }
line.sprout { stroke-width: 0.8 }
circle { stroke: var(--crop-ink); stroke-width: 1.2 }
.bare { fill: var(--rule); stroke: none }
.eaten { fill: var(--shell); background: var(--shell) }
.missed { fill: var(--crop-ink); background: var(--faded) }
.growing { fill: var(--unripe); stroke: var(--ink); background: var(--unripe) }

.buttons { grid-area: 1 / 4 }

.legend {
  display: flex;
  flex-wrap: wrap;
  justify-content: center;
  gap: 0 1rem;
  margin: 0.3rem 0;
  color: var(--faded);
  font-size: 0.8rem;
  font-style: italic;
}

.legend i {
  display: inline-block;
  width: 0.6rem;
  height: 0.6rem;
  margin-right: 0.3rem;
  border: 1px solid var(--faded);
  border-radius: 50%;
}

@container (width < 480px) {
  .headings, li { grid-template-columns: 2.1rem 6.6rem 1fr 5rem }
  .headings { font-size: 0.56rem; letter-spacing: 0 }
  .variety { font-size: 0.74rem }
  .variety small, .month { font-size: 0.64rem }
}
