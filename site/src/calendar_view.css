.headings, li { display: grid; grid-template-columns: 2.9rem 8.4rem 1fr 5.1rem; align-items: center }

.headings {
  padding: 0.15rem 0;
  background: var(--sea);
  color: var(--paper);
  font-size: 0.66rem;
  letter-spacing: 0.08em;
  text-transform: uppercase;
}

.headings > span:not(.arms), .variety { padding-left: 0.4rem }
.arms { display: flex; justify-content: space-around }
.arms span { color: var(--crop) }

/* The verses' rows have to be equally high, for each one's lines to meet the dots above it. */
ol {
  --row-height: 2.1rem;

  /* Each year after the first has a thirteenth row, for the February before it. */
  --later-year-height: calc(13 * var(--row-height) + 2px);

  display: grid;
  flex: 1;
  grid-auto-rows: minmax(var(--row-height), 1fr);
  margin: 0;
  padding: 0;
  overflow: hidden;
  border: 1px solid var(--sea);
  list-style: none;
}

li { position: relative; margin: 0; box-shadow: 0 1px #c3af8599 }
li[aria-current="true"] .variety b { color: var(--red) }
li[aria-current="true"] .month { background: var(--red); color: var(--shell) }

.month {
  display: grid;
  place-content: center;
  height: 100%;
  font-size: 0.72rem;
  font-weight: 700;
  letter-spacing: 0.06em;
  line-height: 1.05;
  text-align: center;
  text-transform: uppercase;
}
.month em { font-size: 0.62rem; font-weight: 400; letter-spacing: 0; text-transform: none }

.spring .month { background: #9dbb6a66 }
.summer .month { background: #e9bd4a66 }
.autumn .month { background: #d9834e55 }
.winter .month { background: #7fa6b055 }

.variety { display: grid; font-size: 0.86rem; line-height: 1.05; white-space: nowrap }
.variety small { color: var(--faded); font-size: 0.72rem; font-style: italic }

.beds { position: absolute; grid-area: 1 / 3 / 2 / 4; height: 100% }

line { stroke: var(--crop-ink); stroke-width: 1.7 }
line.sprout { stroke-width: 0.8 }
circle { stroke: var(--crop-ink); stroke-width: 1.2; transform-box: fill-box; transform-origin: center }
.eaten { fill: var(--shell) }
.missed { fill: var(--crop-ink) }
.growing { fill: var(--unripe); stroke: var(--ink) }

.buttons { grid-area: 1 / 4 }

.legend {
  display: flex;
  flex-wrap: wrap;
  justify-content: center;
  gap: 0 1rem;
  margin: 0.3rem 0;
  color: var(--faded);
  font-size: 0.8rem;
  font-style: italic;
}

.legend svg { display: inline; height: 0.75rem; margin-right: 0.25rem; vertical-align: -0.1rem }

/* This makes room for the larger buttons that style.css gives a finger. */
@media (width < 64rem), (pointer: coarse) {
  .headings, li { grid-template-columns: 2.9rem 8.4rem 1fr calc(40px + max(40px, 2.9rem) + 0.5rem) }
  ol { --row-height: 46px }
  li circle { scale: 1.25 }
}

/* On a phone the buttons go under the name, and the month is on its side, to leave the dots room. */
@container (width < 480px) {
  .headings, li { grid-template-columns: 1.15rem 6.9rem 1fr }
  .headings { font-size: 0.56rem; letter-spacing: 0; white-space: nowrap }
  .headings > span:first-child { visibility: hidden }
  ol { --row-height: 4.9rem }
  li { grid-template-rows: 1fr 44px }
  .beds { grid-row: 1 / 3 }
  .variety { font-size: 0.76rem }
  .variety small, .month { font-size: 0.66rem }
  .buttons { grid-area: 2 / 2; padding-left: 0.4rem }
  li circle { scale: 1.6; stroke-width: 0.8 }

  .month {
    display: flex;
    grid-row: 1 / 3;
    align-items: center;
    gap: 0.3em;
    rotate: 180deg;
    writing-mode: vertical-rl;
  }
}

/* On a phone, upright or on its side, an empty month is just one line, so the tin is soon reached. */
@media (width < 500px), (width < 64rem) and (height < 500px) {
  ol { grid-auto-rows: auto }
  li { height: var(--row-height) }
  .blank { display: flex; height: calc(0.4 * var(--row-height)) }

  .blank .month {
    display: flex;
    align-items: center;
    gap: 0.3em;
    min-width: 2.9rem;
    padding-inline: 0.4rem;
    rotate: none;
    writing-mode: horizontal-tb;
  }

  /* The oldest harvest's parent is gone, and its lines would cross the short rows above. */
  .blank + li > .beds { overflow: hidden }
}
