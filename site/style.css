@import "stet/look";

@palette { color: #3f9cc4; gray: warm }

:root {
  --font-heading: "Iowan Old Style", "Palatino Linotype", Palatino, Georgia, "Liberation Serif", serif;
  --radius: 10px;
}

/* The board is as wide as it can be while all of it, and the line below it, fit in the window. */
main {
  display: grid;
  grid-template-columns: minmax(0, max(30rem, (100dvh - 8rem) * 1000 / 810)) 24rem;
  gap: 0.6rem 1.25rem;
  justify-content: center;
  align-items: start;
  padding: 0.7rem 1.25rem;
}

main > header {
  grid-column: 1 / -1;
  display: flex;
  flex-wrap: wrap;
  align-items: center;
  gap: 0.25rem 0.5rem;
}

h1 { margin: 0 auto 0 0; font-size: 1.7rem; font-style: italic; font-weight: 500; color: #f6dcaa }

.standing { margin: 0 0.75rem 0 0; font-size: 0.875rem }
.standing b { color: #f6dcaa }

#board {
  display: block;
  width: min(100%, (100svh - 1rem) * 1000 / 810);
  height: auto;
  margin-inline: auto;
  scroll-margin: 0.5rem;
  aspect-ratio: 1000 / 810;
  border-radius: 14px;
  touch-action: manipulation;
  -webkit-tap-highlight-color: transparent;
}

#board.can-bury { cursor: pointer }

@media (hover: hover) {
  .touch-only { display: none }
}

aside { display: grid; gap: clamp(0.6rem, 12dvh - 4.6rem, 1.75rem) }
h2, h3 { font-family: var(--font-heading); letter-spacing: 0 }
aside p, aside h2, aside h3 { margin: 0 }
aside p { font-size: 0.875rem; line-height: 1.4; color: var(--muted-foreground) }

.marigold { color: #ffb347 }
.violet { color: #c79bff }
.water { color: #b4e2f5 }

.headline { font-size: 1.75rem; line-height: 1.2 }
/* A match's result keeps to one line, so that the slider below it doesn't move. */
.second-game .headline { font-size: 1.5rem }
.news { min-height: 2lh }

/* Seeds */

.pouch { display: grid; grid-template-columns: repeat(3, minmax(0, 1fr)); gap: 0.45rem }
.habit { grid-column: 1 / -1; min-height: 2lh }
.slice { display: block; width: 100%; height: auto; margin-bottom: 0.3rem }

.tile {
  display: grid;
  grid-template-columns: 100%;
  gap: 0;
  padding: 0 0 0.35rem;
  overflow: hidden;
  border: 2px solid var(--border);
  border-radius: var(--radius);
  background: var(--card);
  font-size: 0.875rem;
  line-height: 1.3;
  text-align: center;
}

.tile small { font-size: 0.75rem; color: var(--muted-foreground) }
.tile:hover:enabled { border-color: var(--muted-foreground) }
.tile[aria-pressed="true"]:enabled { border-color: #f6dcaa; background: #33291c }
.tile:disabled { opacity: 0.35 }

/* Calling */

.scales { display: grid; grid-template-columns: 1fr 1fr; gap: 0.2rem 0.75rem }
.scales > :not(.pan) { grid-column: 1 / -1 }
/* There's room for the longest warning, so that the button doesn't move when it comes. */
.scales p { min-height: 5.4rem; text-align: center }
.second-game .scales p { min-height: 7.75rem }
.scales .bonus { text-align: center; color: var(--muted-foreground) }
.pan b { display: block; font-size: 1rem; color: var(--foreground) }

.balance { width: 100%; max-height: 5rem; fill: none; stroke: #c9a36b; stroke-width: 2.5; stroke-linecap: round }
.balance .cords { stroke-width: 1 }
.balance .dish { fill: #c9a36b }
.balance .sprout { fill: #79b86f; stroke: none }
.balance .raindrop { fill: #b4e2f5; stroke: none }

@media (prefers-reduced-motion: no-preference) {
  .balance g { transition: rotate 0.7s cubic-bezier(0.3, 1.6, 0.5, 1) }
}

.big { width: 100%; min-height: 2.75rem; font-size: 1rem }

/* The forecast */

.caption { min-height: 2lh; margin: 0.5rem 0 0; font-size: 0.875rem; text-align: center; color: var(--muted-foreground) }

.forecast { display: grid; grid-template-columns: repeat(3, minmax(0, 1fr)); gap: 0.45rem }
.forecast .tile { padding-top: 0.35rem; align-content: space-between }
.points { font-size: 1.2rem; font-weight: 700; font-variant-numeric: tabular-nums }

aside h3 { grid-column: 1 / -1; display: flex; align-items: center; gap: 0.6rem; font-size: 1.2rem; white-space: nowrap }
aside h3 progress { flex: 1; min-width: 0 }
aside h3 small { font: 0.8rem var(--font-sans); color: var(--muted-foreground) }

/* The bloom */

.scoreboard { display: grid; grid-template-columns: 1fr 1fr; gap: 0.45rem; margin: 0; text-align: center }
.scoreboard div { display: block; padding: 0.7rem; border: 2px solid; border-radius: var(--radius); background: var(--card) }
.scoreboard dt { color: inherit; font-size: 1rem; font-weight: 600 }
.scoreboard dd { margin: 0; font-size: 3.25rem; font-weight: 700; line-height: 1.1; font-variant-numeric: tabular-nums }

.playback { display: flex; align-items: center; gap: 0.75rem; white-space: nowrap; font-variant-numeric: tabular-nums }
.playback input { flex: 1; min-width: 0 }

.totals tbody tr:last-child { font-weight: 700 }

/* Dialogs */

dialog h2 { font-size: 1.5rem }
dialog h3 { margin-top: 1rem; font-size: 1.15rem }

.rivals { display: grid; gap: 0.45rem }
.rivals .tile { padding: 0.6rem 0.8rem; font-size: 1rem; text-align: start }
.rivals small { font-size: 0.85rem }
.rivals span { display: flex; flex-wrap: wrap; justify-content: space-between; align-items: baseline; column-gap: 0.75rem }
.rivals .record { color: #f6dcaa }

.guide { width: min(46rem, 100vw - 1.5rem); max-width: none }
.guide h2 { outline: none }
.guide b { color: var(--foreground) }
.kinds { display: grid; grid-template-columns: repeat(auto-fit, minmax(11rem, 1fr)); gap: 1rem }
.kinds .slice { border-radius: var(--radius) }
.kinds p { margin: 0 }

@media (max-width: 56rem) {
  /* The table of points reaches 10px past each side of its column. */
  main { grid-template-columns: minmax(0, 1fr); padding: 0.5rem 0.75rem }
  /* The title leaves room for just the switch, so the buttons have the row above the board. */
  h1 { flex-basis: calc(100% - 8rem) }
  main > header > button { padding-inline: 0.55rem }
  .take-back { margin-inline-end: auto }
  .standing { order: 1; flex-basis: 100%; margin: 0 }
  .caption { min-height: 3lh }
  aside { gap: 0.75rem }
  .scales p { min-height: 6.6rem }
  .second-game .scales p { min-height: 9rem }
}
