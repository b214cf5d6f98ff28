@import "stet/look";

@palette { color: #3f9cc4; gray: warm }

:root {
  --font-heading: "Iowan Old Style", "Palatino Linotype", Palatino, Georgia, "Liberation Serif", serif;
  --radius: 10px;
}

/* The board is as wide as it can be while all of it, and the line below it, fit in the window. */
main {
  display: grid;
  grid-template-columns: minmax(0, max(30rem, (100dvh - 8rem) * 1000 / 810)) 24rem;
  gap: 0.6rem 1.25rem;
  justify-content: center;
  align-items: start;
  padding: 0.7rem 1.25rem;
}

main > header {
  grid-column: 1 / -1;
  display: flex;
  flex-wrap: wrap;
  align-items: center;
  gap: 0.25rem 0.5rem;
}

h1 { margin: 0 auto 0 0; font-size: 1.7rem; font-style: italic; font-weight: 500; color: #f6dcaa }

#board { display: block; width: 100%; height: auto; border-radius: 14px }

@media (max-width: 56rem) {
  main { grid-template-columns: minmax(0, 1fr); padding: 0.5rem }
}
