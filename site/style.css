@import "stet/look";

@palette { color: #c22b2b; gray: warm }

:root {
  --font-heading: Georgia, "Liberation Serif", "Times New Roman", serif;
  --font-typed: ui-monospace, Menlo, Consolas, "Liberation Mono", monospace;
  --ink: #26201c;
  --gold: #ffc53d;
  --green: light-dark(#17694a, #6fdca8);
  --desk: light-dark(#f5edde, #1b1917);
  --paper: light-dark(#fffdf8, #2a2622);
  --tile-width: 2.25rem;
  --tile-height: 2.6rem;

  /* The most of the window that the bench may cover. It leaves room for two lines of a strip. */
  --bench-room: min(30rem, 100svh - 10rem);
}

body { background: var(--desk); }

.court { display: grid; grid-template-columns: 23rem minmax(0, 1fr); outline: none; }

.desk {
  display: flex;
  flex-direction: column;
  gap: 1rem;
  width: 100%;
  max-width: 72rem;
  margin-inline: auto;
  padding: 1rem 1.75rem 3rem;
}

.desk > .alert { margin: 0; }
.case { display: flex; flex-direction: column; gap: 1.5rem; margin: 0; padding: 0; }

/* One sound's length of tape. It takes its color from the --hue of the strip that it came from. */
.tile {
  display: grid;
  place-content: center;
  min-width: var(--tile-width);
  height: var(--tile-height);
  padding: 0 0.15rem;
  border: 0;
  border-block: 3px solid oklch(62% 0.12 var(--hue));
  border-radius: 0;
  box-shadow: inset -1px 0 #0002;
  font: bold 1rem var(--font-typed);
  color: var(--ink);
  background: oklch(91% 0.06 var(--hue));
}

.tile.vowel { background: oklch(84% 0.11 var(--hue)); }
.tile.sounding { color: #fff; background: #c22b2b; }

@media (width < 56rem) {
  .court { grid-template-columns: minmax(0, 1fr); }
  .desk { gap: 0.6rem; padding: 0.4rem 0.75rem 1.5rem; }
}

/* In a short window the bench scrolls away with the page. */
@media (height < 36rem) {
  :root { --bench-room: 0rem; }
}
