.stage {
  position: sticky;
  top: 0;
  display: grid;
  grid-template: auto auto minmax(0, 1fr) auto / minmax(0, 1fr);
  height: 100dvh;
  color: #fff8ec;
  background: radial-gradient(circle at 50% 50%, #1f6a62, #0e3836 75%);
}

h1 {
  margin: 1.25rem 1.5rem 1rem;
  font: bold 1.25rem/1.1 var(--font-heading);
}

h1 em { display: block; font-size: 2.15rem; color: var(--gold); }

.bubble {
  position: relative;
  display: grid;
  place-content: center;
  min-height: 6.25rem;
  margin: 0 1.5rem 0.5rem;
  padding: 0.5rem 1rem;
  border-radius: 1.25rem;
  font: bold 1rem/1.25 var(--font-heading);
  text-align: center;
  color: var(--ink);
  background: #fff8ec;
}

.bubble p { margin: 0; text-transform: uppercase; text-wrap: balance; }
.brief { font-size: 1.4em; }
.outcry { font-size: 2.2em; color: #c22b2b; rotate: -5deg; }

.bubble .spliced {
  --tile-width: 1.4rem;
  --tile-height: 2.2rem;
  justify-content: center;
  gap: 0.3rem;
  max-height: 4.7rem;
  overflow: hidden;
  text-transform: none;
}

.spliced, .run { display: flex; flex-wrap: wrap; }

.bubble::after {
  content: "";
  position: absolute;
  top: calc(100% - 1px);
  right: 14%;
  width: 1.75rem;
  height: 1.5rem;
  background: inherit;
  clip-path: polygon(20% 0, 100% 0, 0 100%);
}

.dock { min-height: 0; overflow: hidden; }
